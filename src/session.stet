// Carries out the designer's commands.
import ./changes
import ./commands { Command, Mistake }
import ./design { Design }
import ./dialog { Dialog }
import ./limits { Limits }
import ./plan { Entry, Zone }
import ./regrouping
import ./report
import ./splits { splits_nothing }
import ./watering { Depth, Depths }

pub type Session { design: Design, depths: Depths, pub dialog: Dialog }

type NothingPicked {}

pub fn Session.new() -> Session {
  Session { design: Design.new(), depths: Depths {}, dialog: Dialog.new() }
}

spec fn is_unchanged(before: Session, after: Session) -> Bool {
  after.design.plan == before.design.plan and identical(after.depths, before.depths)
}

spec fn was_picked(index: Int) -> Bool {
  any Session.pick returned picked { picked.has(index) }
}

// Reads a line and does what it says. Returns false when it's time to stop.
pub fn Session.step(edit self) -> Bool {
  claim before commands.parse(text) { last Dialog.read_line returned some(line) and line == text }
  claim before Session.run(_, command) {
    last commands.parse returned some(parsed) and parsed == command
  }

  claim Session.run.calls.size <= 1

  // A refused line changes nothing.
  claim if fails { is_unchanged(old self, self) }

  // No head is lost or altered, unless it was picked for removal.
  claim every i, was in old @design.plan.entries {
    (any now in @design.plan.entries { now.head == was.head })
      or (was_picked(i) and any commands.parse returned some(command) { command is :remove(_) })
  }

  // A pinned head stays pinned to its zone, unless it was picked to be unpinned, pinned or removed.
  claim every i, was in old @design.plan.entries {
    not was.is_pinned
      or @design.plan.entries.has(was)
      or (was_picked(i) and any commands.parse returned some(command) {
        command is :unpin(_) | :pin(_, _) | :remove(_)
      })
  }

  // No zone is split without a yes.
  claim Dialog.confirm returned true
    or (every was in old @design.plan.entries { was.zone is none or @design.plan.entries.has(was) })
    or any Session.pick returned picked {
      splits_nothing(old @design.plan, @design.plan, picked)
        or @design.plan.entries == design.unpicked(old @design.plan.entries, picked, 0)
    }

  line = @dialog.read_line() else return false
  command = commands.parse(line) else return true
  {
    @run(command) catch NothingPicked(_) { Console.print("No heads were picked.") }
  } catch changes.Refusal(refusal) {
    fail Mistake { message: report.describe_refusal(refusal) }
  }

  command is not :quit
}

fn Session.run(edit self, command: Command) {
  limits = @design.plan.limits
  match command {
    :set_supply(supply) => @set_limits(Limits { ..limits, supply })
    :set_valves(valves) => @set_limits(Limits { ..limits, valves })
    :set_tolerance(tolerance) => @set_limits(Limits { ..limits, tolerance })
    :set_depth(depth, planting) => @set_depth(depth, planting)
    :add_head(head) => @design.add(head)
    :remove(names) => @remove(names)
    :show_plan => @show_plan()
    :regroup => @regroup()
    :move(names, zone) => @move(names, zone)
    :pin(names, zone) => @pin(names, zone)
    :unpin(names) => @unpin(names)
    :split(names, zone) => @split(names, zone)
    :help => Console.print(commands.help())
    :quit => {}
  }
}

fn Session.set_limits(edit self, limits: Limits) {
  _ = @design.adopt(changes.with_limits(@design.plan, limits), [], edit @dialog)
}

fn Session.set_depth(edit self, depth: Depth, planting: Text?) {
  if planting is some(name) { @depths.by_planting[name] = depth } else { @depths.standard = depth }
}

fn Session.check_limits_are_set(self) {
  limits = @design.plan.limits
  if limits.supply == 0 {
    fail Mistake { message: "set the supply first, as in: supply 12" }
  }

  if limits.valves == 0 {
    fail Mistake { message: "set the valves first, as in: valves 6" }
  }
}

fn Session.show_plan(edit self) {
  @check_limits_are_set()
  @design.place_all()
  Console.print(report.describe_plan(@design.plan, @depths))

  unplaced = @design.plan.unplaced_count()
  if unplaced > 0 and regrouping.regroup(@design.plan) is some(better) {
    gain = unplaced - better.unplaced_count()
    if gain > 0 { Console.print("Type regroup to place {gain} more.") }
  }
}

fn Session.regroup(edit self) {
  @check_limits_are_set()
  if regrouping.regroup(@design.plan) is some(better) {
    _ = @design.adopt(better, [], edit @dialog)
  } else {
    Console.print("No better grouping was found.")
  }
}

// Returns the indexes of the named heads. If none is named, the designer picks among those offered.
fn Session.pick(
  edit self,
  names: [Text],
  action: Str,
  is_offered: fn(Entry) -> Bool,
) -> List<Size> {
  claim is_unchanged(old self, self)
  claim if succeeds {
    every index in result { index < @design.plan.entries.size }
  }

  claim if succeeds and not names.is_empty() {
    result.size == names.size
      and every at, name in names { design.is_named(@design.plan.entries[result[at]].head, name) }
  }

  // Each head that's picked from a list is the one that the chosen line describes.
  claim if succeeds and names.is_empty() {
    any Dialog.choose(_, _, choices) returned chosen {
      result.size == chosen.size and every at, choice in chosen {
        choices.get(choice) == report.describe_choice(@design.plan.entries[result[at]])
      }
    }
  }

  if not names.is_empty() {
    return names.map(name => @design.find(name)
      else fail Mistake { message: "there's no head named {name}" })
  }

  offered = @design.plan.indexes_where(is_offered)
  if offered.is_empty() { fail Mistake { message: "there are no heads to {action}" } }

  choices = offered.map(index => report.describe_choice(@design.plan.entries[index]))
  chosen = @dialog.choose("Heads to {action}", choices)
  if chosen.is_empty() { fail NothingPicked {} }
  chosen.map(choice => offered[choice])
}

fn Session.remove(edit self, names: [Text]) {
  picked = @pick(names, "remove", _ => true)
  @design.remove(picked)
}

fn Session.move(edit self, names: [Text], zone: Zone) {
  @check_limits_are_set()
  picked = @pick(names, "move to zone {zone}", entry => not entry.is_pinned and entry.zone != zone)
  _ = @design.adopt(changes.move(@design.plan, picked, zone), picked, edit @dialog)
}

fn Session.pin(edit self, names: [Text], zone: Zone) {
  @check_limits_are_set()
  picked = @pick(names, "pin to zone {zone}", entry => not entry.is_pinned or entry.zone != zone)
  _ = @design.adopt(changes.pin(@design.plan, picked, zone), picked, edit @dialog)
}

fn Session.unpin(edit self, names: [Text]) {
  picked = @pick(names, "unpin", entry => entry.is_pinned)
  _ = @design.adopt(changes.unpin(@design.plan, picked), picked, edit @dialog)
}

fn Session.split(edit self, names: [Text], zone: Zone) {
  picked =
    @pick(names, "split from zone {zone}", entry => not entry.is_pinned and entry.zone == zone)
  _ = @design.adopt(changes.split(@design.plan, picked, zone), picked, edit @dialog)
}
