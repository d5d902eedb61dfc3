// Carries out the designer's commands.
import ./changes
import ./commands { Command }
import ./design { Design }
import ./design_file
import ./dialog { Dialog }
import ./limits { Flow, Limits, Rate }
import ./mistakes { Mistake }
import ./placing
import ./plan { Entry, Plan, Zone, is_in_mixed_zone, keeps_pins, mixes_nothing }
import ./regrouping
import ./report
import ./saving { Archive, is_saved }
import ./splits { splits_nothing }
import ./watering { Depth, Depths, OwnDepth }

pub type Session { design: Design, archive: Archive, pub dialog: Dialog }

type NothingPicked {}

pub fn Session.new(dialog: Dialog) -> Session {
  Session { design: Design.new(), archive: Archive.new(), dialog }
}

spec fn is_unchanged(before: Session, after: Session) -> Bool {
  identical(after.design, before.design) and identical(after.archive, before.archive)
}

// Whether it's safe to drop a session's design.
spec fn is_saved_or_given_up(session: Session) -> Bool {
  is_saved(session.archive, session.design) or Dialog.confirm returned true
}

spec fn was_picked(index: Int) -> Bool {
  any Session.pick returned picked { picked.has(index) }
}

// Whether a head was picked for `change`, and differs only in having the figures that were given.
spec fn took_figures(command: Command, before: Plan, after: Plan, index: Int) -> Bool {
  command is :change(_, flow, rate)
    and was_picked(index)
    and before.entries.get(index) is some(was)
    and after.entries.get(index) == changes.changed(was, flow, rate)
}

// No head is lost or altered, unless it was picked for removal or has just taken new figures.
spec fn loses_no_head(command: Command, before: Plan, after: Plan) -> Bool {
  every i, was in before.entries {
    (any now in after.entries { now.head == was.head })
      or (command is :remove(_) and was_picked(i))
      or took_figures(command, before, after, i)
  }
}

// A pinned head stays pinned to its zone, unless it was picked to be unpinned, pinned or removed.
spec fn holds_pins(command: Command, before: Plan, after: Plan) -> Bool {
  every i, was in before.entries {
    if was.is_pinned
        and not after.entries.has(was)
        and not took_figures(command, before, after, i) {
      command is :unpin(_) | :pin(_, _) | :remove(_) and was_picked(i)
    }
  }
}

// A head comes into a mixed zone only if it was picked to go there. A split takes the picked heads
// to a free valve, whatever their plantings.
spec fn mixes_only_by_hand(command: Command, before: Plan, after: Plan) -> Bool {
  every i, now in after.entries {
    if is_in_mixed_zone(after, now) {
      (any was in before.entries { was.head == now.head and was.zone == now.zone })
        or took_figures(command, before, after, i)
        or match command {
          :move(_, zone) | :pin(_, zone) => was_picked(i) and now.zone == zone
          :split(_, _) => was_picked(i) and every was in before.entries { was.zone != now.zone }
          else => false
        }
    }
  }
}

// Without a yes, every zone keeps its heads, apart from picked ones that are removed or just moved.
spec fn asks_before_splitting(before: Plan, after: Plan) -> Bool {
  Dialog.confirm returned true
    or (every was in before.entries { was.zone is none or after.entries.has(was) })
    or any Session.pick returned picked {
      splits_nothing(before, after, picked)
        or after.entries == design.unpicked(before.entries, picked, 0)
    }
}

// Whether the latest command is a `save` that names its file.
pub spec fn was_given_a_name() -> Bool {
  last commands.parse returned some(command) and command is :save(some(_))
}

pub type Next = go_on | stop

// Reads a line and does what it says.
pub fn Session.step(edit self) -> Next {
  claim before commands.parse(text) { last Dialog.read_line returned some(line) and line == text }
  claim before Session.run(_, command) {
    last commands.parse returned some(parsed) and parsed == command
  }

  // Each command is run once, and what it did stands.
  claim Session.run.calls.size <= 1
  claim Session.run called or every commands.parse returned parsed { parsed is none }
  claim every Session.run(after, _) returned _ { is_unchanged(after, self) }

  // A refused line changes nothing.
  claim if fails { is_unchanged(old self, self) }

  // Whatever a line does, it keeps the rules on heads, pins, mixed zones and splits. Only `open`
  // replaces the whole design.
  claim is_unchanged(old self, self) or any commands.parse returned some(command) {
    if command is :open(_) {
      is_saved_or_given_up(old self)
    } else {
      loses_no_head(command, old @design.plan, @design.plan)
        and holds_pins(command, old @design.plan, @design.plan)
        and mixes_only_by_hand(command, old @design.plan, @design.plan)
        and asks_before_splitting(old @design.plan, @design.plan)
    }
  }

  // A designer who types doesn't lose unsaved changes by stopping, unless they say yes.
  claim if succeeds and result is :stop and @dialog.mode.is_typed { is_saved_or_given_up(self) }
  claim never uses files except [files.read, Archive.save]
  claim before Archive.write(_, _, _) { was_given_a_name() or not old @dialog.has_gone_wrong }

  line = @dialog.read_command() else return @try_to_stop()
  command = commands.parse(line) else return :go_on
  {
    @run(command) catch NothingPicked(_) { @dialog.say("No heads were picked.") }
  } catch changes.Refusal(refusal) {
    fail Mistake { message: report.describe_refusal(refusal) }
  }

  if command is :quit { @try_to_stop() } else { :go_on }
}

// Only a designer who types is asked about unsaved changes.
fn Session.try_to_stop(edit self) -> Next {
  if not @dialog.mode.is_typed { return :stop }
  if @archive.may_discard(@design, edit @dialog) { :stop } else { :go_on }
}

spec fn names_in(command: Command) -> [Text]? {
  match command {
    :remove(names) | :unpin(names) | :change(names, _, _) => names
    :move(names, _) | :pin(names, _) | :split(names, _) => names
    else => none
  }
}

// What each command does to the plan.
spec fn is_done(command: Command, before: Plan, after: Plan, picked: [Size]) -> Bool {
  limits = before.limits
  match command {
    :set_supply(supply) => changes.has_new_limits(before, after, Limits { ..limits, supply })
    :set_valves(valves) => changes.has_new_limits(before, after, Limits { ..limits, valves })
    :set_tolerance(tolerance) =>
      changes.has_new_limits(before, after, Limits { ..limits, tolerance })
    :add_head(head) => after.limits == limits and after.entries == before.entries + [Entry { head }]
    :change(_, flow, rate) => changes.has_new_figures(before, after, picked, flow, rate)
    :remove(_) =>
      after.limits == limits and after.entries == design.unpicked(before.entries, picked, 0)
    :show_plan => placing.only_places(before, after) and mixes_nothing(before, after)
    :regroup => after.limits == limits
      and keeps_pins(before, after)
      and mixes_nothing(before, after)
      and (after == before or regrouping.improves(before, after))
    :move(_, zone) => changes.is_move(before, after, picked, zone) and keeps_pins(before, after)
    :pin(_, zone) => changes.is_move(before, after, picked, zone)
      and changes.sets_pins(before, after, picked, true)
    :unpin(_) =>
      changes.moves_nothing(before, after) and changes.sets_pins(before, after, picked, false)
    :split(_, zone) => after.limits == limits
      and keeps_pins(before, after)
      and changes.is_split(before, after, picked, zone)
    :open(_) => any design_file.read returned opened { after == opened.plan }
    :depth(_) | :save(_) | :help | :quit => after == before
  }
}

// The depth that a planting has after a command.
spec fn depth_after(command: Command, before: Depths, planting: Text) -> Depth {
  match command {
    :depth(:set_own(name, own)) if name == planting => own.depth
    :depth(:clear_own(name, _)) if name == planting => before.standard
    :depth(:set_standard(depth)) if not before.by_planting.has(planting) => depth
    else => before.of(planting)
  }
}

spec fn own_depth_after(command: Command, before: Depths, planting: Text) -> OwnDepth? {
  match command {
    :depth(:set_own(name, own)) if name == planting => own
    :depth(:clear_own(name, _)) if name == planting => none
    else => before.by_planting.get(planting)
  }
}

fn Session.run(edit self, command: Command) {
  claim if fails or Dialog.confirm returned false {
    is_unchanged(old self, self)
  } else if names_in(command) is none {
    is_done(command, old @design.plan, @design.plan, [])
  } else {
    any Session.pick returned picked { is_done(command, old @design.plan, @design.plan, picked) }
  }

  // The question that follows a `quit` can still get the line refused.
  claim if command is :quit { is_unchanged(old self, self) }

  claim if succeeds and command is not :open(_) {
    every planting: Text {
      @design.depths.of(planting) == depth_after(command, old @design.depths, planting)
    }
  }

  // A planting that's given a depth has its own until it's taken away, even if that's the standard
  // one.
  claim if succeeds and command is not :open(_) {
    every planting: Text {
      @design.depths.by_planting.get(planting)
        == own_depth_after(command, old @design.depths, planting)
    }
  }

  claim if command is :depth(:clear_own(planting, _)) {
    succeeds == (old @design.depths).by_planting.has(planting)
  }

  claim command is :open(_) or loses_no_head(command, old @design.plan, @design.plan)
  claim command is :open(_) or holds_pins(command, old @design.plan, @design.plan)
  claim command is :open(_) or mixes_only_by_hand(command, old @design.plan, @design.plan)
  claim command is :open(_) or asks_before_splitting(old @design.plan, @design.plan)

  // `open` takes the file's whole design, and discards unsaved changes only after a yes.
  claim if command is :open(_) and not is_unchanged(old self, self) {
    is_saved_or_given_up(old self)
      and any design_file.read returned opened { identical(@design, opened) }
  }

  // Only `save` and `open` change which design counts as saved, and then it's the one in force.
  claim identical(@archive, old @archive)
    or (command is :save(_) | :open(_) and is_saved(@archive, @design))

  claim before Archive.save(_, name, saved, _) {
    command == :save(name) and identical(saved, old @design)
  }

  claim before Archive.write(_, _, _) {
    command is :save(some(_)) or not old @dialog.has_gone_wrong
  }

  claim before Archive.open(_, name, _, _) { command is :open(given) and given == name }

  // The heads that count as picked are those that the designer gave for this command.
  claim Session.pick.calls.size <= 1
  claim before Session.pick(_, names, _, _) { names_in(command) == names }
  claim before Design.adopt(_, _, picked, _) { picked.is_empty() or Session.pick returned picked }

  limits = @design.plan.limits
  match command {
    :set_supply(supply) => @set_limits(Limits { ..limits, supply })
    :set_valves(valves) => @set_limits(Limits { ..limits, valves })
    :set_tolerance(tolerance) => @set_limits(Limits { ..limits, tolerance })
    :depth(change) => @design.depths.apply(change)
    :add_head(head) => @design.add(head)
    :change(names, flow, rate) => @change(names, flow, rate)
    :remove(names) => @remove(names)
    :show_plan => @show_plan()
    :regroup => @regroup()
    :move(names, zone) => @move(names, zone)
    :pin(names, zone) => @pin(names, zone)
    :unpin(names) => @unpin(names)
    :split(names, zone) => @split(names, zone)
    :save(name) => @archive.save(name, @design, edit @dialog)
    :open(name) => @archive.open(name, edit @design, edit @dialog)
    :help => @dialog.say(commands.help())
    :quit => {}
  }
}

fn Session.set_limits(edit self, limits: Limits) {
  _ = @design.adopt(changes.with_limits(@design.plan, limits), [], edit @dialog)
}

fn Session.check_limits_are_set(self) {
  limits = @design.plan.limits
  if limits.supply == 0 {
    fail Mistake { message: "set the supply first, as in: supply 12" }
  }

  if limits.valves == 0 {
    fail Mistake { message: "set the valves first, as in: valves 6" }
  }
}

fn Session.show_plan(edit self) {
  // The plan that's printed is the one in force, with the depths that were set.
  claim if succeeds {
    any report.describe_plan(plan, depths) returned text {
      plan == @design.plan and identical(depths, @design.depths) and Dialog.say(_, text) called
    }
  }

  // A planting's own depth either applies to some head or is listed.
  claim if succeeds {
    every planting, own in @design.depths.by_planting {
      watering.has_head(@design.plan, planting) or Dialog.say(_, report.describe_unused(own)) called
    }
  }

  @check_limits_are_set()
  @design.complete_plan()
  @dialog.say(report.describe_plan(@design.plan, @design.depths))
  for own in @design.depths.unused(@design.plan) { @dialog.say(report.describe_unused(own)) }

  unplaced = @design.plan.unplaced_count()
  if unplaced > 0 and regrouping.regroup(@design.plan) is some(better) {
    gain = unplaced - better.unplaced_count()
    if gain > 0 { @dialog.say("Type regroup to place {gain} more.") }
  }
}

fn Session.regroup(edit self) {
  @check_limits_are_set()
  if regrouping.regroup(@design.plan) is some(better) {
    _ = @design.adopt(better, [], edit @dialog)
  } else {
    @dialog.say("No better grouping was found.")
  }
}

// Returns the indexes of the named heads. If none is named, the designer picks among those offered.
fn Session.pick(
  edit self,
  names: [Text],
  action: Str,
  is_offered: fn(Entry) -> Bool,
) -> List<Size> {
  claim is_unchanged(old self, self)
  claim if succeeds {
    every index in result { index < @design.plan.entries.size }
  }

  claim if succeeds and not names.is_empty() {
    result.size == names.size
      and every at, name in names { design.is_named(@design.plan.entries[result[at]].head, name) }
  }

  // Each head that's picked from a list is the one that the chosen line describes.
  claim if succeeds and names.is_empty() {
    any Dialog.choose(_, _, choices) returned chosen {
      result.size == chosen.size and every at, choice in chosen {
        choices.get(choice) == report.describe_choice(@design.plan.entries[result[at]])
      }
    }
  }

  if not names.is_empty() {
    return names.map(name => @design.find(name)
      else fail Mistake { message: "there's no head named {name}" })
  }

  offered = @design.plan.indexes_where(is_offered)
  if offered.is_empty() { fail Mistake { message: "there are no heads to {action}" } }

  choices = offered.map(index => report.describe_choice(@design.plan.entries[index]))
  chosen = @dialog.choose("Heads to {action}", choices)
  if chosen.is_empty() { fail NothingPicked {} }
  chosen.map(choice => offered[choice])
}

fn Session.change(edit self, names: [Text], flow: Flow, rate: Rate) {
  picked = @pick(names, "change", _ => true)
  _ = @design.adopt(changes.with_figures(@design.plan, picked, flow, rate), picked, edit @dialog)
}

fn Session.remove(edit self, names: [Text]) {
  picked = @pick(names, "remove", _ => true)
  @design.remove(picked)
}

fn Session.move(edit self, names: [Text], zone: Zone) {
  @check_limits_are_set()
  picked = @pick(names, "move to zone {zone}", entry => not entry.is_pinned and entry.zone != zone)
  _ = @design.adopt(changes.move(@design.plan, picked, zone), picked, edit @dialog)
}

fn Session.pin(edit self, names: [Text], zone: Zone) {
  @check_limits_are_set()
  picked = @pick(names, "pin to zone {zone}", entry => not entry.is_pinned or entry.zone != zone)
  _ = @design.adopt(changes.pin(@design.plan, picked, zone), picked, edit @dialog)
}

fn Session.unpin(edit self, names: [Text]) {
  picked = @pick(names, "unpin", entry => entry.is_pinned)
  _ = @design.adopt(changes.unpin(@design.plan, picked), picked, edit @dialog)
}

fn Session.split(edit self, names: [Text], zone: Zone) {
  picked =
    @pick(names, "split from zone {zone}", entry => not entry.is_pinned and entry.zone == zone)
  _ = @design.adopt(changes.split(@design.plan, picked, zone), picked, edit @dialog)
}
