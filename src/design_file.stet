// The text of a .zones file, which the designer may edit.
import ./changes
import ./commands
import ./design { Design, is_named }
import ./limits { Limits }
import ./mistakes { Mistake }
import ./plan { Entry, Head, Plan, Zone, has_same_heads }
import ./report

// Why a file can't be opened, with the line at fault if there is one.
pub data Fault { line_number: Int?, message: Text }

pub fn Fault.describe(self, file_name: Str) -> Text {
  place = if @line_number is some(number) { "{file_name} line {number}" } else { "{file_name}" }
  "{place}: {@message}"
}

// The heads that a `zone` or a `pinned` line names.
data Listing { line_number: Int, names: List<Text> }

// What a file's lines have said so far. They may come in any order, so the design's heads get their
// limits, zones and pins only at the end.
type Draft {
  design: Design,
  limits: Limits = Limits {},
  zones: Map<Zone, Listing> = Map(),
  pins: List<Listing> = [],
  has_ended: Bool = false,
}

fn names_of(entries: [Entry]) -> Text { entries.map(entry => entry.head.name).join(" ") }

pub fn write(design: Design) -> Text {
  var text = ""
  plan = design.plan
  limits = plan.limits
  if limits.supply > 0 { text.add("supply {limits.supply}\n") }
  if limits.valves > 0 { text.add("valves {limits.valves}\n") }
  text.add("tolerance {limits.tolerance.describe()}\n")
  text.add("depth {design.depths.standard}\n")
  for _, own in design.depths.by_planting { text.add("depth {own.depth} {own.planting_name}\n") }

  for entry in plan.entries {
    head = entry.head
    text.add("head {head.name} {head.flow} {head.rate} {head.planting_name}\n")
  }

  for zone in plan.zones() {
    text.add("zone {zone} {names_of(plan.entries.filter(entry => entry.zone == zone))}\n")
  }

  pinned = plan.entries.filter(entry => entry.is_pinned)
  if not pinned.is_empty() { text.add("pinned {names_of(pinned)}\n") }
  text + "end\n"
}

fn Draft.add_zone(edit self, line_number: Int, operands: [Str]) {
  [number, _, ..] = operands else fail Mistake { message: "expected zone ZONE HEAD..." }
  zone = commands.parse_count(number, "the zone")
  if @zones.has(zone) { fail Mistake { message: "zone {zone} already has a line" } }
  @zones[zone] = Listing { line_number, names: commands.parse_names(operands[1..]) }
}

fn Draft.add_pins(edit self, line_number: Int, operands: [Str]) {
  if operands.is_empty() { fail Mistake { message: "expected pinned HEAD..." } }
  @pins.push(Listing { line_number, names: commands.parse_names(operands) })
}

fn Draft.add_command(edit self, first: Str, operands: [Str]) {
  match commands.parse_words(first, operands) {
    some(:set_supply(supply)) => @limits.supply = supply
    some(:set_valves(valves)) => @limits.valves = valves
    some(:set_tolerance(tolerance)) => @limits.tolerance = tolerance
    some(:depth(change)) => @design.depths.apply(change)
    some(:add_head(head)) => @design.add(head)
    else => fail Mistake { message: "a design can't have a {first} line" }
  }
}

fn Draft.add_line(edit self, line_number: Int, line: Str) {
  words = commands.words_of(line)
  first = words.first() else return
  if @has_ended {
    fail Mistake { message: "the file goes on after its end line" }
  }

  operands = words[1..]
  match first.lower_ascii() {
    "zone" => @add_zone(line_number, operands)
    "pinned" => @add_pins(line_number, operands)
    "end" if operands.is_empty() => @has_ended = true
    "end" => fail Mistake { message: "expected end" }
    else => @add_command(first, operands)
  }
}

fn Listing.fault(self, message: Str) -> Fault { Fault { line_number: @line_number, message } }

fn Listing.find(self, design: Design, name: Str) -> Size {
  claim if succeeds {
    result < design.plan.entries.size
      and every i, entry in design.plan.entries { is_named(entry.head, name) == (i == result) }
  }

  design.find(name) else fail @fault("there's no head named {name}")
}

spec fn is_among(head: Head, names: [Text]) -> Bool {
  any name in names { is_named(head, name) }
}

// Whether the named heads had no zone and now have this one, and no other head has changed.
spec fn puts_just(names: [Text], zone: Zone, before: Plan, after: Plan) -> Bool {
  after.limits == before.limits
    and has_same_heads(before, after)
    and every i, was in before.entries {
      if is_among(was.head, names) {
        was.zone is none and after.entries[i] == Entry { ..was, zone }
      } else {
        after.entries[i] == was
      }
    }
}

fn put_listed(edit plan: Plan, design: Design, zone: Zone, listing: Listing) {
  proved require has_same_heads(design.plan, plan)
  claim if succeeds { puts_just(listing.names, zone, old plan, plan) }

  for at, name in listing.names {
    invariant puts_just(listing.names[..at], zone, old plan, plan)

    index = listing.find(design, name)
    if plan.entries[index].zone is some(earlier) {
      fail listing.fault("{name} is already in zone {earlier}")
    }

    if plan.put(index, zone) is some(misfit) {
      fail listing.fault(report.describe_refusal(:does_not_fit(name, zone, misfit)))
    }
  }
}

spec fn pins_just(names: [Text], before: Plan, after: Plan) -> Bool {
  changes.moves_nothing(before, after) and every i, was in before.entries {
    after.entries[i].is_pinned == (was.is_pinned or is_among(was.head, names))
  }
}

fn pin_listed(edit plan: Plan, design: Design, listing: Listing) {
  proved require has_same_heads(design.plan, plan)
  claim if succeeds { pins_just(listing.names, old plan, plan) }

  for at, name in listing.names {
    invariant pins_just(listing.names[..at], old plan, plan)

    index = listing.find(design, name)
    if plan.entries[index].zone is none { fail listing.fault("{name} is pinned, but has no zone") }
    plan.set_pinned(index, true)
  }
}

spec fn Draft.has_in_zone(self, head: Head, zone: Zone) -> Bool {
  @zones.get(zone) is some(listing) and is_among(head, listing.names)
}

spec fn has_pins(plan: Plan, pins: [Listing]) -> Bool {
  every entry in plan.entries {
    entry.is_pinned == any listing in pins { is_among(entry.head, listing.names) }
  }
}

fn Draft.plan(self) -> Plan {
  claim if succeeds {
    result.limits == @limits and has_same_heads(@design.plan, result)
  }

  // Each head has just the zone and the pin that the lines give it.
  claim if succeeds { has_pins(result, @pins) }
  claim if succeeds {
    every entry in result.entries {
      every zone: Zone { (entry.zone == zone) == @has_in_zone(entry.head, zone) }
    }
  }

  var plan = Plan(@limits)
  for at, entry in @design.plan.entries {
    invariant plan.limits == @limits and plan.entries.size == at
    invariant every i, now in plan.entries { now == Entry { head: @design.plan.entries[i].head } }

    plan.add(entry.head)
  }

  for zone, listing in @zones {
    invariant every entry in plan.entries {
      every done: Zone {
        (entry.zone == done) == (@has_in_zone(entry.head, done) and not _rest.has(done))
      }
    }

    put_listed(edit plan, @design, zone, listing)
  }

  spec placed = plan
  for at, listing in @pins {
    invariant changes.moves_nothing(placed, plan) and has_pins(plan, @pins[..at])

    pin_listed(edit plan, @design, listing)
  }

  plan
}

// Drops a line's byte-order mark and its CR, as reading a typed line does.
fn as_typed(line: [u8]) -> [u8] {
  unmarked = line.strip_prefix("\u{feff}") else line
  unmarked.strip_suffix("\r") else unmarked
}

pub fn read(contents: [u8]) -> Design {
  claim if succeeds {
    any Draft.plan(draft) returned plan {
      draft.has_ended and result.plan == plan and identical(result.depths, draft.design.depths)
    }
  }

  var draft = Draft { design: Design.new() }
  for index, bytes in contents.split('\n').list() {
    draft.add_line(index + 1, commands.decode(as_typed(bytes))) catch mistake {
      fail Fault { line_number: index + 1, message: mistake.message }
    }
  }

  if not draft.has_ended {
    fail Fault { line_number: none, message: "there's no end line" }
  }

  plan = draft.plan()
  draft.design.start_with(plan)
  take draft.design
}
