// The text of a .zones file, which the designer may edit.
import ./commands { Mistake }
import ./design { Design }
import ./limits { Limits }
import ./plan { Entry, Plan, Zone }
import ./report
import ./watering { Depths }

// Why a file can't be opened, with the line at fault if there is one.
pub data Fault { line_number: Int?, message: Text }

pub fn Fault.describe(self, file_name: Str) -> Text {
  place = if @line_number is some(number) { "{file_name} line {number}" } else { "{file_name}" }
  "{place}: {@message}"
}

// The heads that a `zone` or a `pinned` line names.
data Listing { line_number: Int, names: List<Text> }

// What a file's lines have said so far. They may come in any order, so the design's heads get their
// limits, zones and pins only at the end.
type Draft {
  design: Design,
  limits: Limits = Limits {},
  depths: Depths = Depths {},
  zones: Map<Zone, Listing> = Map(),
  pins: List<Listing> = [],
  has_ended: Bool = false,
}

fn names_of(entries: [Entry]) -> Text { entries.map(entry => entry.head.name).join(" ") }

pub fn write(plan: Plan, depths: Depths) -> Text {
  var text = ""
  limits = plan.limits
  if limits.supply > 0 { text.add("supply {limits.supply}\n") }
  if limits.valves > 0 { text.add("valves {limits.valves}\n") }
  text.add("tolerance {limits.tolerance.describe()}\n")
  text.add("depth {depths.standard}\n")
  for _, own in depths.by_planting { text.add("depth {own.depth} {own.planting_name}\n") }

  for entry in plan.entries {
    head = entry.head
    text.add("head {head.name} {head.flow} {head.rate} {head.planting_name}\n")
  }

  for zone in plan.zones() {
    text.add("zone {zone} {names_of(plan.entries.filter(entry => entry.zone == zone))}\n")
  }

  pinned = plan.entries.filter(entry => entry.is_pinned)
  if not pinned.is_empty() { text.add("pinned {names_of(pinned)}\n") }
  text + "end\n"
}

fn Draft.add_zone(edit self, line_number: Int, operands: [Str]) {
  [number, _, ..] = operands else fail Mistake { message: "expected zone ZONE HEAD..." }
  zone = commands.parse_count(number, "the zone")
  if @zones.has(zone) { fail Mistake { message: "zone {zone} already has a line" } }
  @zones[zone] = Listing { line_number, names: commands.parse_names(operands[1..]) }
}

fn Draft.add_pins(edit self, line_number: Int, operands: [Str]) {
  if operands.is_empty() { fail Mistake { message: "expected pinned HEAD..." } }
  @pins.push(Listing { line_number, names: commands.parse_names(operands) })
}

fn Draft.add_command(edit self, first: Str, operands: [Str]) {
  match commands.parse_words(first, operands) {
    some(:set_supply(supply)) => @limits.supply = supply
    some(:set_valves(valves)) => @limits.valves = valves
    some(:set_tolerance(tolerance)) => @limits.tolerance = tolerance
    some(:set_depth(depth)) => @depths.standard = depth
    some(:set_own_depth(planting, own)) => @depths.by_planting[planting] = own
    some(:clear_own_depth(planting, name)) => @depths.clear_own(planting, name)
    some(:add_head(head)) => @design.add(head)
    else => fail Mistake { message: "a design can't have a {first} line" }
  }
}

fn Draft.add_line(edit self, line_number: Int, line: Str) {
  words = commands.words_of(line)
  first = words.first() else return
  if @has_ended {
    fail Mistake { message: "the file goes on after its end line" }
  }

  operands = words[1..]
  match first.lower_ascii() {
    "zone" => @add_zone(line_number, operands)
    "pinned" => @add_pins(line_number, operands)
    "end" if operands.is_empty() => @has_ended = true
    "end" => fail Mistake { message: "expected end" }
    else => @add_command(first, operands)
  }
}

fn Listing.fault(self, message: Str) -> Fault { Fault { line_number: @line_number, message } }

fn Listing.find(self, design: Design, name: Str) -> Size {
  design.find(name) else fail @fault("there's no head named {name}")
}

fn put_listed(edit plan: Plan, design: Design, zone: Zone, listing: Listing) {
  for name in listing.names {
    index = listing.find(design, name)
    if plan.entries[index].zone is some(earlier) {
      fail listing.fault("{name} is already in zone {earlier}")
    }

    if plan.put(index, zone) is some(misfit) {
      fail listing.fault(report.describe_refusal(:does_not_fit(name, zone, misfit)))
    }
  }
}

fn pin_listed(edit plan: Plan, design: Design, listing: Listing) {
  for name in listing.names {
    index = listing.find(design, name)
    if plan.entries[index].zone is none { fail listing.fault("{name} is pinned, but has no zone") }
    plan.set_pinned(index, true)
  }
}

fn Draft.plan(self) -> Plan {
  var plan = Plan(@limits)
  for entry in @design.plan.entries { plan.add(entry.head) }
  for zone, listing in @zones { put_listed(edit plan, @design, zone, listing) }
  for listing in @pins { pin_listed(edit plan, @design, listing) }
  plan
}

// Drops a line's byte-order mark and its CR, as reading a typed line does.
fn as_typed(line: [u8]) -> [u8] {
  unmarked = line.strip_prefix("\u{feff}") else line
  unmarked.strip_suffix("\r") else unmarked
}

pub fn read(contents: [u8]) -> (Design, Depths) {
  var draft = Draft { design: Design.new() }
  for index, bytes in contents.split('\n').list() {
    draft.add_line(index + 1, commands.decode(as_typed(bytes))) catch mistake {
      fail Fault { line_number: index + 1, message: mistake.message }
    }
  }

  if not draft.has_ended {
    fail Fault { line_number: none, message: "there's no end line" }
  }

  plan = draft.plan()
  draft.design.start_with(plan)
  (take draft.design, take draft.depths)
}
