// Runs random sessions through main, and checks each printed plan against the rules in NOTES.md. It
// reads only the output, and calls none of the program's own helpers.
import server/scenarios { run_command }
import ./main

// Numbers are in hundredths. There are few of each, so that steps often collide.
type Name = a | b | c | d | e | f
type Valve = Int where 1 <= it <= 4
type Level = Int where 0 <= it <= 4
data Sprinkler { flow_level: Level, rate_level: Level, is_lawn: Bool }

fn Sprinkler.flow(self) -> Int { 125 + 150 * @flow_level }
fn Sprinkler.rate(self) -> Int { 100 + 5 * @rate_level }

fn Sprinkler.depth(self) -> Int {
  if @is_lawn { 50 } else { 80 }
}

type Step =
  | add(Name, Sprinkler)
  | remove(Name)
  | move(Name, Name, Valve)
  | pin(Name, Valve)
  | unpin(Name)
  | split(Name, Valve)
  | supply(Level)
  | valves(Valve)
  | tolerance(Level)
  | regroup

fn decimal(hundredths: Int) -> Text { "{hundredths / 100}.{(hundredths % 100).zero_pad(2)}" }

fn Step.line(self) -> Text {
  match self {
    :add(name, head) => {
      planting = if head.is_lawn { "lawn" } else { "roses" }
      "head {name.name} {decimal(head.flow())} {decimal(head.rate())} {planting}"
    }
    :remove(name) => "remove {name.name}"
    :move(first, second, valve) => "move {first.name} {second.name} to {valve}"
    :pin(name, valve) => "pin {name.name} to {valve}"
    :unpin(name) => "unpin {name.name}"
    :split(name, valve) => "split {valve} {name.name}"
    :supply(level) => "supply {4 + 2 * level}"
    :valves(count) => "valves {count}"
    :tolerance(level) => "tolerance {5 * level}%"
    :regroup => "regroup"
  }
}

// Where a head was printed. Zone 0 is the list of heads that couldn't be placed.
data Spot { name: Name, zone: Int, is_pinned: Bool }

// A printed plan, with the first line of each zone, and whether a question came before it.
data Printed {
  limits: Text = "",
  zones: Map<Int, Text> = Map(),
  spots: List<Spot> = [],
  asked: Bool = false,
}

fn number_in(line: Str, position: Int) -> Int {
  word = line.words().get(position) else panic("the line is too short")
  word.trim_chars(ascii_set(":%.")).replace(".", "").to_int() else panic("that isn't a number")
}

fn read_plans(output: Str) -> List<Printed> {
  var plans = List<Printed>(), printed = Printed {}, zone = 0
  for line in output.lines() {
    if line.starts_with("Split ") { printed.asked = true }
    if line.starts_with("Supply ") { printed.limits = line }
    if line.starts_with("Couldn't") { zone = 0 }
    if line.starts_with("Zone ") {
      zone = number_in(line, 1)
      expect not printed.zones.has(zone)
      printed.zones[zone] = line
    }

    if line.starts_with("  ") {
      names = if zone == 0 { line } else { line.cut(':').1 else panic("there are no heads") }
      for listed in (if zone == 0 { names.first_bytes(3) } else { names }).split(',') {
        name = Name.from_name(listed.trim().first_bytes(1)) else panic("that isn't a head")
        printed.spots.push(Spot { name, zone, is_pinned: listed.ends_with("(pinned)") })
      }
    }

    if line.contains(" placed, on ") { plans.push(replace(edit printed, Printed {})) }
  }

  plans
}

fn check_plan(printed: Printed, heads: Map<Name, Sprinkler>) {
  expect printed.spots.size == heads.size
  for name, _ in heads { expect printed.spots.count(spot => spot.name == name) == 1 }

  for zone, line in printed.zones {
    members =
      printed.spots.filter(spot => spot.zone == zone).filter_map(spot => heads.get(spot.name))
    flow = members.sum(head => head.flow())
    rates = members.map(head => head.rate()).sorted()
    (low, high) = (rates[0], rates[rates.size - 1])
    var minutes = 0
    while members.any(head => head.rate() * minutes < head.depth() * 60) { minutes += 1 }

    expect line
      == "Zone {zone}: {decimal(flow)} gpm, {decimal(low)} to {decimal(high)} in/h, run {minutes} min"
    expect flow <= number_in(printed.limits, 1)
    expect 1 <= zone <= number_in(printed.limits, 3)
    expect (high - low) * 100 <= low * number_in(printed.limits, 7)
  }
}

fn check_change(before: Printed, after: Printed, step: Step, says_yes: Bool) {
  for was in before.spots {
    now = after.spots.first_where(spot => spot.name == was.name) else continue
    is_named = step.line().words().has(was.name.name)
    if was.is_pinned and not (is_named and step is :pin(_, _) | :unpin(_)) { expect now == was }
    if was.zone == 0 or now.zone == was.zone or (after.asked and says_yes) { continue }

    // Without a yes, only a named head moves, and it leaves nothing behind to take a free valve.
    expect is_named and not after.asked
    expect before.zones.has(now.zone)
      or before.spots.all(spot => spot.zone != was.zone or step.line().words().has(spot.name.name))
  }
}

test "every plan that a session prints keeps the rules" (
  first_heads: [Sprinkler; 5],
  steps: List<(Step, Bool)>,
) with scenarios {
  var script: List<(Step, Bool)> = []
  for at, head in first_heads { script.push((:add(Name.all[at], head), false)) }
  script.extend(steps)

  // An answer that no question asked for is refused, and changes nothing.
  var input = "supply 10\nvalves 3\ndepth 0.8 roses\n"
  for (step, says_yes) in script {
    input.add("{step.line()}\n{if says_yes { "yes" } else { "no" }}\nplan\n")
  }

  scenarios.run(main.main, autostart: false, () => {
    plans = read_plans(run_command("", input: input).stdout)
    expect plans.size == script.size

    var heads = Map<Name, Sprinkler>()
    for at, (step, says_yes) in script {
      if step is :add(name, head) and not heads.has(name) { heads[name] = head }
      if step is :remove(name) { _ = heads.swap_remove(name) }

      check_plan(plans[at], heads)
      if at > 0 { check_change(plans[at - 1], plans[at], step, says_yes) }
    }
  })
}
