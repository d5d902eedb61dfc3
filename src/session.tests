// Runs random sessions through main, a line at a time, beside a model that's built from what was
// typed. The program only gets to choose the zone of a head that needs one. Everything else that it
// prints, asks or refuses has to be just what the model says.
import server/scenarios { HostProcess, read_file, start_command, write_file }
import ./model { Garden, Head, Tolerance, decimal }
import ./tool { Reply, send, with_tool }

// There are few of each value, so that steps often collide.
type Name = a | b | c | d | e | f | g
type Planting = lawn | roses
type DepthName = lawn | roses | rose | vines
type Valve = Int where 1 <= it <= 4
type Level = Int where 0 <= it <= 4
type Position = Int where 0 <= it <= 6
data Sprinkler { flow: Level, rate: Level, planting: Planting }

fn figures_at(flow: Level, rate: Level) -> (Int, Int) { (125 + 150 * flow, 200 + 10 * rate) }

// A position wraps around the list that's offered.
type Pick = one(Name) | two(Name, Name) | from_list(Position, Position) | nothing
type Answer = yes | no | nonsense

type Slot = first | second

// `annotate` is the designer adding a comment to a file in an editor.
type FileStep = save(Slot?) | open(Slot) | annotate(Slot)

type Step =
  | add(Name, Sprinkler)
  | change(Pick, flow: Level, rate: Level)
  | remove(Pick)
  | move(Pick, Valve)
  | pin(Pick, Valve)
  | unpin(Pick)
  | split(Pick, Valve)
  | supply(Level)
  | valves(Valve)
  | percent(Level)
  | spread(Level)
  | depth(Level, DepthName?)
  | default_depth(DepthName)
  | regroup
  | plan
  | stray_yes
  | file(FileStep)

const refused = Reply { is_refused: true }

data File { slot: Slot, text: Text, garden: Garden }

// `answer` is what to say if the program asks a question. `last` is the file that was last saved or
// opened, as it was then.
type Run {
  process: HostProcess,
  garden: Garden,
  answer: Answer = :no,
  files: Map<Slot, File> = Map(),
  last: File? = none,
}

fn zone_words(zone: Int) -> Text {
  if zone == 0 { "no zone" } else { "zone {zone}" }
}

fn zone_ending(line: Str) -> Int {
  if line.ends_with(" no zone") { return 0 }
  line.words().last()?.to_int() else panic("the line doesn't end with a zone")
}

fn list_of(action: Str, heads: [Head]) -> Reply {
  if heads.is_empty() { return refused }

  var text = "Heads to {action} (their numbers, or a blank line for none):\n"
  for at, head in heads {
    verb = if head.is_pinned { "pinned to" } else { "in" }
    text.add("  {at + 1}. {head.words()} {verb} {zone_words(head.zone)}\n")
  }

  Reply { text }
}

// Lists every head with its zone and its pin. Unlike `plan`, that changes nothing.
fn Run.look(self) -> Reply {
  list = send(@process, "remove")
  if not list.is_refused {
    expect send(@process, "") == Reply { text: "No heads were picked.\n" }
  }

  list
}

// Sends a command that takes heads, whose names go in place of HEADS. Returns the picked heads and
// the reply, unless the command ended before it had any.
fn Run.pick(self, line: Str, action: Str, pick: Pick, offered: [Head]) -> (List<Text>, Reply)? {
  names: List<Text> = match pick {
    :one(name) => ["{name.name}"]
    :two(first, second) => ["{first.name}", "{second.name}"]
    :from_list(_, _) | :nothing => []
  }

  reply = send(@process, line.replace("HEADS", names.join(" ").upper_ascii()))
  if not names.is_empty() {
    if names.all(name => @garden.heads.any(head => head.name == name)) { return (names, reply) }
    expect reply == refused
    return none
  }

  expect reply == list_of(action, offered)
  if offered.is_empty() { return none }
  :from_list(first, second) = pick else {
    expect send(@process, "") == Reply { text: "No heads were picked.\n" }
    return none
  }

  chosen = [first % offered.size, second % offered.size]
  (chosen.map(at => offered[at].name), send(@process, "{chosen[0] + 1} {chosen[1] + 1}"))
}

// Checks the zones that the program chose for heads that had none in `fixed`.
fn check_choices(fixed: Garden, after: Garden) {
  expect after.keeps_limits()
  for at, was in fixed.heads {
    now = after.heads[at]
    if was.zone != 0 { expect now == was }
    if was.zone == 0 and now.zone != 0 { expect not after.is_mixed(now.zone) }
  }
}

// Returns the garden with each head in the zone that a line such as "a: zone 1 -> zone 2" gives it.
fn with_moves(garden: Garden, reply: Reply) -> Garden {
  var after = copy garden
  for line in reply.text.lines() {
    if line.ends_with(" in/h") { continue }
    for edit head in after.heads {
      if line.starts_with("{head.name}: ") { head.zone = zone_ending(line) }
    }
  }

  after
}

// Answers a question. `done` is what a yes should print.
fn Run.agrees(self, done: Str = "") -> Bool {
  expect send(@process, @answer.name) == match @answer {
    :yes => Reply { text: done }
    :no => Reply { text: "Nothing was changed.\n" }
    :nonsense => refused
  }

  @answer is :yes
}

// Checks that the new figures and the moves were listed, and that a split was asked about, and
// answers that question.
fn Run.conclude(edit self, reply: Reply, after: Garden, picked: [Text]) {
  var figures = "", moves = ""
  for at, was in @garden.heads {
    now = after.heads[at]
    if now.figures() != was.figures() {
      figures.add("{was.name}: {was.figures()} -> {now.figures()}\n")
    }

    if now.zone != was.zone {
      moves.add("{was.name}: {zone_words(was.zone)} -> {zone_words(now.zone)}\n")
    }
  }

  splits = @garden.split_by(after, picked)
  if splits.is_empty() {
    expect reply == Reply { text: figures + moves }
  } else {
    zones =
      "{if splits.size == 1 { "zone" } else { "zones" }} {splits.map(zone => "{zone}").join(", ")}"
    expect reply == Reply { text: "{figures}{moves}Split {zones}? (yes or no)\n" }
    if not @agrees() { return }
  }

  @garden = after
}

// Checks an edit against the model's, in which the displaced heads have no zone yet.
fn Run.check_edit(edit self, reply: Reply, expected: Garden?, picked: [Text] = []) {
  fixed = expected else {
    expect reply == refused
    return
  }

  var after = copy fixed
  for at, told in with_moves(@garden, reply).heads {
    if fixed.heads[at].zone == 0 and @garden.heads[at].zone != 0 {
      after.heads[at].zone = told.zone
    }
  }

  check_choices(fixed, after)
  for at, now in after.heads {
    if now.zone == 0 and @garden.heads[at].zone != 0 { expect after.reason(now) is not none }
  }

  @conclude(reply, after, picked)
}

fn Run.set_limits(edit self, line: Str, garden: Garden) {
  @check_edit(send(@process, line), garden.rearranged())
}

fn Run.set_tolerance(edit self, tolerance: Tolerance) {
  @set_limits("tolerance {tolerance.words()}", Garden { ..@garden, tolerance })
}

fn Run.add(edit self, name: Name, sprinkler: Sprinkler) {
  (flow, rate) = figures_at(sprinkler.flow, sprinkler.rate)
  planting = sprinkler.planting.name
  is_refused = @garden.heads.any(head => head.name == name.name)
  expect send(@process, "head {name.name} {decimal(flow)} {decimal(rate)} {planting}")
    == Reply { is_refused }
  if not is_refused {
    @garden.heads.push(Head { name: name.name, flow, rate, planting })
  }
}

fn Run.set_depth(edit self, depth: Int, planting: DepthName?) {
  expect send(@process, "depth {decimal(depth)} {planting?.name.upper_ascii() else ""}") == Reply {}
  if planting is some(own) { @garden.own_depths[own.name] = depth } else { @garden.depth = depth }
}

fn Run.default_depth(edit self, planting: DepthName) {
  is_refused = not @garden.own_depths.has(planting.name)
  expect send(@process, "depth default {planting.name.upper_ascii()}") == Reply { is_refused }
  @garden.own_depths =
    Map.of_pairs(@garden.own_depths.into_list().filter(pair => pair.0 != planting.name))
}

fn Run.change(edit self, pick: Pick, flow_level: Level, rate_level: Level) {
  (flow, rate) = figures_at(flow_level, rate_level)
  line = "change HEADS to {decimal(flow)} {decimal(rate)}"
  (picked, reply) = @pick(line, "change", pick, @garden.heads) else return
  @check_edit(reply, @garden.with_figures(picked, flow, rate), picked)
}

fn Run.remove(edit self, pick: Pick) {
  (picked, reply) = @pick("remove HEADS", "remove", pick, @garden.heads) else return
  expect reply == Reply {}
  @garden.heads.retain(head => not picked.has(head.name))
}

fn Run.move(edit self, pick: Pick, zone: Int) {
  offered = @garden.heads.filter(head => not head.is_pinned and head.zone != zone)
  (picked, reply) = @pick("move HEADS to {zone}", "move to zone {zone}", pick, offered) else return
  @check_edit(reply, @garden.rearranged(picked, zone), picked)
}

fn Run.pin(edit self, pick: Pick, zone: Int) {
  offered = @garden.heads.filter(head => not (head.is_pinned and head.zone == zone))
  (picked, reply) = @pick("pin HEADS to {zone}", "pin to zone {zone}", pick, offered) else return
  moved = @garden.with_pins(picked, false).rearranged(picked, zone)
  @check_edit(reply, moved?.with_pins(picked, true), picked)
}

fn Run.unpin(edit self, pick: Pick) {
  offered = @garden.heads.filter(head => head.is_pinned)
  (picked, reply) = @pick("unpin HEADS", "unpin", pick, offered) else return
  @check_edit(reply, @garden.with_pins(picked, false))
}

fn Run.split(edit self, pick: Pick, zone: Int) {
  members = @garden.members(zone)
  offered = members.filter(head => not head.is_pinned)
  (picked, reply) = @pick("split {zone} HEADS", "split from zone {zone}", pick, offered) else return
  is_part = picked.all(name => members.any(head => head.name == name))
    and members.any(head => not picked.has(head.name))
  if is_part and @garden.free_valve() is some(valve) {
    @check_edit(reply, @garden.rearranged(picked, valve), picked)
  } else {
    expect reply == refused
  }
}

// Returns how many more heads the regrouping would place.
fn Run.regroup(edit self) -> Int {
  reply = send(@process, "regroup")
  if reply == Reply { text: "No better grouping was found.\n" } { return 0 }

  after = with_moves(@garden, reply)
  heads = @garden.heads.map(head => if head.is_pinned { head } else { Head { ..head, zone: 0 } })
  pins = Garden { ..@garden, heads }

  // An unpinned head may stay where it is, mixed zone or not, beside a pinned head of its planting
  // or if its whole planting is left alone.
  var fixed = copy pins
  for at, was in @garden.heads {
    is_left_alone = @garden.heads.all(
      other => other.planting != was.planting or other.zone == 0 or after.heads.has(other)
    )
    if after.heads[at] == was and was.zone != 0 {
      if is_left_alone or pins.waters(was.zone, was.planting) { fixed.heads[at] = was }
    }
  }

  check_choices(fixed, after)
  expect after.members(0).all(head => after.reason(head) is not none)

  gain = @garden.members(0).size - after.members(0).size
  expect gain > 0 or (gain == 0 and after.valve_counts() < @garden.valve_counts())
  @conclude(reply, after, [])
  gain
}

fn Run.plan(edit self) {
  reply = send(@process, "plan")
  var after = copy @garden
  for at, line in @look().text.lines() {
    if at > 0 { after.heads[at - 1].zone = zone_ending(line) }
  }

  check_choices(@garden, after)
  @garden = after

  // The hint is checked by a regrouping, which is declined if it asks.
  var hint = ""
  if not after.members(0).is_empty() {
    @answer = :no
    gain = @regroup()
    if gain > 0 { hint = "Type regroup to place {gain} more.\n" }
  }

  expect reply == Reply { text: after.printed() + hint }
}

// Checks that a command went ahead and printed `done`, or else asked first. Returns false if it was
// called off.
fn Run.goes_ahead(self, reply: Reply, should_ask: Bool, question: Str, done: Str) -> Bool {
  expect reply == Reply { text: if should_ask { "{question} (yes or no)\n" } else { "{done}" } }
  not should_ask or @agrees(done)
}

fn Run.save(edit self, given: Slot?) {
  // Each earlier line was refused just when the model said, and only a refusal writes there.
  implied = if @process.stderr().is_empty() { @last?.slot } else { none }
  reply = send(@process, "save {given?.name else ""}")
  slot = given else implied else {
    expect reply == refused
    return
  }

  is_foreign =
    @files.get(slot) is some(found) and (@last?.slot != slot or @last?.text != found.text)
  name = "{slot.name}.zones"
  if not @goes_ahead(reply, is_foreign, "Replace {name}?", "Saved {name}.\n") { return }
  file = File { slot, text: @garden.saved(), garden: @garden }
  @files[slot] = file
  @last = file
}

fn Run.open(edit self, slot: Slot) {
  reply = send(@process, "open {slot.name}")
  file = @files.get(slot) else {
    expect reply == refused
    return
  }

  is_unsaved = @last?.garden.saved() != @garden.saved()
  if @goes_ahead(reply, is_unsaved, "Discard unsaved changes?", "Opened {slot.name}.zones.\n") {
    @garden = file.garden
    @last = file
  }
}

fn Run.annotate(edit self, slot: Slot) {
  edit file = @files.get(slot) else return
  file.text.add("# checked\n")
  write_file("{slot.name}.zones", file.text)
}

fn Run.do_step(edit self, step: Step, answer: Answer) {
  @answer = answer
  match step {
    :add(name, sprinkler) => @add(name, sprinkler)
    :change(pick, flow, rate) => @change(pick, flow, rate)
    :remove(pick) => @remove(pick)
    :move(pick, zone) => @move(pick, zone)
    :pin(pick, zone) => @pin(pick, zone)
    :unpin(pick) => @unpin(pick)
    :split(pick, zone) => @split(pick, zone)
    :supply(level) =>
      @set_limits("supply {4 + 2 * level}", Garden { ..@garden, supply: 400 + 200 * level })
    :valves(valves) => @set_limits("valves {valves}", Garden { ..@garden, valves })
    :percent(level) => @set_tolerance(:percent(5 * level))
    :spread(level) => @set_tolerance(:spread(5 * level))
    :depth(level, planting) => @set_depth(20 + 35 * level, planting)
    :default_depth(planting) => @default_depth(planting)
    :regroup => _ = @regroup()
    :plan => @plan()
    :stray_yes => expect send(@process, "yes") == refused
    :file(:save(slot)) => @save(slot)
    :file(:open(slot)) => @open(slot)
    :file(:annotate(slot)) => @annotate(slot)
  }

  expect @look() == list_of("remove", @garden.heads)
  for slot in Slot.all {
    expect read_file("{slot.name}.zones") == @files.get(slot)?.text
  }
}

// A step, the answer to any question, and whether to print the plan afterward.
data Turn { step: Step, answer: Answer, prints_plan: Bool }

// Starts a session with these heads, and takes the turns.
fn check_against_model(heads: [Sprinkler], turns: [Turn]) {
  with_tool(() => {
    var run = Run { process: start_command(""), garden: Garden { supply: 1000, valves: 3 } }
    expect send(run.process, "supply 10\nvalves 3") == Reply {}
    for at, sprinkler in heads { run.add(Name.all[at], sprinkler) }

    for turn in turns {
      run.do_step(turn.step, turn.answer)
      if turn.prints_plan { run.plan() }
    }

    run.plan()
  })
}

test "a session does just what the rules say" (
  first_heads: [Sprinkler; 5],
  first_turns: [Turn; 6],
  more_turns: List<Turn>,
) with scenarios {
  plan = Turn { step: :plan, answer: :no, prints_plan: false }
  check_against_model(first_heads, [plan] + first_turns[..] + more_turns)
}

// Random steps seldom mix a zone that has room to spare.
test "a session that begins by mixing a zone does just what the rules say" (
  is_pinned: Bool,
  other_heads: [Sprinkler; 4],
  turns: [Turn; 6],
) with scenarios {
  pair = Planting.all.map(planting => Sprinkler { flow: 0, rate: 2, planting })
  step: Step = if is_pinned { :pin(:two(:a, :b), 1) } else { :move(:two(:a, :b), 1) }
  mix = Turn { step, answer: :no, prints_plan: true }
  check_against_model(pair + other_heads[..], [mix] + turns[..])
}

// Random steps seldom change a head in a zone that's full or has a pin.
test "a session that often changes heads does just what the rules say" (
  heads: [Sprinkler; 7],
  pin: (Name, Valve),
  rounds: [(Pick, Level, Level, Answer, Turn); 4],
) with scenarios {
  var turns: List<Turn> = [Turn { step: :pin(:one(pin.0), pin.1), answer: :no, prints_plan: true }]
  for (pick, flow, rate, answer, turn) in rounds {
    turns.push(Turn { step: :change(pick, flow, rate), answer, prints_plan: false })
    turns.push(turn)
  }

  check_against_model(heads, turns)
}

// Random steps seldom open a file that was saved.
test "a session that often saves and opens does just what the rules say" (
  heads: [Sprinkler; 4],
  rounds: [(Turn, [(FileStep, Answer); 2]); 5],
) with scenarios {
  var turns: List<Turn> = [Turn { step: :file(:save(:first)), answer: :no, prints_plan: true }]
  for (turn, file_steps) in rounds {
    turns.push(turn)
    for (step, answer) in file_steps {
      turns.push(Turn { step: :file(step), answer, prints_plan: false })
    }
  }

  check_against_model(heads, turns)
}
