// Reads the commands that the designer types. Every number's range is checked here.
import unicode
import ./limits { Amount, Flow, NonNegative, Positive, Rate, Tolerance, ValveCount }
import ./mistakes { Mistake }
import ./plan { Head, Zone }
import ./watering { DepthChange, OwnDepth }

// With no names, a command asks the designer to pick heads from a list.
pub type Command =
  | set_supply(Flow)
  | set_valves(ValveCount)
  | set_tolerance(Tolerance)
  | depth(DepthChange)
  | add_head(Head)
  | change(names: List<Text>, flow: Flow, rate: Rate)
  | remove(names: List<Text>)
  | show_plan
  | regroup
  | move(names: List<Text>, zone: Zone)
  | pin(names: List<Text>, zone: Zone)
  | unpin(names: List<Text>)
  | split(names: List<Text>, zone: Zone)
  | save(file_name: Text?)
  | open(file_name: Text)
  | help
  | quit

table Verb  | usage: Str                     | summary: Str {
  supply    | "supply GPM"                   | "set the flow that the supply gives"
  valves    | "valves COUNT"                 | "set how many valves the controller has"
  tolerance | "tolerance N% | N in/h"        | "set how far apart a zone's rates may be (10%)"
  depth     | "depth INCHES [PLANTING]"      | "set the target depth (0.50), or one planting's"
  head      | "head NAME GPM IN/H PLANTING"  | "add a head, as in: head a1 1.85 1.6 lawn"
  change    | "change [HEAD...] to GPM IN/H" | "give heads another flow and rate"
  remove    | "remove [HEAD...]"             | "remove heads"
  plan      | "plan"                         | "place heads that have no zone, and print the plan"
  regroup   | "regroup"                      | "look for a better grouping of all unpinned heads"
  move      | "move [HEAD...] to ZONE"       | "move heads to a zone"
  pin       | "pin [HEAD...] to ZONE"        | "move heads to a zone, and keep them there"
  unpin     | "unpin [HEAD...]"              | "let heads move again"
  split     | "split ZONE [HEAD...]"         | "give some of a zone's heads a free valve"
  save      | "save [NAME]"                  | "write the design to NAME.zones, or to the last file"
  open      | "open NAME"                    | "replace the design with the one in NAME.zones"
  help      | "help"                         | "print this list"
  quit      | "quit"                         | "stop"
}

const default_depth_usage = "depth default PLANTING"

pub fn help() -> Text {
  var rows = List<List<Text>>()
  for verb in Verb.all {
    rows.push([verb.usage, verb.summary])
    if verb is :depth {
      rows.push([default_depth_usage, "take away a planting's own depth"])
    }
  }

  unicode.format_table(rows, []) + "Leave out the heads to pick them from a list."
}

fn parse_positive(word: Str, what: Str) -> Positive {
  if Amount.read(word) is some(amount) and amount > 0 { return amount }
  fail Mistake { message: "{what} has to be a number above 0 with up to 2 decimals, not {word}" }
}

pub fn parse_count(word: Str, what: Str) -> Int {
  claim if succeeds { result >= 1 }

  if word.to_int() is some(count) and count >= 1 { return count }
  fail Mistake { message: "{what} has to be a whole number from 1 up, not {word}" }
}

fn parse_figures(flow: Str, rate: Str) -> (Flow, Rate) {
  (parse_positive(flow, "the flow"), parse_positive(rate, "the precipitation rate"))
}

fn parse_spread(word: Str) -> NonNegative {
  if Amount.read(word) is some(amount) and amount >= 0 { return amount }
  fail Mistake { message: "the tolerance has to be 0 or more with up to 2 decimals, not {word}" }
}

// Returns none if the unit is missing, since 10 in/h taken for 10% would let any rates share a
// zone.
fn parse_tolerance(text: Str) -> Tolerance? {
  if text.strip_suffix("%") is some(number) { return :percent(parse_spread(number.trim())) }
  number = try text.lower_ascii().strip_suffix("in/h")
  :inches_per_hour(parse_spread(number.trim()))
}

// A # begins a comment, unless it numbers something, as in "bed #2".
fn has_comment(text: Str) -> Bool {
  text.split('#').list()[1..].any(after => not (after.get(0) is some(byte) and byte.is_digit()))
}

// Returns a planting's key, and its name for printing. "Back  Lawn" and "back lawn" have one key.
fn parse_planting(words: [Str]) -> (Text, Text) {
  text = words.join(" ")
  if has_comment(text) {
    fail Mistake {
      message: "a comment needs its own line; a # in a planting has to be followed by a digit",
    }
  }

  (unicode.name_key(text), unicode.lower(text))
}

pub fn parse_names(words: [Str]) -> List<Text> { words.map(word => "{word}") }

// Reads "[HEAD...] to".
fn parse_names_to(words: [Str]) -> List<Text>? {
  [.., to] = words else return none
  if to.lower_ascii() != "to" { return none }
  parse_names(words[..words.size - 1])
}

// Reads "[HEAD...] to ZONE".
fn parse_destination(words: [Str]) -> (List<Text>, Zone)? {
  [.., zone] = words else return none
  (try parse_names_to(words[..words.size - 1]), parse_count(zone, "the zone"))
}

// Reads "INCHES [PLANTING]" or "default PLANTING".
fn parse_depth(words: [Str]) -> DepthChange? {
  first = try words.first()
  rest = words[1..]
  (planting, planting_name) = parse_planting(rest)
  if first.lower_ascii() == "default" {
    if rest.is_empty() { fail Mistake { message: "expected {default_depth_usage}" } }
    return :clear_own(planting, planting_name)
  }

  depth = parse_positive(first, "the depth")
  if rest.is_empty() { return :set_standard(depth) }
  :set_own(planting, OwnDepth { depth, planting_name })
}

fn parse_file_name(word: Str) -> Text {
  if word.has('/') {
    fail Mistake { message: "a design's name can't have a /, as {word} does" }
  }

  "{word.trim_suffix(".zones")}.zones"
}

// Returns none if the words don't have the form in the verb's usage.
fn parse_operands(verb: Verb, words: [Str]) -> Command? {
  match verb {
    :supply => {
      [flow] = words else return none
      :set_supply(parse_positive(flow, "the supply"))
    }
    :valves => {
      [count] = words else return none
      :set_valves(parse_count(count, "the number of valves"))
    }
    :tolerance => :set_tolerance(try parse_tolerance(words.join(" ")))
    :depth => :depth(try parse_depth(words))
    :head => {
      [name, gpm, inches_per_hour, _, ..] = words else return none
      (flow, rate) = parse_figures(gpm, inches_per_hour)
      (planting, planting_name) = parse_planting(words[3..])
      :add_head(Head { name, flow, rate, planting, planting_name })
    }
    :change => {
      [.., gpm, inches_per_hour] = words else return none
      names = try parse_names_to(words[..words.size - 2])
      (flow, rate) = parse_figures(gpm, inches_per_hour)
      :change(names, flow, rate)
    }
    :remove => :remove(parse_names(words))
    :plan => if words.is_empty() { :show_plan } else { none }
    :regroup => if words.is_empty() { :regroup } else { none }
    :move => {
      (names, zone) = try parse_destination(words)
      :move(names, zone)
    }
    :pin => {
      (names, zone) = try parse_destination(words)
      :pin(names, zone)
    }
    :unpin => :unpin(parse_names(words))
    :split => {
      zone = parse_count(try words.first(), "the zone")
      :split(parse_names(words[1..]), zone)
    }
    :save => match words {
      [] => :save(none)
      [name] => :save(parse_file_name(name))
      else => none
    }
    :open => {
      [name] = words else return none
      :open(parse_file_name(name))
    }
    :help => :help
    :quit => if words.is_empty() { :quit } else { none }
  }
}

// Returns a line's text, which is safe to print.
pub fn decode(bytes: [u8]) -> Text {
  line = bytes.utf8() else fail Mistake { message: "the line isn't UTF-8" }
  if line.char_list().any(char => char != '\t' and char.is_unsafe_to_print()) {
    fail Mistake { message: "the line has a control character" }
  }

  line
}

// A blank line or a comment has no words.
pub fn words_of(line: Str) -> List<Str> {
  words = unicode.words(line)
  if words.first() is some(first) and first.starts_with("#") { [] } else { words }
}

// Returns none if the first word isn't a command.
pub fn parse_words(first: Str, operands: [Str]) -> Command? {
  verb = try Verb.from_name(first.lower_ascii())
  parse_operands(verb, operands) else fail Mistake { message: "expected {verb.usage}" }
}

// Returns none for a blank line or a comment.
pub fn parse(line: Str) -> Command? {
  words = words_of(line)
  first = try words.first()
  parse_words(first, words[1..])
    else fail Mistake { message: "{first} isn't a command; type help for the list" }
}
