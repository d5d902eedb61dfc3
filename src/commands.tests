fn message_for(line: Str) -> Text {
  _ = parse(line) catch mistake { return mistake.message }
  "accepted"
}

test "settings" {
  expect parse("supply 12.5") == :set_supply(12.50)
  expect parse("  VALVES\t6 ") == :set_valves(6)
  expect parse("tolerance 7.5%") == :set_tolerance(:percent(7.50))
  expect parse("tolerance 0 %") == :set_tolerance(:percent(0))
  expect parse("tolerance 0.2 in/h") == :set_tolerance(:inches_per_hour(0.20))
  expect parse("depth .75") == :depth(:set_standard(0.75))
  expect parse("depth 1 Rose  Bed")
    == :depth(:set_own("rose bed", OwnDepth { depth: 1, planting_name: "rose bed" }))
}

test "default takes the place of a depth, in any case, and is a planting anywhere else" {
  expect parse("depth DEFAULT Große  Wiese") == :depth(:clear_own("grosse wiese", "große wiese"))
  expect parse("depth default default") == :depth(:clear_own("default", "default"))
  expect parse("depth 1 default") is :depth(:set_own("default", _))
  expect message_for("depth default") == "expected depth default PLANTING"
  expect message_for("depth") == "expected depth INCHES [PLANTING]"
}

test "a head's planting is the rest of the line" {
  expect parse("head A1 1.85 1.6 Back Lawn") == :add_head(Head {
    name: "A1",
    flow: 1.85,
    rate: 1.60,
    planting: "back lawn",
    planting_name: "back lawn",
  })
}

test "commands that pick heads" {
  expect parse("move a to TO 2") == :move(["a", "to"], 2)
  expect parse("pin a to 1") == :pin(["a"], 1)
  expect parse("move to 2") == :move([], 2)
  expect parse("split 3 a b") == :split(["a", "b"], 3)
  expect message_for("move a 2") == "expected move [HEAD...] to ZONE"
  expect message_for("pin a to 0") == "the zone has to be a whole number from 1 up, not 0"
}

test "change reads its names as move does, and its numbers as head does" {
  expect parse("CHANGE a to TO .5 2") == :change(["a", "to"], 0.50, 2)
  expect parse("change to 1 1.55") == :change([], 1, 1.55)
  expect message_for("change {each("", "to", "to 1", "a to 1", "a 1 1", "a to 1 1 roses")}")
    == "expected change [HEAD...] to GPM IN/H"

  figures = each("0 1", "1 -1", "1.005 1", "1 ten", "99999999999999999999 1")
  expect message_for("change a to {figures}") == message_for("head a {figures} lawn")
}

test "blank lines and comments are skipped" {
  expect parse(each("", "  ", "# head a 1 1 lawn")) is none
}

test "a number is never rounded or guessed at" {
  word = each("0", "-1", "1.005", "1,5", "ten", "99999999999999999999")
  expect message_for("head a {word} 1 lawn")
    == "the flow has to be a number above 0 with up to 2 decimals, not {word}"
  expect message_for("valves {word}")
    == "the number of valves has to be a whole number from 1 up, not {word}"
}

test "a line in the wrong form gets its usage" {
  expect message_for("head a 1 1") == "expected head NAME GPM IN/H PLANTING"
  expect message_for("tolerance 10") == "expected tolerance N% | N in/h"
  expect message_for("tolerance -1%")
    == "the tolerance has to be 0 or more with up to 2 decimals, not -1"
  expect message_for("supply 1 2") == "expected supply GPM"
  expect message_for("water") == "water isn't a command; type help for the list"
}

test "no operands make the parser panic" (verb: Verb, words: List<Text>) {
  _ = message_for("{verb.name} {words.join(" ")}")
}

test "a design's name is one word, which keeps its case and gets its ending once" {
  expect parse("SAVE Smith") == :save("Smith.zones")
  expect parse("save a.zones") == :save("a.zones")
  expect parse("save a.zones.zones") == :save("a.zones.zones")
  expect parse("save a.ZONES") == :save("a.ZONES.zones")
  expect parse("save") == :save(none)
  expect parse("open Smith") == :open("Smith.zones")
  expect message_for(each("open", "open a b")) == "expected open NAME"
  expect message_for("open /a") == "a design's name can't have a /, as /a does"
  expect message_for("save a b") == "expected save [NAME]"
  expect message_for("save ../a") == "a design's name can't have a /, as ../a does"
}

type Piece = hash | digit | space | tab | letter | accented

table Piece.text(self) -> Str {
  :hash     => "#"
  :digit    => "7"
  :space    => " "
  :tab      => "\t"
  :letter   => "x"
  :accented => "é"
}

test "a planting is refused just when part of it could be a comment" (pieces: List<Piece>) {
  start = each("head a 1 1", "depth 1", "depth default")
  for size in 0..=pieces.size {
    typed = pieces[..size].map(piece => piece.text()).join("")
    has_comment = typed.count("#") > typed.count("#7")
    for planting in ["{typed} bed", "bed{typed}"] {
      expected = if has_comment { "a comment needs its own line" } else { "accepted" }
      expect message_for("{start} {planting}").starts_with(expected)
    }
  }
}
