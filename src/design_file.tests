import random
import unicode
import ./limits { Flow, Rate }
import ./model
import ./watering { Depth }

fn rewritten(contents: [u8]) -> Text { write(read(contents)) }

test "a file's lines are read as if typed, in any order" {
  edited = """
    PINNED b
    Zone 02 B #1
    supply 1
    pinned b b
    depth 1 Vines
    depth 2 roses
    depth default vines
    depth 3 vines
      # a comment
    head #1 1 1 Front  Lawn
    head b\t2 1.5 roses
    zone 1 c
    head c 3 1 lawn
    tolerance 50 %
    valves 2
    supply 3
    End

    # more
    """
  saved = """
    supply 3.00
    valves 2
    tolerance 50%
    depth 0.50
    depth 2.00 roses
    depth 3.00 vines
    head #1 1.00 1.00 front lawn
    head b 2.00 1.50 roses
    head c 3.00 1.00 lawn
    zone 1 c
    zone 2 #1 b
    pinned b
    end

    """
  expect rewritten(each("", "\u{feff}") + edited.replace("\n", each("\n", "\r\n"))) == saved
}

test "a fault has its line and its reason" {
  (lines, line_number, message) = each(
    ("head c 0 1 lawn", 5, "the flow has to be a number above 0 with up to 2 decimals, not 0"),
    ("head A 1 1 lawn", 5, "there's already a head named A"),
    ("depth default lawn", 5, "\"lawn\" has no depth of its own"),
    ("# \u{1b}[2J", 5, "the line has a control character"),
    ("pin a to 1", 5, "a design can't have a pin line"),
    ("save x", 5, "a design can't have a save line"),
    ("water", 5, "a design can't have a water line"),
    ("end now", 5, "expected end"),
    ("end\n", 7, "the file goes on after its end line"),
    ("zone 1", 5, "expected zone ZONE HEAD..."),
    ("zone 0 a", 5, "the zone has to be a whole number from 1 up, not 0"),
    ("pinned", 5, "expected pinned HEAD..."),
    ("zone 1 a x", 5, "there's no head named x"),
    ("zone 1 a\npinned a x", 6, "there's no head named x"),
    ("zone 1 a A", 5, "A is already in zone 1"),
    ("zone 2 a\nzone 1 a", 6, "a is already in zone 2"),
    ("zone 1 a\nzone 01 b", 6, "zone 1 already has a line"),
    ("pinned b\nzone 1 a", 5, "b is pinned, but has no zone"),
    ("zone 1 a b\nsupply 9.99", 5, "with b, zone 1 would draw more than the supply"),
    ("zone 1 a b\ntolerance 9.99%", 5, "with b, zone 1 would have rates too far apart"),
    ("zone 3 a", 5, "with a, zone 3 would have no valve on the controller"),
  )
  expect read(
    "supply 10\nvalves 2\nhead a 5 1 lawn\nhead b 5 1.1 lawn\n{lines}\nend\n"
  ) fails Fault { line_number, message }
}

test "a file that isn't UTF-8, or was cut short anywhere, is refused" {
  expect read(concat(["end\n# ", [0xe9]])) fails Fault {
    line_number: 2,
    message: "the line isn't UTF-8",
  }

  whole = "supply 10\nvalves 2\nhead end 5 1 lawn\nzone 1 end\npinned end\nend"
  expect read(whole[..each(0..whole.size)]) fails Fault { .. }
}

// A file has only a planting's name, in lower case, so that has to lead back to the same key.
test "a planting is the same one in lower case, whatever its letters and accents" {
  accent = each("", "\u{301}", "\u{307}", "\u{345}\u{301}")
  for code in 0..0x2_0000 {
    if Char.of(u32(code)) is some(char) and unicode.lower("{char}") != "{char}" {
      typed = "a{char}{accent}"
      expect unicode.name_key(unicode.lower(typed)) == unicode.name_key(typed)
    }
  }
}

// Makes one word that could be typed out of any text.
fn word_of(text: Str) -> Text {
  var word = ""
  for char in text.chars {
    if not char.is_space() and not char.is_unsafe_to_print() { word.push_char(char) }
  }

  if word.is_empty() { "end" } else { word }
}

data Sample { name: Text, flow: Flow, rate: Rate, planting: Text, depth: Depth?, zone: Zone }

test "what's written reads back as the same design, whatever its names and numbers" (
  limits: Limits,
  standard: Depth,
  samples: List<(Sample, Bool)>,
) {
  var draft = Draft { design: Design.new() }, plan = Plan(limits)
  draft.design.depths.standard = standard
  for (sample, is_pinned) in samples {
    (name, planting) = (word_of(sample.name), word_of(sample.planting).replace("#", "#1"))
    if sample.depth is some(depth) { draft.add_line(0, "depth {depth} {planting}") }
    if draft.design.find(name) is not none { continue }

    index = plan.entries.size
    draft.add_line(0, "head {name} {sample.flow} {sample.rate} {planting}")
    plan.add(draft.design.plan.entries[index].head)
    if plan.put(index, sample.zone) is none { plan.set_pinned(index, is_pinned) }
  }

  draft.design.start_with(plan)
  opened = read(write(draft.design))
  expect opened.plan == plan and opened.depths.standard == standard
  expect opened.depths.by_planting.entry_list() == draft.design.depths.by_planting.entry_list()
}

// Returns up to three names, of which h5 is no head's.
fn some_names(edit rng: random.Rng) -> List<Text> {
  List.filled_by((2 + rng.below(8)) / 3, _ => "h{rng.below(21) / 4}")
}

test "an edited file opens just when the model says, and as its design" (seed: u64) {
  var rng = random.new(seed)
  for _ in 0..50 {
    heads = List.filled_by(5, at => model.Head {
      name: "h{at}",
      flow: 100 + 100 * rng.below(3),
      rate: 100 + 5 * rng.below(4),
      planting: if rng.below(2) == 0 { "lawn" } else { "roses" },
    })

    garden = model.Garden { supply: 299 + 100 * rng.below(4) + rng.below(2), valves: 3, heads }
    zone_lines = List.filled_by(rng.below(4), _ => (1 + rng.below(4), some_names(edit rng)))
    pinned_lines = List.filled_by(rng.below(5) / 2, _ => some_names(edit rng))

    var lines = garden.saved().lines().map(line => "{line}")
    for line in zone_lines.map(((zone, names)) => "zone {zone} {names.join(" ")}")
        + pinned_lines.map(names => "pinned {names.join(" ")}") {
      lines.insert(rng.below(lines.size), line)
    }

    if garden.opened(zone_lines, pinned_lines) is some(expected) {
      expect rewritten(lines.join("\n")) == expected.saved()
    } else {
      expect read(lines.join("\n")) fails Fault { line_number: some(_), .. }
    }
  }
}
