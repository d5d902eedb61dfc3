// A slow, plain model of the rules in NOTES.md, for the random sessions. It uses none of the
// program's code. Numbers are in hundredths, and zone 0 means none.
pub data Head {
  name: Text,
  flow: Int,
  rate: Int,
  planting: Text,
  zone: Int = 0,
  is_pinned: Bool = false,
}

pub type Tolerance = percent(Int) | spread(Int)

pub data Garden {
  supply: Int,
  valves: Int,
  tolerance: Tolerance = :percent(10),
  depth: Int = 50,
  own_depths: Map<Text, Int> = Map(),  // in the order that the plantings got them
  heads: List<Head> = [],
}

pub fn decimal(hundredths: Int) -> Text { "{hundredths / 100}.{(hundredths % 100).zero_pad(2)}" }

pub fn Tolerance.words(self) -> Text {
  match self {
    :percent(percent) => "{percent}%"
    :spread(spread) => "{decimal(spread)} in/h"
  }
}

pub fn Garden.members(self, zone: Int) -> List<Head> { @heads.filter(head => head.zone == zone) }

pub fn Garden.zones(self) -> List<Int> {
  Set.of(@heads.map(head => head.zone)).keys().filter(zone => zone != 0).sorted()
}

pub fn Garden.waters(self, zone: Int, planting: Str) -> Bool {
  @members(zone).any(head => head.planting == planting)
}

pub fn Garden.is_mixed(self, zone: Int) -> Bool {
  Set.of(@members(zone).map(head => head.planting)).size > 1
}

// The valves in use, and then how many of those are mixed. There are only two plantings.
pub fn Garden.valve_counts(self) -> (Int, Int) {
  (@zones().size, @zones().count(zone => @is_mixed(zone)))
}

pub fn Garden.free_valve(self) -> Int? {
  List.filled_by(@valves, below => below + 1).first_where(valve => @members(valve).is_empty())
}

fn Garden.rates_match(self, heads: [Head]) -> Bool {
  heads.all(low => heads.all(high => match @tolerance {
    :percent(percent) => (high.rate - low.rate) * 100 <= low.rate * percent
    :spread(spread) => high.rate - low.rate <= spread
  }))
}

fn Garden.can_share(self, heads: [Head]) -> Bool {
  heads.sum(head => head.flow) <= @supply and @rates_match(heads)
}

// Rules 2, 3 and 4.
pub fn Garden.keeps_limits(self) -> Bool {
  @zones().all(zone => 1 <= zone <= @valves and @can_share(@members(zone)))
}

// Why a head has no zone, or none if there's room for it.
pub fn Garden.reason(self, head: Head) -> Str? {
  if head.flow > @supply { return "it needs more than the whole supply" }

  own = @zones().filter(zone => @waters(zone, head.planting))
  fitting = own.filter(zone => @can_share(@members(zone) + [head]))
  if @free_valve() is not none or fitting.any(zone => not @is_mixed(zone)) { return none }
  if not fitting.is_empty() {
    return "no valve is free, and it fits only a zone with mixed plantings"
  }

  if own.is_empty() { return "no valve is free, and no zone waters its planting" }
  if own.any(zone => @rates_match(@members(zone) + [head])) {
    return "no valve is free, and it would take each matching zone over the supply"
  }

  "no valve is free, and its rate matches no zone of its planting"
}

// Puts the picked heads in a zone, and then leaves each other head where it is if it still fits,
// with pinned and earlier heads first. The rest have no zone. Returns none if that has to be
// refused.
pub fn Garden.rearranged(self, picked: [Text] = [], zone: Int = 0) -> Garden? {
  var after = copy self
  for edit head in after.heads {
    if picked.has(head.name) {
      if head.is_pinned and head.zone != zone { return none }
      head.zone = zone
    } else if not head.is_pinned {
      head.zone = 0
    }
  }

  if not after.keeps_limits() { return none }
  for at, was in @heads {
    if after.heads[at].zone != 0 { continue }
    after.heads[at].zone = was.zone
    if not after.keeps_limits() { after.heads[at].zone = 0 }
  }

  after
}

pub fn Garden.with_pins(self, picked: [Text], is_pinned: Bool) -> Garden {
  heads = @heads.map(head => if picked.has(head.name) { Head { ..head, is_pinned } } else { head })
  Garden { ..self, heads }
}

// Gives the picked heads these figures. They hold on to their zones as pinned heads do.
pub fn Garden.with_figures(self, picked: [Text], flow: Int, rate: Int) -> Garden? {
  heads = @heads.map(head => if picked.has(head.name) { Head { ..head, flow, rate } } else { head })
  var after = try Garden { ..self, heads }.with_pins(picked, true).rearranged()
  for at, was in @heads { after.heads[at].is_pinned = was.is_pinned }
  after
}

// The zones that lose a head that wasn't picked, or send only some of their heads to a free valve.
pub fn Garden.split_by(self, after: Garden, picked: [Text]) -> List<Int> {
  @zones().filter(zone => {
    members = after.heads.filter(now => @members(zone).any(was => was.name == now.name))
    members.any(
      now => now.zone != zone
        and (not picked.has(now.name)
          or (@members(now.zone).is_empty() and members.any(other => other.zone != now.zone)))
    )
  })
}

pub fn Head.figures(self) -> Text { "{decimal(@flow)} gpm, {decimal(@rate)} in/h" }

pub fn Head.words(self) -> Text { "{@name} ({@figures()}, {@planting})" }

fn Garden.depth_of(self, planting: Str) -> Int { @own_depths.get(planting) else @depth }

fn Garden.printed_zone(self, zone: Int) -> Text {
  members = @members(zone)
  flow = decimal(members.sum(head => head.flow))
  rates = members.map(head => head.rate).sorted()
  (low, high) = (decimal(rates[0]), decimal(rates[rates.size - 1]))
  var minutes = 0
  while members.any(head => head.rate * minutes < @depth_of(head.planting) * 60) { minutes += 1 }

  var text = "Zone {zone}: {flow} gpm, {low} to {high} in/h, run {minutes} min\n"
  for planting, heads in members.group_by(head => head.planting) {
    names = heads.map(head => head.name + if head.is_pinned { " (pinned)" } else { "" })
    text.add("  {planting} ({decimal(@depth_of(planting))} in): {names.join(", ")}\n")
  }

  text
}

// What `plan` prints, once it has placed what it can.
pub fn Garden.printed(self) -> Text {
  valves = @valves.with_noun("valve", "valves")
  var text = "Supply {decimal(@supply)} gpm, {valves}, rates within {@tolerance.words()}.\n"
  for zone in @zones() { text.add(@printed_zone(zone)) }

  unplaced = @members(0)
  if not unplaced.is_empty() { text.add("Couldn't be placed:\n") }
  for head in unplaced {
    text.add("  {head.words()}: {@reason(head) else "there's room for it"}\n")
  }

  heads = @heads.size.with_noun("head", "heads")
  used = @zones().size.with_noun("valve", "valves")
  text.add("{@heads.size - unplaced.size} of {heads} placed, on {used}.\n")
  for planting, depth in @own_depths {
    if @heads.all(head => head.planting != planting) {
      text.add("No head waters \"{planting}\", so its depth of {decimal(depth)} in isn't used.\n")
    }
  }

  text
}

fn names_of(heads: [Head]) -> Text { heads.map(head => head.name).join(" ") }

// What `save` writes, once the supply and the valves are set.
pub fn Garden.saved(self) -> Text {
  var text = "supply {decimal(@supply)}\nvalves {@valves}\ntolerance {@tolerance.words()}\n"
  text.add("depth {decimal(@depth)}\n")
  for planting, depth in @own_depths { text.add("depth {decimal(depth)} {planting}\n") }
  for head in @heads {
    text.add("head {head.name} {decimal(head.flow)} {decimal(head.rate)} {head.planting}\n")
  }

  for zone in @zones() { text.add("zone {zone} {names_of(@members(zone))}\n") }
  pinned = @heads.filter(head => head.is_pinned)
  if not pinned.is_empty() { text.add("pinned {names_of(pinned)}\n") }
  text + "end\n"
}

// Gives the heads the zones and pins that a file's lines do. Returns none if that has to be
// refused.
pub fn Garden.opened(self, zone_lines: [(Int, List<Text>)], pinned_lines: [List<Text>]) -> Garden? {
  lists = zone_lines.map(line => line.1) + pinned_lines
  is_known = lists.all(names => names.all(name => @heads.any(head => head.name == name)))
  if not is_known or lists.any(names => names.is_empty()) { return none }

  placed = zone_lines.flat_map(line => line.1)
  pinned = pinned_lines.flat_map(names => names)
  if Set.of(placed).size < placed.size or not pinned.all(name => placed.has(name)) { return none }
  if Set.of(zone_lines.map(line => line.0)).size < zone_lines.size { return none }

  var after = @with_pins(pinned, true)
  for edit head in after.heads {
    head.zone = zone_lines.first_where(line => line.1.has(head.name))?.0 else 0
  }

  if after.keeps_limits() { after } else { none }
}
