// Works out the grouping with the fewest zones, for a planting that has few kinds of nozzle. Like
// the search, it only proposes: Plan decides whether each head really fits.
//
// Heads of one kind are interchangeable, so all that matters of a set of heads is its tally: how
// many it has of each kind. There are at most 16 × 16 × 16 × 16 of those, and the best way to group
// each follows from the best ways for those with one head fewer.
import ./limits { Amount, Flow, Limits, Rate }
import ./plan { Head }

const max_heads = 60
const max_kinds = 4

// Tallies are numbered so that one more head of this kind adds `stride`.
data Kind { flow: Flow, rate: Rate, members: List<Size>, stride: Int }

fn Kind.count_in(self, tally: Int) -> Int { tally / @stride % (@members.size + 1) }

// A way to group a tally's heads by filling one zone after another. `room` is what's left in the
// last zone. It adds a head of `kind` to the way that's at `before`.
data Way { zones: Int, room: Amount, kind: Size, before: Size }

// A way with fewer zones is always as good, since it can open an empty one.
fn Way.beats(self, other: Way?) -> Bool {
  rival = other else return true
  @zones < rival.zones or (@zones == rival.zones and @room > rival.room)
}

// Also returns the number of tallies. The last one has all the heads.
fn kinds_of(heads: [Head]) -> (List<Kind>, Int)? {
  indexes: List<Size> = List.filled_by(heads.size, index => index)
  alike = indexes.group_by(index => (heads[index].flow.units, heads[index].rate.units))
  if heads.size > max_heads or alike.size > max_kinds { return none }

  var kinds = List<Kind>(), stride = 1
  for _, members in alike {
    head = heads[members[0]]
    kinds.push(Kind { flow: head.flow, rate: head.rate, members, stride })
    stride *= members.size + 1
  }

  (kinds, stride)
}

// Returns the positions of the kinds in each band of rates that may share a zone. A band begins at
// one kind's rate, and reaches as high as the tolerance allows.
fn bands_of(kinds: [Kind], limits: Limits) -> List<List<Size>> {
  positions: List<Size> = List.filled_by(kinds.size, at => at)
  kinds.map(
    lowest => positions.filter(
      at => lowest.rate <= kinds[at].rate and limits.tolerance.allows(lowest.rate, kinds[at].rate)
    )
  )
}

// Returns the best way for each tally and each band that its last zone could be in. Then returns
// where the best way for all the heads is.
fn find_ways(kinds: [Kind], tallies: Int, limits: Limits) -> (List<Way?>, Size) {
  bands = bands_of(kinds, limits)
  var ways = List<Way?>(), best_at = List<Size>()
  ways.grow_by(bands.size, Way { zones: 0, room: 0, kind: 0, before: 0 })
  best_at.push(0)

  for tally in 1..tallies {
    var best: Way? = none
    best_at.push(0)
    for band, allowed in bands {
      var found: Way? = none
      for at in allowed {
        kind = kinds[at]
        if kind.count_in(tally) == 0 { continue }

        // The head either opens a zone, or joins a last zone that's in this band.
        without = tally - kind.stride
        closed = ways[best_at[without]] else panic("every tally has a way")
        opening = Way {
          zones: closed.zones + 1,
          room: limits.supply - kind.flow,
          kind: at,
          before: best_at[without],
        }

        if opening.beats(found) { found = opening }

        before = without * bands.size + band
        if ways[before] is some(open) and kind.flow <= open.room {
          joining = Way { zones: open.zones, room: open.room - kind.flow, kind: at, before }
          if joining.beats(found) { found = joining }
        }
      }

      if found is some(way) and way.beats(best) { (best, best_at[tally]) = (way, ways.size) }
      ways.push(found)
    }
  }

  (ways, best_at[tallies - 1])
}

// Returns the indexes of the heads in each zone, or none if there are too many heads or kinds.
pub fn pack(heads: [Head], limits: Limits) -> List<List<Size>>? {
  require every head in heads { head.flow <= limits.supply }

  (kinds, tallies) = try kinds_of(heads)
  (ways, last) = find_ways(kinds, tallies, limits)

  // This goes back through the ways, so it meets each kind's last head first.
  var groups = List<List<Size>>(), at = last, tally = tallies - 1
  while tally > 0 {
    way = ways[at] else panic("a way adds to another")
    kind = kinds[way.kind]
    groups.grow_to(way.zones, [])
    groups[way.zones - 1].push(kind.members[kind.count_in(tally) - 1])
    (at, tally) = (way.before, tally - kind.stride)
  }

  groups
}
