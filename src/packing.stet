// Searches for the way to pack one planting's heads that needs the fewest new zones. It only
// proposes: Plan decides whether each head really fits.
import ./limits { Amount, Limits, Rate, Tolerance }
import ./plan { Head }

// Bin packing can take exponential time, so a search settles for its best packing so far after it
// has looked at this many bins. It counts work and not time, so the same input gets the same plan.
const max_looks = 2_000_000

// All that the search needs to know of a zone: its spare flow, and its range of rates.
pub data Bin { room: Amount, low: Rate, high: Rate }

fn Bin.accepts(self, head: Head, tolerance: Tolerance) -> Bool {
  head.flow <= @room and tolerance.allows(min(@low, head.rate), max(@high, head.rate))
}

fn Bin.plus(self, head: Head) -> Bin {
  Bin { room: @room - head.flow, low: min(@low, head.rate), high: max(@high, head.rate) }
}

// The bin that a head went into, and what it was before, which is none if the head opened it.
data Step { bin: Size, was: Bin? }

// A depth-first search, with a step for each head that's packed so far.
type Search { limits: Limits, bins: List<Bin>, steps: List<Step> = [], looks: Int = 0 }

// Packs the head into the first bin from `first` on that takes it, using at most `max_bins`.
fn Search.advance(edit self, head: Head, first: Size, max_bins: Int) -> Bool {
  if @bins.size > max_bins or first > @bins.size { return false }

  for bin in first..@bins.size {
    @looks += 1
    if @bins[bin].accepts(head, @limits.tolerance) {
      @steps.push(Step { bin, was: @bins[bin] })
      @bins[bin] = @bins[bin].plus(head)
      return true
    }
  }

  if @bins.size == max_bins { return false }
  @steps.push(Step { bin: @bins.size, was: none })
  @bins.push(Bin { room: @limits.supply - head.flow, low: head.rate, high: head.rate })
  true
}

// Unpacks the last head, and returns the bin that it was in.
fn Search.retreat(edit self) -> Size? {
  step = try @steps.pop()
  if step.was is some(was) { @bins[step.bin] = was } else { _ = @bins.pop() }
  step.bin
}

// Packs the heads in the given order. Returns the indexes of the heads in each bin, or none if it
// finds no packing with at most `max_bins`.
fn search(
  heads: [Head],
  order: [Size],
  open: [Bin],
  limits: Limits,
  max_bins: Int,
) -> List<List<Size>>? {
  var state = Search { limits, bins: copy open }, best: List<List<Size>>? = none
  var allowed = max_bins, first: Size = 0
  loop {
    depth = state.steps.size
    if depth == order.size {
      var members = List.filled(state.bins.size, List<Size>())
      for at, step in state.steps { members[step.bin].push(order[at]) }
      allowed = members.size - 1
      best = members
    } else if state.advance(heads[order[depth]], first, allowed) {
      // Swapping two like heads changes nothing, so the second never goes in an earlier bin.
      is_repeat = depth + 1 < order.size and are_alike(heads[order[depth]], heads[order[depth + 1]])
      first = if is_repeat { state.steps[depth].bin } else { 0 }
      continue
    }

    if state.looks > max_looks { return best }
    first = (state.retreat() else return best) + 1
  }
}

fn are_alike(a: Head, b: Head) -> Bool { a.flow == b.flow and a.rate == b.rate }

// Searches two orders. The first does well where rates decide the zones, and the second where flows
// do.
fn best_packing(
  heads: [Head],
  indexes: [Size],
  open: [Bin],
  limits: Limits,
  max_bins: Int,
) -> List<List<Size>>? {
  by_rate = indexes.sorted_by(index => (heads[index].rate.units, -heads[index].flow.units))
  by_flow = indexes.sorted_by(index => (-heads[index].flow.units, heads[index].rate.units))

  packed = search(heads, by_rate, open, limits, max_bins)
  fewer = if packed is some(bins) { bins.size - 1 } else { max_bins }
  search(heads, by_flow, open, limits, fewer) else packed
}

// Returns the indexes of the heads, in families: two heads of different families never share a new
// bin, since there's too wide a gap between their rates.
fn families(heads: [Head], tolerance: Tolerance) -> List<List<Size>> {
  indexes: List<Size> = List.filled_by(heads.size, index => index)
  var found = List<List<Size>>(), previous: Rate? = none
  for index in indexes.sorted_by(member => heads[member].rate.units) {
    rate = heads[index].rate
    if not (previous is some(below) and tolerance.allows(below, rate)) { found.push([]) }
    found[found.size - 1].push(index)
    previous = rate
  }

  found
}

// Families that compete for the room in some open bins, which no other family can use.
data Contest { families: List<List<Size>>, bins: Set<Size> }

// Divides the heads into contests, each of which can be packed without regard to the others.
fn contests(heads: [Head], open: [Bin], tolerance: Tolerance) -> List<Contest> {
  var found = List<Contest>()
  for family in families(heads, tolerance) {
    var bins = Set<Size>()
    for at, bin in open {
      if family.any(index => bin.accepts(heads[index], tolerance)) { bins.add(at) }
    }

    rivals = found.filter(rival => rival.bins.has_any(bins))
    found.retain(rival => not rival.bins.has_any(bins))
    for rival in rivals { bins.add_all(rival.bins) }
    found.push(Contest { families: rivals.flat_map(rival => rival.families) + [family], bins })
  }

  found
}

// Packs one family after another, which is much quicker than searching them together. But a family
// may take room that a later one needs, so it then searches them together for a better packing.
fn pack_rivals(
  heads: [Head],
  rivals: [List<Size>],
  open: [Bin],
  limits: Limits,
) -> List<List<Size>> {
  var bins = copy open, packed = List.filled(open.size, List<Size>())
  for family in rivals {
    var groups = best_packing(heads, family, bins, limits, bins.size + family.size)
      else panic("each head can have a bin of its own")
    packed.append(groups.split_off(open.size))
    for at, group in groups {
      for index in group { bins[at] = bins[at].plus(heads[index]) }
      packed[at].extend(group)
    }
  }

  if rivals.size == 1 { return packed }
  best_packing(heads, rivals.flat_map(family => family), open, limits, packed.size - 1) else packed
}

// Returns the indexes of the heads that go in each of the open bins, and then in each new one.
pub fn pack(heads: [Head], open: [Bin], limits: Limits) -> List<List<Size>> {
  require every head in heads { head.flow <= limits.supply }

  var packed = List.filled(open.size, List<Size>())
  for contest in contests(heads, open, limits.tolerance) {
    bins = contest.bins.keys().sorted()
    var groups = pack_rivals(heads, contest.families, bins.map(bin => open[bin]), limits)
    packed.append(groups.split_off(bins.size))
    for at, bin in bins { packed[bin] = groups[at] }
  }

  packed
}
