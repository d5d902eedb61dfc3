// Searches for the way to pack heads that needs the fewest new zones. It only proposes: Plan
// decides whether each head really fits.
import ./limits { Amount, Limits, Rate, Tolerance }
import ./plan { Head }

// Bin packing can take exponential time, so a search settles for its best packing so far after it
// has looked at this many bins. It counts work and not time, so the same input gets the same plan.
const max_looks = 2_000_000

// All that the search needs to know of a zone: its spare flow, and its range of rates.
pub data Bin { room: Amount, low: Rate, high: Rate }

fn Bin.accepts(self, head: Head, tolerance: Tolerance) -> Bool {
  head.flow <= @room and tolerance.allows(min(@low, head.rate), max(@high, head.rate))
}

fn Bin.plus(self, head: Head) -> Bin {
  Bin { room: @room - head.flow, low: min(@low, head.rate), high: max(@high, head.rate) }
}

// The bin that a head went into, and what it was before, which is none if the head opened it.
data Step { bin: Size, was: Bin? }

// A depth-first search, with a step for each head that's packed so far.
type Search { limits: Limits, bins: List<Bin>, steps: List<Step> = [], looks: Int = 0 }

// Packs the head into the first bin from `first` on that takes it, using at most `max_bins`.
fn Search.advance(edit self, head: Head, first: Size, max_bins: Int) -> Bool {
  if @bins.size > max_bins or first > @bins.size { return false }

  for bin in first..@bins.size {
    @looks += 1
    if @bins[bin].accepts(head, @limits.tolerance) {
      @steps.push(Step { bin, was: @bins[bin] })
      @bins[bin] = @bins[bin].plus(head)
      return true
    }
  }

  if @bins.size == max_bins { return false }
  @steps.push(Step { bin: @bins.size, was: none })
  @bins.push(Bin { room: @limits.supply - head.flow, low: head.rate, high: head.rate })
  true
}

// Unpacks the last head, and returns the bin that it was in.
fn Search.retreat(edit self) -> Size? {
  step = try @steps.pop()
  if step.was is some(was) { @bins[step.bin] = was } else { _ = @bins.pop() }
  step.bin
}

// Packs the heads in the given order. Returns the indexes of the heads in each bin, or none if it
// finds no packing with at most `max_bins`.
fn search(
  heads: [Head],
  order: [Size],
  open: [Bin],
  limits: Limits,
  max_bins: Int,
) -> List<List<Size>>? {
  var state = Search { limits, bins: copy open }, best: List<List<Size>>? = none
  var allowed = max_bins, first: Size = 0
  loop {
    depth = state.steps.size
    if depth == order.size {
      var members = List.filled(state.bins.size, List<Size>())
      for at, step in state.steps { members[step.bin].push(order[at]) }
      allowed = members.size - 1
      best = members
    } else if state.advance(heads[order[depth]], first, allowed) {
      // Swapping two like heads changes nothing, so the second never goes in an earlier bin.
      is_repeat = depth + 1 < order.size and are_alike(heads[order[depth]], heads[order[depth + 1]])
      first = if is_repeat { state.steps[depth].bin } else { 0 }
      continue
    }

    if state.looks > max_looks { return best }
    first = (state.retreat() else return best) + 1
  }
}

fn are_alike(a: Head, b: Head) -> Bool { a.flow == b.flow and a.rate == b.rate }

// Returns the indexes of the heads that go in each of the open bins, and then in each new one.
pub fn pack(heads: [Head], open: [Bin], limits: Limits) -> List<List<Size>> {
  require every head in heads { head.flow <= limits.supply }

  // The first order does well where rates decide the zones, and the second where flows do.
  indexes: List<Size> = List.filled_by(heads.size, index => index)
  by_rate = indexes.sorted_by(index => (heads[index].rate.units, -heads[index].flow.units))
  by_flow = indexes.sorted_by(index => (-heads[index].flow.units, heads[index].rate.units))

  packed = search(heads, by_rate, open, limits, open.size + heads.size)
    else panic("each head can have a bin of its own")
  search(heads, by_flow, open, limits, packed.size - 1) else packed
}
