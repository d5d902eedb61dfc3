// A plan says where each head is. Only this module can change one, and every change has to keep the
// claims on Plan, so the code that chooses zones can't break them.
import ./limits { Amount, Flow, Limits, Rate, is_within }

// `planting` is a key, which is the same however the planting was typed, and may misspell it.
// `planting_name` is for printing.
pub data Head { name: Text, flow: Flow, rate: Rate, planting: Text, planting_name: Text }

// A zone has the number of its valve.
pub type Zone = Int where it >= 1

// Each head has one entry, so it can't be in two zones.
pub data Entry { head: Head, zone: Zone? = none, is_pinned: Bool = false }

// Why a head can't join a zone.
pub type Misfit = no_such_valve | rate_mismatch | over_supply

// A zone's total flow, in hundredths of a gallon per minute.
pub spec fn total_flow(entries: [Entry], zone: Int) -> Int {
  entries.sum(entry => if entry.zone is some(own) and own == zone {
    entry.head.flow.units
  } else {
    0
  })
}

// Whether one more head would be within the tolerance of each head that's in a zone.
pub spec fn has_matching_rates(limits: Limits, entries: [Entry], zone: Int, head: Head) -> Bool {
  every entry in entries {
    if entry.zone is some(own) and own == zone {
      is_within(limits.tolerance, entry.head.rate, head.rate)
        and is_within(limits.tolerance, head.rate, entry.head.rate)
    }
  }
}

// Whether a zone could take one more head, and still keep to the limits.
pub spec fn fits(limits: Limits, entries: [Entry], zone: Int, head: Head) -> Bool {
  zone <= limits.valves
    and has_matching_rates(limits, entries, zone, head)
    and total_flow(entries, zone) + head.flow.units <= limits.supply.units
}

pub type Plan { pub readonly limits: Limits, pub readonly entries: List<Entry> }
  // No zone draws more than the supply.
  claim every zone: Zone { total_flow(@entries, zone) <= @limits.supply.units }

  // Any two rates in a zone, and so its highest and lowest, are within the tolerance.
  claim every a in @entries {
    every b in @entries {
      if a.zone is not none and a.zone == b.zone {
        is_within(@limits.tolerance, a.head.rate, b.head.rate)
      }
    }
  }

  // Every zone is on one of the controller's valves.
  claim every entry in @entries {
    if entry.zone is some(zone) { zone <= @limits.valves }
  }

  claim every entry in @entries {
    if entry.is_pinned { entry.zone is not none }
  }

// Whether no head was lost, added or altered.
pub spec fn has_same_heads(before: Plan, after: Plan) -> Bool {
  after.entries.size == before.entries.size
    and every i, was in before.entries { after.entries[i].head == was.head }
}

// Whether, besides that, the same heads are pinned, each to the same zone.
pub spec fn keeps_pins(before: Plan, after: Plan) -> Bool {
  has_same_heads(before, after) and every i, was in before.entries {
    if was.is_pinned { after.entries[i] == was } else { not after.entries[i].is_pinned }
  }
}

// Whether no head was lost, added or altered, apart from the flows and rates of the picked ones.
pub spec fn keeps_other_heads(before: Plan, after: Plan, picked: [Size]) -> Bool {
  after.entries.size == before.entries.size and every i, was in before.entries {
    now = after.entries[i].head
    now
      == if picked.has(i) { Head { ..was.head, flow: now.flow, rate: now.rate } } else { was.head }
  }
}

// Whether, besides that, every head but the picked ones keeps its pin and gets no new one.
pub spec fn keeps_other_pins(before: Plan, after: Plan, picked: [Size]) -> Bool {
  keeps_other_heads(before, after, picked) and every i, was in before.entries {
    picked.has(i)
      or if was.is_pinned { after.entries[i] == was } else { not after.entries[i].is_pinned }
  }
}

// Whether a head shares its zone with another planting.
pub spec fn is_in_mixed_zone(plan: Plan, entry: Entry) -> Bool {
  entry.zone is not none and any other in plan.entries {
    other.zone == entry.zone and other.head.planting != entry.head.planting
  }
}

// Whether each head in a mixed zone was there already. So no zone became mixed, either.
pub spec fn mixes_nothing(before: Plan, after: Plan) -> Bool {
  has_same_heads(before, after) and every i, now in after.entries {
    if is_in_mixed_zone(after, now) { before.entries[i].zone == now.zone }
  }
}

pub fn Plan.new(limits: Limits) -> Plan {
  claim result.limits == limits and result.entries.is_empty()

  Plan { limits, entries: [] }
}

// Adds a head, which has no zone until it's placed.
pub fn Plan.add(edit self, head: Head) {
  claim @limits == old @limits and @entries == old @entries + [Entry { head }]

  @entries.push(Entry { head })
}

pub fn Plan.remove(edit self, index: Size) {
  require index < @entries.size
  claim @limits == old @limits
  claim @entries == (old @entries)[..index] + (old @entries)[index + 1..]

  _ = @entries.remove(index)
}

// Returns the zones that have a head which passes a test.
pub fn Plan.zones_with(self, is_wanted: fn(Head) -> Bool) -> Set<Zone> {
  claim every zone: Zone {
    result.has(zone) == any entry in @entries { entry.zone == zone and is_wanted(entry.head) }
  }

  var zones = Set<Zone>()
  for at, entry in @entries {
    invariant every zone in zones {
      any i in 0..at { @entries[i].zone == zone and is_wanted(@entries[i].head) }
    }

    invariant every i in 0..at {
      if @entries[i].zone is some(zone) and is_wanted(@entries[i].head) { zones.has(zone) }
    }

    if entry.zone is some(zone) and is_wanted(entry.head) { zones.add(zone) }
  }

  zones
}

// Returns the zones that have a head, in order.
pub fn Plan.zones(self) -> List<Zone> {
  claim every zone: Zone { result.has(zone) == @is_in_use(zone) }
  claim result.size <= @limits.valves

  zones = @zones_with(_ => true)
  proof pigeonhole_in_range(zones.keys(), zone => zone - 1, 0, @limits.valves)
  zones.keys().sorted()
}

pub fn Plan.unplaced_count(self) -> Int { @entries.count(entry => entry.zone is none) }

pub fn Plan.is_in_use(self, zone: Zone) -> Bool {
  claim result == any entry in @entries { entry.zone == zone }

  @entries.any(entry => entry.zone == zone)
}

pub fn Plan.waters(self, zone: Zone, planting: Str) -> Bool {
  claim result == any entry in @entries { entry.zone == zone and entry.head.planting == planting }

  @entries.any(entry => entry.zone == zone and entry.head.planting == planting)
}

pub fn Plan.is_mixed(self, zone: Zone) -> Bool {
  claim result == any entry in @entries { entry.zone == zone and is_in_mixed_zone(self, entry) }

  first = @entries.first_where(entry => entry.zone == zone) else return false
  @entries.any(entry => entry.zone == zone and entry.head.planting != first.head.planting)
}

// Returns the lowest valve that has no heads.
pub fn Plan.free_valve(self) -> Zone? {
  claim if result is some(zone) { zone <= @limits.valves and not @is_in_use(zone) }
  claim if result is none {
    every zone: Zone { zone > @limits.valves or @is_in_use(zone) }
  }

  in_use = @zones_with(_ => true)
  for below in 0..@limits.valves {
    if not in_use.has(below + 1) { return below + 1 }
  }

  none
}

// Returns the indexes of the entries that pass a test.
pub fn Plan.indexes_where(self, is_wanted: fn(Entry) -> Bool) -> List<Size> {
  claim every index in result { index < @entries.size and is_wanted(@entries[index]) }
  claim every index, entry in @entries { result.has(index) or not is_wanted(entry) }

  var indexes = List<Size>()
  for index, entry in @entries {
    if is_wanted(entry) { indexes.push(index) }
  }

  indexes
}

pub fn Plan.flow(self, zone: Zone) -> Amount {
  claim result.units == total_flow(@entries, zone)

  Amount.units(@entries.sum(entry => if entry.zone == zone { entry.head.flow.units } else { 0 }))
}

// Returns every zone's flow in hundredths, from one pass over the heads.
pub fn Plan.flows(self) -> Map<Zone, Int> {
  claim every zone: Zone { (result.get(zone) else 0) == total_flow(@entries, zone) }

  var flows = Map<Zone, Int>()
  for entry in @entries {
    if entry.zone is some(zone) { flows.get_or_insert(zone, 0) += entry.head.flow.units }
  }

  flows
}

// Returns the lowest and highest precipitation rates of a zone that's in use.
pub fn Plan.rate_range(self, zone: Zone) -> (Rate, Rate) {
  claim every entry in @entries {
    if entry.zone == zone { result.0 <= entry.head.rate <= result.1 }
  }

  claim any entry in @entries { entry.zone == zone and entry.head.rate == result.0 }
  claim any entry in @entries { entry.zone == zone and entry.head.rate == result.1 }

  rates = @entries.filter_map(entry => if entry.zone == zone { entry.head.rate } else { none })
  (some(low), some(high)) = (rates.min(), rates.max()) else panic("the zone is in use")
  (low, high)
}

fn Plan.matches_rate(self, zone: Zone, rate: Rate) -> Bool {
  @entries.all(entry => entry.zone != zone or @limits.tolerance.allows(entry.head.rate, rate))
}

// Returns what keeps one more head out of a zone, or none if it fits.
pub fn Plan.misfit(self, head: Head, zone: Zone) -> Misfit? {
  claim never panics
  claim (result is none) == fits(@limits, @entries, zone, head)
  claim match result {
    none => true
    some(:no_such_valve) => zone > @limits.valves
    some(:rate_mismatch) => not has_matching_rates(@limits, @entries, zone, head)
    some(:over_supply) => total_flow(@entries, zone) + head.flow.units > @limits.supply.units
  }

  if zone > @limits.valves { return :no_such_valve }
  if not @matches_rate(zone, head.rate) { return :rate_mismatch }
  if head.flow > @limits.supply - @flow(zone) { return :over_supply }
  none
}

// Puts a head that has no zone into this one, or returns why it doesn't fit.
pub fn Plan.put(edit self, index: Size, zone: Zone) -> Misfit? {
  require index < @entries.size and @entries[index].zone is none
  claim result == (old self).misfit((old @entries)[index].head, zone)
  claim @limits == old @limits and @entries.size == old @entries.size
  claim every i, was in old @entries {
    @entries[i] == if i == index and result is none { Entry { ..was, zone } } else { was }
  }

  if @misfit(@entries[index].head, zone) is some(misfit) { return misfit }
  @entries[index].zone = zone
  none
}

// Takes a head out of its zone.
pub fn Plan.lift(edit self, index: Size) {
  require index < @entries.size and not @entries[index].is_pinned
  claim @limits == old @limits and @entries.size == old @entries.size
  claim every i, was in old @entries {
    @entries[i] == if i == index { Entry { head: was.head } } else { was }
  }

  @entries[index].zone = none
}

pub fn Plan.set_pinned(edit self, index: Size, is_pinned: Bool) {
  require index < @entries.size and (@entries[index].zone is not none or not is_pinned)
  claim @limits == old @limits and @entries.size == old @entries.size
  claim every i, was in old @entries {
    @entries[i] == if i == index { Entry { ..was, is_pinned } } else { was }
  }

  @entries[index].is_pinned = is_pinned
}

// Gives a head that has no zone another flow and rate.
pub fn Plan.set_figures(edit self, index: Size, flow: Flow, rate: Rate) {
  require index < @entries.size and @entries[index].zone is none
  claim @limits == old @limits and @entries.size == old @entries.size
  claim every i, was in old @entries {
    @entries[i] == if i == index { Entry { head: Head { ..was.head, flow, rate } } } else { was }
  }

  @entries[index].head.flow = flow
  @entries[index].head.rate = rate
}
