// A design is a plan and its target depths, which is all that's saved. No other module can replace
// a design's plan, so each split has to get past `adopt`.
import unicode
import ./dialog { Dialog }
import ./limits { Limits }
import ./mistakes { Mistake }
import ./placing
import ./plan { Entry, Head, Plan, has_same_heads, keeps_other_pins, mixes_nothing }
import ./planning
import ./report
import ./splits { splits_nothing }
import ./watering { Depths }

pub type Design { pub readonly plan: Plan, pub depths: Depths }
  // No two heads share a name, so a name picks just one.
  claim every j, later in @plan.entries {
    every i in 0..j { not is_named(@plan.entries[i].head, later.head.name) }
  }

pub fn is_named(head: Head, name: Str) -> Bool {
  unicode.name_key(head.name) == unicode.name_key(name)
}

pub fn Design.new() -> Design { Design { plan: Plan(Limits {}), depths: Depths {} } }

// The depths' order shows in the plan, and a Map's == would ignore it.
pub fn Design.is_same_as(self, other: Design) -> Bool {
  claim result == identical(self, other)

  proof maps_go_by_entries()
  @plan == other.plan
    and @depths.standard == other.depths.standard
    and @depths.by_planting.entry_list() == other.depths.by_planting.entry_list()
}

// Returns the index of the head with this name, in any case.
pub fn Design.find(self, name: Str) -> Size? {
  claim match result {
    some(index) => index < @plan.entries.size and is_named(@plan.entries[index].head, name)
    none => every entry in @plan.entries { not is_named(entry.head, name) }
  }

  key = unicode.name_key(name)
  @plan.entries.find_where(entry => unicode.name_key(entry.head.name) == key)
}

pub fn Design.add(edit self, head: Head) {
  claim fails == any entry in old @plan.entries { is_named(entry.head, head.name) }
  claim @plan.limits == old @plan.limits
  claim @plan.entries
    == if succeeds { old @plan.entries + [Entry { head }] } else { old @plan.entries }

  if @find(head.name) is not none {
    fail Mistake { message: "there's already a head named {head.name}" }
  }

  @plan.add(head)
}

// The entries from `first` on that weren't picked, in order, each with its zone and its pin.
pub spec fn unpicked(entries: [Entry], picked: [Size], first: Int) -> [Entry] {
  if not 0 <= first < entries.size { return [] }
  rest = unpicked(entries, picked, first + 1)
  if picked.has(first) { rest } else { [entries[first]] + rest }
}

pub fn Design.remove(edit self, picked: [Size]) {
  claim @plan.limits == old @plan.limits
  claim @plan.entries == unpicked(old @plan.entries, picked, 0)

  // Every other head keeps its zone and its pin, and no picked head is left.
  claim every i, was in old @plan.entries { picked.has(i) or @plan.entries.has(was) }
  claim every entry in @plan.entries {
    any i, was in old @plan.entries { was == entry and not picked.has(i) }
  }

  for index in reverse 0..@plan.entries.size {
    invariant @plan.entries
      == (old @plan.entries)[..index] + unpicked(old @plan.entries, picked, index)

    if picked.has(index) { @plan.remove(index) }
  }
}

pub fn Design.complete_plan(edit self) {
  claim placing.only_places(old @plan, @plan) and mixes_nothing(old @plan, @plan)
  claim every entry in @plan.entries { placing.is_settled(@plan, entry) }

  planning.complete(edit @plan)
}

// Gives the heads their first zones. None has one yet, so this can't split a zone.
pub fn Design.start_with(edit self, plan: Plan) {
  proved require has_same_heads(@plan, plan) and every entry in @plan.entries { entry.zone is none }
  claim @plan == plan

  @plan = plan
}

// Replaces the plan and says what changed, unless that splits a zone and the designer says no.
pub fn Design.adopt(edit self, proposed: Plan, picked: [Size], edit dialog: Dialog) -> Bool {
  proved require keeps_other_pins(@plan, proposed, picked)
  claim @plan == if succeeds and result { proposed } else { old @plan }
  claim Dialog.confirm.calls.size <= 1
  claim if succeeds and not splits_nothing(old @plan, proposed, picked) {
    if result { Dialog.confirm returned true } else { Dialog.confirm returned false }
  }

  claim if splits_nothing(old @plan, proposed, picked) { succeeds and result }

  lines = report.describe_changes(@plan, proposed)
  zones = splits.split_zones(@plan, proposed, picked)
  if zones.is_empty() {
    for line in lines { dialog.say(line) }
  } else if not dialog.allows(report.split_question(lines, zones)) {
    return false
  }

  @plan = proposed
  true
}
