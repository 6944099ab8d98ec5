// Proves rule 18 of NOTES.md, by comparing a page with that page once one of its slots has been
// saved as it was.
part of layout

pub proof fn saving_unchanged_changes_no_slot(slots: [Slot], facts: Facts, at: Int, wanted: Slot) {
  require has_distinct_choices(slots), 0 <= at < slots.size, is_same_edit(slots[at], wanted)
  require every other in 0..at { slots[other].position != wanted.position }

  spec after = settle(slots, facts).with_item_at(at, as_saved(wanted, slots, facts))
  claim line_up(after, facts) == line_up(slots, facts)

  prove every i in 0..slots.size {
    if line_up(slots, facts)[i] is some(id) { line_up(after, facts)[i] == id }
  } by {
    if line_up(slots, facts)[i] is some(id) {
      shown_is_kept(slots, facts, i, id)
      kept_is_shown(after, facts, i, id)
    }
  }

  gaps_stay_empty(slots, after, facts)
}
