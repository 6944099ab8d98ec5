// Proves rule 14 of NOTES.md, by comparing a page that has an empty slot with that page once the
// slot has a stopgap.
part of layout

// The slot at `at` has gained `id` as its last backup, and nothing else has changed.
spec fn adds_backup(before: [Slot], after: [Slot], at: Int, id: StoryId) -> Bool {
  after.size == before.size and every i, was in before {
    after[i].kind == was.kind
      and after[i].choice == was.choice
      and after[i].stand_ins == was.stand_ins
      and if i == at {
        after[i].backups == was.backups + [id]
      } else {
        after[i].backups == was.backups
      }
  }
}

// What src/stopgaps.stet checks of a stopgap.
spec fn can_fill(slots: [Slot], facts: Facts, at: Int, id: StoryId) -> Bool {
  0 <= at < slots.size
    and after_rounds(slots, facts)[at] is none
    and is_eligible(facts, slots[at].kind, id)
    and not after_rounds(slots, facts).has(id)
}

pub proof fn a_stopgap_fills_just_its_slot(
  slots: [Slot],
  after: [Slot],
  facts: Facts,
  at: Int,
  id: StoryId,
) {
  require has_distinct_choices(slots), can_fill(slots, facts, at, id)
  require adds_backup(settle(slots, facts), after, at, id)
  claim line_up(after, facts) == line_up(slots, facts).with_item_at(at, id)

  prove every i in 0..slots.size {
    if line_up(slots, facts)[i] is some(shown) { line_up(after, facts)[i] == shown }
  } by {
    if line_up(slots, facts)[i] is some(shown) {
      shown_is_kept(slots, facts, i, shown)
      kept_is_shown(after, facts, i, shown)
    }
  }

  prove every i in 0..slots.size {
    if i != at and line_up(slots, facts)[i] is none { line_up(after, facts)[i] is none }
  }

  prove after[at].backups[slots[at].backups.size] == id
  prove line_up(after, facts)[at] == id
}

// If any slot, `home`, was being kept for a pulled story until the facts are `later`, then it shows
// that story then, even if it's the stopgap's slot, or the story is the stopgap itself.
pub proof fn a_stopgap_costs_no_way_back(
  slots: [Slot],
  after: [Slot],
  facts: Facts,
  at: Int,
  id: StoryId,
  later: Facts,
  home: Int,
  pulled: StoryId,
) {
  require has_distinct_choices(slots), can_fill(slots, facts, at, id)
  require adds_backup(settle(slots, facts), after, at, id)
  require is_kept_for(settle(slots, facts), later, home, pulled)
  claim line_up(settle(after, facts), later)[home] == pulled

  a_stopgap_fills_just_its_slot(slots, after, facts, at, id)
  spec settled = settle(after, facts)
  if after[home].choice != pulled {
    prove not is_claimed_elsewhere(settled, later, home, pulled)
    next_once_settled_again(
      after[home],
      line_up(after, facts)[home],
      facts,
      later,
      settled[home].stand_ins,
      pulled,
    )
  }

  kept_is_shown(settled, later, home, pulled)
}

// A settled slot has no stand-in to forget, so settling it again keeps their order.
proof fn next_once_settled_again(
  slot: Slot,
  shown: StoryId?,
  facts: Facts,
  later: Facts,
  after: [StoryId],
  id: StoryId,
) {
  require is_next(slot.stand_ins, slot.kind, later, id)
  require is_recorded(slot, shown, facts, after), shown is none or shown != slot.choice
  require every turn, stand_in in slot.stand_ins {
    if stand_in == shown {
      turn == slot.stand_ins.size - 1
    } else {
      not is_eligible(facts, slot.kind, stand_in)
    }
  }

  claim is_next(after, slot.kind, later, id)
}
