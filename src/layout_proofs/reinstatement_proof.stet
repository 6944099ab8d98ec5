// Proves rule 5 of NOTES.md, by comparing a page before a withdrawal with that page afterward. The
// server settles a page before and after each change (see src/repairs.stet), and so do these.
part of layout

// The database sees to this.
spec fn has_distinct_choices(slots: [Slot]) -> Bool {
  every i in 0..slots.size {
    every j in 0..i {
      slots[i].choice is none or slots[i].choice != slots[j].choice
    }
  }
}

// The slot's stories may have been withdrawn or held by `later`, or have lost their pictures. But
// none is free then that wasn't before.
spec fn frees_none(slot: Slot, facts: Facts, later: Facts) -> Bool {
  every id: StoryId {
    if slot.choice == id or slot.backups.has(id) {
      (not is_eligible(later, :text, id) or is_eligible(facts, :text, id))
        and (not is_eligible(later, :picture, id) or is_eligible(facts, :picture, id))
    }
  }
}

// ## A withdrawal, and then its reinstatement

pub proof fn settling_changes_no_slot(slots: [Slot], facts: Facts) {
  require has_distinct_choices(slots)
  claim line_up(settle(slots, facts), facts) == line_up(slots, facts)

  prove every at in 0..slots.size {
    if line_up(slots, facts)[at] is some(id) { line_up(settle(slots, facts), facts)[at] == id }
  } by {
    if line_up(slots, facts)[at] is some(id) { shown_is_kept(slots, facts, at, id) }
  }

  gaps_stay_empty(slots, settle(slots, facts), facts)
}

// Whatever stories and pictures are pulled, putting them back restores every slot, even an empty
// one.
pub proof fn reinstating_restores_the_page(slots: [Slot], facts: Facts, pulled: Facts) {
  require has_distinct_choices(slots)
  require every slot in slots { frees_none(slot, facts, pulled) }
  claim line_up(settle(settle(slots, facts), pulled), facts) == line_up(slots, facts)

  spec before = settle(slots, facts)
  spec after = settle(before, pulled)
  prove every at in 0..slots.size {
    if line_up(slots, facts)[at] is some(id) { line_up(after, facts)[at] == id }
  } by {
    if line_up(slots, facts)[at] is some(id) {
      shown_is_kept(slots, facts, at, id)
      kept_through_settling(before, facts, pulled, at, id)
      kept_is_shown(after, facts, at, id)
    }
  }

  gaps_stay_empty(slots, after, facts)
}

// A story that wasn't pulled stays in its slot.
pub proof fn withdrawing_moves_no_other_story(
  slots: [Slot],
  facts: Facts,
  pulled: Facts,
  at: Int,
  id: StoryId,
) {
  require has_distinct_choices(slots), 0 <= at < slots.size, frees_none(slots[at], facts, pulled)
  require line_up(slots, facts)[at] == id, is_eligible(pulled, slots[at].kind, id)
  claim line_up(settle(slots, facts), pulled)[at] == id

  // Settling keeps the slot for the story, and pulling others doesn't change that.
  shown_is_kept(slots, facts, at, id)
  kept_while_eligible(settle(slots, facts), facts, pulled, at, id)
  kept_is_shown(settle(slots, facts), pulled, at, id)
}

// ## It takes no other slot

// If only the story `back` is reinstated, a slot that has another story keeps that, unless `back`
// is its choice or was pulled from it. Being listed as a better backup isn't enough.
pub proof fn reinstating_takes_no_other_slot(
  slots: [Slot],
  pulled: Facts,
  facts: Facts,
  back: StoryId,
  at: Int,
  id: StoryId,
) {
  require has_distinct_choices(slots), 0 <= at < slots.size
  require every other: StoryId {
    other == back or facts.stories.get(other) == pulled.stories.get(other)
  }

  require facts.now == pulled.now
  require line_up(slots, pulled)[at] == id, id != back
  claim line_up(settle(slots, pulled), facts)[at] == id
    or (line_up(settle(slots, pulled), facts)[at] == back
      and (slots[at].choice == back or slots[at].stand_ins.has(back)))

  shown_is_kept(slots, pulled, at, id)
}

// ## With other changes in between

// A page just after a change, before it's settled, and where in it the slot that we're following
// is.
pub data Change { slots: List<Slot>, facts: Facts, at: Int }

// The change doesn't edit the slot at `at`, or choose the story for another. It may add, replace or
// delete any other slot, or clear its choice. It may give any slot a stopgap.
spec fn leaves_alone(slots: [Slot], at: Int, id: StoryId, change: Change) -> Bool {
  0 <= at < slots.size
    and 0 <= change.at < change.slots.size
    and change.slots[change.at].kind == slots[at].kind
    and change.slots[change.at].choice == slots[at].choice
    and change.slots[change.at].stand_ins == slots[at].stand_ins
    and has_distinct_choices(change.slots)
    and every i, slot in change.slots {
      i == change.at or (slot.choice != id and slot.stand_ins.is_empty()) or any j, was in slots {
        j != at
          and slot.kind == was.kind
          and slot.stand_ins == was.stand_ins
          and (slot.choice is none or slot.choice == was.choice)
      }
    }
}

// A slot shows a story at the start of `history`. Then come any number of changes that leave that
// slot alone, in which any story may be pulled. If the story is eligible at the end, it's back.
pub proof fn reinstating_returns_to_an_unedited_slot(history: [Change], id: StoryId) {
  require history.size >= 2
  require has_distinct_choices(history[0].slots), 0 <= history[0].at < history[0].slots.size
  require line_up(history[0].slots, history[0].facts)[history[0].at] == id
  require every n in 1..history.size {
    leaves_alone(
      settle(history[n - 1].slots, history[n - 1].facts),
      history[n - 1].at,
      id,
      history[n],
    ) and frees_none(history[n].slots[history[n].at], history[0].facts, history[n].facts)
  }

  spec end = history[history.size - 1]
  claim if is_eligible(end.facts, end.slots[end.at].kind, id) {
    line_up(end.slots, end.facts)[end.at] == id
  }

  // The slot is kept for the story all along, so it shows it as soon as it can.
  kept_through_history(history, id, history.size - 1)
  if is_eligible(end.facts, end.slots[end.at].kind, id) {
    kept_while_eligible(end.slots, history[0].facts, end.facts, end.at, id)
    kept_is_shown(end.slots, end.facts, end.at, id)
  }
}

// ## Lemmas

// The slot at `at` is kept for the story: nothing comes before it there, and no rival can take it.
spec fn is_kept_for(slots: [Slot], facts: Facts, at: Int, id: StoryId) -> Bool {
  if not (0 <= at < slots.size) { return false }
  slot = slots[at]
  if not is_eligible(facts, slot.kind, id) { return false }
  if slot.choice == id { return true }

  not (slot.choice is some(choice) and is_eligible(facts, slot.kind, choice))
    and not is_claimed_elsewhere(slots, facts, at, id)
    and is_next(slot.stand_ins, slot.kind, facts, id)
}

spec fn is_next(stand_ins: [StoryId], kind: SlotKind, facts: Facts, id: StoryId) -> Bool {
  any turn, stand_in in stand_ins {
    stand_in == id and are_all_pulled(stand_ins[..turn], kind, facts)
  }
}

proof fn kept_is_shown(slots: [Slot], facts: Facts, at: Int, id: StoryId) {
  require has_distinct_choices(slots), is_kept_for(slots, facts, at, id)
  claim line_up(slots, facts)[at] == id
}

proof fn shown_is_kept(slots: [Slot], facts: Facts, at: Int, id: StoryId) {
  require has_distinct_choices(slots), 0 <= at < slots.size, line_up(slots, facts)[at] == id
  claim is_kept_for(settle(slots, facts), facts, at, id)
}

proof fn kept_while_eligible(slots: [Slot], facts: Facts, later: Facts, at: Int, id: StoryId) {
  require is_kept_for(slots, facts, at, id), frees_none(slots[at], facts, later)
  require is_eligible(later, slots[at].kind, id)
  claim is_kept_for(slots, later, at, id)
}

proof fn kept_through_settling(slots: [Slot], facts: Facts, later: Facts, at: Int, id: StoryId) {
  require has_distinct_choices(slots),
    is_kept_for(slots, facts, at, id),
    frees_none(slots[at], facts, later)
  claim is_kept_for(settle(slots, later), facts, at, id)

  slot = slots[at]
  if slot.choice == id { return }

  // The story is either showing or pulled, and settling remembers it both ways.
  if is_eligible(later, slot.kind, id) { kept_is_shown(slots, later, at, id) }

  still_next(slot, line_up(slots, later)[at], facts, later, settle(slots, later)[at].stand_ins, id)
}

proof fn kept_through_history(history: [Change], id: StoryId, last: Int) {
  require 1 <= last < history.size
  require has_distinct_choices(history[0].slots), 0 <= history[0].at < history[0].slots.size
  require line_up(history[0].slots, history[0].facts)[history[0].at] == id
  require every n in 1..history.size {
    leaves_alone(
      settle(history[n - 1].slots, history[n - 1].facts),
      history[n - 1].at,
      id,
      history[n],
    ) and frees_none(history[n].slots[history[n].at], history[0].facts, history[n].facts)
  }

  claim is_kept_for(history[last].slots, history[0].facts, history[last].at, id)
  decreases last

  previous = history[last - 1]
  if last == 1 {
    shown_is_kept(previous.slots, previous.facts, previous.at, id)
  } else {
    kept_through_history(history, id, last - 1)
    kept_through_settling(previous.slots, history[0].facts, previous.facts, previous.at, id)
  }
}

proof fn still_next(
  slot: Slot,
  shown: StoryId?,
  facts: Facts,
  later: Facts,
  after: [StoryId],
  id: StoryId,
) {
  require is_next(slot.stand_ins, slot.kind, facts, id), frees_none(slot, facts, later)
  require is_recorded(slot, shown, later, after), shown is none or shown != slot.choice
  require if shown is some(other) { is_eligible(later, slot.kind, other) }
  require shown == id or not is_eligible(later, slot.kind, id)
  claim is_next(after, slot.kind, facts, id)

  // Whether or not it's showing, only pulled stories come before it.
  turn = slot.stand_ins.find(id) else 0
  if shown == id {
    place = after.find(id) else 0
    prove after[place] == id and are_all_pulled(after[..place], slot.kind, facts)
  } else {
    prove are_all_pulled(slot.stand_ins[..turn + 1], slot.kind, later)
  }
}

// If the same edits have the same stories in the slots that had one, the other slots are empty.
proof fn gaps_stay_empty(slots: [Slot], after: [Slot], facts: Facts) {
  require has_distinct_choices(slots), after.size == slots.size
  require every at in 0..slots.size {
    is_same_edit(slots[at], after[at])
      and (line_up(slots, facts)[at] is none
        or line_up(after, facts)[at] == line_up(slots, facts)[at])
  }

  claim line_up(after, facts) == line_up(slots, facts)
}
