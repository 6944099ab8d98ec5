// Proves that a lineup depends on nothing about its stories but which of them are eligible. That
// takes a description of `line_up` that says exactly what each round does.
part of layout

// Each story that the slots name is eligible in both, or in neither.
pub spec fn are_alike_for(slots: [Slot], a: Facts, b: Facts) -> Bool {
  every slot in slots {
    every id: StoryId {
      if slot.choice == id or slot.backups.has(id) {
        is_eligible(a, slot.kind, id) == is_eligible(b, slot.kind, id)
      }
    }
  }
}

pub proof fn only_eligibility_matters(slots: [Slot], a: Facts, b: Facts) {
  require are_alike_for(slots, a, b)
  claim line_up(slots, a) == line_up(slots, b)

  empty: [StoryId?] = slots.map(_ => none)
  same_turns(empty, slots, a, b, :choices, slots.size)
  chosen = after_turns(empty, slots, a, :choices, slots.size)
  same_turns(chosen, slots, a, b, :stand_ins(:picture), slots.size)
  pictures = after_turns(chosen, slots, a, :stand_ins(:picture), slots.size)
  same_turns(pictures, slots, a, b, :stand_ins(:text), slots.size)
  same_turns(
    after_turns(pictures, slots, a, :stand_ins(:text), slots.size),
    slots,
    a,
    b,
    :backups,
    slots.size,
  )
}

spec fn after_rounds(slots: [Slot], facts: Facts) -> [StoryId?] {
  empty: [StoryId?] = slots.map(_ => none)
  chosen = after_turns(empty, slots, facts, :choices, slots.size)
  pictures = after_turns(chosen, slots, facts, :stand_ins(:picture), slots.size)
  texts = after_turns(pictures, slots, facts, :stand_ins(:text), slots.size)
  after_turns(texts, slots, facts, :backups, slots.size)
}

// The lineup once the first `turns` slots have had theirs in this round.
spec fn after_turns(
  before: [StoryId?],
  slots: [Slot],
  facts: Facts,
  round: Round,
  turns: Int,
) -> [StoryId?] {
  claim result.size == before.size

  if not (0 < turns <= slots.size and turns <= before.size) { return before }
  (lineup, slot) = (after_turns(before, slots, facts, round, turns - 1), slots[turns - 1])
  if lineup[turns - 1] is not none { return lineup }
  lineup.with_item_at(turns - 1, first_fit(slot.candidates(round), slot.kind, lineup, facts))
}

spec fn first_fit(
  candidates: [StoryId],
  kind: SlotKind,
  lineup: [StoryId?],
  facts: Facts,
) -> StoryId? {
  at = try candidates.find_where(id => is_eligible(facts, kind, id) and not lineup.has(id))
  candidates[at]
}

proof fn same_turns(
  before: [StoryId?],
  slots: [Slot],
  a: Facts,
  b: Facts,
  round: Round,
  turns: Int,
) {
  require are_alike_for(slots, a, b)
  claim after_turns(before, slots, a, round, turns) == after_turns(before, slots, b, round, turns)

  if 0 < turns <= slots.size and turns <= before.size {
    same_turns(before, slots, a, b, round, turns - 1)
  }
}
