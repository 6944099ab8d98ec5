// Decides which story each of a page's slots shows.
//
// That isn't stored. A slot keeps what its editor asked for, and every read works out the lineup
// from the stories as they are at that moment. So a hold ends on time with no job to run, and no
// write, missed or out of order, can leave a withdrawn story on a page. The parts have only proofs.
part layout_proofs/stopgap_proof
part layout_proofs/reinstatement_proof
part layout_proofs/unchanged_save_proof
part layout_proofs/picture_correction_proof
part layout_proofs/eligibility_proof

import json { Json }
import sql { Row }
import ./access { PictureId, StoryId }

pub type SlotKind = text | picture
pub SlotKind is Json
pub SlotKind is Row

pub data Slot {
  position: Int,
  kind: SlotKind,
  choice: StoryId?,        // Only an editor changes this or the backups.
  backups: List<StoryId>,  // The best comes first.

  // The backups that have been pulled from the slot since its choice last showed or it was edited,
  // oldest first, and then the one that's filling it. This is what keeps a backup in its place
  // while others change, and brings it back when it's reinstated.
  stand_ins: List<StoryId> = [],
} where every id in stand_ins { backups.has(id) }

pub Slot is Row { choice as "choice_id" }

// Every story that the slot might show.
pub fn Slot.stories(self) -> List<StoryId> {
  claim every id: StoryId { result.has(id) == (@choice == id or @backups.has(id)) }

  @candidates(:choices) + @backups
}

pub data Picture { id: PictureId, url: Text, caption: Text, credit: Text, is_withdrawn: Bool }
pub Picture is Row

pub data Story { headline: Text, is_withdrawn: Bool, held_until: Moment?, picture: Picture? }

// The stories that a page's slots name, as they are at one moment.
pub data Facts { now: Moment, stories: Map<StoryId, Story> }

pub fn Facts.story(self, id: StoryId) -> read Story {
  @stories.get(id) else panic("the story is in a slot, or has just been found")
}

// For each slot in turn, the story that it shows, or none if it's empty.
pub type Lineup = List<StoryId?>

// ## The rules, for claims alone

pub spec fn is_public(story: Story, now: Moment) -> Bool {
  not story.is_withdrawn and not (story.held_until is some(release) and now < release)
}

pub spec fn is_eligible(facts: Facts, kind: SlotKind, id: StoryId) -> Bool {
  facts.stories.get(id) is some(story)
    and is_public(story, facts.now)
    and (kind == :text or (story.picture is some(picture) and not picture.is_withdrawn))
}

pub spec fn has_no_repeats(lineup: [StoryId?]) -> Bool {
  every i in 0..lineup.size {
    every j in 0..i { lineup[i] is none or lineup[i] != lineup[j] }
  }
}

// Whether the slot `other` may take the story from a slot of this kind in which it's a stand-in.
spec fn is_rival(other: Slot, kind: SlotKind, facts: Facts, id: StoryId) -> Bool {
  is_eligible(facts, other.kind, id)
    and (other.choice == id
      or (other.stand_ins.has(id) and (other.kind == :picture or kind == :text)))
}

spec fn is_claimed_elsewhere(slots: [Slot], facts: Facts, at: Int, id: StoryId) -> Bool {
  0 <= at < slots.size
    and any other, slot in slots { other != at and is_rival(slot, slots[at].kind, facts, id) }
}

// ## Which stories fit a slot

pub type Obstacle = withdrawn | no_usable_picture | held

// A hold comes last, since it's the only obstacle that ends by itself.
pub fn Story.obstacle(self, kind: SlotKind, now: Moment) -> Obstacle? {
  if @is_withdrawn { return :withdrawn }
  if kind == :picture and (@picture?.is_withdrawn else true) { return :no_usable_picture }
  if @held_until is some(release) and release > now { return :held }
  none
}

fn Facts.allow(self, kind: SlotKind, id: StoryId) -> Bool {
  claim result == is_eligible(self, kind, id)

  @stories.get(id) is some(story) and story.obstacle(kind, @now) is none
}

// ## Filling the slots

pub fn line_up(slots: [Slot], facts: Facts) -> Lineup {
  claim result.size == slots.size
  claim has_no_repeats(result)

  // A slot only shows a story that's eligible, and that its editor chose or listed as a backup.
  claim every at, slot in slots {
    if result[at] is some(id) {
      is_eligible(facts, slot.kind, id) and (slot.choice == id or slot.backups.has(id))
    }
  }

  // Nothing ever takes the place of an editor's choice that's eligible. The database refuses a page
  // on which two slots have the same choice.
  claim every at, slot in slots {
    if slot.choice is some(id)
        and is_eligible(facts, slot.kind, id)
        and every other in 0..at { slots[other].choice != id } {
      result[at] == id
    }
  }

  // If an eligible backup isn't on the page, its slot isn't empty. It has its choice, a backup that
  // has filled it before, or a better one.
  claim every at, slot in slots {
    every rank, unused in slot.backups {
      if is_eligible(facts, slot.kind, unused) and not result.has(unused) {
        result[at] is some(id)
          and (slot.choice == id or slot.stand_ins.has(id) or slot.backups[..rank + 1].has(id))
      }
    }
  }

  // A stand-in that's eligible only gives way to the slot's choice or an earlier stand-in, unless
  // another slot that can show it has chosen it or has had it too.
  claim every at, slot in slots {
    every turn, stand_in in slot.stand_ins {
      if is_eligible(facts, slot.kind, stand_in)
          and not is_claimed_elsewhere(slots, facts, at, stand_in) {
        result[at] is some(id) and (slot.choice == id or slot.stand_ins[..turn + 1].has(id))
      }
    }
  }

  // This one is for proofs that compare two calls.
  claim result == after_rounds(slots, facts)

  var lineup: Lineup = slots.map(_ => none)
  each_round(round => fill_gaps(edit lineup, slots, facts, round))
  lineup
}

// Every slot has its turn in one round before any has its turn in the next.
type Round = choices | stand_ins(SlotKind) | backups

fn each_round(fill: fn(Round)) {
  fill(:choices)

  // A story that lost a picture slot along with its picture may be standing in for a text slot by
  // now. Picture slots go first, so that it returns when its picture does.
  fill(:stand_ins(:picture))
  fill(:stand_ins(:text))
  fill(:backups)
}

fn Slot.candidates(self, round: Round) -> List<StoryId> {
  match round {
    :choices => if @choice is some(id) { [id] } else { [] }
    :stand_ins(kind) => if kind == @kind { @stand_ins } else { [] }
    :backups => @backups
  }
}

// Gives each empty slot the first of its candidates that's eligible and isn't on the page yet.
fn fill_gaps(edit lineup: Lineup, slots: [Slot], facts: Facts, round: Round) {
  require lineup.size == slots.size
  proved require has_no_repeats(lineup)
  claim lineup.size == slots.size and has_no_repeats(lineup)
  claim every at in 0..slots.size { is_filled(old lineup, lineup, slots, facts, round, at) }
  claim lineup == after_turns(old lineup, slots, facts, round, slots.size)

  for at, slot in slots {
    // The slots before this one have had their turn, and the rest are as they were.
    invariant every i in 0..at { is_filled(old lineup, lineup, slots, facts, round, i) }
    invariant every i in at..slots.size { lineup[i] == (old lineup)[i] }

    if lineup[at] is none {
      lineup[at] = first_free(slot.candidates(round), slot.kind, lineup, facts)
    }
  }
}

fn first_free(candidates: [StoryId], kind: SlotKind, lineup: [StoryId?], facts: Facts) -> StoryId? {
  claim if result is some(id) {
    candidates.has(id) and is_eligible(facts, kind, id) and not lineup.has(id)
  }

  claim every rank, id in candidates {
    if is_eligible(facts, kind, id) and not lineup.has(id) {
      result is some(found) and candidates[..rank + 1].has(found)
    }
  }

  claim result == first_fit(candidates, kind, lineup, facts)

  candidates.first_where(id => facts.allow(kind, id) and not lineup.has(id))
}

// What a round does to the slot at `at`.
spec fn is_filled(
  before: [StoryId?],
  after: [StoryId?],
  slots: [Slot],
  facts: Facts,
  round: Round,
  at: Int,
) -> Bool {
  if not (0 <= at < slots.size and before.size == slots.size and after.size == slots.size) {
    return false
  }

  if before[at] is not none { return after[at] == before[at] }
  (kind, candidates) = (slots[at].kind, slots[at].candidates(round))
  if after[at] is some(id) and not (candidates.has(id) and is_eligible(facts, kind, id)) {
    return false
  }

  every rank, id in candidates {
    if is_eligible(facts, kind, id) and not before.has(id) and not after[..at].has(id) {
      after[at] is some(found) and candidates[..rank + 1].has(found)
    }
  }
}

// ## Remembering who stood in

pub spec fn is_same_edit(a: Slot, b: Slot) -> Bool {
  a.position == b.position and a.kind == b.kind and a.choice == b.choice and a.backups == b.backups
}

spec fn are_all_pulled(ids: [StoryId], kind: SlotKind, facts: Facts) -> Bool {
  every id in ids { not is_eligible(facts, kind, id) }
}

// What a slot's stand-ins have to be, `after` it has shown `shown`.
spec fn is_recorded(slot: Slot, shown: StoryId?, facts: Facts, after: [StoryId]) -> Bool {
  if shown is not none and shown == slot.choice { return after.is_empty() }

  // Once a stand-in is back, those that came after it are forgotten. The rest stay, in order, while
  // they can't be shown. No other story gets in, but the one that's showing, which comes last.
  earlier = slot.stand_ins[..slot.stand_ins.find_where(id => shown == id) else slot.stand_ins.size]
  (shown is none or after.last() == shown)
    and every turn in 0..after.size - 1 { after[turn] != shown }
    and every id in earlier { is_eligible(facts, slot.kind, id) or after.has(id) }
    and every id in after {
      shown == id or (earlier.has(id) and not is_eligible(facts, slot.kind, id))
    }
    and every count in 0..=earlier.size {
      if are_all_pulled(earlier[..count], slot.kind, facts) { earlier[..count].is_prefix_of(after) }
    }
}

// The same slots, with a record of the backups that they now show.
pub fn settle(slots: [Slot], facts: Facts) -> List<Slot> {
  claim result.size == slots.size
  claim every at, slot in slots {
    is_same_edit(slot, result[at])
      and is_recorded(slot, line_up(slots, facts)[at], facts, result[at].stand_ins)
  }

  lineup = line_up(slots, facts)
  var settled = List<Slot>()
  for at, slot in slots {
    invariant settled.size == at

    settled.push(Slot { ..slot, stand_ins: slot.stand_ins_after(lineup[at], facts) })
  }

  settled
}

// Fills and settles just the slots at these indexes again, and leaves the rest as they are. If no
// other slot could change, that's what `settle` and `line_up` would give.
pub fn resettle(edit slots: List<Slot>, edit lineup: Lineup, unsettled: [Int], facts: Facts) {
  require lineup.size == slots.size
  proved require every at in unsettled { 0 <= at < slots.size }
  claim slots.size == (old slots).size and lineup.size == slots.size
  claim every at, slot in old slots { is_same_edit(slot, slots[at]) }

  for done, at in unsettled {
    invariant every i in unsettled[..done] { lineup[i] is none }

    lineup[at] = none
  }

  each_round(
    round => for at in unsettled {
      invariant every i in unsettled {
        if lineup[i] is some(id) { is_eligible(facts, slots[i].kind, id) }
      }

      if lineup[at] is none {
        lineup[at] = first_free(slots[at].candidates(round), slots[at].kind, lineup, facts)
      }
    }
  )

  for at in unsettled {
    // allow(slow-guard): A slot has at most 20 backups.
    slots[at].stand_ins = slots[at].stand_ins_after(lineup[at], facts)
  }
}

// What `stand_ins` becomes once the slot is showing `shown`.
fn Slot.stand_ins_after(self, shown: StoryId?, facts: Facts) -> List<StoryId> {
  proved require if shown is some(id) { is_eligible(facts, @kind, id) }
  claim is_recorded(self, shown, facts, result)

  if shown is not none and shown == @choice { return [] }
  earlier = @stand_ins[..@stand_ins.find_where(id => shown == id) else @stand_ins.size]

  // One that's still eligible wasn't pulled. It has moved to another slot, and has no way back.
  var stand_ins = earlier.filter(id => not facts.allow(@kind, id))
  if shown is some(id) { stand_ins.push(id) }
  stand_ins
}

// What to store when an editor saves `wanted` on this page. Any save forgets the backups that were
// pulled from the slot. One that changes nothing keeps the backup that's filling it.
pub fn as_saved(wanted: Slot, slots: [Slot], facts: Facts) -> Slot {
  claim is_same_edit(wanted, result)
  claim every id in result.stand_ins {
    any at, slot in slots {
      is_same_edit(slot, wanted) and line_up(slots, facts)[at] == id
    }
  }

  afresh = Slot { ..wanted, stand_ins: [] }
  at = slots.find_where(slot => Slot { ..slot, stand_ins: [] } == afresh) else return afresh
  shown = line_up(slots, facts)[at] else return afresh
  if shown == wanted.choice { afresh } else { Slot { ..wanted, stand_ins: [shown] } }
}
