import ./small_desk { Desk, change_story, midnight, new_slot, shown, six_stories }

test "a gap gets the best backup that's eligible and isn't on the page" {
  var facts = six_stories()
  slots = [new_slot(:picture, 1, [2, 3, 5]), new_slot(:text, 3, [])]
  expect shown(slots, facts) == [1, 3]
  change_story(edit facts, 1, story => story.is_withdrawn = true)
  expect shown(slots, facts) == [5, 3]
  change_story(edit facts, 5, story => story.is_withdrawn = true)
  expect shown(slots, facts) == [0, 3]
}

test "of two gaps that want one backup, the first on the page gets it" {
  slots = [new_slot(:text, none, [2, 4]), new_slot(:text, none, [2, 6]), new_slot(:text, none, [2])]
  expect shown(slots, six_stories()) == [2, 6, 0]
}

test "a hold ends at exactly its time" {
  var facts = six_stories()
  slots = [new_slot(:text, 1, [2])]
  change_story(edit facts, 1, story => story.held_until = midnight + 1ms)
  expect shown(slots, facts) == [2]
  facts.now += 1ms
  expect shown(slots, facts) == [1]
}

test "a story that the facts leave out isn't shown" {
  expect shown([new_slot(:text, 9, [8])], six_stories()) == [0]
  expect shown([], six_stories()) == []
}

// ## Stand-ins

test "a new gap doesn't take a backup that's filling another" {
  var desk = Desk { slots: [new_slot(:text, 1, [3, 4]), new_slot(:text, 2, [3])] }
  expect desk.set_withdrawn(2, true) == [1, 3]
  expect desk.set_withdrawn(1, true) == [4, 3]
}

test "a reinstated backup returns to its own slot, unless the choice is back" {
  var desk = Desk { slots: [new_slot(:text, 1, [3, 4]), new_slot(:text, 2, [3, 5])] }
  _ = desk.set_withdrawn(2, true)
  expect desk.set_withdrawn(3, true) == [1, 5]
  expect desk.set_withdrawn(1, true) == [4, 5]
  expect desk.set_withdrawn(3, false) == [4, 3]

  _ = desk.set_withdrawn(3, true)
  expect desk.set_withdrawn(2, false) == [4, 2]
  expect desk.set_withdrawn(3, false) == [4, 2]
}

test "a story that filled a text slot while its picture was pulled goes back with it" {
  var desk = Desk { slots: [new_slot(:text, 2, [1]), new_slot(:picture, none, [1, 3])] }
  expect desk.set_picture_withdrawn(1, true) == [2, 3]
  expect desk.set_withdrawn(2, true) == [1, 3]
  expect desk.set_picture_withdrawn(1, false) == [0, 1]
}

type Number = Int where 1 <= it <= 6
type Step = story(Number, Bool) | picture(Number, Bool)
data SmallSlot { kind: SlotKind, choice: Number?, backups: List<Number> }

test "whatever came before, a withdrawal only changes the story's own slot, and reinstating undoes it" (
  small_slots: [SmallSlot; 4],
  history: List<Step>,
) {
  var desk = Desk { slots: [] }
  for slot in small_slots {
    desk.slots.push(new_slot(slot.kind, slot.choice, slot.backups.map(number => Int(number))))
  }

  for step in history {
    _ = match step {
      :story(number, is_withdrawn) => desk.set_withdrawn(number, is_withdrawn)
      :picture(number, is_withdrawn) => desk.set_picture_withdrawn(number, is_withdrawn)
    }
  }

  before = shown(desk.slots, desk.facts)
  for at, number in before {
    if number == 0 { continue }
    var trial = copy desk
    after = trial.set_withdrawn(number, true)
    for other in 0..before.size { expect (after[other] == before[other]) == (other != at) }
    expect trial.set_withdrawn(number, false) == before

    if desk.slots[at].kind == :picture {
      expect trial.set_picture_withdrawn(number, true)[at] != number
      expect trial.set_picture_withdrawn(number, false)[at] == number
    }
  }
}
