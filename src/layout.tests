const midnight = Moment.from_seconds(1_803_859_200)

fn story_id(number: Int) -> StoryId { StoryId(number) }

// Stories 1 to 6 are public, and the odd ones have a picture.
fn six_stories() -> Facts {
  var facts = Facts { now: midnight, stories: Map() }
  for number in 1..=6 {
    picture = Picture {
      id: PictureId(number),
      url: "",
      caption: "",
      credit: "",
      is_withdrawn: false,
    }

    facts.stories[story_id(number)] = Story {
      headline: "Story {number}",
      is_withdrawn: false,
      held_until: none,
      picture: if number % 2 == 1 { picture } else { none },
    }
  }

  facts
}

fn Facts.change(edit self, number: Int, f: fn(edit Story)) {
  edit story = @stories.get(story_id(number)) else panic("the test has no such story")
  f(edit story)
}

fn new_slot(kind: SlotKind, choice: Int?, backups: [Int]) -> Slot {
  Slot {
    position: 1,
    kind,
    choice: choice.map(n => story_id(n)),
    backups: backups.map(n => story_id(n)),
  }
}

// An empty slot is 0.
fn shown(slots: [Slot], facts: Facts) -> List<Int> {
  line_up(slots, facts).map(id => id?.value else 0)
}

test "a gap gets the best backup that's eligible and isn't on the page" {
  var facts = six_stories()
  slots = [new_slot(:picture, 1, [2, 3, 5]), new_slot(:text, 3, [])]
  expect shown(slots, facts) == [1, 3]
  facts.change(1, story => story.is_withdrawn = true)
  expect shown(slots, facts) == [5, 3]
  facts.change(5, story => story.is_withdrawn = true)
  expect shown(slots, facts) == [0, 3]
}

test "of two gaps that want one backup, the first on the page gets it" {
  slots = [new_slot(:text, none, [2, 4]), new_slot(:text, none, [2, 6]), new_slot(:text, none, [2])]
  expect shown(slots, six_stories()) == [2, 6, 0]
}

test "a hold ends at exactly its time" {
  var facts = six_stories()
  slots = [new_slot(:text, 1, [2])]
  facts.change(1, story => story.held_until = midnight + 1ms)
  expect shown(slots, facts) == [2]
  facts.now += 1ms
  expect shown(slots, facts) == [1]
}

test "a story that the facts leave out isn't shown" {
  expect shown([new_slot(:text, 9, [8])], six_stories()) == [0]
  expect shown([], six_stories()) == []
}
