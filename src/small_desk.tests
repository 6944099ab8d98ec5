// Helpers for layout.tests and holds.tests, which try one page of six stories with no server.
import ./access { PictureId, StoryId }
import ./layout { Facts, Picture, Slot, SlotKind, Story, line_up, settle }

pub const midnight = Moment.from_seconds(1_803_859_200)

pub fn story_id(number: Int) -> StoryId { StoryId(number) }

// Stories 1 to 6 are public, and the odd ones have a picture.
pub fn six_stories() -> Facts {
  var facts = Facts { now: midnight, stories: Map() }
  for number in 1..=6 {
    picture = Picture {
      id: PictureId(number),
      url: "",
      caption: "",
      credit: "",
      is_withdrawn: false,
    }

    facts.stories[story_id(number)] = Story {
      headline: "Story {number}",
      is_withdrawn: false,
      held_until: none,
      picture: if number % 2 == 1 { picture } else { none },
    }
  }

  facts
}

pub fn change_story(edit facts: Facts, number: Int, f: fn(edit Story)) {
  edit story = facts.stories.get(story_id(number)) else panic("the test has no such story")
  f(edit story)
}

pub fn new_slot(kind: SlotKind, choice: Int?, backups: [Int]) -> Slot {
  Slot {
    position: 1,
    kind,
    choice: choice.map(n => story_id(n)),
    backups: backups.map(n => story_id(n)),
  }
}

// An empty slot is 0.
pub fn shown(slots: [Slot], facts: Facts) -> List<Int> {
  line_up(slots, facts).map(id => id?.value else 0)
}

// A page that remembers its stand-ins around each change, as the server does.
pub data Desk { slots: List<Slot>, facts: Facts = six_stories() }

pub fn Desk.settle(edit self) {
  lineup = line_up(@slots, @facts)
  @slots = settle(@slots, @facts)
  expect line_up(@slots, @facts) == lineup
}

// Returns what the page then shows.
pub fn Desk.change(edit self, number: Int, f: fn(edit Story)) -> List<Int> {
  @settle()
  change_story(edit @facts, number, f)
  @settle()
  shown(@slots, @facts)
}

pub fn Desk.set_withdrawn(edit self, number: Int, is_withdrawn: Bool) -> List<Int> {
  @change(number, story => story.is_withdrawn = is_withdrawn)
}

pub fn Desk.set_picture_withdrawn(edit self, number: Int, is_withdrawn: Bool) -> List<Int> {
  @change(number, story => if edit story.picture is some(picture) {
    picture.is_withdrawn = is_withdrawn
  })
}
