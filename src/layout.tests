import random

const midnight = Moment.from_seconds(1_803_859_200)

fn story_id(number: Int) -> StoryId { StoryId(number) }

// Stories 1 to 6 are public, and the odd ones have a picture.
fn six_stories() -> Facts {
  var facts = Facts { now: midnight, stories: Map() }
  for number in 1..=6 {
    picture = Picture {
      id: PictureId(number),
      url: "",
      caption: "",
      credit: "",
      is_withdrawn: false,
    }

    facts.stories[story_id(number)] = Story {
      headline: "Story {number}",
      is_withdrawn: false,
      held_until: none,
      picture: if number % 2 == 1 { picture } else { none },
    }
  }

  facts
}

fn Facts.change(edit self, number: Int, f: fn(edit Story)) {
  edit story = @stories.get(story_id(number)) else panic("the test has no such story")
  f(edit story)
}

fn new_slot(kind: SlotKind, choice: Int?, backups: [Int]) -> Slot {
  Slot {
    position: 1,
    kind,
    choice: choice.map(n => story_id(n)),
    backups: backups.map(n => story_id(n)),
  }
}

// An empty slot is 0.
fn shown(slots: [Slot], facts: Facts) -> List<Int> {
  line_up(slots, facts).map(id => id?.value else 0)
}

test "a gap gets the best backup that's eligible and isn't on the page" {
  var facts = six_stories()
  slots = [new_slot(:picture, 1, [2, 3, 5]), new_slot(:text, 3, [])]
  expect shown(slots, facts) == [1, 3]
  facts.change(1, story => story.is_withdrawn = true)
  expect shown(slots, facts) == [5, 3]
  facts.change(5, story => story.is_withdrawn = true)
  expect shown(slots, facts) == [0, 3]
}

test "of two gaps that want one backup, the first on the page gets it" {
  slots = [new_slot(:text, none, [2, 4]), new_slot(:text, none, [2, 6]), new_slot(:text, none, [2])]
  expect shown(slots, six_stories()) == [2, 6, 0]
}

test "a hold ends at exactly its time" {
  var facts = six_stories()
  slots = [new_slot(:text, 1, [2])]
  facts.change(1, story => story.held_until = midnight + 1ms)
  expect shown(slots, facts) == [2]
  facts.now += 1ms
  expect shown(slots, facts) == [1]
}

test "a story that the facts leave out isn't shown" {
  expect shown([new_slot(:text, 9, [8])], six_stories()) == [0]
  expect shown([], six_stories()) == []
}

// ## Stand-ins

// A page that remembers its stand-ins around each change, as the server does.
data Desk { slots: List<Slot>, facts: Facts = six_stories() }

fn Desk.settle(edit self) {
  lineup = line_up(@slots, @facts)
  @slots = settle(@slots, @facts)
  expect line_up(@slots, @facts) == lineup
}

// Returns what the page then shows.
fn Desk.change(edit self, number: Int, f: fn(edit Story)) -> List<Int> {
  @settle()
  @facts.change(number, f)
  @settle()
  shown(@slots, @facts)
}

fn Desk.set_withdrawn(edit self, number: Int, is_withdrawn: Bool) -> List<Int> {
  @change(number, story => story.is_withdrawn = is_withdrawn)
}

fn Desk.set_picture_withdrawn(edit self, number: Int, is_withdrawn: Bool) -> List<Int> {
  @change(number, story => if edit story.picture is some(picture) {
    picture.is_withdrawn = is_withdrawn
  })
}

test "a new gap doesn't take a backup that's filling another" {
  var desk = Desk { slots: [new_slot(:text, 1, [3, 4]), new_slot(:text, 2, [3])] }
  expect desk.set_withdrawn(2, true) == [1, 3]
  expect desk.set_withdrawn(1, true) == [4, 3]
}

test "a reinstated backup returns to its own slot, unless the choice is back" {
  var desk = Desk { slots: [new_slot(:text, 1, [3, 4]), new_slot(:text, 2, [3, 5])] }
  _ = desk.set_withdrawn(2, true)
  expect desk.set_withdrawn(3, true) == [1, 5]
  expect desk.set_withdrawn(1, true) == [4, 5]
  expect desk.set_withdrawn(3, false) == [4, 3]

  _ = desk.set_withdrawn(3, true)
  expect desk.set_withdrawn(2, false) == [4, 2]
  expect desk.set_withdrawn(3, false) == [4, 2]
}

test "a story that filled a text slot while its picture was pulled goes back with it" {
  var desk = Desk { slots: [new_slot(:text, 2, [1]), new_slot(:picture, none, [1, 3])] }
  expect desk.set_picture_withdrawn(1, true) == [2, 3]
  expect desk.set_withdrawn(2, true) == [1, 3]
  expect desk.set_picture_withdrawn(1, false) == [0, 1]
}

type Number = Int where 1 <= it <= 6
type Step = story(Number, Bool) | picture(Number, Bool)
data SmallSlot { kind: SlotKind, choice: Number?, backups: List<Number> }

test "whatever came before, a withdrawal only changes the story's own slot, and reinstating undoes it" (
  small_slots: [SmallSlot; 4],
  history: List<Step>,
) {
  var desk = Desk { slots: [] }
  for slot in small_slots {
    desk.slots.push(new_slot(slot.kind, slot.choice, slot.backups.map(number => Int(number))))
  }

  for step in history {
    _ = match step {
      :story(number, is_withdrawn) => desk.set_withdrawn(number, is_withdrawn)
      :picture(number, is_withdrawn) => desk.set_picture_withdrawn(number, is_withdrawn)
    }
  }

  before = shown(desk.slots, desk.facts)
  for at, number in before {
    if number == 0 { continue }
    var trial = copy desk
    after = trial.set_withdrawn(number, true)
    for other in 0..before.size { expect (after[other] == before[other]) == (other != at) }
    expect trial.set_withdrawn(number, false) == before

    if desk.slots[at].kind == :picture {
      expect trial.set_picture_withdrawn(number, true)[at] != number
      expect trial.set_picture_withdrawn(number, false)[at] == number
    }
  }
}

// ## Holds that end between changes

type Hour = Int where 0 <= it <= 6

// Holds story 1 until the first of these hours, and so on, before the page has shown any of them.
fn Desk.hold_until(edit self, hours: [Hour; 6]) {
  for index, hour in hours {
    @facts.change(index + 1, story => story.held_until = midnight + 1h * hour)
  }

  @settle()
}

test "a backup that fills a gap at its release keeps it at a better one's" {
  var desk = Desk { slots: [new_slot(:text, none, [1, 2])] }
  desk.hold_until([2, 1, 0, 0, 0, 0])
  desk.facts.now += 2h
  expect shown(catch_up(desk.slots, desk.facts), desk.facts) == [2]
}

test "so does one that's freed by the release of another slot's choice" {
  var desk = Desk { slots: [new_slot(:text, 3, [2]), new_slot(:text, none, [1, 2])] }
  desk.hold_until([2, 0, 1, 0, 0, 0])
  desk.facts.now += 2h
  expect shown(catch_up(desk.slots, desk.facts), desk.facts) == [3, 2]
}

// Up to four slots, which compete for six stories and have no choice in common.
fn crowded_slots(edit rng: random.Rng) -> List<Slot> {
  choices = rng.sample([1, 2, 3, 4, 5, 6], 4)
  List.filled_by(rng.between(1, 4), at => {
    kind: SlotKind = if rng.chance(0.3) { :picture } else { :text }
    choice = if rng.chance(0.5) { choices[at] } else { none }
    backups = rng.sample([1, 2, 3, 4, 5, 6], rng.between(1, 4))
    new_slot(kind, choice, backups.filter(number => number != choice))
  })
}

fn Desk.change_at_random(edit self, edit rng: random.Rng) {
  (number, is_withdrawn) = (rng.between(1, 6), rng.chance(0.3))
  release = @facts.now + 1h * rng.between(-3, 4)
  _ = match rng.below(4) {
    0 => @set_withdrawn(number, is_withdrawn)
    1 => @set_picture_withdrawn(number, is_withdrawn)
    else => @change(number, story => story.held_until = release)
  }
}

test "catching up gives what settling at every hour would have" (seed: u64) {
  var rng = random.new(seed)
  var desk = Desk { slots: crowded_slots(edit rng) }
  for _ in 0..40 {
    desk.change_at_random(edit rng)

    // `later` is settled every hour, and `desk` isn't.
    var later = copy desk
    for _ in 0..5 {
      expect settle(catch_up(desk.slots, later.facts), later.facts) == later.slots
      later.facts.now += 1h
      later.settle()
    }

    if rng.chance(0.3) { desk.facts.now += 1h }
  }
}

// ## Holds that have yet to end

test "a backup runs from its release until the choice's, and not at all if they're at once" {
  var desk = Desk { slots: [new_slot(:text, 1, [2]), new_slot(:text, 3, [4])] }
  desk.hold_until([2, 1, 3, 3, 0, 0])
  expect forecast(desk.slots, desk.facts) == [
    Run { story_id: story_id(2), starts_at: midnight + 1h, ends_at: midnight + 2h },
    Run { story_id: story_id(1), starts_at: midnight + 2h, ends_at: none },
    Run { story_id: story_id(3), starts_at: midnight + 3h, ends_at: none },
  ]
}

test "a forecast has just what each later read shows" (seed: u64) {
  var rng = random.new(seed)
  var desk = Desk { slots: crowded_slots(edit rng) }
  for _ in 0..40 {
    desk.change_at_random(edit rng)
    runs = forecast(desk.slots, desk.facts)

    var later = copy desk.facts
    for _ in 0..5 {
      running = runs.filter(run => {
        run.starts_at <= later.now and not (run.ends_at is some(end) and end <= later.now)
      })

      on_page = shown(catch_up(desk.slots, later), later).filter(number => number != 0)
      expect running.map(run => run.story_id.value).sorted() == on_page.sorted()
      later.now += 1h
    }

    if rng.chance(0.3) { desk.facts.now += 1h }
  }
}
