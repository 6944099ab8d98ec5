import random
import ./layout { SlotKind }
import ./small_desk { Desk, change_story, midnight, new_slot, shown, story_id }

// ## Holds that end between changes

type Hour = Int where 0 <= it <= 6

// Holds story 1 until the first of these hours, and so on, before the page has shown any of them.
fn Desk.hold_until(edit self, hours: [Hour; 6]) {
  for index, hour in hours {
    change_story(edit @facts, index + 1, story => story.held_until = midnight + 1h * hour)
  }

  @settle()
}

test "a backup that fills a gap at its release keeps it at a better one's" {
  var desk = Desk { slots: [new_slot(:text, none, [1, 2])] }
  desk.hold_until([2, 1, 0, 0, 0, 0])
  desk.facts.now += 2h
  expect shown(catch_up(desk.slots, desk.facts), desk.facts) == [2]
}

test "so does one that's freed by the release of another slot's choice" {
  var desk = Desk { slots: [new_slot(:text, 3, [2]), new_slot(:text, none, [1, 2])] }
  desk.hold_until([2, 0, 1, 0, 0, 0])
  desk.facts.now += 2h
  expect shown(catch_up(desk.slots, desk.facts), desk.facts) == [3, 2]
}

// Up to four slots, which compete for six stories and have no choice in common.
fn crowded_slots(edit rng: random.Rng) -> List<Slot> {
  choices = rng.sample([1, 2, 3, 4, 5, 6], 4)
  List.filled_by(rng.between(1, 4), at => {
    kind: SlotKind = if rng.chance(0.3) { :picture } else { :text }
    choice = if rng.chance(0.5) { choices[at] } else { none }
    backups = rng.sample([1, 2, 3, 4, 5, 6], rng.between(1, 4))
    new_slot(kind, choice, backups.filter(number => number != choice))
  })
}

fn Desk.change_at_random(edit self, edit rng: random.Rng) {
  (number, is_withdrawn) = (rng.between(1, 6), rng.chance(0.3))
  release = @facts.now + 1h * rng.between(-3, 4)
  _ = match rng.below(4) {
    0 => @set_withdrawn(number, is_withdrawn)
    1 => @set_picture_withdrawn(number, is_withdrawn)
    else => @change(number, story => story.held_until = release)
  }
}

test "catching up gives what settling at every hour would have" (seed: u64) {
  var rng = random.new(seed)
  var desk = Desk { slots: crowded_slots(edit rng) }
  for _ in 0..40 {
    desk.change_at_random(edit rng)

    // `later` is settled every hour, and `desk` isn't.
    var later = copy desk
    for _ in 0..5 {
      expect settle(catch_up(desk.slots, later.facts), later.facts) == later.slots
      later.facts.now += 1h
      later.settle()
    }

    if rng.chance(0.3) { desk.facts.now += 1h }
  }
}

// ## Holds that have yet to end

test "a backup runs from its release until the choice's, and not at all if they're at once" {
  var desk = Desk { slots: [new_slot(:text, 1, [2]), new_slot(:text, 3, [4])] }
  desk.hold_until([2, 1, 3, 3, 0, 0])
  expect forecast(desk.slots, desk.facts) == [
    Run { story_id: story_id(2), starts_at: midnight + 1h, ends_at: midnight + 2h },
    Run { story_id: story_id(1), starts_at: midnight + 2h, ends_at: none },
    Run { story_id: story_id(3), starts_at: midnight + 3h, ends_at: none },
  ]
}

test "a forecast has just what each later read shows" (seed: u64) {
  var rng = random.new(seed)
  var desk = Desk { slots: crowded_slots(edit rng) }
  for _ in 0..40 {
    desk.change_at_random(edit rng)
    runs = forecast(desk.slots, desk.facts)

    var later = copy desk.facts
    for _ in 0..5 {
      running = runs.filter(run => {
        run.starts_at <= later.now and not (run.ends_at is some(end) and end <= later.now)
      })

      on_page = shown(catch_up(desk.slots, later), later).filter(number => number != 0)
      expect running.map(run => run.story_id.value).sorted() == on_page.sorted()
      later.now += 1h
    }

    if rng.chance(0.3) { desk.facts.now += 1h }
  }
}
