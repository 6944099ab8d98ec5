fn hour(number: Int) -> Moment { Moment.epoch() + 1h * number }

fn story(number: Int) -> Place { :story(StoryId(number)) }

fn run(number: Int, start: Int, end: Int? = none) -> Run {
  Run { story_id: StoryId(number), starts_at: hour(start), ends_at: end.map(hour) }
}

test "a box opens what it shows once its story is open, and nothing that has gone by then" {
  start: Arrivals = Map.of_pairs([(Place.public_page, hour(0))])
  var runs: Runs = Map()
  runs[:public_page] = [run(1, 2), run(3, 9)]
  runs[story(1)] = [run(2, 0, 2), run(3, 2)]
  runs[story(3)] = [run(4, 0, 3), run(5, 3)]

  // Only these two lead to each other.
  runs[story(6)] = [run(7, 0)]
  runs[story(7)] = [run(6, 0)]

  expect follow_cards(start, runs) == Map.of_pairs([
    (Place.public_page, hour(0)),
    (story(1), hour(2)),
    (story(3), hour(2)),
    (story(4), hour(2)),
    (story(5), hour(3)),
  ])
}
