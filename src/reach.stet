// Works out when readers can first come to each story, by following cards from one box to the next.
import ./access { StoryId }
import ./holds { Run }

// Where a reader finds cards: on any front or package, or at a story, in its box.
pub type Place = public_page | story(StoryId)

// The cards that each place will show.
pub type Runs = Map<Place, List<Run>>

// The time from which readers can be at each place. They never get to one that's left out.
pub type Arrivals = Map<Place, Moment>

// ## The rule, for claims alone

spec fn is_there_by(arrivals: Arrivals, place: Place, time: Moment) -> Bool {
  arrivals.get(place) is some(arrival) and arrival <= time
}

spec fn is_no_later(arrivals: Arrivals, other: Arrivals) -> Bool {
  every place, time in other { is_there_by(arrivals, place, time) }
}

spec fn is_running(run: Run, time: Moment) -> Bool {
  run.starts_at <= time and not (run.ends_at is some(end) and end <= time)
}

// Whenever readers can see a card, they can open its story.
spec fn has_no_dead_link(arrivals: Arrivals, runs: Runs) -> Bool {
  every place, here in runs {
    every run in here {
      every time: Moment {
        if is_there_by(arrivals, place, time) and is_running(run, time) {
          is_there_by(arrivals, :story(run.story_id), time)
        }
      }
    }
  }
}

// ## Following the cards

data Visit { place: Place, time: Moment }

fn is_sooner(a: Visit, b: Visit) -> Bool { a.time < b.time }

pub fn follow_cards(start: Arrivals, runs: Runs) -> Arrivals {
  claim is_no_later(result, start) and has_no_dead_link(result, runs)

  // No story opens that could have stayed closed, or any sooner than it has to.
  claim every other: Arrivals {
    if is_no_later(other, start) and has_no_dead_link(other, runs) { is_no_later(other, result) }
  }

  var arrivals = copy start
  var visits = Heap.of(start.map((place, time) => Visit { place, time }), is_sooner)
  while visits.pop(is_sooner) is some(visit) {
    // No visit is sooner than it has to be, and each arrival's cards are or will be followed.
    invariant every waiting in visits.items() { is_needed(waiting, start, runs) }
    invariant every place, time in arrivals {
      visits.items().has(Visit { place, time }) or is_done(Visit { place, time }, arrivals, runs)
    }

    here = runs.get(visit.place) else continue
    for at, run in here {
      invariant every waiting in visits.items() { is_needed(waiting, start, runs) }
      invariant every place, time in arrivals { is_needed(Visit { place, time }, start, runs) }
      invariant every earlier in here[..at] { is_followed(earlier, visit.time, arrivals) }
      invariant every place, time in arrivals {
        visit == Visit { place, time }
          or visits.items().has(Visit { place, time })
          or is_done(Visit { place, time }, arrivals, runs)
      }

      (place, time) = (Place.story(run.story_id), max(run.starts_at, visit.time))
      if run.ends_at is some(end) and end <= time { continue }
      if arrivals.get(place) is some(known) and known <= time { continue }
      arrivals[place] = time
      visits.push(Visit { place, time }, is_sooner)
    }
  }

  arrivals
}

// ## For the invariants

spec fn is_followed(run: Run, arrival: Moment, arrivals: Arrivals) -> Bool {
  time = max(run.starts_at, arrival)
  not is_running(run, time) or is_there_by(arrivals, :story(run.story_id), time)
}

spec fn is_done(visit: Visit, arrivals: Arrivals, runs: Runs) -> Bool {
  here = runs.get(visit.place) else return true
  every run in here { is_followed(run, visit.time, arrivals) }
}

// Any answer that has no dead link lets readers be there by then.
spec fn is_needed(visit: Visit, start: Arrivals, runs: Runs) -> Bool {
  every other: Arrivals {
    if is_no_later(other, start) and has_no_dead_link(other, runs) {
      is_there_by(other, visit.place, visit.time)
    }
  }
}
