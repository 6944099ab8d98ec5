// Works out when readers can first come to each story, by following cards from one box to the next.
import ./access { StoryId }
import ./layout { Run }

// Where a reader finds cards: on any front or package, or at a story, in its box.
pub type Place = public_page | story(StoryId)

// The cards that each place will show.
pub type Runs = Map<Place, List<Run>>

// The time from which readers can be at each place. They never get to one that's left out.
pub type Arrivals = Map<Place, Moment>

data Visit { place: Place, time: Moment }

fn is_sooner(a: Visit, b: Visit) -> Bool { a.time < b.time }

pub fn follow_cards(start: Arrivals, runs: Runs) -> Arrivals {
  var arrivals = copy start
  var visits = Heap.of(start.map((place, time) => Visit { place, time }), is_sooner)
  while visits.pop(is_sooner) is some(visit) {
    for run in runs.get(visit.place) else continue {
      (place, time) = (Place.story(run.story_id), max(run.starts_at, visit.time))
      if run.ends_at is some(end) and end <= time { continue }
      if arrivals.get(place) is some(known) and known <= time { continue }
      arrivals[place] = time
      visits.push(Visit { place, time }, is_sooner)
    }
  }

  arrivals
}
