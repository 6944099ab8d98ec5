// A hold ends by the clock, with no request to settle the pages that name its story. This works out
// what that has done to a page since it was saved, and what it's going to do.
import sql { Row }
import ./access { StoryId }
import ./layout { Facts, Lineup, Slot, is_same_edit, line_up, settle }

// ## Releases

data Hold { story_id: StoryId, ends_at: Moment }

// The stories whose holds end at one moment.
data Release { time: Moment, stories: List<StoryId> }

// The earliest comes first.
fn releases_where(facts: Facts, is_wanted: fn(Moment) -> Bool) -> List<Release> {
  holds = facts.stories
    .filter_map((story_id, story) => Hold { story_id, ends_at: try story.held_until })
    .filter(hold => is_wanted(hold.ends_at))
    .sorted_by(hold => hold.ends_at)
  holds.chunks_by(hold => hold.ends_at).map(at_once => Release {
    time: at_once[0].ends_at,
    stories: at_once.map(hold => hold.story_id),
  })
}

// The slots that might take one of these stories, and the empty ones that might take what those
// give up, in the page's order. A page can have thousands of holds, so only these are settled
// again.
fn unsettled_by(release: Release, slots: [Slot], lineup: [StoryId?]) -> List<Int> {
  claim every at in result { 0 <= at < slots.size }

  var unsettled = List<Int>()
  for at, slot in slots {
    if release.stories.any(id => slot.choice == id or slot.stand_ins.has(id)) { unsettled.push(at) }
  }

  freed = unsettled.filter_map(at => lineup[at]) + release.stories
  for at, slot in slots {
    if lineup[at] is none and freed.any(id => slot.backups.has(id)) { unsettled.push_unique(at) }
  }

  unsettled.sorted()
}

// ## Holds that end between changes

// The slots as they'd be if the page had been settled as each hold ended, when nothing is saved.
// Without this, a backup that filled a gap at its release would lose it at a better one's.
//
// The slots have to have been settled since they or their stories last changed. Going back over a
// hold that ended before then does no harm, since each story finds its place kept for it.
pub fn catch_up(slots: [Slot], facts: Facts) -> List<Slot> {
  claim result.size == slots.size
  claim every at, slot in slots { is_same_edit(slot, result[at]) }

  releases = releases_where(facts, time => time <= facts.now)
  first = releases.first() else return slots

  var then = Facts { ..facts, now: first.time }
  var caught_up = settle(slots, then), lineup = line_up(slots, then)
  for release in releases {
    then.now = release.time
    layout.resettle(edit caught_up, edit lineup, unsettled_by(release, caught_up, lineup), then)
  }

  caught_up
}

// ## Holds that have yet to end

// A time for which a page shows a story. At `ends_at` it has gone.
pub data Run { story_id: StoryId, starts_at: Moment, ends_at: Moment? }
pub Run is Row

// All that a settled page will show from now on, unless it or its stories are changed.
pub fn forecast(slots: [Slot], facts: Facts) -> List<Run> {
  var settled: List<Slot> = slots, then = copy facts, lineup = line_up(slots, facts)
  var runs = lineup.filter_map(id => Run { story_id: try id, starts_at: facts.now, ends_at: none })
  for release in releases_where(facts, time => time > facts.now) {
    then.now = release.time
    before = copy lineup
    layout.resettle(edit settled, edit lineup, unsettled_by(release, settled, lineup), then)
    for at, shown in lineup {
      if shown == before[at] { continue }
      if before[at] is some(gone) and not lineup.has(gone) {
        edit run = runs.last_where(each => each.story_id == gone) else panic("it was showing")
        run.ends_at = then.now
      }

      if shown is some(story_id) and not before.has(story_id) {
        runs.push(Run { story_id, starts_at: then.now, ends_at: none })
      }
    }
  }

  runs
}
