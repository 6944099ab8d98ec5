// A story opens to readers the first time that they could see its card, and then stays open.
//
// That can happen as a hold ends, with no request. So each change saves what its pages are going to
// show, and from that the time at which each closed story is due to open. A read only compares that
// time with the clock, and a later change can move it only until it has come.
import sql { Row }
import server/db { Tx }
import ./access { Editor, PageId, StoryId }
import ./holds { Run }
import ./long_requests
import ./pages { Page }
import ./reach { Arrivals, Place }

pub data Forecast { page: Page, runs: List<Run> }

// Follows up a change to these pages and stories. Every page that names one of the stories has to
// be among them.
pub fn after_change(editor: Editor, edit tx: Tx, forecasts: [Forecast], stories: [StoryId]) {
  var changed = Set.of(stories)
  for batch in forecasts.chunks(long_requests.pages_per_batch) {
    changed.extend(replace_runs(editor, edit tx, batch))
  }

  reschedule(editor, edit tx, changed.keys())
}

pub fn after_sending(editor: Editor, edit tx: Tx, carried: [StoryId]) {
  access.open_stories(editor, edit tx, carried)
  reschedule(editor, edit tx, carried)
}

// `owner_id` is the story whose box the page is, or none for a front or a package.
data StoredRun is Row { page_id: PageId, owner_id: StoryId?, run: Run }

// Returns the stories that had a run on these pages, or have one now. An open story needs none.
fn replace_runs(editor: Editor, edit tx: Tx, forecasts: [Forecast]) -> List<StoryId> {
  now = Clock.now()
  var rows = List<StoredRun>(), opening = Set<StoryId>()
  for Forecast { page, runs } in forecasts {
    if page.kind == :newsletter { continue }  // Readers see nothing of it until it's sent.
    for run in runs {
      if opening.has(run.story_id) { continue }

      // This run opens the story at once, so it needs none on the thousands of other pages.
      if page.story_id is none and run.starts_at <= now and run.ends_at is none {
        opening.add(run.story_id)
      }

      rows.push(StoredRun { page_id: page.id, owner_id: page.story_id, run })
    }
  }

  table = access.runs_for_editor(editor)
  removed = tx.execute_all<StoryId>("""
    delete from {table} where page_id = any({forecasts.map(forecast => forecast.page.id)})
    returning story_id
    """)
  shown = Set.of(rows.map(row => row.run.story_id)).keys()
  closed =
    Set.of(tx.all<StoryId>("select id from {access.closed_stories()} where id = any({shown})"))
  rows.retain(row => closed.has(row.run.story_id))
  _ = tx.insert_all(table, rows)
  closed.union(Set.of(removed)).keys()
}

fn reschedule(editor: Editor, edit tx: Tx, changed: [StoryId]) {
  // This isn't the time at which the change began, since readers have had the old pages meanwhile.
  now = Clock.now()
  access.open_due_stories(editor, edit tx, now)

  affected = closed_stories_behind(edit tx, changed)
  if affected.is_empty() { return }

  runs = runs_of(edit tx, affected, now)
  arrivals = reach.follow_cards(ways_in(edit tx, runs.keys(), Set.of(affected), now), runs)
  for opens_at, ids in affected.group_by(id => arrivals.get(:story(id))) {
    if opens_at is some(time) and time <= now {
      access.open_stories(editor, edit tx, ids)
    } else {
      access.schedule_stories(editor, edit tx, ids, opens_at)
    }
  }
}

// The closed stories among these, in their boxes, in those stories' boxes and so on.
//
// It passes over any of these that readers had no way to and still have none, or each edit of a
// long chain that's being prepared would go through all of it. The recursion has subqueries, since
// Postgres may scan a whole table at each step of a join.
fn closed_stories_behind(edit tx: Tx, ids: [StoryId]) -> List<StoryId> {
  // Postgres overestimates the recursion, and can spend most of a second compiling it.
  long_requests.queue_jit_off(edit tx)

  (stories, open_or_due, runs) = (access.stories(), access.open_or_due_stories(), access.runs())
  tx.all<StoryId>("""
    select id from {access.closed_stories()} where id = any(array(
      with recursive behind (id) as (
        select id from {open_or_due} where id = any({ids})
        union
        select story_id from {runs} where story_id = any({ids}) and (owner_id is null
          or owner_id = (select id from {open_or_due} where story.id = run.owner_id))
        union
        select unnest(array(
          select story_id from {runs} where run.owner_id = behind.id
            and not (select is_approved from {stories} where story.id = run.story_id)))
        from behind)
      select id from behind))
    """)
}

data PlacedRun is Row { owner_id: StoryId?, run: Run }

// Where these stories will be shown from now on. Many fronts and packages count as one.
fn runs_of(edit tx: Tx, ids: [StoryId], now: Moment) -> reach.Runs {
  rows = tx.all<PlacedRun>("""
    select distinct owner_id, story_id, greatest(starts_at, {now}) as starts_at, ends_at
    from {access.runs()} where story_id = any({ids})
    """)

  var runs: reach.Runs = Map()
  for row in rows {
    place: Place = if row.owner_id is some(id) { :story(id) } else { :public_page }
    runs.get_or_insert(place, []).push(row.run)
  }

  runs
}

data Readable is Row { id: StoryId, starts_at: Moment }

// When readers can be at those of the places whose times aren't being worked out again. An affected
// story's old time mustn't count, or two in each other's boxes would keep each other due.
fn ways_in(edit tx: Tx, places: [Place], affected: Set<StoryId>, now: Moment) -> Arrivals {
  owners = places.filter_map(place => {
    if place is :story(id) and not affected.has(id) { id } else { none }
  })

  readable = tx.all<Readable>("""
    select id, greatest({now}, opens_at, held_until) as starts_at
    from {access.open_or_due_stories()} where id = any({owners}) and withdrawn_at is null
    """)

  var arrivals = Map.of(readable, story => (Place.story(story.id), story.starts_at))
  arrivals[:public_page] = now
  arrivals
}
