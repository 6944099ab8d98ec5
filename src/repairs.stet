// Follows a change through the pages that it affects: records which backups now stand in and which
// stories open.
//
// Other modules can only write what a lineup depends on inside one of the three `change_`
// functions, so they can't forget to settle a page.
import error
import server/db { Tx }
import ./access { Editor, PageId, PageToChange, PictureId, PictureToChange, StoryId, StoryToChange }
import ./layout { Facts, Slot }
import ./openings { Forecast }
import ./pages { Contents, Page }
import ./reports { Report, Subject }

pub fn change_page<E>(
  editor: Editor,
  edit tx: Tx,
  page: Page,
  now: Moment,
  change: fn(edit Tx, PageToChange) fails E,
) {
  _ = settle(editor, edit tx, page.id, now, :before_change)
  change(edit tx, access.page_to_change(editor, page.id))
  settled = settle(editor, edit tx, page.id, now, :after_change)
  openings.after_change(editor, edit tx, [forecast(page, settled)], [])
}

pub fn clear_page(editor: Editor, edit tx: Tx, page: Page, now: Moment) {
  change_page(editor, edit tx, page, now, (same, rows) => {
    same.execute("delete from {rows.slots} where page_id = {page.id}")
  })
}

pub fn change_story<E>(
  editor: Editor,
  edit tx: Tx,
  id: StoryId,
  change: fn(edit Tx, StoryToChange) fails E,
) -> Report {
  follow(editor, edit tx, :story(id), same => change(edit same, access.story_to_change(editor, id)))
}

pub fn change_picture<E>(
  editor: Editor,
  edit tx: Tx,
  id: PictureId,
  change: fn(edit Tx, PictureToChange) fails E,
) -> Report {
  follow(
    editor,
    edit tx,
    :picture(id),
    same => change(edit same, access.picture_to_change(editor, id)),
  )
}

// Makes a change to a story or a picture, which mustn't add or remove a slot. Fails with 404 if
// there's no such subject.
fn follow<E>(editor: Editor, edit tx: Tx, subject: Subject, change: fn(edit Tx) fails E) -> Report {
  stories = stories_of(edit tx, subject)
  affected = Map.of(pages.naming(edit tx, stories), page => (page.id, page))
  now = Clock.now()
  old_facts = pages.wordless_facts(edit tx, stories, now)
  var report = reports.begin(edit tx, subject)
  change(edit tx)

  // Each page is loaded once, and settled both as it was before the change and as it is now.
  var forecasts = List<Forecast>()
  pages.each_stored(edit tx, affected.keys(), now, (same, page_id, stored) => {
    page = affected.get(page_id) else panic("only these pages were asked for")
    before = settled_at(stored.slots, as_before(stored.facts, old_facts), :before_change)
    after = settled_at(before.slots, stored.facts, :after_change)
    save_stand_ins(editor, edit same, page_id, stored.slots, after.slots)
    report.add_page(
      page,
      after.slots,
      layout.line_up(before.slots, before.facts),
      layout.line_up(after.slots, after.facts),
    )
    forecasts.push(forecast(page, after))
  })

  openings.after_change(editor, edit tx, forecasts, stories)
  report.finish(edit tx)
}

// A page's facts, with the stories that have been changed as they were.
fn as_before(facts: Facts, changed: Facts) -> Facts {
  var before = copy facts
  for id, _ in facts.stories {
    if changed.stories.get(id) is some(story) { before.stories[id] = story }
  }

  before
}

fn stories_of(edit tx: Tx, subject: Subject) -> List<StoryId> {
  match subject {
    :story(id) => [
      error.found(tx.one<StoryId>("select id from {access.stories()} where id = {id}")),
    ]
    :picture(id) => {
      _ = error.found(tx.one<Int>("select id from {access.pictures()} where id = {id}"))
      tx.all<StoryId>("select id from {access.stories()} where picture_id = {id}")
    }
  }
}

// Before a change, there may be holds that have ended since the page was last settled. After it, a
// new gap gets the best backup that's free now, however long the others have been.
type Stage = before_change | after_change

// Saves the page's stand-ins, and returns it as it's now stored.
fn settle(editor: Editor, edit tx: Tx, page_id: PageId, now: Moment, stage: Stage) -> Contents {
  stored = pages.stored_slots(edit tx, page_id)
  contents = settled_at(stored, pages.facts_for(edit tx, stored, now), stage)
  save_stand_ins(editor, edit tx, page_id, stored, contents.slots)
  contents
}

fn settled_at(stored: [Slot], take facts: Facts, stage: Stage) -> Contents {
  slots = match stage {
    :before_change => layout.settle(layout.catch_up(stored, facts), facts)
    :after_change => layout.settle(stored, facts)
  }

  Contents { slots, facts }
}

fn save_stand_ins(editor: Editor, edit tx: Tx, page_id: PageId, stored: [Slot], slots: [Slot]) {
  var changed = List<Slot>()
  for at, slot in slots {
    if slot.stand_ins != stored[at].stand_ins { changed.push(slot) }
  }

  if changed.is_empty() { return }

  ids = changed.flat_map(slot => slot.stand_ins)
  positions = changed.flat_map(slot => slot.stand_ins.map(_ => slot.position))
  tx.execute("""
    update {access.page_to_change(editor, page_id).slots}
    set stand_ins = array(
      select listed.id
      from unnest({ids}::bigint[], {positions}::bigint[]) with ordinality as listed (id, place, turn)
      where listed.place = slot.position order by listed.turn)
    where position = any({changed.map(slot => slot.position)})
    """)
}

fn forecast(page: Page, settled: Contents) -> Forecast {
  Forecast { page, runs: layout.forecast(settled.slots, settled.facts) }
}
