// Follows a change through the pages that it affects: records which backups now stand in and which
// stories open.
//
// Other modules can only write what a lineup depends on inside one of the three `change_`
// functions, so they can't forget to settle a page.
import error
import server/db { Tx }
import ./access { Editor, PageId, PageToChange, PictureId, PictureToChange, StoryId, StoryToChange }
import ./layout { Slot }
import ./openings { Forecast }
import ./outlines { Outline }
import ./pages { Page }
import ./reports { Report, Subject }

pub fn change_page<E>(
  editor: Editor,
  edit tx: Tx,
  page: Page,
  now: Moment,
  change: fn(edit Tx, PageToChange) fails E,
) {
  _ = settle(editor, edit tx, page.id, now, :before_change)
  change(edit tx, access.page_to_change(editor, page.id))
  settled = settle(editor, edit tx, page.id, now, :after_change)
  openings.after_change(editor, edit tx, [forecast(page, settled)], [])
}

pub fn clear_page(editor: Editor, edit tx: Tx, page: Page, now: Moment) {
  change_page(editor, edit tx, page, now, (same, rows) => {
    same.execute("delete from {rows.slots} where page_id = {page.id}")
  })
}

pub fn change_story<E>(
  editor: Editor,
  edit tx: Tx,
  id: StoryId,
  change: fn(edit Tx, StoryToChange) fails E,
) -> Report {
  follow(editor, edit tx, :story(id), same => change(edit same, access.story_to_change(editor, id)))
}

pub fn change_picture<E>(
  editor: Editor,
  edit tx: Tx,
  id: PictureId,
  change: fn(edit Tx, PictureToChange) fails E,
) -> Report {
  follow(
    editor,
    edit tx,
    :picture(id),
    same => change(edit same, access.picture_to_change(editor, id)),
  )
}

// Makes a change to a story or a picture, which mustn't add or remove a slot. Fails with 404 if
// there's no such subject.
fn follow<E>(editor: Editor, edit tx: Tx, subject: Subject, change: fn(edit Tx) fails E) -> Report {
  stories = stories_of(edit tx, subject)
  affected = Map.of(pages.naming(edit tx, stories), page => (page.id, page))
  now = Clock.now()
  old_facts = outlines.facts_about(edit tx, stories, now)
  var report = reports.begin(edit tx, subject)
  change(edit tx)

  // Each page is loaded once, and settled both as it was before the change and as it is now.
  var forecasts = List<Forecast>()
  outlines.each_stored(edit tx, affected.keys(), now, (same, stored) => {
    page = affected.get(stored.page_id) else panic("only these pages were asked for")
    before = settled_at(stored.with_facts(stored.facts.rewound_to(old_facts)), :before_change)
    after = settled_at(before.with_facts(stored.facts), :after_change)
    save_stand_ins(editor, edit same, page.id, stored.slots, after.slots)
    report.add_page(page, after.slots, before.lineup(), after.lineup())
    forecasts.push(forecast(page, after))
  })

  openings.after_change(editor, edit tx, forecasts, stories)
  report.finish(edit tx)
}

fn stories_of(edit tx: Tx, subject: Subject) -> List<StoryId> {
  match subject {
    :story(id) => [
      error.found(tx.one<StoryId>("select id from {access.stories()} where id = {id}")),
    ]
    :picture(id) => {
      _ = error.found(tx.one<Int>("select id from {access.pictures()} where id = {id}"))
      tx.all<StoryId>("select id from {access.stories()} where picture_id = {id}")
    }
  }
}

// Before a change, there may be holds that have ended since the page was last settled. After it, a
// new gap gets the best backup that's free now, however long the others have been.
type Stage = before_change | after_change

// Saves the page's stand-ins, and returns it as it's now stored.
fn settle(editor: Editor, edit tx: Tx, page_id: PageId, now: Moment, stage: Stage) -> Outline {
  stored = outlines.stored(edit tx, page_id, now)
  settled = settled_at(stored, stage)
  save_stand_ins(editor, edit tx, page_id, stored.slots, settled.slots)
  settled
}

fn settled_at(take stored: Outline, stage: Stage) -> Outline {
  match stage {
    :before_change => stored.caught_up().settled()
    :after_change => stored.settled()
  }
}

fn save_stand_ins(editor: Editor, edit tx: Tx, page_id: PageId, stored: [Slot], slots: [Slot]) {
  var changed = List<Slot>()
  for at, slot in slots {
    if slot.stand_ins != stored[at].stand_ins { changed.push(slot) }
  }

  if changed.is_empty() { return }

  ids = changed.flat_map(slot => slot.stand_ins)
  positions = changed.flat_map(slot => slot.stand_ins.map(_ => slot.position))
  tx.execute("""
    update {access.page_to_change(editor, page_id).slots}
    set stand_ins = array(
      select listed.id
      from unnest({ids}::bigint[], {positions}::bigint[]) with ordinality as listed (id, place, turn)
      where listed.place = slot.position order by listed.turn)
    where position = any({changed.map(slot => slot.position)})
    """)
}

fn forecast(page: Page, settled: Outline) -> Forecast { Forecast { page, runs: settled.runs() } }
