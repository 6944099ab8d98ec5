// Follows a change through the pages that it affects: records which backups now stand in and which
// stories open.
//
// Other modules can only write what a lineup depends on inside one of the three `change_`
// functions, so they can't forget to settle a page.
import error
import server/db { Tx }
import ./access { Editor, PageToChange, PictureId, PictureToChange, StoryId, StoryToChange }
import ./openings { Forecast }
import ./outlines { Outline }
import ./pages { Page }
import ./reports { Report, Subject }

// ## The rule for every change

data Settled { before: Outline, after: Outline }

// Settles a page on both sides of a change. `change` gets the settled page, and returns it changed.
//
// Before the change, the page catches up on the holds that have ended since it was last settled.
// It doesn't afterward, so a new gap gets the best backup that's free now, and not the one that was
// released first.
fn settle_around<E>(
  editor: Editor,
  edit tx: Tx,
  take stored: Outline,
  change: fn(edit Tx, Outline) -> Outline fails E,
) -> Settled {
  before = stored.caught_up().settled()
  after = change(edit tx, before).settled()
  save_stand_ins(editor, edit tx, after)
  Settled { before, after }
}

fn save_stand_ins(editor: Editor, edit tx: Tx, outline: Outline) {
  changed = outline.slots_to_save()
  if changed.is_empty() { return }

  ids = changed.flat_map(slot => slot.stand_ins)
  positions = changed.flat_map(slot => slot.stand_ins.map(_ => slot.position))
  tx.execute("""
    update {access.page_to_change(editor, outline.page_id).slots}
    set stand_ins = array(
      select listed.id
      from unnest({ids}::bigint[], {positions}::bigint[]) with ordinality as listed (id, place, turn)
      where listed.place = slot.position order by listed.turn)
    where position = any({changed.map(slot => slot.position)})
    """)
}

// ## Changing a page's slots

pub fn change_page<E>(
  editor: Editor,
  edit tx: Tx,
  page: Page,
  now: Moment,
  change: fn(edit Tx, PageToChange) fails E,
) {
  stored = outlines.stored(edit tx, page.id, now)
  settled = settle_around(editor, edit tx, stored, (same, before) => {
    // This change is made to the stored slots, so they're saved first and read back afterward.
    save_stand_ins(editor, edit same, before)
    change(edit same, access.page_to_change(editor, page.id))
    outlines.stored(edit same, page.id, now)
  })

  openings.after_change(editor, edit tx, [Forecast { page, runs: settled.after.runs() }], [])
}

pub fn clear_page(editor: Editor, edit tx: Tx, page: Page, now: Moment) {
  change_page(editor, edit tx, page, now, (same, rows) => {
    same.execute("delete from {rows.slots} where page_id = {page.id}")
  })
}

// ## Changing a story or a picture

pub fn change_story<E>(
  editor: Editor,
  edit tx: Tx,
  id: StoryId,
  change: fn(edit Tx, StoryToChange) fails E,
) -> Report {
  follow(editor, edit tx, :story(id), same => change(edit same, access.story_to_change(editor, id)))
}

pub fn change_picture<E>(
  editor: Editor,
  edit tx: Tx,
  id: PictureId,
  change: fn(edit Tx, PictureToChange) fails E,
) -> Report {
  follow(
    editor,
    edit tx,
    :picture(id),
    same => change(edit same, access.picture_to_change(editor, id)),
  )
}

// Makes a change to a story or a picture, which mustn't add or remove a slot. Fails with 404 if
// there's no such subject.
fn follow<E>(editor: Editor, edit tx: Tx, subject: Subject, change: fn(edit Tx) fails E) -> Report {
  stories = stories_of(edit tx, subject)
  affected = Map.of(pages.naming(edit tx, stories), page => (page.id, page))
  now = Clock.now()
  old_facts = outlines.facts_about(edit tx, stories, now)
  var report = reports.begin(edit tx, subject)
  change(edit tx)

  var forecasts = List<Forecast>()
  outlines.each_stored(edit tx, affected.keys(), now, (same, stored) => {
    page = affected.get(stored.page_id) else panic("only these pages were asked for")

    // There may be thousands of pages, so each is only loaded once, when the database has the
    // change already. It's rewound to the old facts, and changed by giving it back the new ones.
    rewound = stored.with_facts(stored.facts.rewound_to(old_facts))
    settled =
      settle_around(editor, edit same, rewound, (_, before) => before.with_facts(stored.facts))
    report.add_page(page, stored.slots, settled.before.lineup(), settled.after.lineup())
    forecasts.push(Forecast { page, runs: settled.after.runs() })
  })

  openings.after_change(editor, edit tx, forecasts, stories)
  report.finish(edit tx)
}

fn stories_of(edit tx: Tx, subject: Subject) -> List<StoryId> {
  match subject {
    :story(id) => [
      error.found(tx.one<StoryId>("select id from {access.stories()} where id = {id}")),
    ]
    :picture(id) => {
      _ = error.found(tx.one<Int>("select id from {access.pictures()} where id = {id}"))
      tx.all<StoryId>("select id from {access.stories()} where picture_id = {id}")
    }
  }
}
