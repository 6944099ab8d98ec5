// Follows a change through the pages that it affects: records which backups now stand in and which
// stories open, and says which slots have changed and which newsletters have gone out.
//
// Other modules can only write what a lineup depends on inside one of the three `change_`
// functions, so they can't forget to settle a page.
import error
import json { Json }
import server/db { Tx }
import ./access { Editor, PageId, PageToChange, PictureId, PictureToChange, StoryId, StoryToChange }
import ./layout { Facts, Slot }
import ./openings { Forecast }
import ./pages { Contents, Page }

pub data Headline is Json { id: StoryId, headline: Text }

// A slot that's empty has none.
pub data SlotChange { page: Page, position: Int, before: Headline?, after: Headline? }
pub SlotChange is Json { writes_null = true }

// `sent_newsletters` are those that went out with the subject in them, which nothing can repair.
pub data Report is Json { changes: List<SlotChange>, sent_newsletters: List<Page> }

pub fn change_page<E>(
  editor: Editor,
  edit tx: Tx,
  page: Page,
  now: Moment,
  change: fn(edit Tx, PageToChange) fails E,
) {
  _ = settle(editor, edit tx, page.id, now, :before_change)
  change(edit tx, access.page_to_change(editor, page.id))
  settled = settle(editor, edit tx, page.id, now, :after_change)
  openings.after_change(editor, edit tx, [forecast(page, settled)], [])
}

pub fn clear_page(editor: Editor, edit tx: Tx, page: Page, now: Moment) {
  change_page(editor, edit tx, page, now, (same, rows) => {
    same.execute("delete from {rows.slots} where page_id = {page.id}")
  })
}

pub fn change_story<E>(
  editor: Editor,
  edit tx: Tx,
  id: StoryId,
  change: fn(edit Tx, StoryToChange) fails E,
) -> Report {
  follow(editor, edit tx, :story(id), same => change(edit same, access.story_to_change(editor, id)))
}

pub fn change_picture<E>(
  editor: Editor,
  edit tx: Tx,
  id: PictureId,
  change: fn(edit Tx, PictureToChange) fails E,
) -> Report {
  follow(
    editor,
    edit tx,
    :picture(id),
    same => change(edit same, access.picture_to_change(editor, id)),
  )
}

pub type Subject = story(StoryId) | picture(PictureId)

// Makes a change to a story or a picture, which mustn't add or remove a slot. Fails with 404 if
// there's no such subject.
fn follow<E>(editor: Editor, edit tx: Tx, subject: Subject, change: fn(edit Tx) fails E) -> Report {
  stories = stories_of(edit tx, subject)
  affected = Map.of(pages.naming(edit tx, stories), page => (page.id, page))
  now = Clock.now()
  old_facts = pages.wordless_facts(edit tx, stories, now)
  old_headlines = pages.headlines_of(edit tx, if subject is :story(id) { [id] } else { [] })
  change(edit tx)

  // Each page is loaded once, and settled both as it was before the change and as it is now.
  var moves = List<Move>(), forecasts = List<Forecast>()
  pages.each_stored(edit tx, affected.keys(), now, (same, page_id, stored) => {
    page = affected.get(page_id) else panic("only these pages were asked for")
    before = settled_at(stored.slots, as_before(stored.facts, old_facts), :before_change)
    after = settled_at(before.slots, stored.facts, :after_change)
    save_stand_ins(editor, edit same, page_id, stored.slots, after.slots)
    moves.append(moves_between(page_id, before, after))
    forecasts.push(forecast(page, after))
  })

  openings.after_change(editor, edit tx, forecasts, stories)
  changes = describe(edit tx, moves, affected, old_headlines)
  Report { changes, sent_newsletters: newsletters_sent_with(edit tx, subject) }
}

// A page's facts, with the stories that have been changed as they were.
fn as_before(facts: Facts, changed: Facts) -> Facts {
  var before = copy facts
  for id, _ in facts.stories {
    if changed.stories.get(id) is some(story) { before.stories[id] = story }
  }

  before
}

// A SlotChange without its words, which are only loaded for the slots that do change.
data Move { page_id: PageId, position: Int, before: StoryId?, after: StoryId? }

fn moves_between(page_id: PageId, before: Contents, after: Contents) -> List<Move> {
  was = layout.line_up(before.slots, before.facts)
  var moves = List<Move>()
  for at, shown in layout.line_up(after.slots, after.facts) {
    if shown != was[at] {
      moves.push(Move {
        page_id,
        position: after.slots[at].position,
        before: was[at],
        after: shown,
      })
    }
  }

  moves
}

// A story that the change took out of a slot has the headline that it had there.
fn describe(
  edit tx: Tx,
  moves: [Move],
  affected: Map<PageId, Page>,
  old_headlines: Map<StoryId, Text>,
) -> List<SlotChange> {
  moved = moves.filter_map(move => move.before) + moves.filter_map(move => move.after)
  headlines = pages.headlines_of(edit tx, Set.of(moved).keys())
  moves.map(move => SlotChange {
    page: affected.get(move.page_id) else panic("only these pages were settled"),
    position: move.position,
    before: move.before.map(
      id => headline(id, if old_headlines.has(id) { old_headlines } else { headlines })
    ),
    after: move.after.map(id => headline(id, headlines)),
  })
}

fn headline(id: StoryId, headlines: Map<StoryId, Text>) -> Headline {
  Headline { id, headline: headlines.get(id) else panic("a story is never deleted") }
}

fn stories_of(edit tx: Tx, subject: Subject) -> List<StoryId> {
  match subject {
    :story(id) => [
      error.found(tx.one<StoryId>("select id from {access.stories()} where id = {id}")),
    ]
    :picture(id) => {
      _ = error.found(tx.one<Int>("select id from {access.pictures()} where id = {id}"))
      tx.all<StoryId>("select id from {access.stories()} where picture_id = {id}")
    }
  }
}

// A picture counts where it was shown, whichever picture that story has now.
fn newsletters_sent_with(edit tx: Tx, subject: Subject) -> List<Page> {
  items = access.sent_items().where(match subject {
    :story(id) => "story_id = {id}"
    :picture(id) => "picture_id = {id}"
  })

  tx.all<Page>(
    "select * from {access.pages()} where id in (select page_id from {items}) order by sent_at, id"
  )
}

// Before a change, there may be holds that have ended since the page was last settled. After it, a
// new gap gets the best backup that's free now, however long the others have been.
type Stage = before_change | after_change

// Saves the page's stand-ins, and returns it as it's now stored.
fn settle(editor: Editor, edit tx: Tx, page_id: PageId, now: Moment, stage: Stage) -> Contents {
  stored = pages.stored_slots(edit tx, page_id)
  contents = settled_at(stored, pages.facts_for(edit tx, stored, now), stage)
  save_stand_ins(editor, edit tx, page_id, stored, contents.slots)
  contents
}

fn settled_at(stored: [Slot], take facts: Facts, stage: Stage) -> Contents {
  slots = match stage {
    :before_change => layout.settle(layout.catch_up(stored, facts), facts)
    :after_change => layout.settle(stored, facts)
  }

  Contents { slots, facts }
}

fn save_stand_ins(editor: Editor, edit tx: Tx, page_id: PageId, stored: [Slot], slots: [Slot]) {
  var changed = List<Slot>()
  for at, slot in slots {
    if slot.stand_ins != stored[at].stand_ins { changed.push(slot) }
  }

  if changed.is_empty() { return }

  ids = changed.flat_map(slot => slot.stand_ins)
  positions = changed.flat_map(slot => slot.stand_ins.map(_ => slot.position))
  tx.execute("""
    update {access.page_to_change(editor, page_id).slots}
    set stand_ins = array(
      select listed.id
      from unnest({ids}::bigint[], {positions}::bigint[]) with ordinality as listed (id, place, turn)
      where listed.place = slot.position order by listed.turn)
    where position = any({changed.map(slot => slot.position)})
    """)
}

fn forecast(page: Page, settled: Contents) -> Forecast {
  Forecast { page, runs: layout.forecast(settled.slots, settled.facts) }
}
