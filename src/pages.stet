// Pages and their slots as they're stored, and the facts that their lineups depend on.
import error
import json { Json }
import sql { Row }
import server/db { Tx }
import ./access { PageId, PictureId, StoryId }
import ./holds
import ./layout { Facts, Lineup, Picture, Slot, Story }

// `related` is the box of related stories that's shown with one story.
pub type PageKind = front | package | newsletter | related
pub PageKind is Json
pub PageKind is Row

pub data Page is Json, Row {
  id: PageId,
  kind: PageKind,
  title: Text,
  story_id: StoryId?,  // The story that a box belongs to.
  sent_at: Moment?,    // When a newsletter went out.
}

pub fn find(edit tx: Tx, id: PageId) -> Page { error.found(tx.find<Page>(access.pages(), id)) }

pub fn find_unsent(edit tx: Tx, id: PageId) -> Page {
  page = find(edit tx, id)
  if page.sent_at is not none { fail already_sent() }
  page
}

pub fn already_sent() -> error.Error {
  error.conflict("that newsletter has gone out", code: "already_sent")
}

pub fn no_such_story(id: StoryId) -> error.Error {
  error.bad_request("there's no story {id.value}", code: "no_such_story")
}

pub fn box_of(edit tx: Tx, id: StoryId) -> Page? {
  tx.one<Page>("select * from {access.pages()} where story_id = {id}")
}

// The pages that have one of these stories as a choice or a backup.
pub fn naming(edit tx: Tx, ids: [StoryId]) -> List<Page> {
  tx.all<Page>("""
    select * from {access.pages()} where id in (
      select page_id from {access.slots()} where choice_id = any({ids})
      union select page_id from {access.backups()} where story_id = any({ids}))
    order by id
    """)
}

// All that a page's lineup depends on at one moment.
pub data Contents { slots: List<Slot>, facts: Facts }

pub fn Contents.lineup(self) -> Lineup { layout.line_up(@slots, @facts) }

pub fn contents(edit tx: Tx, id: PageId, now: Moment) -> Contents {
  claim if succeeds { result.facts.now == now }

  slots = stored_slots(edit tx, id)
  facts = facts_for(edit tx, slots, now)
  Contents { slots: holds.catch_up(slots, facts), facts }
}

// In the page's order, as they were last settled. A hold may have ended since.
pub fn stored_slots(edit tx: Tx, page_id: PageId) -> List<Slot> {
  load_slots(edit tx, access.slots().where("page_id = {page_id}")).map(placed => placed.slot)
}

pub data PlacedSlot is Row { page_id: PageId, slot: Slot }

pub fn load_slots(edit tx: Tx, rows: sql.Rows<access.Slots>) -> List<PlacedSlot> {
  tx.all<PlacedSlot>("""
    select page_id, position, kind, choice_id, stand_ins, array(
      select story_id from {access.backups()}
      where backup.page_id = slot.page_id and backup.position = slot.position order by rank
    ) as backups
    from {rows} order by page_id, position
    """)
}

data StoryRow is Row {
  id: StoryId,
  headline: Text,
  is_withdrawn: Bool,
  held_until: Moment?,
  picture_id: PictureId?,
}

// Ids that are no story's are left out.
pub fn facts_about(edit tx: Tx, ids: [StoryId], now: Moment) -> Facts {
  claim if succeeds { result.now == now }

  load_facts(edit tx, ids, now, WordColumns { story: "headline", picture: "url, caption, credit" })
}

// What to select as a story's words, and as a picture's.
pub data WordColumns { story: sql.Fragment<Story>, picture: sql.Fragment<Picture> }

pub fn load_facts(edit tx: Tx, ids: [StoryId], now: Moment, words: WordColumns) -> Facts {
  rows = tx.all<StoryRow>("""
    select id, {words.story}, withdrawn_at is not null as is_withdrawn, held_until, picture_id
    from {access.stories()} where id = any({ids})
    """)
  their_pictures = tx.all<Picture>("""
    select id, {words.picture}, withdrawn_at is not null as is_withdrawn
    from {access.pictures()} where id = any({rows.filter_map(row => row.picture_id)})
    """)

  pictures = Map.of(their_pictures, picture => (picture.id, picture))
  var stories = Map<StoryId, Story>()
  for row in rows {
    stories[row.id] = Story {
      headline: row.headline,
      is_withdrawn: row.is_withdrawn,
      held_until: row.held_until,
      picture: row.picture_id.map(id => pictures.get(id) else panic("a foreign key keeps it")),
    }
  }

  Facts { now, stories }
}

pub fn facts_for(edit tx: Tx, slots: [Slot], now: Moment) -> Facts {
  facts_about(edit tx, slots.flat_map(slot => slot.stories()), now)
}
