// A newsletter is a page until it's sent. After that it's a record of what went out.
import error
import json { Json }
import sql { Row }
import server/db { Tx }
import server/http { SignedIn }
import server/verbs { Verbs }
import ./access { Editor, PageId, PictureId, StoryId }
import ./cards { Card, Photo }
import ./pages { Page }
import ./repairs

pub fn add_routes(edit router: http.Router<Text>) {
  router.change("POST /newsletters/:id/send", send)
  router.query("GET /newsletters/:id/sent", show_sent)
}

data SentItem is Row {
  page_id: PageId,
  position: Int,
  story_id: StoryId,
  headline: Text,
  picture_id: PictureId?,
}

data Edition is Json { page: Page, cards: List<Card> }

// This takes turns with a withdrawal. So either the story is left out, or the withdrawal lists this
// newsletter.
fn send(editor: Editor, edit tx: Tx, id: PageId) -> Edition {
  // The mailer gets the cards of this page, as it is now.
  claim if succeeds {
    any pages.contents(_, page_id, now) returned loaded {
      page_id == id
        and Clock.now returned now
        and result.cards == cards.of_page(loaded.slots, loaded.facts)
    }
  }

  (page, now) = (pages.find_unsent(edit tx, id), Clock.now())
  if page.kind != :newsletter { fail error.not_found() }

  contents = pages.contents(edit tx, id, now)
  carried = cards.of_page(contents.slots, contents.facts)
  _ = tx.insert_all(
    access.sent_items_for_editor(editor),
    carried.map(card => SentItem {
      page_id: id,
      position: card.position,
      story_id: card.story_id,
      headline: card.headline,
      picture_id: card.picture?.id,
    }),
  )

  access.approve_stories(editor, edit tx, carried.map(card => card.story_id))

  // With no slots, it has nothing for a later withdrawal to repair.
  repairs.change_page(
    editor,
    edit tx,
    id,
    now,
    (same, rows) => same.execute("delete from {rows.slots} where page_id = {id}"),
  )
  tx.must_change("update {access.pages_for_editor(editor)} set sent_at = {now} where id = {id}")
  Edition { page: Page { ..page, sent_at: now }, cards: carried }
}

// These have the JSON of an Edition and its cards, but their stories may have been withdrawn since.
data SentCard { position: Int, story_id: StoryId, headline: Text, picture: Photo? }
data SentEdition is Json { page: Page, cards: List<SentCard> }

fn show_sent(_: SignedIn<Text>, edit tx: Tx, id: PageId) -> SentEdition {
  page = pages.find(edit tx, id)
  if page.sent_at is none { fail error.not_found() }

  items =
    tx.all<SentItem>("select * from {access.sent_items()} where page_id = {id} order by position")
  photos = tx.all<Photo>("""
    select id, url, caption, credit from {access.pictures()}
    where id = any({items.filter_map(item => item.picture_id)})
    """)
  SentEdition {
    page,
    cards: items.map(item => SentCard {
      position: item.position,
      story_id: item.story_id,
      headline: item.headline,
      picture: photos.first_where(photo => item.picture_id == photo.id),
    }),
  }
}
