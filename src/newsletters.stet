// A newsletter is a page until it's sent. After that it's a record of what went out.
import error
import json { Json }
import sql { Row }
import server/db { Tx }
import server/http { SignedIn }
import server/verbs { Verbs }
import ./access { Editor, PageId, PictureId, Role, StoryId }
import ./cards { Card, Photo }
import ./openings
import ./pages { Page }
import ./pull_changes
import ./repairs

pub fn add_routes(edit router: http.Router<Text>) {
  router.change("POST /newsletters/:id/send", send)
  router.query("GET /newsletters/:id/sent", show_sent)
}

// It has its own copy of the words, since the story's and the picture's may be corrected later.
data SentItem is Row {
  page_id: PageId,
  position: Int,
  story_id: StoryId,
  headline: Text,
  picture_id: PictureId?,
  caption: Text?,
  credit: Text?,
}

fn items_of(edit tx: Tx, id: PageId) -> List<SentItem> {
  tx.all<SentItem>("select * from {access.sent_items()} where page_id = {id} order by position")
}

// ## Sending

// An editor who may be handed this newsletter's cards. A mailer that has lost its reply retries
// with its key, and delivers what it gets. That's the first reply, for which `send` isn't run
// again. But the caller is admitted again, so this is where a later withdrawal can stop it.
check Sender { editor: Editor }

data InPath { id: PageId }

Sender is verbs.Caller<Text> {
  checks = ["editor"]
  role = Int(Role.editor)

  fn admit(take by: SignedIn<Text>, given: InPath, edit tx: Tx) -> Sender {
    editor = Editor.admit(by, (), edit tx)
    if is_any_pulled(edit tx, items_of(edit tx, given.id)) { fail pages.already_sent() }
    Sender { editor }
  }
}

// A picture counts if it was shown, whichever picture that story has now.
fn is_any_pulled(edit tx: Tx, items: [SentItem]) -> Bool {
  facts = pages.facts_about(edit tx, items.map(item => item.story_id), Clock.now())
  withdrawn_pictures = tx.all<PictureId>("""
    select id from {access.pictures()}
    where id = any({items.filter_map(item => item.picture_id)}) and withdrawn_at is not null
    """)
  items.any(item => facts.story(item.story_id).obstacle(:text, facts.now) is not none)
    or not withdrawn_pictures.is_empty()
}

data Edition is Json { page: Page, cards: List<Card> }

// This takes turns with a withdrawal. So either the story is left out, or the withdrawal lists this
// newsletter.
fn send(sender: Sender, edit tx: Tx, id: PageId) -> Edition {
  // The mailer gets the cards of this page, as it is now.
  claim if succeeds {
    any pages.contents(_, page_id, now) returned loaded {
      page_id == id
        and Clock.now returned now
        and result.cards == cards.of_page(loaded.slots, loaded.facts)
    }
  }

  editor = sender.editor
  (page, now) = (pages.find_unsent(edit tx, id), Clock.now())
  if page.kind != :newsletter { fail error.not_found() }

  contents = pages.contents(edit tx, id, now)
  carried = cards.of_page(contents.slots, contents.facts)
  _ = tx.insert_all(
    access.sent_items_for_editor(editor),
    carried.map(card => SentItem {
      page_id: id,
      position: card.position,
      story_id: card.story_id,
      headline: card.headline,
      picture_id: card.picture?.id,
      caption: card.picture?.caption,
      credit: card.picture?.credit,
    }),
  )

  openings.after_sending(editor, edit tx, carried.map(card => card.story_id))

  // With no slots, it has nothing for a later withdrawal to repair.
  repairs.clear_page(editor, edit tx, page, now)
  pull_changes.mark_page_gone(editor, edit tx, id)
  tx.must_change("update {access.pages_for_editor(editor)} set sent_at = {now} where id = {id}")
  Edition { page: Page { ..page, sent_at: now }, cards: carried }
}

// ## The record

// These have the JSON of an Edition and its cards, but their stories may have been withdrawn since.
data SentCard { position: Int, story_id: StoryId, headline: Text, picture: Photo? }
data SentEdition is Json { page: Page, cards: List<SentCard> }

fn show_sent(_: SignedIn<Text>, edit tx: Tx, id: PageId) -> SentEdition {
  page = pages.find(edit tx, id)
  if page.sent_at is none { fail error.not_found() }

  items = items_of(edit tx, id)
  photos = tx.all<Photo>("""
    select id, url, sent_item.caption, sent_item.credit
    from {access.sent_items()} join {access.pictures()} on picture.id = sent_item.picture_id
    where page_id = {id}
    """)
  SentEdition {
    page,
    cards: items.map(item => SentCard {
      position: item.position,
      story_id: item.story_id,
      headline: item.headline,
      picture: photos.first_where(photo => item.picture_id == photo.id),
    }),
  }
}
