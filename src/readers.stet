// The public routes, which need no sign-in.
import error
import json { Json }
import sql { Row }
import server/db { Tx }
import server/http { Anyone }
import server/owned
import server/verbs { Verbs }
import ./access { PageId, StoryId }
import ./cards { Article, Card }
import ./layout
import ./pages { Page }

pub fn add_routes(edit router: http.Router<Text>) {
  router.read("GET /public/pages", list_pages)
  router.query("GET /public/pages/:id", show_page)
  router.query("GET /public/stories/:id", show_story)
}

fn list_pages(_: Anyone, paging: owned.Wanted<100>) -> db.Page<Page> {
  db.page<Page>(access.public_pages(), "id", paging.page())
}

data PublicPage is Json { page: Page, cards: List<Card> }

fn show_page(_: Anyone, edit tx: Tx, id: PageId) -> PublicPage {
  // The cards are those of this page, as it is now.
  claim if succeeds {
    any pages.contents(_, page_id, now) returned loaded {
      page_id == id
        and Clock.now returned now
        and result.cards == cards.of_page(loaded.slots, loaded.facts)
    }
  }

  page = error.found(tx.find<Page>(access.public_pages(), id))
  contents = pages.contents(edit tx, id, Clock.now())
  PublicPage { page, cards: cards.of_page(contents.slots, contents.facts) }
}

data PublicStory is Json { story: Article, related: PublicPage? }

data OpenOrDue is Row { id: StoryId, body: Text, opens_at: Moment? }

// A story that's withdrawn, held or yet to open gets the same 404 as one that doesn't exist.
fn show_story(_: Anyone, edit tx: Tx, id: StoryId) -> PublicStory {
  claim if succeeds {
    any pages.facts_about(_, _, now) returned loaded {
      Clock.now returned now
        and loaded.stories.get(id) is some(story)
        and cards.of_story(id, result.story.body, story, now) == result.story
    }
  }

  claim if succeeds and result.related is some(box) {
    any pages.contents(_, page_id, now) returned loaded {
      page_id == box.page.id
        and Clock.now returned now
        and box.cards == cards.of_box(id, loaded.slots, loaded.facts)
    }
  }

  // If the story isn't public, the refusal has nothing of it. Facts that are loaded later are the
  // box's.
  claim every pages.facts_about(_, _, now) returned loaded {
    if pages.box_of never called
        and loaded.stories.get(id) is some(story)
        and not layout.is_public(story, now) {
      fails error.not_found()
    }
  }

  stored = error.found(tx.find<OpenOrDue>(access.open_or_due_stories(), id))
  facts = pages.facts_about(edit tx, [id], Clock.now())
  story = error.found(cards.of_story(id, stored.body, facts.story(id), facts.now))
  if stored.opens_at is some(opening) and facts.now < opening { fail error.not_found() }

  box = pages.box_of(edit tx, id) else return PublicStory { story, related: none }
  contents = pages.contents(edit tx, box.id, facts.now)
  box_cards = cards.of_box(id, contents.slots, contents.facts)
  PublicStory { story, related: PublicPage { page: box, cards: box_cards } }
}
