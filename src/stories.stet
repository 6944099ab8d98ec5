// Reporters file stories, editors correct them, and everyone in the newsroom can read them.
import error
import json { Json }
import sql { Row }
import server/db { Page, Tx }
import server/http { Created, SignedIn }
import server/owned
import server/row
import server/verbs { Verbs }
import ./access { Editor, PictureId, StoryId }
import ./long_requests
import ./pictures { Picture }
import ./repairs
import ./reports { Report }

pub fn add_routes(edit router: http.Router<Text>) {
  router.read("GET /stories", list_stories)
  router.read("GET /stories/:id", show_story)

  // This is room for the longest story, even if JSON escapes every character.
  router.with(http.Options { max_body: 2_000_000 }, group => {
    group.change("POST /stories", add_story)
    group.with(long_requests.limits, inner => inner.change("PATCH /stories/:id", correct_story))
  })
}

type Headline = Text where not it.is_blank() and it.char_count() <= 300
type Body = Text where it.char_count() <= 100_000

data Draft {
  headline: Headline,
  body: Body,
  picture_id: PictureId? = none,
  held_until: Moment? = none,
}

Draft is Json
Draft is Row

// A story without its body.
data Summary is Json, Row {
  id: StoryId,
  headline: Text,
  picture_id: PictureId?,
  held_until: Moment?,
  filed_by: Int,
  withdrawn_at: Moment?,
}

data Story is Json, Row {
  id: StoryId,
  headline: Text,
  body: Text,
  picture_id: PictureId?,
  held_until: Moment?,
  filed_by: Int,
  withdrawn_at: Moment?,
  withdrawn_by: Int?,
  withdrawal_reason: Text?,
}

fn list_stories(_: SignedIn<Text>, paging: owned.Wanted<100>) -> Page<Summary> {
  db.page<Summary>(access.stories(), "id desc", paging.page())
}

fn show_story(_: SignedIn<Text>, id: StoryId) -> Story {
  error.found(db.find<Story>(access.stories(), id))
}

fn add_story(caller: SignedIn<Text>, edit tx: Tx, new: Draft) -> Created<Story> {
  if new.picture_id is some(picture_id) { check_picture(edit tx, picture_id) }
  Created(row.required(tx.execute_one<Story>("""
    insert into {access.stories_filed_by(caller)} (headline, body, picture_id, held_until, filed_by)
    values ({new.headline}, {new.body}, {new.picture_id}, {new.held_until}, {access.account_id(caller)})
    returning *
    """)))
}

data Editable is Row { id: StoryId, draft: Draft }

// Not even its reporter may do this, since the story may be on a page, or approved as a backup. A
// new hold or a lost picture leaves gaps, as a withdrawal does.
fn correct_story(editor: Editor, edit tx: Tx, id: StoryId, patch: http.Patch<Draft>) -> Report {
  current = error.found(tx.find<Editable>(access.stories(), id))
  draft = patch.applied_to(current.draft)
  if draft.picture_id is some(picture_id) { check_picture(edit tx, picture_id) }
  repairs.change_story(editor, edit tx, id, (same, story) => {
    same.save(story, current, Editable { id, draft })
  })
}

fn check_picture(edit tx: Tx, id: PictureId) {
  if tx.find<Picture>(access.pictures(), id) is none {
    fail error.bad_request("there's no picture {id.value}", code: "no_such_picture")
  }
}
