// A pull is the record of one withdrawal, which a reinstatement ends. It's kept for good.
import error
import json { Json }
import sql { Row }
import server/db { Tx }
import server/http { SignedIn }
import server/owned
import server/row
import server/verbs { Verbs }
import ./access { Editor, PictureId, PullId, StoryId }
import ./repairs { Subject }

pub fn add_routes(edit router: http.Router<Text>) {
  router.query("GET /pulls", list_pulls)
  router.query("GET /pulls/:id", show_pull)
}

data Pull is Row {
  id: PullId,
  story_id: StoryId?,
  picture_id: PictureId?,
  label: Text,  // The headline or the caption, as it was at the withdrawal.
  reason: Text,
  withdrawn_at: Moment,
  withdrawn_by: Int,
  reinstated_at: Moment?,
  reinstated_by: Int?,
}

Pull is Json { writes_null = true }

// ## Starting and ending

// Records a withdrawal that has just been made. If the subject was withdrawn already, this only
// returns the pull that it has.
pub fn start(editor: Editor, edit tx: Tx, subject: Subject) -> PullId {
  if open_pull_of(edit tx, subject) is some(id) { return id }

  table = access.pulls_for_editor(editor)
  row.required(match subject {
    :story(id) => tx.execute_one<PullId>("""
      insert into {table} (story_id, label, reason, withdrawn_at, withdrawn_by)
      select id, headline, withdrawal_reason, withdrawn_at, withdrawn_by
      from {access.stories()} where id = {id} returning id
      """)
    :picture(id) => tx.execute_one<PullId>("""
      insert into {table} (picture_id, label, reason, withdrawn_at, withdrawn_by)
      select id, caption, withdrawal_reason, withdrawn_at, withdrawn_by
      from {access.pictures()} where id = {id} returning id
      """)
  })
}

// Records a reinstatement that has just been made. Returns none if the subject wasn't withdrawn.
pub fn end(editor: Editor, edit tx: Tx, subject: Subject) -> PullId? {
  id = try open_pull_of(edit tx, subject)
  tx.must_change("""
    update {access.pulls_for_editor(editor)}
    set reinstated_at = {Clock.now()}, reinstated_by = {access.account_id(editor.caller)}
    where id = {id}
    """)
  id
}

fn open_pull_of(edit tx: Tx, subject: Subject) -> PullId? {
  pulls = access.open_pulls().where(match subject {
    :story(id) => "story_id = {id}"
    :picture(id) => "picture_id = {id}"
  })

  tx.one<PullId>("select id from {pulls}")
}

// ## Reading

fn show_pull(_: SignedIn<Text>, edit tx: Tx, id: PullId) -> Pull {
  error.found(tx.find<Pull>(access.pulls(), id))
}

fn list_pulls(_: SignedIn<Text>, edit tx: Tx, paging: owned.Wanted<100>) -> db.Page<Pull> {
  tx.page<Pull>(access.pulls(), "id desc", paging.page())
}
