// A pull is the record of one withdrawal, which a reinstatement ends. It's kept for good.
import error
import format { Flat }
import json { Json }
import sql { Row }
import server/db { Tx }
import server/http { SignedIn }
import server/owned
import server/row
import server/verbs { Verbs }
import ./access { Editor, PictureId, PullId, StoryId }
import ./pull_changes { PullChange }
import ./repairs { Report, Subject }

pub fn add_routes(edit router: http.Router<Text>) {
  router.query("GET /pulls", list_pulls)
  router.query("GET /pulls/:id", show_pull)
}

data Pull is Row {
  id: PullId,
  story_id: StoryId?,
  picture_id: PictureId?,
  label: Text,  // The headline or the caption, as it was at the withdrawal.
  reason: Text,
  withdrawn_at: Moment,
  withdrawn_by: Int,
  reinstated_at: Moment?,
  reinstated_by: Int?,
}

Pull is Json { writes_null = true }

// ## Starting and ending

pub data Withdrawn is Json { report: Flat<Report>, pull_id: PullId }

// Records the withdrawal that has just given this report, unless the subject was withdrawn already.
pub fn start(editor: Editor, edit tx: Tx, subject: Subject, take report: Report) -> Withdrawn {
  if open_pull_of(edit tx, subject) is some(pull_id) {
    return Withdrawn { report: Flat(report), pull_id }
  }

  pull_id = add_pull(editor, edit tx, subject)
  pull_changes.record(editor, edit tx, pull_id, report.changes)
  Withdrawn { report: Flat(report), pull_id }
}

fn add_pull(editor: Editor, edit tx: Tx, subject: Subject) -> PullId {
  table = access.pulls_for_editor(editor)
  row.required(match subject {
    :story(id) => tx.execute_one<PullId>("""
      insert into {table} (story_id, label, reason, withdrawn_at, withdrawn_by)
      select id, headline, withdrawal_reason, withdrawn_at, withdrawn_by
      from {access.stories()} where id = {id} returning id
      """)
    :picture(id) => tx.execute_one<PullId>("""
      insert into {table} (picture_id, label, reason, withdrawn_at, withdrawn_by)
      select id, caption, withdrawal_reason, withdrawn_at, withdrawn_by
      from {access.pictures()} where id = {id} returning id
      """)
  })
}

pub data Reinstated { report: Flat<Report>, pull_id: PullId?, not_restored: List<PullChange> }
pub Reinstated is Json { writes_null = true }

// Records the reinstatement that has just given this report, unless the subject wasn't withdrawn.
pub fn end(editor: Editor, edit tx: Tx, subject: Subject, take report: Report) -> Reinstated {
  pull_id = open_pull_of(edit tx, subject)
    else return Reinstated { report: Flat(report), pull_id: none, not_restored: [] }

  now = Clock.now()
  changes = pull_changes.finalize(editor, edit tx, pull_id, now)
  tx.must_change("""
    update {access.pulls_for_editor(editor)}
    set reinstated_at = {now}, reinstated_by = {access.account_id(editor.caller)}
    where id = {pull_id}
    """)
  not_restored = changes.filter(change => change.state != :as_before)
  Reinstated { report: Flat(report), pull_id, not_restored }
}

fn open_pull_of(edit tx: Tx, subject: Subject) -> PullId? {
  pulls = access.open_pulls().where(match subject {
    :story(id) => "story_id = {id}"
    :picture(id) => "picture_id = {id}"
  })

  tx.one<PullId>("select id from {pulls}")
}

// ## Reading

data PullView is Json { pull: Flat<Pull>, changes: List<PullChange> }

fn show_pull(_: SignedIn<Text>, edit tx: Tx, id: PullId) -> PullView {
  pull = error.found(tx.find<Pull>(access.pulls(), id))
  PullView { pull: Flat(pull), changes: pull_changes.of_pull(edit tx, id, Clock.now()) }
}

fn list_pulls(_: SignedIn<Text>, edit tx: Tx, paging: owned.Wanted<100>) -> db.Page<Pull> {
  tx.page<Pull>(access.pulls(), "id desc", paging.page())
}
