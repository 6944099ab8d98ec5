// A pull is the record of one withdrawal, which a reinstatement ends. It's kept for good.
import error
import format { Flat }
import json { Json }
import sql { Row }
import server/db { Tx }
import server/http { SignedIn }
import server/owned
import server/row
import server/verbs { Verbs }
import ./access { Editor, PictureId, PullId, StoryId }
import ./corrections { NewCorrection, SentNewsletter }
import ./pull_changes { PullChange }
import ./reports { Report, Subject }

pub fn add_routes(edit router: http.Router<Text>) {
  router.query("GET /pulls", list_pulls)
  router.query("GET /pulls/:id", show_pull)
  router.change("POST /pulls/:id/corrections", add_correction)
  router.query("GET /handover", show_handover)
}

data Pull is Row {
  id: PullId,
  story_id: StoryId?,
  picture_id: PictureId?,
  label: Text,  // The headline or the caption, as it was at the withdrawal.
  reason: Text,
  withdrawn_at: Moment,
  withdrawn_by: Int,
  reinstated_at: Moment?,
  reinstated_by: Int?,
}

Pull is Json { writes_null = true }

data Summary is Json { pull: Flat<Pull>, empty_slots: Int, uncorrected: Int }

// A pull that has ended leaves nothing to hand over.
fn Pull.summary(self, empty_slots: Int, uncorrected: Int) -> Summary {
  if @reinstated_at is not none {
    return Summary { pull: Flat(self), empty_slots: 0, uncorrected: 0 }
  }

  Summary { pull: Flat(self), empty_slots, uncorrected }
}

// ## Starting and ending

pub data Withdrawn is Json { report: Flat<Report>, pull_id: PullId }

// Records the withdrawal that has just given this report, unless the subject was withdrawn already.
pub fn start(editor: Editor, edit tx: Tx, subject: Subject, take report: Report) -> Withdrawn {
  if open_pull_of(edit tx, subject) is some(pull_id) {
    return Withdrawn { report: Flat(report), pull_id }
  }

  pull_id = add_pull(editor, edit tx, subject)
  pull_changes.record(editor, edit tx, pull_id, report.changes)
  corrections.record_owed(editor, edit tx, pull_id, report.sent_newsletters)
  Withdrawn { report: Flat(report), pull_id }
}

fn add_pull(editor: Editor, edit tx: Tx, subject: Subject) -> PullId {
  table = access.pulls_for_editor(editor)
  row.required(match subject {
    :story(id) => tx.execute_one<PullId>("""
      insert into {table} (story_id, label, reason, withdrawn_at, withdrawn_by)
      select id, headline, withdrawal_reason, withdrawn_at, withdrawn_by
      from {access.stories()} where id = {id} returning id
      """)
    :picture(id) => tx.execute_one<PullId>("""
      insert into {table} (picture_id, label, reason, withdrawn_at, withdrawn_by)
      select id, caption, withdrawal_reason, withdrawn_at, withdrawn_by
      from {access.pictures()} where id = {id} returning id
      """)
  })
}

pub data Reinstated { report: Flat<Report>, pull_id: PullId?, not_restored: List<PullChange> }
pub Reinstated is Json { writes_null = true }

// Records the reinstatement that has just given this report, unless the subject wasn't withdrawn.
pub fn end(editor: Editor, edit tx: Tx, subject: Subject, take report: Report) -> Reinstated {
  pull_id = open_pull_of(edit tx, subject)
    else return Reinstated { report: Flat(report), pull_id: none, not_restored: [] }

  now = Clock.now()
  changes = pull_changes.finalize(editor, edit tx, pull_id, now)
  tx.must_change("""
    update {access.pulls_for_editor(editor)}
    set reinstated_at = {now}, reinstated_by = {access.account_id(editor.caller)}
    where id = {pull_id}
    """)
  not_restored = changes.filter(change => change.state != :as_before)
  Reinstated { report: Flat(report), pull_id, not_restored }
}

fn open_pull_of(edit tx: Tx, subject: Subject) -> PullId? {
  pulls = access.open_pulls().where(match subject {
    :story(id) => "story_id = {id}"
    :picture(id) => "picture_id = {id}"
  })

  tx.one<PullId>("select id from {pulls}")
}

// ## One pull

data PullView is Json {
  summary: Flat<Summary>,
  changes: List<PullChange>,
  sent_newsletters: List<SentNewsletter>,
}

fn find(edit tx: Tx, id: PullId) -> Pull { error.found(tx.find<Pull>(access.pulls(), id)) }

fn view(edit tx: Tx, pull: Pull) -> PullView {
  changes = pull_changes.of_pull(edit tx, pull.id, Clock.now())
  sent_newsletters = corrections.newsletters_of(edit tx, pull.id)
  summary = pull.summary(
    changes.count(change => change.state == :empty),
    sent_newsletters.count(newsletter => newsletter.correction is none),
  )
  PullView { summary: Flat(summary), changes, sent_newsletters }
}

fn show_pull(_: SignedIn<Text>, edit tx: Tx, id: PullId) -> PullView {
  pull = find(edit tx, id)
  view(edit tx, pull)
}

fn add_correction(editor: Editor, edit tx: Tx, id: PullId, new: NewCorrection) -> PullView {
  pull = find(edit tx, id)
  corrections.add(editor, edit tx, id, new)
  view(edit tx, pull)
}

// ## Lists

// The pulls that have an empty slot or an uncorrected newsletter, and how many.
data Counts { empty_slots: Map<PullId, Int>, uncorrected: Map<PullId, Int> }

fn count(edit tx: Tx, ids: [PullId]) -> Counts {
  empty_slots = pull_changes.count_empty(edit tx, ids, Clock.now())
  Counts { empty_slots, uncorrected: corrections.count_owed(edit tx, ids) }
}

fn summarize(page: db.Page<Pull>, counts: Counts) -> db.Page<Summary> {
  items = page.items.map(pull => {
    pull.summary(counts.empty_slots.get(pull.id) else 0, counts.uncorrected.get(pull.id) else 0)
  })

  db.Page { items, next: page.next }
}

fn list_pulls(_: SignedIn<Text>, edit tx: Tx, paging: owned.Wanted<100>) -> db.Page<Summary> {
  page = tx.page<Pull>(access.pulls(), "id desc", paging.page())
  summarize(page, count(edit tx, page.items.map(pull => pull.id)))
}

// A hold's end can fill a slot or empty one with no request, so this looks at every open pull.
fn show_handover(_: SignedIn<Text>, edit tx: Tx, paging: owned.Wanted<100>) -> db.Page<Summary> {
  open = tx.all<PullId>("select id from {access.open_pulls()}")
  counts = count(edit tx, open)
  unfinished = counts.empty_slots.keys() + counts.uncorrected.keys()
  page = tx.page<Pull>(access.pulls().where("id = any({unfinished})"), "id desc", paging.page())
  summarize(page, counts)
}
