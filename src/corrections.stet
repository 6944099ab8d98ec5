// The newsletters that a pull's withdrawal listed, and how each was dealt with.
import error
import format { Flat }
import json { Json }
import sql { Row }
import server/db { Tx }
import server/row_ids
import ./access { Editor, PageId, PullId }
import ./pages { Page }

data Listing is Row { pull_id: PullId, page_id: PageId }

pub fn record_owed(editor: Editor, edit tx: Tx, pull_id: PullId, newsletters: [Page]) {
  _ = tx.insert_all(
    access.pull_newsletters_for_editor(editor),
    newsletters.map(page => Listing { pull_id, page_id: page.id }),
  )
}

pub type Note = Text where not it.is_blank() and it.char_count() <= 2000
pub data NewCorrection is Json { newsletter_id: PageId, note: Note }

pub fn add(editor: Editor, edit tx: Tx, pull_id: PullId, new: NewCorrection) {
  listing = access.pull_newsletters_for_editor(editor)
    .where("pull_id = {pull_id} and page_id = {new.newsletter_id}")
  is_corrected = tx.one<Bool>("select note is not null from {listing}")
    else fail error.conflict("the pull doesn't list that newsletter", code: "not_listed")
  if is_corrected {
    fail error.conflict("that newsletter has a correction already", code: "already_corrected")
  }

  tx.must_change("""
    update {listing} set note = {new.note},
      corrected_by = {access.account_id(editor.caller)}, corrected_at = {Clock.now()}
    where note is null
    """)
}

// ## Reading

pub data Correction is Json { note: Text, by: Int, at: Moment }

pub data SentNewsletter { page: Flat<Page>, correction: Correction? }
pub SentNewsletter is Json { writes_null = true }
pub SentNewsletter is row_ids.Searchable { skip correction }  // That's part of the pull.

data ListedPage is Row { page: Page, note: Text?, corrected_by: Int?, corrected_at: Moment? }

fn ListedPage.correction(self) -> Correction? {
  Correction { note: try @note, by: try @corrected_by, at: try @corrected_at }
}

// A sent page never changes, so these are as the withdrawal reported them.
pub fn newsletters_of(edit tx: Tx, pull_id: PullId) -> List<SentNewsletter> {
  rows = tx.all<ListedPage>("""
    select * from {access.pull_newsletters()} join {access.pages()} on page.id = pull_newsletter.page_id
    where pull_id = {pull_id} order by sent_at, id
    """)
  rows.map(row => SentNewsletter { page: Flat(row.page), correction: row.correction() })
}

data Owed is Row { pull_id: PullId, newsletters: Int }

// How many newsletters have no correction in each of these pulls, unless it has none.
pub fn count_owed(edit tx: Tx, ids: [PullId]) -> Map<PullId, Int> {
  rows = tx.all<Owed>("""
    select pull_id, count(*) as newsletters from {access.pull_newsletters()}
    where pull_id = any({ids}) and note is null group by pull_id
    """)
  Map.of(rows, row => (row.pull_id, row.newsletters))
}
