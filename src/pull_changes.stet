// The slots that a pull's withdrawal changed, and what has become of each.
//
// Edits and deletions are recorded as they're made. What a slot shows can change by the clock, so
// that's worked out on each read, until the pull ends.
import format { Flat }
import json { Json }
import sql { Row }
import server/db { Tx }
import server/row_ids
import ./access { Editor, PageId, PullId, StoryId }
import ./outlines
import ./reports { SlotChange }

// What editors have done to the slot since the withdrawal.
type Fate = untouched | edited | gone
Fate is Row

pub type State = gone | edited | as_before | empty | filled
pub State is Json
State is Row

fn state_of(fate: Fate, before: StoryId?, showing: StoryId?) -> State {
  match fate {
    :gone => :gone
    :edited => :edited
    :untouched if showing == before => :as_before
    :untouched if showing is none => :empty
    :untouched => :filled
  }
}

data StoredChange is Row {
  pull_id: PullId,
  page_id: PageId,
  position: Int,
  before_id: StoryId?,
  reported: json.AsText<SlotChange>,
  fate: Fate = :untouched,

  // These are set as the pull ends.
  final_state: State? = none,
  final_showing_id: StoryId? = none,
}

pub data PullChange { reported: Flat<SlotChange>, state: State, showing: StoryId? }
pub PullChange is Json { writes_null = true }

// It's part of its pull and outlasts its page, so a deleted page mustn't stop a repeated request.
pub PullChange is row_ids.Searchable { skip reported }

// ## Recording

pub fn record(editor: Editor, edit tx: Tx, pull_id: PullId, changes: [SlotChange]) {
  _ = tx.insert_all(
    access.open_pull_changes(editor),
    changes.map(change => StoredChange {
      pull_id,
      page_id: change.page.id,
      position: change.position,
      before_id: change.before?.id,
      reported: json.AsText(change),
    }),
  )
}

pub fn mark_slot_edited(editor: Editor, edit tx: Tx, page_id: PageId, position: Int) {
  tx.execute("""
    update {access.open_pull_changes(editor)} set fate = 'edited'
    where page_id = {page_id} and position = {position} and fate = 'untouched'
    """)
}

pub fn mark_slot_gone(editor: Editor, edit tx: Tx, page_id: PageId, position: Int) {
  tx.execute("""
    update {access.open_pull_changes(editor)} set fate = 'gone'
    where page_id = {page_id} and position = {position} and fate <> 'gone'
    """)
}

pub fn mark_page_gone(editor: Editor, edit tx: Tx, page_id: PageId) {
  tx.execute("""
    update {access.open_pull_changes(editor)} set fate = 'gone'
    where page_id = {page_id} and fate <> 'gone'
    """)
}

// Fixes each of the pull's changes as it is now, and returns them.
pub fn finalize(editor: Editor, edit tx: Tx, pull_id: PullId, now: Moment) -> List<PullChange> {
  changes = of_pull(edit tx, pull_id, now)
  for on_page in changes.chunks_by(change => change.reported.value.page.id) {
    positions = on_page.map(change => change.reported.value.position)
    (states, shown) = (on_page.map(change => change.state), on_page.map(change => change.showing))
    tx.execute("""
      update {access.open_pull_changes(editor)}
      set final_state = ({states}::text[])[array_position({positions}::int[], position)],
        final_showing_id = ({shown}::bigint[])[array_position({positions}::int[], position)]
      where pull_id = {pull_id} and page_id = {on_page[0].reported.value.page.id}
      """)
  }

  changes
}

// ## Reading

// In the order of the withdrawal's report.
pub fn of_pull(edit tx: Tx, pull_id: PullId, now: Moment) -> List<PullChange> {
  rows = tx.all<StoredChange>(
    "select * from {access.pull_changes()} where pull_id = {pull_id} order by page_id, position"
  )
  followed =
    rows.filter_map(row => if row.final_state is none { (row.page_id, row.position) } else { none })
  shown = outlines.shown_in(edit tx, Set.of(followed), now)
  rows.map(row => row.view(shown.get((row.page_id, row.position))))
}

// `shown` is the story that's at this position now, which may be in a new slot.
fn StoredChange.view(self, shown: StoryId?) -> PullChange {
  reported = Flat(@reported.value)
  if @final_state is some(state) {
    return PullChange { reported, state, showing: @final_showing_id }
  }

  showing = if @fate == :gone { none } else { shown }
  PullChange { reported, state: state_of(@fate, @before_id, showing), showing }
}

// A pull's changes that differ only in their pages, of which there may be thousands.
data AlikeChanges is Row {
  pull_id: PullId,
  position: Int,
  before_id: StoryId?,
  page_ids: List<PageId>,
}

// How many changes are `empty` in each of these pulls, unless it has none or has ended.
pub fn count_empty(edit tx: Tx, ids: [PullId], now: Moment) -> Map<PullId, Int> {
  groups = tx.all<AlikeChanges>("""
    select pull_id, position, before_id, array_agg(page_id) as page_ids from {access.pull_changes()}
    where pull_id = any({ids}) and final_state is null and fate = 'untouched'
    group by pull_id, position, before_id
    """)
  followed = groups.flat_map(group => group.page_ids.map(page_id => (page_id, group.position)))
  shown = outlines.shown_in(edit tx, Set.of(followed), now)

  var counts = Map<PullId, Int>()
  for AlikeChanges { pull_id, position, before_id, page_ids } in groups {
    for page_id in page_ids {
      state = state_of(:untouched, before_id, shown.get((page_id, position)))
      if state == :empty { counts.increment(pull_id) }
    }
  }

  counts
}
