// What an editor is told about a change to a story or a picture: which slots it changed, and which
// newsletters had already gone out.
import json { Json }
import sql { Row }
import server/db { Tx }
import ./access { PageId, PictureId, StoryId }
import ./layout { Lineup, Slot }
import ./pages { Page }

pub type Subject = story(StoryId) | picture(PictureId)

pub data Headline is Json { id: StoryId, headline: Text }

// A slot that's empty has none.
pub data SlotChange { page: Page, position: Int, before: Headline?, after: Headline? }
pub SlotChange is Json { writes_null = true }

// `sent_newsletters` are those that went out with the subject in them, which nothing can repair.
pub data Report is Json { changes: List<SlotChange>, sent_newsletters: List<Page> }

// ## Building a report

// A SlotChange without its words, which are only loaded for the slots that do change.
data Move { page_id: PageId, position: Int, before: StoryId?, after: StoryId? }

pub type ReportBuilder {
  subject: Subject,
  old_headlines: Map<StoryId, Text>,
  changed_pages: Map<PageId, Page> = Map(),
  moves: List<Move> = [],
}

// Call this before the change, so that a story that it both rewrites and takes out of a slot is
// reported with the headline that it had there.
pub fn begin(edit tx: Tx, subject: Subject) -> ReportBuilder {
  old_headlines = headlines_of(edit tx, if subject is :story(id) { [id] } else { [] })
  ReportBuilder { subject, old_headlines }
}

pub fn ReportBuilder.add_page(edit self, page: Page, slots: [Slot], before: Lineup, after: Lineup) {
  for at, slot in slots {
    if before[at] == after[at] { continue }
    @moves.push(Move {
      page_id: page.id,
      position: slot.position,
      before: before[at],
      after: after[at],
    })
  }

  if before != after { @changed_pages[page.id] = page }
}

pub fn ReportBuilder.finish(self, edit tx: Tx) -> Report {
  moved = @moves.filter_map(move => move.before) + @moves.filter_map(move => move.after)
  headlines = headlines_of(edit tx, Set.of(moved).keys())
  changes = @moves.map(move => SlotChange {
    page: @changed_pages.get(move.page_id) else panic("each move was added with its page"),
    position: move.position,
    before: move.before.map(
      id => headline(id, if @old_headlines.has(id) { @old_headlines } else { headlines })
    ),
    after: move.after.map(id => headline(id, headlines)),
  })

  Report { changes, sent_newsletters: newsletters_sent_with(edit tx, @subject) }
}

data HeadlineRow is Row { id: StoryId, headline: Text }

fn headlines_of(edit tx: Tx, ids: [StoryId]) -> Map<StoryId, Text> {
  rows = tx.all<HeadlineRow>("select id, headline from {access.stories()} where id = any({ids})")
  Map.of(rows, row => (row.id, row.headline))
}

fn headline(id: StoryId, headlines: Map<StoryId, Text>) -> Headline {
  Headline { id, headline: headlines.get(id) else panic("a story is never deleted") }
}

// A picture counts where it was shown, whichever picture that story has now.
fn newsletters_sent_with(edit tx: Tx, subject: Subject) -> List<Page> {
  items = access.sent_items().where(match subject {
    :story(id) => "story_id = {id}"
    :picture(id) => "picture_id = {id}"
  })

  tx.all<Page>(
    "select * from {access.pages()} where id in (select page_id from {items}) order by sent_at, id"
  )
}
