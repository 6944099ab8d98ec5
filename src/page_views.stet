// The reply that shows the newsroom a page: what each slot was given, and what it's showing.
import json { Json }
import server/db { Tx }
import server/row_ids
import ./access { StoryId }
import ./layout { Slot, SlotKind }
import ./pages { Page }

data SlotView {
  position: Int,
  kind: SlotKind,
  choice: StoryId?,
  backups: List<StoryId>,
  showing: StoryId?,
}

pub type PageView { page: Page, slots: List<SlotView> }
SlotView is Json { writes_null = true }
pub PageView is Json
pub PageView is row_ids.Searchable

pub fn load(edit tx: Tx, page: Page, now: Moment) -> PageView {
  contents = pages.contents(edit tx, page.id, now)
  lineup = contents.lineup()
  var slots = List<SlotView>()
  for at, slot in contents.slots {
    Slot { position, kind, choice, backups, .. } = slot
    slots.push(SlotView { position, kind, choice, backups, showing: lineup[at] })
  }

  PageView { page, slots }
}
