// Pages without their stories' words. That's enough to work out which story each slot shows, and
// small enough to go through thousands of pages, where one page's words alone can take 25 MB.
import server/db { Tx }
import ./access { PageId, StoryId }
import ./holds { Run }
import ./layout { Facts, Lineup, Slot }
import ./long_requests { KeepAlive }
import ./pages

// Facts whose texts are all empty. The field is private, so that no card can be made from them.
pub type WordlessFacts { blank: Facts }

pub fn facts_about(edit tx: Tx, ids: [StoryId], now: Moment) -> WordlessFacts {
  no_words = pages.WordColumns {
    story: "'' as headline",
    picture: "'' as url, '' as caption, '' as credit",
  }

  WordlessFacts { blank: pages.load_facts(edit tx, ids, now, no_words) }
}

// The same facts, except that any story that's also in `earlier` is as it was there.
pub fn WordlessFacts.rewound_to(self, earlier: WordlessFacts) -> WordlessFacts {
  var blank = copy @blank
  for id, _ in @blank.stories {
    if earlier.blank.stories.get(id) is some(story) { blank.stories[id] = story }
  }

  WordlessFacts { blank }
}

// Catching up goes through every hold that it's given, so a page should only get its own stories.
fn WordlessFacts.only_for(self, slots: [Slot]) -> WordlessFacts {
  stories = Map.of(slots.flat_map(slot => slot.stories()), id => (id, copy @blank.story(id)))
  WordlessFacts { blank: Facts { now: @blank.now, stories } }
}

// ## One page

pub type Outline {
  pub readonly page_id: PageId,
  pub readonly slots: List<Slot>,
  pub readonly facts: WordlessFacts,
  stored_stand_ins: List<List<StoryId>>,  // Each slot's, as they were loaded.
}

fn Outline.new(page_id: PageId, take facts: WordlessFacts, take slots: List<Slot>) -> Outline {
  stored_stand_ins = slots.map(slot => slot.stand_ins)
  Outline { page_id, slots, facts, stored_stand_ins }
}

// The page as it was last settled. A hold may have ended since.
pub fn stored(edit tx: Tx, page_id: PageId, now: Moment) -> Outline {
  slots = pages.stored_slots(edit tx, page_id)
  facts = facts_about(edit tx, slots.flat_map(slot => slot.stories()), now)
  Outline(page_id, facts, slots)
}

pub fn Outline.with_facts(self, take facts: WordlessFacts) -> Outline {
  Outline { page_id: @page_id, slots: @slots, facts, stored_stand_ins: @stored_stand_ins }
}

pub fn Outline.caught_up(take self) -> Outline {
  @slots = holds.catch_up(@slots, @facts.blank)
  self
}

pub fn Outline.settled(take self) -> Outline {
  @slots = layout.settle(@slots, @facts.blank)
  self
}

// The slots whose stand-ins have changed since they were loaded.
pub fn Outline.slots_to_save(self) -> List<Slot> {
  var changed = List<Slot>()
  for at, slot in @slots {
    if slot.stand_ins != @stored_stand_ins[at] { changed.push(slot) }
  }

  changed
}

pub fn Outline.lineup(self) -> Lineup { layout.line_up(@slots, @facts.blank) }

pub fn Outline.runs(self) -> List<Run> { holds.forecast(@slots, @facts.blank) }

// ## Many pages

// Goes through those of these pages that have slots, as they were last settled. It takes a few
// statements for each batch, and only holds one batch at a time.
pub fn each_stored<E>(
  edit tx: Tx,
  ids: [PageId],
  now: Moment,
  visit: fn(edit Tx, take Outline) fails E,
) {
  if ids.is_empty() { return }

  // Postgres can take longer to compile each batch's statement than to run it.
  long_requests.turn_off_jit(edit tx)
  for batch in Set.of(ids).keys().chunks(long_requests.pages_per_batch) {
    rows = pages.load_slots(edit tx, access.slots().where("page_id = any({batch})"))
    facts = facts_about(edit tx, Set.of(rows.flat_map(row => row.slot.stories())).keys(), now)
    var keep_alive = KeepAlive()
    for on_page in rows.chunks_by(row => row.page_id) {
      slots = on_page.map(row => row.slot)
      visit(edit tx, Outline(on_page[0].page_id, facts.only_for(slots), slots))
      keep_alive.ping_if_due(edit tx)
    }
  }
}

// The story in each of these slots that has one, by its page and its position. That's what
// `pages.contents` would give for each, in far fewer statements.
pub fn shown_in(
  edit tx: Tx,
  wanted: Set<(PageId, Int)>,
  now: Moment,
) -> Map<(PageId, Int), StoryId> {
  var shown = Map<(PageId, Int), StoryId>()
  each_stored(edit tx, wanted.map(((page_id, _)) => page_id), now, (_, loaded) => {
    outline = loaded.caught_up()
    for at, story in outline.lineup() {
      place = (outline.page_id, outline.slots[at].position)
      if story is some(id) and wanted.has(place) { shown[place] = id }
    }
  })

  shown
}
