// Runs generated shifts through the server, and holds every reply to the rules in NOTES.md. It
// keeps its own account of what the editors have done, and calls none of the server's code.
import json
import keys
import random
import server/scenarios { Reply, TestClient, anonymous, move_clock }
import ./newsroom {
  changes, correct_picture_field, counts_of, file_picture, file_story, handover, hire, hold_patch,
  listed_counts, new_page, post_box, put_slot, record_correction, refusal, reinstate, retitle,
  scene_start, send_newsletter, sent_newsletters, states, stopgap, story_ids, test_keys,
  with_server, withdraw,
}

with scenarios
with Keys, keys.KeyChecks = test_keys()

type Story = Int where 1 <= it <= 5
type Picture = Int where 1 <= it <= 2
type Field = caption | credit
type Page = front | box | newsletter
type Position = Int where 1 <= it <= 3
type Backups = List<Story> where it.size <= 2
type Hours = Int where 0 <= it <= 3
data Edit { is_picture: Bool, choice: Story?, backups: Backups }

// A toggle withdraws or holds what's free, and frees what isn't.
type Action =
  | toggle_story(Story)
  | toggle_picture(Picture)
  | toggle_hold(Story)
  | embargo([Hours; 5])  // Holds each story for that long, unless it's 0.
  | pass_time(Hours)
  | set_picture(Story, Picture?)
  | correct_picture(Picture, Field)
  | retitle(Page)
  | arrange(Page, Position, Edit)
  | resave(Page)  // Saves each of its slots as it is.
  | delete(Page, Position)
  | send
  | stopgaps(Story)     // Tries the story in every slot.
  | record_corrections  // For the first newsletter that's owed one in each pull.

type Actions = List<Action> where it.size <= 16

const box_owner: Story = 4

// ## The test's own account

data Slot {
  page: Page,
  position: Position,
  is_picture: Bool,
  choice: Story?,
  backups: List<Story>,
  showing: Story? = none,

  // The backups that were pulled while they filled it, and may still return, oldest first.
  pulled: List<Story> = [],
}

// Just what an editor sends to save the slot as it is.
fn Slot.as_edit(self) -> Slot { Slot { ..self, showing: none, pulled: [] } }

data Sent { id: Int, hour: Int, reply: Text, stories: List<Story>, pictures: List<Picture> }

data PulledSlot {
  page_id: Int,
  position: Int,
  before: Story?,
  is_gone: Bool = false,
  is_edited: Bool = false,
  showing: Story? = none,
}

// Its id is its place among the shift's pulls, from 1.
data Pull {
  path: Text,
  reported: List<Text>,
  slots: List<PulledSlot>,
  newsletters: List<Int>,
  corrected: Int = 0,  // The first so many of those.
  has_ended: Bool = false,
}

data Shift {
  editor: TestClient,
  page_ids: List<Int>,  // One for each Page.
  pictures: Map<Story, Picture>,
  slots: List<Slot> = [],  // In the order of a report.
  withdrawn: Set<Story> = Set(),
  withdrawn_pictures: Set<Picture> = Set(),
  picture_words: Map<(Picture, Field), Text> = Map(),
  retitled: Map<Int, Text> = Map(),   // By the page's id.
  hour: Int = 0,                      // Since the shift began.
  releases: Map<Story, Int> = Map(),  // The hour at which each story's hold ends.
  opened: Set<Story> = Set(),
  sent: List<Sent> = [],
  pulls: List<Pull> = [],
}

fn toggle<T: Key + Plain>(edit set: Set<T>, item: T) -> Bool {
  if set.has(item) { _ = set.swap_remove(item) } else { set.add(item) }
  set.has(item)
}

fn Shift.id_of(self, page: Page) -> Int { @page_ids[Int(page)] }

fn Shift.title(self, page: Page) -> Text {
  if @retitled.get(@id_of(page)) is some(title) { return title }
  if page == :box { "See also" } else { "Today" }
}

fn Shift.is_held(self, story: Story) -> Bool { (@releases.get(story) else 0) > @hour }

fn Shift.is_public(self, story: Story) -> Bool { not @withdrawn.has(story) and not @is_held(story) }

fn Shift.is_readable(self, story: Story) -> Bool { @is_public(story) and @opened.has(story) }

fn Shift.usable_picture(self, story: Story) -> Picture? {
  picture = try @pictures.get(story)
  if @withdrawn_pictures.has(picture) { none } else { picture }
}

fn Shift.words(self, picture: Picture, field: Field) -> Text {
  if @picture_words.get((picture, field)) is some(words) { return words }
  if field == :caption { "The quay" } else { "R. Ito" }
}

fn Shift.fits(self, slot: Slot, story: Story) -> Bool {
  not @withdrawn.has(story) and (@usable_picture(story) is not none or not slot.is_picture)
}

fn Shift.may_show(self, slot: Slot, story: Story) -> Bool {
  @fits(slot, story) and @is_public(story)
}

fn Shift.shown_on(self, page: Page) -> List<Int> {
  @slots.filter(slot => slot.page == page).filter_map(slot => slot.showing.map(story => Int(story)))
}

fn Shift.open_stories_on(edit self, page: Page) {
  @opened.extend(@slots.filter(slot => slot.page == page).filter_map(slot => slot.showing))
}

// ## The rules

// Reads every page, checks it against what it showed last time, and returns the slots that have
// changed, each as its page's id and its position.
fn Shift.look(edit self) -> List<(Int, Int)> {
  before = copy @slots
  for page in Page.all { @read_page(page) }

  var changed = List<(Int, Int)>()
  for at, was in before {
    @check_slot(@slots[at])
    @check_move(was, @slots[at], before)
    if was.showing != @slots[at].showing { changed.push((@id_of(was.page), was.position)) }
  }

  for at, was in before { @slots[at].pulled = @pulled_after(was, @slots[at].showing) }
  @open_stories_on(:front)
  if @is_readable(box_owner) { @open_stories_on(:box) }
  @check_readers()
  for letter in @sent { @check_retry(letter) }
  changed
}

fn Shift.read_page(edit self, page: Page) {
  reply = @editor.get("/pages/{@id_of(page)}")
  var at = 0
  for edit slot in @slots {
    if slot.page != page { continue }
    expect reply.int_at("slots.{at}.position") == slot.position
    expect story_at(reply, "slots.{at}.choice") == slot.choice
    slot.showing = story_at(reply, "slots.{at}.showing")
    at += 1
  }

  expect reply.int_at("slots.size") == at
}

fn story_at(reply: Reply, path: Str) -> Story? {
  if reply.json_at(path) == "null" { return none }
  Story.of(reply.int_at(path)) else panic("nobody filed that story")
}

fn Shift.check_slot(self, slot: Slot) {
  shown = @shown_on(slot.page)
  if slot.choice is some(choice) and @may_show(slot, choice) { expect slot.showing == choice }
  if slot.showing is some(story) {
    expect @may_show(slot, story) and shown.count(each => each == story) == 1
    expect slot.choice == story or slot.backups.has(story)
  } else {
    expect slot.backups.all(backup => not @may_show(slot, backup) or shown.has(backup))
  }
}

// A slot shows the first story that has a right to it, and only failing that its best free backup.
// So a story that's reinstated returns to its own slot, and pushes no story out of any other.
fn Shift.check_move(self, was: Slot, slot: Slot, before: [Slot]) {
  entitled = (listed(was.choice) + was.pulled + listed(was.showing))
    .filter(story => @may_show(slot, story))
    .filter(story => story == slot.choice or not @is_owed_elsewhere(slot, story, before))
  if entitled.first() is some(story) {
    expect slot.showing == story
  } else if slot.showing is some(story) {
    better = slot.backups[..slot.backups.find(story) else panic("check_slot has passed")]
    expect better.all(backup => not @may_show(slot, backup) or @shown_on(slot.page).has(backup))
  }
}

fn listed(story: Story?) -> List<Story> {
  if story is some(one) { [one] } else { [] }
}

// A story can't be in two slots. It goes to one that has chosen it, or else to a picture slot that
// it was pulled from.
fn Shift.is_owed_elsewhere(self, slot: Slot, story: Story, before: [Slot]) -> Bool {
  at = @slots.find_where(other => other.page == slot.page and other.showing == story)
    else return false
  other = before[at]
  other.choice == story or (other.is_picture and not slot.is_picture and other.pulled.has(story))
}

// Once an earlier story is back in a slot, those that it has had since have no way back. Nor has
// one that's fit to return, but has gone to another slot.
fn Shift.pulled_after(self, was: Slot, showing: Story?) -> List<Story> {
  if showing is not none and showing == was.choice { return [] }
  had = was.pulled + listed(was.showing).filter(story => story != was.choice)
  had[..had.find_where(story => story == showing) else had.size].filter(
    story => not @may_show(was, story)
  )
}

fn Shift.check_readers(self) {
  @check_cards(anonymous().get("/public/pages/{@id_of(:front)}"), "cards", :front)
  expect anonymous().get("/public/pages/{@id_of(:newsletter)}").status() == 404
  for story in 1..=5 {
    reply = anonymous().get("/public/stories/{story}")
    if not @is_readable(story) {
      expect reply.status() == 404
      continue
    }

    if @usable_picture(story) is some(picture) {
      @check_picture(reply, "story.picture", picture)
    } else {
      expect reply.status() == 200 and not reply.json_at("story").contains("picture")
    }

    if story == box_owner { @check_cards(reply, "related.cards", :box) }
  }
}

fn Shift.check_cards(self, reply: Reply, list: Str, page: Page) {
  expect story_ids(reply, list) == @shown_on(page)
  expect reply.text_at(list.replace("cards", "page.title")) == @title(page)
  for at, slot in @slots.filter(each => each.page == page and each.showing is not none) {
    if slot.is_picture and slot.showing is some(story) {
      picture = @usable_picture(story) else panic("check_slot has passed")
      @check_picture(reply, "{list}.{at}.picture", picture)
    }
  }
}

fn Shift.check_picture(self, reply: Reply, path: Str, picture: Picture) {
  expect reply.int_at("{path}.id") == picture
  for field in Field.all {
    expect reply.text_at("{path}.{field.name}") == @words(picture, field)
  }
}

// Sends the newsletter under its own key, so that a second call is a retry of the first.
fn Shift.mail(self, id: Int) -> Reply {
  send_newsletter(@editor.with_header("idempotency-key", "send-{id}"), id)
}

// A mailer that lost its reply may ask again at any time, and delivers what it gets. So that's the
// same edition while all of it may still go out, and otherwise nothing.
fn Shift.check_retry(self, letter: Sent) {
  retry = @mail(letter.id)
  may_go_out = letter.stories.all(story => @is_public(story))
    and letter.pictures.all(picture => not @withdrawn_pictures.has(picture))
  is_key_kept = @hour < letter.hour + 24
  if may_go_out and is_key_kept {
    expect retry.body == letter.reply
  } else {
    expect retry.status() == 409 and not retry.contains("cards")
  }
}

// The report has exactly the slots that changed, and the newsletters that have gone out.
fn Shift.check_report(edit self, report: Reply, has_carried: fn(Sent) -> Bool) {
  reported = List.filled_by(
    report.int_at("changes.size"),
    at => (report.int_at("changes.{at}.page.id"), report.int_at("changes.{at}.position")),
  )
  expect reported == @look()
  expect sent_newsletters(report) == @sent.filter(has_carried).map(letter => letter.id)
}

// ## Pulls

fn PulledSlot.state(self) -> Text {
  if @is_gone { return "gone null" }
  story = if @showing is some(id) { "{id}" } else { "null" }
  if @is_edited { return "edited {story}" }
  if @showing == @before { return "as_before {story}" }
  if @showing is none { "empty null" } else { "filled {story}" }
}

// Changes this slot in each pull that has it and hasn't ended.
fn Shift.mark(edit self, page: Page, position: Int, change: fn(edit PulledSlot)) {
  page_id = @id_of(page)
  for edit pull in @pulls {
    if pull.has_ended { continue }
    for edit slot in pull.slots {
      if slot.page_id == page_id and slot.position == position { change(edit slot) }
    }
  }
}

fn Shift.follow_pulled_slots(edit self) {
  for slot in copy @slots {
    @mark(slot.page, slot.position, pulled => pulled.showing = slot.showing)
  }
}

// The report has been checked, and `before` is the slots as they were.
fn Shift.start_pull(edit self, path: Str, report: Reply, before: [Slot]) {
  var slots = List<PulledSlot>()
  for at, was in before {
    if was.showing == @slots[at].showing { continue }
    slots.push(PulledSlot {
      page_id: @id_of(was.page),
      position: was.position,
      before: was.showing,
    })
  }

  @pulls.push(Pull {
    path,
    reported: changes(report),
    slots,
    newsletters: sent_newsletters(report),
  })

  expect report.int_at("pull_id") == @pulls.size
}

fn Shift.end_pull(edit self, path: Str, report: Reply) {
  @follow_pulled_slots()
  edit pull = @pulls[report.int_at("pull_id") - 1]
  expect pull.path == path and not pull.has_ended
  pull.has_ended = true
  expect states(report, "not_restored")
    == pull.slots.map(slot => slot.state()).filter(state => not state.starts_with("as_before"))
}

fn Shift.check_pulls(edit self) {
  @follow_pulled_slots()
  var newest_first = List<(Int, Int, Int)>()
  for at, pull in reverse @pulls {
    (id, expected) = (at + 1, pull.slots.map(slot => slot.state()))
    reply = @editor.get("/pulls/{id}")
    expect changes(reply) == pull.reported and states(reply) == expected
    expect sent_newsletters(reply) == pull.newsletters
    for letter in 0..pull.newsletters.size {
      is_owed = reply.json_at("sent_newsletters.{letter}.correction") == "null"
      expect is_owed == (letter >= pull.corrected)
    }

    counts: (Int, Int, Int) = if pull.has_ended {
      (id, 0, 0)
    } else {
      (id, expected.count(state => state == "empty null"), pull.newsletters.size - pull.corrected)
    }

    expect counts_of(reply) == counts
    newest_first.push(counts)
  }

  expect listed_counts(@editor.get("/pulls")) == newest_first
  expect handover(@editor) == newest_first.filter(((_, empty, owed)) => empty > 0 or owed > 0)
}

// ## What editors do

fn Shift.toggle_story(edit self, story: Story) {
  (path, places) = ("/stories/{story}", @slots.count(slot => slot.showing == story))
  (is_withdrawn, before) = (toggle(edit @withdrawn, story), copy @slots)
  report = if is_withdrawn { withdraw(@editor, path) } else { reinstate(@editor, path) }
  if is_withdrawn { expect report.int_at("changes.size") == places }
  @check_report(report, letter => letter.stories.has(story))
  if is_withdrawn { @start_pull(path, report, before) } else { @end_pull(path, report) }
}

fn Shift.toggle_picture(edit self, picture: Picture) {
  path = "/pictures/{picture}"
  (is_withdrawn, before) = (toggle(edit @withdrawn_pictures, picture), copy @slots)
  report = if is_withdrawn { withdraw(@editor, path) } else { reinstate(@editor, path) }
  @check_report(report, letter => letter.pictures.has(picture))
  if is_withdrawn { @start_pull(path, report, before) } else { @end_pull(path, report) }
}

fn Shift.patch_story(edit self, story: Story, take patch: json.Writer) {
  report = @editor.patch("/stories/{story}", patch.finish())
  @check_report(report, letter => letter.stories.has(story))
}

// The test's slots and pulls stay as they were, so later steps see that the same stories return.
fn Shift.correct_picture(edit self, picture: Picture, field: Field) {
  words = "{@words(picture, field)} {picture}"
  expect correct_picture_field(@editor, picture, field.name, words).status() == 200
  @picture_words[(picture, field)] = words
  expect @look() == []
  for letter in @sent {
    expect @editor.get("/newsletters/{letter.id}/sent").body == letter.reply
  }
}

// Here too the test's slots and pulls stay as they were, including the titles that pulls recorded.
fn Shift.retitle(edit self, page: Page) {
  title = "{@title(page)}!"
  expect retitle(@editor, @id_of(page), title).status() == 200
  @retitled[@id_of(page)] = title
  expect @look() == []
  expect anonymous().get("/public/pages").text_at("items.0.title") == @title(:front)
}

fn Shift.hold(edit self, story: Story, hours: Int) {
  @releases[story] = @hour + hours
  @patch_story(story, hold_patch("{scene_start + 1h * (@hour + hours)}"))
}

fn Shift.release(edit self, story: Story) {
  _ = @releases.swap_remove(story)
  @patch_story(story, hold_patch(none))
}

fn Shift.arrange(edit self, wanted: Slot) {
  named = listed(wanted.choice) + wanted.backups
  rival = @slots.find_where(other => {
    other.page == wanted.page
      and other.position != wanted.position
      and wanted.choice is not none
      and other.choice == wanted.choice
  })

  is_allowed = named.all(story => @fits(wanted, story) and named.count(each => each == story) == 1)
    and not (wanted.page == :box and named.has(box_owner))
    and not (rival is some(other) and @slots[other].showing == wanted.choice)

  kind = if wanted.is_picture { "picture" } else { "text" }
  backups = wanted.backups.map(story => Int(story))
  reply = put_slot(@editor, @id_of(wanted.page), wanted.position, kind, wanted.choice, backups)
  expect (reply.status() == 200) == is_allowed
  if not is_allowed {
    expect @look() == []
    return
  }

  @mark(wanted.page, wanted.position, pulled => pulled.is_edited = true)
  if @slots.find_where(slot => slot.as_edit() == wanted) is some(unchanged) {
    @slots[unchanged].pulled = []
    expect @look() == []
    return
  }

  if rival is some(other) { @slots[other].choice = none }
  _ = @remove_slot(wanted.page, wanted.position)
  @slots.push(wanted)
  @slots.sort_by(slot => (Int(slot.page), slot.position))
  _ = @look()
}

// Returns whether there was such a slot.
fn Shift.remove_slot(edit self, page: Page, position: Position) -> Bool {
  at = @slots.find_where(slot => slot.page == page and slot.position == position) else return false
  _ = @slots.remove(at)
  true
}

fn Shift.delete(edit self, page: Page, position: Position) {
  status = @editor.delete("/pages/{@id_of(page)}/slots/{position}").status()
  expect status == if @remove_slot(page, position) { 204 } else { 404 }
  @mark(page, position, pulled => pulled.is_gone = true)
  _ = @look()
}

// Sends the pending newsletter, and starts the next.
fn Shift.send(edit self) {
  id = @id_of(:newsletter)
  edition = @mail(id)
  @check_cards(edition, "cards", :newsletter)
  slots = @slots.filter(slot => slot.page == :newsletter)
  @sent.push(Sent {
    id,
    hour: @hour,
    reply: edition.body,
    stories: slots.filter_map(slot => slot.showing),
    pictures: slots
      .filter(slot => slot.is_picture)
      .filter_map(slot => @usable_picture(try slot.showing)),
  })

  @open_stories_on(:newsletter)
  for slot in slots {
    @mark(:newsletter, slot.position, pulled => pulled.is_gone = true)
  }

  @slots.retain(slot => slot.page != :newsletter)
  @page_ids[Int(Page.newsletter)] = new_page(@editor, "newsletter")
  stories: List<Story> = [1, 2, 3, 4, 5]
  backups = stories.filter(story => not @withdrawn.has(story))
  @arrange(Slot { page: :newsletter, position: 1, is_picture: false, choice: none, backups })
}

fn Shift.stopgap_refusal(self, slot: Slot, story: Story) -> Text? {
  if slot.page == :box and story == box_owner { return "already_on_page" }
  if @withdrawn.has(story) { return "withdrawn" }
  if not @fits(slot, story) { return "no_usable_picture" }
  if slot.showing is not none { return "not_empty" }
  if @is_held(story) { return "held" }
  if @shown_on(slot.page).has(story) { "already_on_page" } else { none }
}

// The slot keeps its choice and what was pulled from it, so `check_move` sees that they return.
fn Shift.stopgap(edit self, at: Int, story: Story) {
  (page_id, position) = (@id_of(@slots[at].page), Int(@slots[at].position))
  reply = stopgap(@editor, page_id, position, story)
  if @stopgap_refusal(@slots[at], story) is some(code) {
    expect refusal(reply) == "409 {code}"
    return
  }

  expect reply.status() == 200
  @slots[at].backups.push(story)
  expect @look() == [(page_id, position)] and @slots[at].showing == story
}

fn Shift.record_corrections(edit self) {
  for at, pull in copy @pulls {
    letter = pull.newsletters.get(pull.corrected) else continue
    expect record_correction(@editor, at + 1, letter).status() == 200
    @pulls[at].corrected += 1
  }
}

fn Shift.act(edit self, action: Action) {
  match action {
    :toggle_story(story) => @toggle_story(story)
    :toggle_picture(picture) => @toggle_picture(picture)
    :toggle_hold(story) => if @is_held(story) { @release(story) } else { @hold(story, 25_000) }
    :embargo(lengths) => for story in 1..=5 {
      if lengths[story - 1] > 0 { @hold(story, lengths[story - 1]) }
    }
    :pass_time(hours) => for _ in 0..hours {
      move_clock(1h)
      @hour += 1
      _ = @look()  // That only reads, so the server gets no chance to save anything.
    }
    :set_picture(story, picture) => {
      if picture is some(id) { @pictures[story] = id } else { _ = @pictures.swap_remove(story) }
      @patch_story(story, json.object().put("picture_id", picture))
    }
    :correct_picture(picture, field) => @correct_picture(picture, field)
    :retitle(page) => @retitle(page)
    :arrange(page, position, Edit { is_picture, choice, backups }) =>
      @arrange(Slot { page, position, is_picture, choice, backups })
    :resave(page) => for slot in @slots.filter(each => each.page == page) {
      @arrange(slot.as_edit())
    }
    :delete(page, position) => @delete(page, position)
    :send => @send()
    :stopgaps(story) => {
      for at in 0..@slots.size { @stopgap(at, story) }
      expect @look() == []
    }
    :record_corrections => @record_corrections()
  }

  @check_pulls()
}

// ## The shifts

fn text_slot(page: Page, position: Position, choice: Story?, take backups: Backups) -> Action {
  :arrange(page, position, Edit { is_picture: false, choice, backups })
}

fn picture_slot(page: Page, position: Position, choice: Story?, take backups: Backups) -> Action {
  :arrange(page, position, Edit { is_picture: true, choice, backups })
}

const day_shift: List<Action> = [
  text_slot(:front, 1, 4, [2, 3]),
  picture_slot(:front, 2, 1, [2, 3]),
  text_slot(:front, 3, none, [5, 1]),
  text_slot(:box, 1, 1, [3, 2]),
  picture_slot(:box, 2, none, [2, 3]),
  picture_slot(:newsletter, 1, 3, [1]),
  text_slot(:newsletter, 2, none, [1, 2]),
]

fn work(actions: [Action]) {
  with_server(() => {
    editor = hire("eve", "editor")
    pictures = Map<Story, Picture>.of_pairs([(1, 1), (2, 1), (3, 2)])
    for name in ["quay", "ballot"] { _ = file_picture(editor, name) }
    for story in 1..=5 { _ = file_story(editor, "Story {story}", pictures.get(story)) }
    page_ids: List<Int> = [
      new_page(editor, "front"),
      post_box(editor, box_owner).int_at("id"),
      new_page(editor, "newsletter"),
    ]

    var shift = Shift { editor, page_ids, pictures }
    for action in day_shift + actions { shift.act(action) }
  })
}

test "the rules hold through any shift" (actions: Actions) {
  set_time_limit(5m)
  work(actions)
}

// Few generated shifts empty a slot, fill it and then reinstate, so these do little else.
test "the rules hold through a shift of pulls and stopgaps" (seed: u64) {
  set_time_limit(5m)
  var rng = random.new(seed)
  work(List<Action>.filled_by(20, _ => {
    story = rng.between(1, 5)
    match rng.below(16) {
      0..=5 => :toggle_story(story)
      6 | 7 => :toggle_picture(rng.between(1, 2))
      8..=11 => :stopgaps(story)
      12 => :toggle_hold(story)
      13 => text_slot(:front, rng.between(1, 3), story, [])
      14 => :send
      else => :record_corrections
    }
  }))
}

// Few generated shifts leave a slot with a backup that it wouldn't get afresh, so these aim to.
test "the rules hold through a shift in which slots compete, and are saved unchanged" (seed: u64) {
  set_time_limit(5m)
  var rng = random.new(seed)
  work(List<Action>.filled_by(16, _ => {
    (story, position) = (rng.between(1, 5), rng.between(1, 3))
    match rng.below(10) {
      0..=2 => :toggle_hold(story)
      3 => text_slot(:front, position, none, [story, rng.between(1, 5)])
      4 => text_slot(:front, position, story, [])
      5 => :embargo([rng.between(0, 2), rng.between(0, 2), 0, rng.between(0, 3), 0])
      6 => :pass_time(1)
      else => :resave(:front)
    }
  }))
}

const night_of_pulls: List<Action> = [
  :send,
  :toggle_story(1),
  :toggle_story(2),
  :toggle_picture(2),
  :embargo([0, 0, 1, 0, 0]),
  :toggle_picture(2),
  :pass_time(1),
  :toggle_story(2),
  :toggle_story(1),
]

test "pulled stories and backups return, with a picture corrected after every step" {
  correction = Action.correct_picture(each(1, 2), each(Field.all))
  work(night_of_pulls.flat_map(action => [action, correction]))
}

test "pulled stories and backups return, with a page retitled after every step" {
  page = each(Page.all)
  work(night_of_pulls.flat_map(action => [action, :retitle(page)]))
}

test "a story that has left both a picture slot and a text slot comes back once" {
  work([
    :toggle_picture(1),
    :toggle_story(5),
    :toggle_story(1),
    :toggle_picture(1),
    :toggle_story(1),
  ])
}

test "a backup keeps the slot that it got at its release, when a better one's hold ends" {
  work([:toggle_hold(3), :toggle_hold(2), :embargo([3, 1, 1, 2, 0]), :pass_time(2)])
}

test "it still does once a change has come, and when the newsletter is sent" {
  last = each(
    Action.toggle_story(4),
    :delete(:newsletter, 1),
    text_slot(:newsletter, 1, none, [5]),
    :send,
  )
  work([
    :embargo([0, 2, 0, 0, 1]),
    text_slot(:newsletter, 1, 4, [5]),
    text_slot(:newsletter, 2, none, [2, 5]),
    :pass_time(2),
    last,
  ])
}

test "a new gap or a new slot gets its best backup, even if a worse one was released first" {
  last = each(Action.toggle_story(4), text_slot(:front, 1, none, [2, 3]))
  work([:delete(:front, 2), :embargo([0, 2, 1, 0, 0]), :pass_time(2), last])
}

test "a send can be retried just while all that it carried may still go out" {
  (pull, put_back) = each(
    (Action.toggle_story(3), Action.toggle_story(3)),
    (:toggle_story(1), :toggle_story(1)),
    (:toggle_picture(2), :toggle_picture(2)),
    (:toggle_picture(1), :toggle_picture(1)),  // Its story went out in a text slot.
    (:embargo([1, 0, 0, 0, 0]), :pass_time(1)),
    // The picture that went out is no longer the story's.
    (:set_picture(3, 1), :toggle_picture(2)),
  )
  work([:send, pull, put_back])
}

test "a send can't be retried after a day" { work([:send] + List.filled(8, Action.pass_time(3))) }
