// Runs generated shifts through the server, and holds every reply to the rules in NOTES.md. It
// keeps its own account of what the editors have done, and calls none of the server's code.
import keys
import server/scenarios { Reply, TestClient, anonymous }
import ./newsroom {
  file_picture, file_story, hire, new_page, place, published, put_slot, reinstate, send_newsletter,
  sent_newsletters, showing, story_ids, test_keys, with_server, withdraw,
}

with scenarios
with Keys, keys.KeyChecks = test_keys()

// Stories 1 and 2 share picture 1, story 3 has picture 2, and the rest have none.
type Story = Int where 1 <= it <= 5
type Picture = Int where 1 <= it <= 2

fn picture_of(story: Int) -> Int? {
  if story <= 2 { 1 } else if story == 3 { 2 } else { none }
}

type Position = Int where 1 <= it <= 3
type Backups = List<Story> where it.size <= 2
data Edit { is_picture: Bool, choice: Story?, backups: Backups }

// A toggle withdraws or holds what's free, and frees what isn't.
type Action =
  | toggle_story(Story)
  | toggle_picture(Picture)
  | toggle_hold(Story)
  | arrange(Position, Edit)
  | send

type Actions = List<Action> where it.size <= 16

const front = 1

data Shift {
  editor: TestClient,
  edits: List<Edit>,  // The last edit of each of the front's slots.
  withdrawn: Set<Int> = Set(),
  withdrawn_pictures: Set<Int> = Set(),
  held: Set<Int> = Set(),
  sent: List<(Int, List<Int>)> = [],  // Each newsletter, and its stories.
  // The slot that showed each withdrawn story, while it's unedited.
  pulled_from: Map<Int, Int> = Map(),
}

fn toggle(edit set: Set<Int>, item: Int) -> Bool {
  if set.has(item) { _ = set.swap_remove(item) } else { set.add(item) }
  set.has(item)
}

fn Edit.kind(self) -> Str {
  if @is_picture { "picture" } else { "text" }
}

fn Edit.backup_ids(self) -> List<Int> { @backups.map(story => Int(story)) }

fn Shift.fits(self, slot: Edit, story: Int) -> Bool {
  has_picture = picture_of(story) is some(picture) and not @withdrawn_pictures.has(picture)
  not @withdrawn.has(story) and (has_picture or not slot.is_picture)
}

fn Shift.may_show(self, slot: Edit, story: Int) -> Bool {
  @fits(slot, story) and not @held.has(story)
}

fn Shift.check_front(self) {
  shown = showing(@editor, front)
  expect published(front) == shown.filter(story => story != 0)
  for at, slot in @edits {
    story = shown[at]
    if slot.choice is some(choice) and @may_show(slot, choice) { expect story == choice }
    if story == 0 {
      expect slot.backup_ids().all(backup => not @may_show(slot, backup) or shown.has(backup))
    } else {
      expect @may_show(slot, story) and shown.count(each => each == story) == 1
      expect slot.choice.map(choice => Int(choice)) == story or slot.backup_ids().has(story)
    }
  }
}

// The report has exactly the slots that changed.
fn Shift.check_report(self, report: Reply, before: [Int]) {
  after = showing(@editor, front)
  changed = [1, 2, 3].filter(position => before[position - 1] != after[position - 1])
  expect List.filled_by(report.int_at("changes.size"), at => report.int_at("changes.{at}.position"))
    == changed
}

fn Shift.toggle_story(edit self, story: Int) {
  (before, path) = (showing(@editor, front), "/stories/{story}")
  if toggle(edit @withdrawn, story) {
    report = withdraw(@editor, path)
    @check_report(report, before)
    expect report.int_at("changes.size") == before.count(each => each == story)
    expect sent_newsletters(report)
      == @sent.filter(letter => letter.1.has(story)).map(letter => letter.0)
    expect anonymous().get("/public/stories/{story}").status() == 404
    if before.find(story) is some(at) { @pulled_from[story] = at }
    return
  }

  @check_report(reinstate(@editor, path), before)

  at = @pulled_from.swap_remove(story) else return
  if not @may_show(@edits[at], story) { return }

  // It's back, though it may have left a picture slot earlier still, and it can't be in both.
  place_now = showing(@editor, front).find(story) else panic("it didn't come back")
  expect place_now == at or (@edits[place_now].is_picture and not @edits[at].is_picture)
}

fn Shift.arrange(edit self, at: Int, wanted: Edit) {
  named = wanted.backup_ids() + if wanted.choice is some(choice) { [Int(choice)] } else { [] }
  before = showing(@editor, front)
  rival = [0, 1, 2]
    .filter(
      other => other != at and wanted.choice is not none and @edits[other].choice == wanted.choice
    )
    .first()
    .map(other => Int(other))
  is_allowed = named.all(story => @fits(wanted, story) and named.count(each => each == story) == 1)
    and not (rival is some(other) and wanted.choice.map(choice => Int(choice)) == before[other])

  reply = put_slot(@editor, front, at + 1, wanted.kind(), wanted.choice, wanted.backup_ids())
  expect (reply.status() == 200) == is_allowed
  if not is_allowed {
    expect showing(@editor, front) == before
    return
  }

  if rival is some(other) { @edits[other].choice = none }
  @edits[at] = wanted
  @pulled_from.retain((_, from) => from != at)
}

fn Shift.send(edit self) {
  letter = new_page(@editor, "newsletter")
  stories = [1, 2, 3, 4, 5].filter(story => not @withdrawn.has(story))
  place(@editor, letter, 1, "text", none, stories)
  carried = story_ids(send_newsletter(@editor, letter), "cards")
  expect carried == stories.filter(story => not @held.has(story)).first_items(1)
  @sent.push((letter, carried))
}

fn Shift.act(edit self, action: Action) {
  before = showing(@editor, front)
  match action {
    :toggle_story(story) => @toggle_story(story)
    :toggle_picture(picture) => {
      path = "/pictures/{picture}"
      is_withdrawn = toggle(edit @withdrawn_pictures, picture)
      @check_report(
        if is_withdrawn { withdraw(@editor, path) } else { reinstate(@editor, path) },
        before,
      )
    }
    :toggle_hold(story) => {
      until = if toggle(edit @held, story) { `"2030-01-01T00:00:00Z"` } else { "null" }
      @check_report(@editor.patch("/stories/{story}", "\{\"held_until\":{until}}"), before)
    }
    :arrange(position, wanted) => @arrange(position - 1, wanted)
    :send => @send()
  }

  // Once something that was there earlier is back in a slot, what it had since has no way back.
  after = showing(@editor, front)
  is_freeing = not (action is :toggle_story(story) and @withdrawn.has(story))
  if is_freeing {
    @pulled_from.retain((_, from) => before[from] == after[from])
  }

  @check_front()
}

fn work(actions: [Action]) {
  with_server(() => {
    editor = hire("eve", "editor")
    for name in ["quay", "ballot"] { _ = file_picture(editor, name) }
    for story in 1..=5 { _ = file_story(editor, "Story {story}", picture_of(story)) }
    expect new_page(editor, "front") == front

    var shift = Shift {
      editor,
      edits: [
        Edit { is_picture: false, choice: 4, backups: [2, 3] },
        Edit { is_picture: true, choice: 1, backups: [2, 3] },
        Edit { is_picture: false, choice: none, backups: [5, 1] },
      ],
    }

    for at, slot in shift.edits {
      place(editor, front, at + 1, slot.kind(), slot.choice, slot.backup_ids())
    }

    for action in actions { shift.act(action) }
  })
}

test "the rules hold through any shift" (actions: Actions) {
  set_time_limit(5m)
  work(actions)
}

test "a story that has left both a picture slot and a text slot comes back once" {
  work([
    :toggle_picture(1),
    :toggle_story(5),
    :toggle_story(1),
    :toggle_picture(1),
    :toggle_story(1),
  ])
}
