// Runs generated nights through the server, on many boxes and few public pages, so that most
// stories are named long before they run. After each change and each hour, readers have to be able
// to open just the stories whose cards they could have come to. This calls none of the server's
// code, and night_shift.tests checks the cards themselves.
import keys
import random
import server/scenarios { TestClient, anonymous, move_clock }
import ./newsroom {
  file_picture, file_story, hire, new_page, post_box, published, put_slot, reinstate, scene_start,
  send_newsletter, set_hold, story_ids, test_keys, with_server, withdraw,
}

with scenarios
with Keys, keys.KeyChecks = test_keys()

// Each has a picture with the same id.
const all_stories: List<Int> = [1, 2, 3, 4, 5, 6, 7, 8, 9, 10]

data Night {
  rng: random.Rng,
  editor: TestClient,
  public_pages: List<Int>,
  boxes: List<Int>,  // One for each story.
  withdrawn: Set<Int> = Set(),
  hour: Int = 0,
  releases: Map<Int, Int> = Map(),  // The hour at which each story's hold ends.
  seen: List<Int> = [],             // The stories whose cards a reader has come to.
}

fn Night.is_public(self, story: Int) -> Bool {
  not @withdrawn.has(story) and (@releases.get(story) else 0) <= @hour
}

fn Night.see(edit self, stories: [Int]) {
  for story in stories { @seen.push_unique(story) }
}

// Follows every link, old and new. That only reads, so the server gets no chance to save anything.
fn Night.browse(edit self) {
  for page in copy @public_pages { @see(published(page)) }
  var next = 0
  while next < @seen.size {
    story = @seen[next]
    reply = anonymous().get("/public/stories/{story}")
    expect reply.status() == if @is_public(story) { 200 } else { 404 }
    if @is_public(story) { @see(story_ids(reply, "related.cards")) }
    next += 1
  }

  missing = anonymous().get("/public/stories/99").body
  for story in all_stories.filter(story => not @seen.has(story)) {
    reply = anonymous().get("/public/stories/{story}")
    expect reply.status() == 404 and reply.body == missing
  }
}

fn Night.hold(edit self, story: Int, hours: Int) {
  @releases[story] = @hour + hours
  expect set_hold(@editor, story, "{scene_start + 1h * (@hour + hours)}").status() == 200
}

// The server may refuse this, as it does if one of the stories is withdrawn.
fn Night.arrange(edit self, page: Int) {
  named = @rng.sample(all_stories, @rng.between(1, 3))
  kind = if @rng.chance(0.3) { "picture" } else { "text" }
  _ = put_slot(@editor, page, if @rng.chance(0.8) { 1 } else { 2 }, kind, named[0], named[1..])
}

fn Night.act(edit self) {
  (story, public_at) = (@rng.between(1, all_stories.size), @rng.below(@public_pages.size))
  page = if @rng.chance(0.4) { @public_pages[public_at] } else { @boxes[story - 1] }
  match @rng.below(20) {
    0..=4 => @arrange(page)
    5 => _ = @editor.delete("/pages/{page}/slots/1")
    6 => {
      expect @editor.delete("/pages/{page}").status() == 204
      if @boxes.has(page) {
        @boxes[story - 1] = post_box(@editor, story).int_at("id")
      } else {
        @public_pages[public_at] = new_page(@editor, "package")
      }
    }
    7..=9 => @hold(story, @rng.between(-1, 3))
    10 | 11 => if @rng.choice(@withdrawn.keys()) is some(back) and @rng.chance(0.6) {
      _ = @withdrawn.swap_remove(back)
      expect reinstate(@editor, "/stories/{back}").status() == 200
    } else {
      @withdrawn.add(story)
      expect withdraw(@editor, "/stories/{story}").status() == 200
    }
    12 => expect withdraw(@editor, "/pictures/{story}").status() == 200
    13 => expect reinstate(@editor, "/pictures/{story}").status() == 200
    14 => {
      letter = new_page(@editor, "newsletter")
      @arrange(letter)
      @browse()
      @see(story_ids(send_newsletter(@editor, letter), "cards"))
    }
    else => {
      move_clock(1h)
      @hour += 1
    }
  }
}

test "readers can open just the stories whose cards they could have seen" (seed: u64) {
  set_time_limit(5m)
  with_server(() => {
    editor = hire("eve", "editor")
    for story in all_stories {
      _ = file_story(editor, "Story {story}", file_picture(editor, "{story}"))
    }

    var night = Night {
      rng: random.new(seed),
      public_pages: [new_page(editor, "front"), new_page(editor, "package")],
      boxes: all_stories.map(story => post_box(editor, story).int_at("id")),
      editor,
    }

    // The lead is held, so all that it leads to is waiting for the clock.
    for story in all_stories {
      if story == 1 or night.rng.chance(0.5) { night.hold(story, night.rng.between(1, 4)) }
    }

    for box in copy night.boxes { night.arrange(box) }
    expect put_slot(night.editor, night.public_pages[0], 1, "text", 1).status() == 200
    for _ in 0..20 {
      night.act()
      night.browse()
    }
  })
}
