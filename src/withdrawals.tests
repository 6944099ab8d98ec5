import keys
import server/scenarios { wait }
import ./newsroom {
  changes, file_picture, file_story, hire, hold_patch, item_ids, new_front, new_page, place,
  published, reinstate, test_keys, with_server, withdraw,
}

with scenarios
with Keys, keys.KeyChecks = test_keys()

test "only an editor withdraws and reinstates, and the first reason stands" {
  with_server(() => {
    (rae, eve) = (hire("rae", "reporter"), hire("eve", "editor"))
    for path in ["/stories/{file_story(rae, "Flood")}", "/pictures/{file_picture(rae, "quay")}"] {
      expect withdraw(rae, path).status() == 403
      expect withdraw(eve, path, "Legal").status() == 200
      expect withdraw(eve, path, "Again").status() == 200
      expect rae.get(path).text_at("withdrawal_reason") == "Legal"
      expect rae.get(path).int_at("withdrawn_by") == 3

      expect reinstate(rae, path).status() == 403
      expect reinstate(eve, path).status() == 200
      expect not rae.get(path).contains("withdraw")
    }
  })
}

test "a reason has up to 2,000 characters, and a longer one withdraws nothing" {
  with_server(() => {
    eve = hire("eve", "editor")
    (p, home) = (file_picture(eve, "quay"), new_page(eve, "front"))
    a = file_story(eve, "A", p)
    place(eve, home, 1, "picture", a)
    (paths, longest) = (["/stories/{a}", "/pictures/{p}"], "é".repeat(2000))

    for path in paths { expect withdraw(eve, path, "{longest}é").status() == 400 }
    expect item_ids(eve.get("/pulls")) == [] and published(home) == [a]

    replies = paths.map(path => withdraw(eve, path, longest))
    expect replies.map(reply => reply.int_at("changes.size")) == [1, 0]
    expect replies.map(reply => reply.int_at("pull_id")) == [1, 2]
    for pull in [1, 2] { expect eve.get("/pulls/{pull}").text_at("reason") == longest }
  })
}

test "what doesn't exist can't be withdrawn or reinstated" {
  with_server(() => {
    eve = hire("eve", "editor")
    for path in ["/stories/1", "/pictures/1"] {
      expect withdraw(eve, path).status() == 404
      expect reinstate(eve, path).status() == 404
    }
  })
}

test "a withdrawal fills each gap, and reinstating refills the slots that nobody has edited" {
  with_server(() => {
    eve = hire("eve", "editor")
    libel = file_story(eve, "Libel", file_picture(eve, "court"))
    (flood, vote) = (file_story(eve, "Flood", file_picture(eve, "quay")), file_story(eve, "Vote"))
    (home, city) = (new_page(eve, "front", "Home"), new_page(eve, "front", "City"))
    (courts, crime) = (new_page(eve, "package", "Courts"), new_page(eve, "package", "Crime"))
    place(eve, home, 1, "picture", libel, [flood])
    place(eve, city, 1, "text", vote)
    place(eve, city, 2, "text", libel, [vote, flood])
    place(eve, courts, 1, "text", libel)
    place(eve, crime, 1, "text", libel, [vote])

    expect changes(withdraw(eve, "/stories/{libel}")) == [
      "Home 1: Libel > Flood",
      "City 2: Libel > Flood",
      "Courts 1: Libel > empty",
      "Crime 1: Libel > Vote",
    ]
    expect changes(withdraw(eve, "/stories/{libel}")) == []
    expect published(home) == [flood]
      and published(city) == [vote, flood]
      and published(courts) == []

    place(eve, home, 1, "picture", flood)       // Keeping the backup is a choice too.
    place(eve, crime, 1, "text", none)          // So is leaving a slot empty.
    place(eve, city, 1, "text", vote, [flood])  // This isn't the slot that the story was in.
    expect changes(reinstate(eve, "/stories/{libel}"))
      == ["City 2: Flood > Libel", "Courts 1: empty > Libel"]
    expect published(home) == [flood]
      and published(city) == [vote, libel]
      and published(crime) == []
  })
}

test "a backup that's pulled in turn comes back to the slot that it was filling" {
  with_server(() => {
    eve = hire("eve", "editor")
    [a, b, c, d, e] =
      ["A", "B", "C", "D", "E"].map(name => file_story(eve, name)) else panic("five")
    home = new_page(eve, "front")
    place(eve, home, 1, "text", a, [c, d])
    place(eve, home, 2, "text", b, [c, e])
    expect changes(withdraw(eve, "/stories/{b}")) == ["Today 2: B > C"]
    expect changes(withdraw(eve, "/stories/{a}")) == ["Today 1: A > D"]
    expect changes(withdraw(eve, "/stories/{c}")) == ["Today 2: C > E"]
    expect changes(reinstate(eve, "/stories/{c}")) == ["Today 2: E > C"]
  })
}

test "a backup whose hold has ended since the last change keeps its slot" {
  with_server(() => {
    eve = hire("eve", "editor")
    (lead, home) = (file_story(eve, "Lead"), new_page(eve, "front"))
    budget = file_story(eve, "Budget", held_until: "2027-03-01T09:05:00Z")
    place(eve, home, 1, "text", lead, [budget])
    place(eve, home, 2, "text", none, [budget])
    wait(5m)
    expect changes(withdraw(eve, "/stories/{lead}")) == ["Today 1: Lead > empty"]
  })
}

test "a withdrawn picture takes its stories out of picture slots, and no others" {
  with_server(() => {
    eve = hire("eve", "editor")
    quay = file_picture(eve, "quay")
    (flood, tide) = (file_story(eve, "Flood", quay), file_story(eve, "Tide", quay))
    vote = file_story(eve, "Vote", file_picture(eve, "ballot"))
    (home, city) = (new_page(eve, "front", "Home"), new_page(eve, "front", "City"))
    place(eve, home, 1, "picture", flood, [tide, vote])
    place(eve, city, 1, "picture", tide)
    place(eve, city, 2, "text", flood)

    expect changes(withdraw(eve, "/pictures/{quay}"))
      == ["Home 1: Flood > Vote", "City 1: Tide > empty"]
    place(eve, home, 2, "text", flood)  // This later choice keeps it out of slot 1.
    expect changes(reinstate(eve, "/pictures/{quay}")) == ["City 1: empty > Tide"]
    expect published(home) == [vote, flood] and published(city) == [tide, flood]
  })
}

test "a story that's reworded as it's held or released is reported with the headline that ran" {
  with_server(() => {
    eve = hire("eve", "editor")
    _ = new_front(eve, file_story(eve, "Old"), [file_story(eve, "B")])
    hold = hold_patch("2099-01-01T00:00:00Z").text("headline", "Draft").finish()
    expect changes(eve.patch("/stories/1", hold)) == ["Today 1: Old > B"]
    release = hold_patch(none).text("headline", "New").finish()
    expect changes(eve.patch("/stories/1", release)) == ["Today 1: B > New"]
  })
}
