import tasks
import server/access_test { Customer }
import server/request_search
import server/scenarios { TestClient, anonymous, kill, start, wait }
import server/test_db
import ./newsroom {
  admin, file_picture, file_story, give_box, hire, new_front, new_page, place, post_picture,
  published, put_slot, record_correction, reinstate, retitle, send_newsletter, send_story, stopgap,
  test_keys, with_server, with_token, withdraw,
}

with scenarios
with Keys, KeyChecks = test_keys()

test "only an admin hands out tokens, and a new token ends the last one" {
  with_server(() => {
    eve = hire("eve", "editor")
    expect post_picture(eve, "https://img.example/1").status() == 201
    expect post_picture(anonymous(), "https://img.example/2").status() == 401
    expect eve.post("/accounts/2/token", "").status() == 403
    expect admin().post("/accounts/2/token", "").status() == 201
    expect post_picture(eve, "https://img.example/2").status() == 401
  })
}

test "the admin isn't told that ADMIN_TOKEN has been replaced while it still works" {
  with_server(() => {
    reply = admin().post("/accounts/1/token", "")
    expect admin().get("/stories").status() == 200
    expect reply.status() == 409 and reply.text_at("code") == "token_is_a_setting"
  })
}

// The first admin, and then one account for each role.
type Account = Int where 1 <= it <= 4
type Replacements = List<Account> where it.size <= 5

test "each account has just one token that works, which is the last that it was given" (
  replacements: Replacements,
) {
  with_server(() => {
    var current: List<TestClient> = [admin()], ended = List<TestClient>()
    for role in ["admin", "editor", "reporter"] { current.push(hire(role, role)) }

    for account in replacements {
      reply = current[1].post("/accounts/{account}/token", "")
      if reply.status() == 201 {
        ended.push(replace(edit current[account - 1], with_token("new", reply.text_at("token"))))
      } else {
        expect account == 1 and reply.status() == 409
      }

      for client in current { expect client.get("/stories").status() == 200 }
      for client in ended { expect client.get("/stories").status() == 401 }
    }
  })
}

// ## Editors at work together

test "two withdrawals at once don't put one backup on a page twice" {
  with_server(() => {
    editors = [hire("eve", "editor"), hire("ned", "editor")]
    stories = ["A", "B", "C", "D"].map(name => file_story(editors[0], name))
    home = new_page(editors[0], "front")
    for i in 0..2 {
      place(editors[0], home, i + 1, "text", stories[i], stories[2..])
    }

    reports = simulate(
      only: [],
      () => tasks.map_index(2, i => withdraw(editors[i], "/stories/{stories[i]}")),
    )

    // Each editor was told the truth about their slot.
    expect published(home) == reports.map(report => report.int_at("changes.0.after.id"))
    expect published(home).sorted() == stories[2..]
  })
}

test "a story that's placed as it's withdrawn is either refused or reported, and isn't shown" {
  with_server(() => {
    (eve, ned) = (hire("eve", "editor"), hire("ned", "editor"))
    (libel, home) = (file_story(eve, "Libel"), new_page(eve, "front"))
    replies = simulate(only: [], () => tasks.map_index(2, i => {
      if i == 0 { put_slot(eve, home, 1, "text", libel) } else { withdraw(ned, "/stories/{libel}") }
    }))

    outcome = (replies[0].status(), replies[1].int_at("changes.size"))
    expect outcome == (200, 1) or outcome == (409, 0)
    expect published(home) == []
  })
}

test "an editor's choice stands even if it's made during the reinstatement" {
  with_server(() => {
    (eve, ned) = (hire("eve", "editor"), hire("ned", "editor"))
    (libel, vote) = (file_story(eve, "Libel"), file_story(eve, "Vote"))
    home = new_front(eve, libel)
    _ = withdraw(ned, "/stories/{libel}")
    replies = simulate(only: [], () => tasks.map_index(2, i => {
      if i == 0 { put_slot(eve, home, 1, "text", vote) } else { reinstate(ned, "/stories/{libel}") }
    }))

    expect replies.all(reply => reply.status() == 200) and published(home) == [vote]
  })
}

test "an editor on a slow line doesn't hold up a withdrawal" {
  with_server(() => {
    (eve, ned) = (hire("eve", "editor").with_slow_body(20s), hire("ned", "editor").with_timeout(5s))
    (libel, home) = (file_story(ned, "Libel"), new_page(ned, "front"))
    statuses = tasks.map_index(2, i => {
      if i == 0 { return put_slot(eve, home, 1, "text", libel).status() }
      wait(2s)
      withdraw(ned, "/stories/{libel}").status()
    })

    expect statuses == [409, 200]
  })
}

// ## Failures

test "whatever fails, a withdrawal reaches every page or none, and a retry gets its report" {
  set_time_limit(5m)
  with_server(() => {
    eve = hire("eve", "editor")
    (libel, vote) = (file_story(eve, "Libel"), file_story(eve, "Vote"))
    fronts = [new_page(eve, "front"), new_page(eve, "front")]
    for page in fronts { place(eve, page, 1, "text", libel, [vote]) }

    ned = eve.with_header("idempotency-key", "k")
    first = simulate(() => withdraw(ned, "/stories/{libel}"))
    expect published(fronts[0]) == published(fronts[1])
    if first.end is :status(200) { expect published(fronts[0]) == [vote] }

    expect withdraw(ned, "/stories/{libel}").int_at("changes.size") == 2
    kill()
    start([])
    expect fronts.all(page => published(page) == [vote])
  })
}

// ## Every route

// A desk's worth of work, which sends each route a request that works.
fn set_up_desk(name: Str) -> Customer {
  (editor, reporter) = (hire("{name} editor", "editor"), hire("{name} reporter", "reporter"))
  picture = file_picture(reporter, name)
  (lead, backup) =
    (file_story(reporter, "{name} lead", picture), file_story(reporter, "{name} backup"))
  for page in [new_page(editor, "front", name), new_page(editor, "newsletter", name)] {
    place(editor, page, 1, "picture", lead)
    place(editor, page, 2, "text", none, [backup])
  }

  give_box(editor, lead, backup)
  sent = new_page(editor, "newsletter", name)
  place(editor, sent, 1, "picture", lead)
  _ = send_newsletter(editor, sent)
  _ = editor.patch("/pictures/{picture}", `{"caption":"The weir","credit":"Wire"}`)
  _ = file_picture(reporter, "{name}-spare")
  for list in ["/stories", "/pictures"] {
    _ = editor.get("{list}?after={editor.get("{list}?limit=1").text_at("next")}")
  }

  for path in ["/stories/{lead}", "/pictures/{picture}"] {
    _ = record_correction(editor, withdraw(editor, path).int_at("pull_id"), sent)
    _ = reinstate(editor, path)
  }

  (libel, package) = (file_story(reporter, "{name} libel"), new_page(editor, "package", name))
  place(editor, package, 1, "text", libel)
  _ = send_story(editor, libel)
  _ = withdraw(editor, "/stories/{libel}")
  _ = retitle(editor, package, "{name} courts")
  place(editor, package, 2, "text", none)
  _ = stopgap(editor, package, 2, backup)
  place(editor, package, 2, "text", none)  // so that the same stopgap works again

  Customer {
    people: [editor, reporter],
    staff: [admin()],
    staff_only: ["/accounts", "/accounts/*"],
    refused: [
      (reporter, "POST PUT PATCH DELETE /* except /stories /pictures"),
      (editor, "POST /accounts/*"),
    ],

    // All that readers are shown comes from these rows, and so does the record of pulls.
    never_changes: [
      ([reporter], "select * from story where (is_approved or opens_at is not null)"),
      (
        [reporter],
        "select * from picture where id in (select picture_id from story where (is_approved or opens_at is not null))",
      ),
      ([reporter], "select * from page"),
      ([reporter], "select * from slot"),
      ([reporter], "select * from backup"),
      ([reporter], "select * from pull"),
      ([reporter], "select * from pull_change"),
      ([reporter], "select * from pull_newsletter"),
    ],
  }
}

// The newsroom shares everything, so this is about roles. It finds new routes by itself.
test "a reporter can only file, and an editor can't manage accounts" {
  set_time_limit(5m)
  access_test.run(
    with_server,
    set_up_desk,
    [:shared("/*"), :shared_reply("GET /public/*")],
    read_rows: test_db.rows,
  )
}

test "no request gets a 500" (seed: request_search.Seed) {
  set_time_limit(5m)
  request_search.run(with_server, seed, set_up_desk)
}

test "a stranger can't read the newsroom's own routes, which show what's held and withdrawn" {
  with_server(() => {
    _ = set_up_desk("city")
    for path in [
      "/stories", "/stories/1", "/pictures", "/pictures/1", "/pages", "/pages/1",
      "/newsletters/4/sent", "/pulls", "/pulls/1", "/handover",
    ] {
      expect admin().get(path).status() == 200 and anonymous().get(path).status() == 401
    }
  })
}
