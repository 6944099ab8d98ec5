# Pulling a Story Overnight

An HTTP publishing service on Postgres. Reporters file stories and pictures, and editors arrange them in the slots of front pages, packages, newsletters and related-story boxes, each with ranked backups. One request withdraws a story or a picture from all of them, fills the gaps, and lists the newsletters that have already gone out. Another reinstates it. Each withdrawal is kept as a *pull*, and the *handover* lists the pulls that still have a slot to fill or a newsletter to correct. NOTES.md has the rules.

## Running it

`stet build` writes the program to tmp/main. It needs Postgres 14 or later, and creates its own tables. Several copies can share a database.

    export ADMIN_TOKEN=$(openssl rand -hex 16)
    kit/bin/with-database tmp/main &

That uses a development database, unless DATABASE_URL names one. It listens on HOST and PORT, which are 127.0.0.1 and 8080 by default. Once it's up:

    api() { curl -s -w '\n' -X "$1" "127.0.0.1:8080$2" -H "Authorization: Bearer $ADMIN_TOKEN" ${3:+--json} ${3:+"$3"}; }
    api POST /stories '{"headline": "Mayor charged", "body": "..."}'
    api POST /stories '{"headline": "River floods", "body": "..."}'
    api POST /pages '{"kind": "front", "title": "Home"}'
    api PUT /pages/1/slots/1 '{"kind": "text", "choice": 1, "backups": [2]}'
    api POST /stories/1/withdraw '{"reason": "Wrong person named"}'
    curl -s -w '\n' 127.0.0.1:8080/public/pages/1
    api POST /stories/1/reinstate

The withdrawal replies with a *report*:

    {"changes": [{"page": {"id": 1, "kind": "front", "title": "Home"}, "position": 1,
                  "before": {"id": 1, "headline": "Mayor charged"},
                  "after": {"id": 2, "headline": "River floods"}}],
     "sent_newsletters": [], "pull_id": 1}

If `after` is null, no backup was eligible, and the slot is empty.

## Routes

Each role may also do what those above it may. A `?` marks a field that can be left out.

| Who | Route | Body, and what it does |
|-|-|-|
| Anyone | `GET /public/pages`, `/public/pages/:id` | Fronts and packages, with a card for each slot that has a story |
| | `GET /public/stories/:id` | A story, with its related box. It's 404 until readers could have seen its card, and while it's withdrawn or held |
| Reporter | `POST /pictures` | `url`, `caption`, `credit` |
| | `POST /stories` | `headline`, `body`, `picture_id?`, `held_until?` (an RFC 3339 time) |
| | `GET /pictures`, `/stories`, `/pages`, and each with `/:id` | A page's slots have their `choice`, their `backups` and what they're `showing` |
| | `GET /newsletters/:id/sent` | What that newsletter carried |
| | `GET /pulls/:id` | One pull, as described below |
| | `GET /pulls`, `/handover` | Pulls without their two lists, newest first. The handover only has those with a count above 0 |
| Editor | `PATCH /stories/:id` | Any of the story's four fields. A null ends a hold or removes the picture. Returns a report |
| | `PATCH /pictures/:id` | `caption?`, `credit?`, and neither may be null. Corrects any picture, even a withdrawn one, wherever it's shown. Returns the picture |
| | `POST /pages` | `title`, and `kind`: `front`, `package`, `newsletter`, or `related` with a `story_id` |
| | `PATCH /pages/:id` | `title`. Retitles any page but a sent newsletter, which gets 409 `already_sent`. It edits no slot. Returns the page |
| | `PUT /pages/:id/slots/:position` | `kind` (`text` or `picture`), `choice?`, `backups?` (best first). Adds or replaces the slot |
| | `POST /pages/:id/slots/:position/stopgap` | `story_id`. Fills an empty slot, by making that its last backup. It isn't an edit, so what was pulled still returns |
| | `DELETE /pages/:id`, `/pages/:id/slots/:position` | |
| | `POST /newsletters/:id/send` | Marks that page as sent, opens its stories to readers, and returns its cards for your mailer |
| | `POST /stories/:id/withdraw`, `/pictures/:id/withdraw` | `reason?`, so at least `{}`. Returns a report with its `pull_id` |
| | `POST /stories/:id/reinstate`, `/pictures/:id/reinstate` | Returns a report with its `pull_id`, which is null if nothing was withdrawn, and `not_restored`: the pull's changes that aren't `as_before` |
| | `POST /pulls/:id/corrections` | `newsletter_id`, `note`. Records how that newsletter was dealt with, and sends nothing. Returns the pull |
| Admin | `POST /accounts` | `name`, and `role`: `reporter`, `editor` or `admin` |
| | `POST /accounts/:id/token` | Returns a new bearer token, and ends the last one. It's refused for account 1, whose token is ADMIN_TOKEN. To replace that, change the setting and restart every copy |

A list takes `limit` and `after`, which is the last reply's `next`. `GET /healthz` is for a load balancer, and doesn't check the database.

A write that's repeated within a day with the same `idempotency-key` header gets its first reply, apart from a request for a token. It gets 409 `already_done` instead if that reply was over 1 MiB, or has a page that's since been deleted, other than in a pull's changes. So does a send, while anything that it carried is withdrawn or held. **A mailer should only deliver what a send replies,** since the record at `/newsletters/:id/sent` keeps withdrawn stories. That record and a repeated send both have each headline, caption and credit as it was first sent, even if it has been corrected since. **To stop the old words, keep the story or picture withdrawn while the mailer retries.**

A withdrawal changes no page's title. **If a title gives the story away, change it yourself.**

Reinstating a picture takes its story back to the picture slot that it left, and out of any text slot of that page where it's only a backup, even one that was edited in the meantime. **To keep it in the text slot, make it that slot's choice.**

## Pulls

A pull has its `id`, `story_id` or `picture_id`, `label`, `reason`, `withdrawn_at`, `withdrawn_by`, `reinstated_at` and `reinstated_by`, and the two lists of its withdrawal's report. Each of its `sent_newsletters` has a `correction`, which is null or has a `note`, `by` and `at`. Each of its `changes` has the story that the slot is `showing`, and the first `state` that's true:

| State | The slot |
|-|-|
| `gone` | Has since been deleted, by itself or with its page, or its newsletter has been sent |
| `edited` | Has since been saved by an editor |
| `as_before` | Shows what it did before the pull, even if that's nothing |
| `empty` | Shows nothing |
| `filled` | Shows another story |

`empty_slots` counts the `empty` states, and `uncorrected` the null corrections. Reinstating fixes each `state` and `showing`, and makes both counts 0.

A stopgap is refused as an edit with just that backup would be, and then with 409 `not_empty`, `held`, `already_on_page` or `too_many_backups`, in that order. A correction can get 409 `not_listed` or `already_corrected`.

## Limits

A picture gets 409 `already_filed` if its address matches another record's, once everything from the first `#` is dropped and the host is in lower case. A record keeps its address as it was filed. **Any other difference makes another picture, which has to be withdrawn by itself,** even if it's the same image. That includes `?w=800`, `:443`, a `%` escape and the path's case.

An editor can withdraw, hold and reinstate, and read the handover, while the pages that name the story are within all three of these limits. For a picture, count every page that names any of its stories, even in a text slot or as a spare backup. For the handover and the list of pulls, add up the pages on which open pulls changed a slot.

- 5,000 pages.
- 1,000,000 choices and backups on them in all. That's 5,000 pages of 100 slots with one backup each, or 476 with 20.
- 100,000 slots that the request changes, or that show or await a story that readers can't yet open.

More isn't refused, and often works. But a request gets 503 after 30 s, or 500 if it needs over 2 GiB, and then changes nothing. Reinstating takes the longest, so **past these limits a story may be withdrawn and then fail to return.** These were measured on four cores, with the database about 1 ms away in all but the second and third rows. The first four are within the limits.

| Pages | Slots on each | Backups in each | Stories | Withdrawal | Handover | Reinstatement |
|-|-|-|-|-|-|-|
| 5,000 | 1 | 1 | | 1.4 s | 0.3 s | 1.9 s |
| 3,000 | 100 | 0 | 300 Chinese characters in each headline | 2 s | 1.4 s | 3.2 s |
| 100 | 100 | 10 | All once held | 0.5 s | 0.3 s | 0.7 s |
| 476 | 100 | 20 | All once held, and different on each page | 9 s | 9 s | 18 s |
| 60,000 | 1 | 1 | | 15 s | 3 s | 24 s |
| 3,000 | 100 | 0 | Those headlines, and the pulled picture in every slot | 16 s | 2 s | 18 s, and 1.3 GiB |
| 3,000 | 100 | 10 | All once held | 12 s | 10 s | 19 s |
| 3,000 | 100 | 20 | All once held | 26 s | 21 s | **503** |
| 3,000 | 100 | 1 | All still held | 22 s | | 26 s |
| 5,000 | 100 | 1 | All still held | **503** | | |

Other editors wait for a withdrawal or a reinstatement, and if 14 of their requests are waiting on one server, so do its readers.

Positions go from 1 to 100, and a slot has up to 20 backups. In characters, a body can have 100,000, a headline 300, a title or a credit 200, and a caption, a reason, a correction's note or a picture's https address 2,000.

## Upgrading

The server brings an older database up to date when it starts.

- If the old version couldn't correct pictures, **stop all of its copies first.** It won't start again on that database.
- Whatever was withdrawn before there were pulls gets a pull with no changes, so **the handover has its newsletters but not its empty slots.** Its label is the headline or caption at the upgrade.
- A story that an earlier version opened, by its being named in a slot, stays open. If it's still held, it can be read from its release, even on no page.
- Two spellings of a picture's address that an earlier version accepted stay as two records.

## What's proved, and what's tested

What a slot shows isn't stored. src/layout.stet works it out on each read, from the slots and the stories as they then are, and src/cards.stet turns that into what readers and newsletters get. Before and after each change, the page is *settled*, which records the backups that are filling it.

### Proved

These hold for any slots and stories that the code is given. **Two things come before all of them, and are only tested:** loading and saving the right slots, stories and pictures, and catching up on the holds that have ended since a page was settled. A slip in catching up could make a slot forget which backup it had. **Nor is it proved that a request finishes** within the server's limits on time and memory. The sizes under Limits are only tested.

A story is *eligible* for a slot if it isn't withdrawn or held and, for a picture slot, has a picture that isn't withdrawn.

What readers get (src/layout.stet and src/cards.stet):

- No card, box or story's own page has a story that's withdrawn or still held, or a withdrawn picture.
- No page has the same story twice, and no box has its own story.
- A picture slot's card has the id, address, caption and credit of its story's own picture. So does any picture on a story's own page.
- A slot only shows its editor's choice or one of its backups. If the choice is eligible, and no other slot has chosen it, the slot shows it.
- A slot isn't empty while one of its backups is eligible and is off the page. A backup that's new to the slot is the best of those.
- An eligible backup that's filling a slot only gives way to the slot's choice, or to a backup that filled it earlier. But it may move to another slot that has chosen it, or that it once filled.
- A front, a package or a newsletter gets a card for every slot that has a story. So does a box that doesn't name its own story.
- A page or a box in a public reply, or the first reply to a send, has just the cards that these rules give at that moment. A story's route only answers if that story isn't withdrawn or held.

Withdrawing and reinstating (src/layout_proofs/reinstatement_proof.stet), on a page that's settled around each change, and where no two slots have the same choice:

- Settling changes no slot, and pulling some stories or pictures moves no other story.
- Putting back all that was pulled, with nothing in between, restores every slot.
- Once a pulled story is eligible again, it returns to its slot if nobody has edited that, however many withdrawals, holds, stopgaps and edits of other slots come in between. The proof leaves out three cases, in which it may not return. NOTES.md has the rules for those, and they're only tested:
  - An editor chooses it for another slot of that page.
  - Another of the slot's stories, counting its stopgaps, was withdrawn, held or not yet filed before the pull, and no longer is.
  - Any of the slot's stories had no usable picture before the pull, and gets one. So a text slot's backup may come back to a picture slot instead.
- A reinstated story only replaces another in a slot that has chosen it, or that it was pulled from. That doesn't cover reinstating a picture that several stories share.
- An edit is only saved if it names no withdrawn story, no story twice, nothing without a usable picture in a picture slot, and not a box's own story. That check refuses nothing else, apart from a story that doesn't exist (src/slot_edits.stet).

Stopgaps (src/layout_proofs/stopgap_proof.stet), on such a page. A stopgap *fits* if its slot is empty, and its story is eligible and off the page:

- A stopgap that fits shows in its slot at once, and changes no other slot.
- It costs no pulled story its way back. Any slot that's being kept for one still shows it, if the next change brings it back. A slot is kept for its choice, or else for the earliest backup that has filled it and is eligible again, unless another slot has chosen that one or had it too.
- If an edit could name the story, the stopgap's check passes just when it fits and the slot has under 20 backups (src/stopgaps.stet). That the route calls the check with the page as it is, which refusal it gives, and saving the backup are only tested.

Saving a slot unchanged (src/layout_proofs/unchanged_save_proof.stet), on such a page:

- Every slot shows what it did. The slot remembers no backup but the one that it's showing, and after any other save it remembers none (src/layout.stet). That the route works that out from the page as it is, and stores it, is only tested.

Correcting a picture (src/layout_proofs/picture_correction_proof.stet):

- Each slot shows the same story whatever the pictures' captions and credits are, before or after a reinstatement, and settling remembers the same backups for it. That the route saves just those two fields, and that readers then get the latest ones, is only tested.

Opening stories (src/reach.stet), given when each page will show each card, and when the other stories can be read:

- Each story is given a time to open that's no later than readers can first see its card, along any chain of boxes.
- None is given an earlier time, and one whose card they can't come to is given none. So stories in each other's boxes don't open each other.

Working out those cards' times, choosing the stories that a change affects, and saving and obeying the answers are only tested.

Secrets (src/secrets.stet):

- A page's or a box's cards are the same whatever a held or withdrawn story says, and whether or not it exists. Nor do they, or a story's own page, depend on a withdrawn picture.

### Enforced by the compiler

- Only src/repairs.stet can get a slot, a story's content or a picture for changing, which takes an editor. It lends them out, and settles the pages as they were before and after. That it settles the right pages is only tested. The exception is a picture's caption and credit, which one statement in src/access.stet sets, and that takes an editor too.
- Only src/openings.stet can call the functions that open a story, or set when it opens.
- Every route for readers is in src/readers.stet.

### Checked by the database, on every write

- No two slots of a page have the same choice.
- No picture is filed with the same address as another, by the rule under Limits.
- Account 1 has no stored token, so changing ADMIN_TOKEN ends its only one.
- A sent newsletter and its items are never changed or deleted. An item that showed a picture has its own caption and credit. That they're the ones that went out, and that no item is added later, is only tested.
- A picture's address never changes.
- A story or a picture has exactly one open pull if it's withdrawn, and otherwise none.
- What a pull recorded at its withdrawal is never changed or deleted, and nor is how it ended, or a correction. That no change or newsletter is added to it later is only tested.

### Only tested

- Loading the right slots and stories, saving what settling recorded, and that an edit replaces a slot's kind, choice and backups. Generated shifts hold every reply to the rules, on a front, a box and a pending newsletter, with deleted slots, unchanged saves, new pictures and holds that end by the clock (src/night_shift.tests).
- That readers of the whole server can open just the stories whose cards they could have seen, so that no card leads to a 404. A reader follows every link after each step of a generated night (src/openings.tests), and what a page is forecast to show is compared with later reads (src/layout.tests).
- Which addresses count as the same, and that an upgrade keeps the open stories, every picture record, and the captions and credits that newsletters went out with.
- That a story comes with its own body and its box, and that a closed, held or withdrawn one gets the same 404 as one that doesn't exist.
- That every page, box, story and pending newsletter has a picture's latest caption and credit, and that correcting them changes no slot, pull or sent newsletter. Generated shifts check that too.
- That readers and a send get each page's latest title, and that changing it changes no slot, way back or pull. Generated shifts check that too.
- Catching up on holds, so that a backup keeps the slot that it got at its release. It's proved to leave each slot's choice and backups alone, and is compared with settling at every hour (src/layout.tests).
- That no reply, count or refusal of the whole server tells a reader what's held, withdrawn or in a pending newsletter (src/secrets.tests). For newsletters and the list of pages, that's the only check. It leaves out how long a reply takes, and gaps in ids.
- That a retried send gets no cards while one of them is withdrawn or held, and otherwise gets the same ones.
- The reports, including the list of newsletters that have gone out.
- Pulls' states and counts, `not_restored`, and that the handover has just the pulls that it should. Generated shifts compare them with an account of their own after every step (src/night_shift.tests). That an upgrade gives each earlier withdrawal the right pull.
- Who may use each route, that a new token ends the last, and that a reporter changes no row that readers are shown. Editors who act at the same time, and crashes and lost replies during a withdrawal.
- The largest inputs, on two real copies of the server (test/largest.py). Editors' changes take turns, so others wait for a withdrawal. On four cores that took about 1 s for 5,000 pages (slow/busy-desk.sh). Reading that pull took 0.1 s, and so did the handover with 1,000 more. The handover looks at every open pull, and took 1.3 s for 20,000 pulls of one slot each, which was measured by hand. Correcting a picture that's on 5,000 pages took under 0.01 s. Opening a chain of 5,000 boxes took under 0.2 s, and a story's read took under 0.01 s throughout.
- Large pulls of stories and pictures, from thousands of pages on a remote database and from full pages (test/large_pulls.py), and from drawn mixes of pages, slots, backups and holds (test/mixed_pulls.py). slow/large-pulls.sh draws those at the limits. The table under Limits was measured by hand, apart from its first three rows.
