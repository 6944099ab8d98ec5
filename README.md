# Pulling a Story Overnight

This is an HTTP publishing service, on Postgres, for a newsroom whose lone overnight editor may have to pull a story from a dozen places.

Reporters file stories and pictures. Editors arrange them in the *slots* of front pages, packages, newsletters and related-story boxes, and give each slot a choice and ranked backups. One request withdraws a story or a picture from all of them, fills the gaps, and lists the newsletters that have already gone out. Another reinstates it.

[API.md](API.md) lists every route, and [NOTES.md](NOTES.md) has the rules. The last part of this page says [what's proved and what's only tested](#whats-proved-and-whats-tested).

## Running it

You need Postgres 14 or later. This builds the server and starts it on a development database:

    stet build
    export ADMIN_TOKEN=$(openssl rand -hex 16)
    kit/bin/with-database tmp/main &

The first start on an empty database prints `error: postgres code="0A000"` and "The database rejected a statement". **That's expected.** The server goes on to create its tables, and prints `ready 8080` when it's up.

To use your own database, set DATABASE_URL. Several copies can share it, but read [Upgrading](#upgrading) if an earlier version wrote it. The server listens on HOST and PORT, which are 127.0.0.1 and 8080 by default. `GET /healthz` is for a load balancer, and doesn't check the database.

## A night on the desk

Run this in the same shell, while the database is empty. By day, "Mayor charged" goes on the front with a backup, in a package with none, and out in a newsletter.

    api() { curl -s -w '\n' -X "$1" "127.0.0.1:8080$2" -H "Authorization: Bearer $ADMIN_TOKEN" ${3:+--json} ${3:+"$3"}; }
    api POST /stories '{"headline": "Mayor charged", "body": "..."}'
    api POST /stories '{"headline": "River floods", "body": "..."}'
    api POST /stories '{"headline": "Council meets", "body": "..."}'
    api POST /pages '{"kind": "front", "title": "Home"}'
    api POST /pages '{"kind": "package", "title": "City hall"}'
    api POST /pages '{"kind": "newsletter", "title": "Evening"}'
    api PUT /pages/1/slots/1 '{"kind": "text", "choice": 1, "backups": [2]}'
    api PUT /pages/2/slots/1 '{"kind": "text", "choice": 1}'
    api PUT /pages/3/slots/1 '{"kind": "text", "choice": 1}'
    api POST /newsletters/3/send

At night, the editor withdraws it. The reply is a *report*. Its `changes` say that Home now has "River floods" and that City hall's slot is empty (`"after":null`), and its `sent_newsletters` lists Evening.

    api POST /stories/1/withdraw '{"reason": "Wrong person named"}'

Each withdrawal is kept as a *pull*, and the *handover* lists the pulls that still need work. It has this one, with `"empty_slots":1` and `"uncorrected":1`.

    api GET /handover

The editor fills the gap with a *stopgap*, and records a *correction* that says how the newsletter was dealt with. Readers of City hall then get "Council meets", and the handover is empty.

    api POST /pages/2/slots/1/stopgap '{"story_id": 3}'
    api POST /pulls/1/corrections '{"newsletter_id": 3, "note": "Sent an apology"}'
    curl -s -w '\n' 127.0.0.1:8080/public/pages/2
    api GET /handover

Once the story has been put right, it's reinstated. It returns to both slots, since nobody has edited them, so `not_restored` is empty.

    api PATCH /stories/1 '{"headline": "Deputy mayor charged"}'
    api POST /stories/1/reinstate

## What to watch for

A picture gets 409 `already_filed` if its address matches another record's, once everything from the first `#` is dropped and the host is in lower case. A record keeps its address as it was filed. **Any other difference makes another picture, which has to be withdrawn by itself,** even if it's the same image. That includes `?w=800`, `:443`, a `%` escape and the path's case.

A withdrawal changes no page's title. **If a title gives the story away, change it yourself.**

Reinstating a picture takes its story back to the picture slot that it left, and out of any text slot of that page where it's only a backup, even one that was edited in the meantime. **To keep it in the text slot, make it that slot's choice.**

A write that's repeated within a day with the same `idempotency-key` header gets its first reply, apart from a request for a token. It gets 409 `already_done` instead if that reply was over 1 MiB, or has a page that's since been deleted, other than in a pull's changes. So does a send, while anything that it carried is withdrawn or held. **A mailer should only deliver what a send replies,** since the record at `/newsletters/:id/sent` keeps withdrawn stories. That record and a repeated send both have each headline, caption and credit as it was first sent, even if it has been corrected since. **To stop the old words, keep the story or picture withdrawn while the mailer retries.**

## Limits

Positions go from 1 to 100, and a slot has up to 20 backups. In characters, a body can have 100,000, a headline 300, a title or a credit 200, and a caption, a reason, a correction's note or a picture's https address 2,000.

An editor can withdraw, hold and reinstate, and read the handover, while the pages that name the story are within all three of these limits. For a picture, count every page that names any of its stories, even in a text slot or as a spare backup. For the handover and the list of pulls, add up the pages on which open pulls changed a slot.

- 5,000 pages.
- 1,000,000 choices and backups on them in all. That's 5,000 pages of 100 slots with one backup each, or 476 with 20.
- 100,000 slots that the request changes, or that show or await a story that readers can't yet open.

More isn't refused, and often works. But a request gets 503 after 30 s, or 500 if it needs over 2 GiB, and then changes nothing. Reinstating takes the longest, so **past these limits a story may be withdrawn and then fail to return.**

Other editors wait for a withdrawal or a reinstatement, and if 14 of their requests are waiting on one server, so do its readers.

### Timings

These were measured on four cores. In the table, the first four rows are within the limits, and the database was about 1 ms away in all but the second and third. Scripts run the first three, and the rest were measured by hand.

| Pages | Slots on each | Backups in each | Stories | Withdrawal | Handover | Reinstatement |
|-|-|-|-|-|-|-|
| 5,000 | 1 | 1 | | 1.4 s | 0.3 s | 1.9 s |
| 3,000 | 100 | 0 | 300 Chinese characters in each headline | 2 s | 1.4 s | 3.2 s |
| 100 | 100 | 10 | All once held | 0.5 s | 0.3 s | 0.7 s |
| 476 | 100 | 20 | All once held, and different on each page | 9 s | 9 s | 18 s |
| 60,000 | 1 | 1 | | 15 s | 3 s | 24 s |
| 3,000 | 100 | 0 | Those headlines, and the pulled picture in every slot | 16 s | 2 s | 18 s, and 1.3 GiB |
| 3,000 | 100 | 10 | All once held | 12 s | 10 s | 19 s |
| 3,000 | 100 | 20 | All once held | 26 s | 21 s | **503** |
| 3,000 | 100 | 1 | All still held | 22 s | | 26 s |
| 5,000 | 100 | 1 | All still held | **503** | | |

With a local database and 5,000 pages (slow/busy-desk.sh), a withdrawal took about 1 s, and correcting a picture took under 0.01 s. Reading the pull took 0.1 s, and so did the handover with 1,000 more pulls. Opening a chain of 5,000 boxes took under 0.2 s, and reading a story always took under 0.01 s. The handover looks at every open pull, and by hand it took 1.3 s for 20,000 pulls of one slot each.

## Upgrading

The server brings an older database up to date when it starts.

- If the old version couldn't correct pictures, **stop all of its copies first.** It won't start again on that database.
- Whatever was withdrawn before there were pulls gets a pull with no changes, so **the handover has its newsletters but not its empty slots.** Its label is the headline or caption at the upgrade.
- A story that an earlier version opened, by its being named in a slot, stays open. If it's still held, it can be read from its release, even on no page.
- Two spellings of a picture's address that an earlier version accepted stay as two records.

## What's proved, and what's tested

The code that decides what a slot shows is proved. Loading its inputs from Postgres, catching up on holds that have ended, and saving its answers are only tested. Every numbered rule in NOTES.md has tests, and this table says what else checks it. A *card* is what readers or a newsletter get for one slot. The sections below give the details and the exceptions.

| Rules | Subject | What else checks them |
|-|-|-|
| 1 to 4 | What a slot may show | They're proved. |
| 5 | Reinstating | It's proved, apart from three cases. |
| 6, 12 | The records of newsletters and pulls | The database protects them. That they list the right things is only tested. |
| 7 | Who may change what readers see | The compiler requires an editor for those writes. |
| 8 | Secrets | It's proved of cards and stories, but not of whole replies or pending newsletters. |
| 9, 10 | When a story opens | They're proved, given when each card will show. |
| 11 | Pictures' addresses | The database enforces it. |
| 14, 16, 18 | Stopgaps, corrected pictures and unchanged saves | They're proved of that code, and their routes are only tested. |
| 13, 15, 17, 19 | The handover, the latest captions and titles, and large pulls | They're only tested. |

### Proved

What a slot shows isn't stored. src/layout.stet works it out on each read, and src/cards.stet turns that into cards. Before and after each change, the page is *settled*, which records the backups that are filling it.

The claims below hold for any slots and stories that the code is given. **Two things come before all of them, and are only tested:** loading and saving the right slots, stories and pictures, and catching up on the holds that have ended since a page was settled (src/holds.stet). A slip in catching up could make a slot forget which backup it had. **Nor is it proved that a request finishes** within the server's limits on time and memory. The sizes under Limits are only tested.

A story is *eligible* for a slot if it isn't withdrawn or held and, for a picture slot, has a picture that isn't withdrawn.

src/layout.stet and src/cards.stet prove what readers get:

- No card, box or story's own page has a story that's withdrawn or still held, or a withdrawn picture.
- No page has the same story twice, and no box has its own story.
- A picture slot's card has the id, address, caption and credit of its story's own picture. So does any picture on a story's own page.
- A slot only shows its editor's choice or one of its backups. If the choice is eligible, and no other slot has chosen it, the slot shows it.
- A slot isn't empty while one of its backups is eligible and is off the page. A backup that's new to the slot is the best of those.
- An eligible backup that's filling a slot only gives way to the slot's choice, or to a backup that filled it earlier. But it may move to another slot that has chosen it, or that it once filled.
- A front, a package or a newsletter gets a card for every slot that has a story. So does a box that doesn't name its own story.
- A page or a box in a public reply, or the first reply to a send, has just the cards that these rules give at that moment. A story's route only answers if that story isn't withdrawn or held.

src/layout_proofs/ covers withdrawing and reinstating, on a page that's settled around each change, and where no two slots have the same choice:

- Settling changes no slot, and pulling some stories or pictures moves no other story.
- Putting back all that was pulled, with nothing in between, restores every slot.
- Once a pulled story is eligible again, it returns to its slot if nobody has edited that, however many withdrawals, holds, stopgaps and edits of other slots come in between. The proof leaves out three cases, in which it may not return. Those follow the rules above and in NOTES.md, and are only tested:
  - An editor chooses it for another slot of that page.
  - Another of the slot's stories, counting its stopgaps, was withdrawn, held or not yet filed before the pull, and no longer is.
  - Any of the slot's stories had no usable picture before the pull, and gets one. So a text slot's backup may come back to a picture slot instead.
- A reinstated story only replaces another in a slot that has chosen it, or that it was pulled from. That doesn't cover reinstating a picture that several stories share.
- An edit is only saved if it names no withdrawn story, no story twice, nothing without a usable picture in a picture slot, and not a box's own story. That check refuses nothing else, apart from a story that doesn't exist (src/slot_edits.stet).

It also covers stopgaps and unchanged saves on such a page, and corrected pictures on any page. A stopgap *fits* if its slot is empty, and its story is eligible and off the page:

- A stopgap that fits shows in its slot at once, and changes no other slot.
- It costs no pulled story its way back. Any slot that's being kept for one still shows it, if the next change brings it back. A slot is kept for its choice, or else for the earliest backup that has filled it and is eligible again, unless another slot has chosen that one or had it too.
- If an edit could name the story, the stopgap's check passes just when it fits and the slot has under 20 backups (src/stopgaps.stet). That the route calls the check with the page as it is, which refusal it gives, and saving the backup are only tested.
- After an unchanged save, every slot shows what it did. The saved slot remembers no backup but the one that it's showing, and after any other save it remembers none (src/layout.stet). That the route works that out from the page as it is, and stores it, is only tested.
- Each slot shows the same story whatever the pictures' captions and credits are, before or after a reinstatement, and settling remembers the same backups for it. That the route saves just those two fields, and that readers then get the latest ones, is only tested.

src/reach.stet proves when stories open, given when each page will show each card, and when the other stories can be read:

- Each story is given a time to open that's no later than readers can first see its card, along any chain of boxes.
- None is given an earlier time, and one whose card they can't come to is given none. So stories in each other's boxes don't open each other.

Working out those cards' times, choosing the stories that a change affects, and saving and obeying the answers are only tested.

src/secrets.stet proves that a page's or a box's cards are the same whatever a held or withdrawn story says, and whether or not it exists. Nor do they, or a story's own page, depend on a withdrawn picture.

### Enforced by the compiler

- Only src/repairs.stet can get a slot, a story's content or a picture for changing, which takes an editor. It lends them out, and settles the pages as they were before and after. That it settles the right pages is only tested. The exception is a picture's caption and credit, which one statement in src/access.stet sets, and that takes an editor too.
- Only src/openings.stet can call the functions that open a story, or set when it opens.
- No card can be made from a page that was loaded without its words (src/outlines.stet).
- Every route for readers is in src/readers.stet.

### Checked by the database, on every write

- No two slots of a page have the same choice.
- No picture is filed with the same address as another, by the rule under [What to watch for](#what-to-watch-for).
- Account 1 has no stored token, so changing ADMIN_TOKEN ends its only one.
- A sent newsletter and its items are never changed or deleted. An item that showed a picture has its own caption and credit. That they're the ones that went out, and that no item is added later, is only tested.
- A picture's address never changes.
- A story or a picture has exactly one open pull if it's withdrawn, and otherwise none.
- What a pull recorded at its withdrawal is never changed or deleted, and nor is how it ended, or a correction. That no change or newsletter is added to it later is only tested.

### Only tested

`stet test --scripts` runs all of these but the scripts in slow/.

- Generated shifts hold every reply to the rules, on a front, a box and a pending newsletter, with deleted slots, unchanged saves, new pictures and holds that end by the clock (src/night_shift.tests). With the tests beside each module, they check that:
  - The right slots and stories are loaded, what settling recorded is saved, and an edit replaces a slot's kind, choice and backups.
  - The reports are right, with their lists of sent newsletters, and so are pulls' states and counts, `not_restored` and the handover.
  - Readers and a send get the latest captions, credits and titles, and changing those changes no slot, way back, pull or sent newsletter.
  - A retried send gets no cards while one of them is withdrawn or held, and otherwise gets the same ones.
- A reader follows every link after each step of a generated night, and has to be able to open just the stories whose cards they could have seen, so no card leads to a 404 (src/openings.tests).
- Catching up on holds is compared with settling at every hour, and what a page is forecast to show is compared with later reads (src/holds.tests). It's only proved that catching up leaves each slot's choice and backups alone.
- No reply, count or refusal of the whole server may tell a reader what's held, withdrawn or in a pending newsletter (src/secrets.tests). For newsletters and the list of pages, that's the only check. It leaves out how long a reply takes, and gaps in ids.
- Other tests check which addresses count as the same, that a story comes with its own body and box, and that a closed, held or withdrawn one gets the same 404 as one that doesn't exist.
- They check who may use each route, that a new token ends the last, and that a reporter changes no row that readers are shown. They also try editors who act at the same time, and crashes and lost replies during a withdrawal.
- They check that an upgrade keeps the open stories, every picture record and the captions and credits that newsletters went out with, and gives each earlier withdrawal the right pull.
- Scripts run two real copies of the server on the largest inputs (test/largest.py), on large pulls from full pages and over a slow line to the database (test/large_pulls.py), and on drawn mixes of pages, slots, backups and holds (test/mixed_pulls.py). slow/large-pulls.sh draws those at the limits.
