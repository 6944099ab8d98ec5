# Pulling a Story Overnight

An HTTP publishing service on Postgres. Reporters file stories and pictures, and editors arrange them in the slots of front pages, packages, newsletters and related-story boxes, each with ranked backups. One request withdraws a story or a picture from all of them, fills the gaps, and lists the newsletters that have already gone out. Another reinstates it. NOTES.md has the rules and the open questions.

## Running it

`stet build` writes the program to tmp/main. It needs Postgres 14 or later, and creates its own tables. Several copies can share a database.

    export ADMIN_TOKEN=$(openssl rand -hex 16)
    kit/bin/with-database tmp/main &

That uses a development database, unless DATABASE_URL names one. It listens on HOST and PORT, which are 127.0.0.1 and 8080 by default. Once it's up:

    api() { curl -s -w '\n' -X "$1" "127.0.0.1:8080$2" -H "Authorization: Bearer $ADMIN_TOKEN" ${3:+--json} ${3:+"$3"}; }
    api POST /stories '{"headline": "Mayor charged", "body": "..."}'
    api POST /stories '{"headline": "River floods", "body": "..."}'
    api POST /pages '{"kind": "front", "title": "Home"}'
    api PUT /pages/1/slots/1 '{"kind": "text", "choice": 1, "backups": [2]}'
    api POST /stories/1/withdraw '{"reason": "Wrong person named"}'
    curl -s -w '\n' 127.0.0.1:8080/public/pages/1
    api POST /stories/1/reinstate

The withdrawal replies with a *report*:

    {"changes": [{"page": {"id": 1, "kind": "front", "title": "Home"}, "position": 1,
                  "before": {"id": 1, "headline": "Mayor charged"},
                  "after": {"id": 2, "headline": "River floods"}}],
     "sent_newsletters": []}

If `after` is null, no backup was eligible, and the slot is empty.

## Routes

Each role may also do what those above it may. A `?` marks a field that can be left out.

| Who | Route | Body, and what it does |
|-|-|-|
| Anyone | `GET /public/pages`, `/public/pages/:id` | Fronts and packages, with a card for each slot that has a story |
| | `GET /public/stories/:id` | A story, with its related box |
| Reporter | `POST /pictures` | `url`, `caption`, `credit` |
| | `POST /stories` | `headline`, `body`, `picture_id?`, `held_until?` (an RFC 3339 time) |
| | `GET /pictures`, `/stories`, `/pages`, and each with `/:id` | A page's slots have their `choice`, their `backups` and what they're `showing` |
| | `GET /newsletters/:id/sent` | What that newsletter carried |
| Editor | `PATCH /stories/:id` | Any of the story's four fields. A null ends a hold or removes the picture. Returns a report |
| | `POST /pages` | `title`, and `kind`: `front`, `package`, `newsletter`, or `related` with a `story_id` |
| | `PUT /pages/:id/slots/:position` | `kind` (`text` or `picture`), `choice?`, `backups?` (best first). Adds or replaces the slot |
| | `DELETE /pages/:id`, `/pages/:id/slots/:position` | |
| | `POST /newsletters/:id/send` | Marks that page as sent, and returns its cards for your mailer |
| | `POST /stories/:id/withdraw`, `/pictures/:id/withdraw` | `reason?`, so at least `{}`. Returns a report |
| | `POST /stories/:id/reinstate`, `/pictures/:id/reinstate` | Returns a report |
| Admin | `POST /accounts` | `name`, and `role`: `reporter`, `editor` or `admin` |
| | `POST /accounts/:id/token` | Returns a new bearer token, and ends the last one |

A list takes `limit` and `after`, which is the last reply's `next`. A write that's repeated with the same `idempotency-key` header gets its first reply, apart from a request for a token. `GET /healthz` is for a load balancer.

Positions go from 1 to 100, and a slot has up to 20 backups. In characters, a body can have 100,000, a headline 300, a title or a credit 200, and a caption, a reason or a picture's https address 2,000.

## What's proved, and what's tested

What a slot shows isn't stored. src/layout.stet works it out on each read, from the slots and the stories as they then are, and src/cards.stet turns that into what readers and newsletters get. For any slots and stories that they're given, it's **proved** that:

- No card, box or story's own page has a story that's withdrawn or still held, or a withdrawn picture.
- No page has the same story twice, and no box has its own story.
- A picture slot's card has its story's own picture.
- A slot only shows its editor's choice or one of its backups. If the choice is eligible, and no other slot has chosen it, the slot shows it.
- A slot isn't empty while one of its backups is eligible and is off the page. A backup that's new to the slot is the best of those.
- A backup that has filled a slot, and is eligible, only gives way to the slot's choice or to a backup that filled it earlier, unless another slot has chosen it or has had it too.
- A front, a package or a newsletter gets a card for every slot that has a story. For a box, that's only tested.

**The database checks** on every write that no two slots of a page have the same choice, and that a sent newsletter and its items are never changed or deleted.

These are **only tested**:

- Loading the right slots and stories from the database, and that the routes reply with those cards.
- That an edit replaces all that a slot had, and that the backups which have filled it are recorded. So that reinstating returns a story to just the unedited slots is tested, by examples and by generated shifts of editing.
- The reports, including the list of newsletters that have gone out.
- Who may use each route, editors who act at the same time, and crashes and lost replies during a withdrawal.
- The largest inputs, on two real copies of the server (test/largest.py). Editors' changes take turns, so others wait for a withdrawal. On four cores that took 0.02 s for a dozen pages, and 2 to 3 s for 5,000 (slow/busy-desk.sh).
