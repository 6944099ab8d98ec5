# The API

README.md has a worked example, the limits on sizes, and what a retried write gets.

## Routes

Each role may also do what those above it may. A `?` marks a field that can be left out.

| Who | Route | Body, and what it does |
|-|-|-|
| Anyone | `GET /public/pages`, `/public/pages/:id` | Fronts and packages, with a card for each slot that has a story |
| | `GET /public/stories/:id` | A story, with its related box. It's 404 until readers could have seen its card, and while it's withdrawn or held |
| Reporter | `POST /pictures` | `url`, `caption`, `credit` |
| | `POST /stories` | `headline`, `body`, `picture_id?`, `held_until?` (an RFC 3339 time) |
| | `GET /pictures`, `/stories`, `/pages`, and each with `/:id` | A page's slots have their `choice`, their `backups` and what they're `showing` |
| | `GET /newsletters/:id/sent` | What that newsletter carried |
| | `GET /pulls/:id` | One pull, as described below |
| | `GET /pulls`, `/handover` | Pulls without their two lists, newest first. The handover only has those with a count above 0 |
| Editor | `PATCH /stories/:id` | Any of the story's four fields. A null ends a hold or removes the picture. Returns a report |
| | `PATCH /pictures/:id` | `caption?`, `credit?`, and neither may be null. Corrects any picture, even a withdrawn one, wherever it's shown. Returns the picture |
| | `POST /pages` | `title`, and `kind`: `front`, `package`, `newsletter`, or `related` with a `story_id` |
| | `PATCH /pages/:id` | `title`. Retitles any page but a sent newsletter, which gets 409 `already_sent`. It edits no slot. Returns the page |
| | `PUT /pages/:id/slots/:position` | `kind` (`text` or `picture`), `choice?`, `backups?` (best first). Adds or replaces the slot |
| | `POST /pages/:id/slots/:position/stopgap` | `story_id`. Fills an empty slot, by making that its last backup. It isn't an edit, so what was pulled still returns |
| | `DELETE /pages/:id`, `/pages/:id/slots/:position` | Deletes the page or the slot |
| | `POST /newsletters/:id/send` | Marks that page as sent, opens its stories to readers, and returns its cards for your mailer |
| | `POST /stories/:id/withdraw`, `/pictures/:id/withdraw` | `reason?`, so send at least `{}`. Returns a report with its `pull_id` |
| | `POST /stories/:id/reinstate`, `/pictures/:id/reinstate` | Returns a report with its `pull_id`, which is null if nothing was withdrawn, and `not_restored`: the pull's changes that aren't `as_before` |
| | `POST /pulls/:id/corrections` | `newsletter_id`, `note`. Records how that newsletter was dealt with, and sends nothing. Returns the pull |
| Admin | `POST /accounts` | `name`, and `role`: `reporter`, `editor` or `admin` |
| | `POST /accounts/:id/token` | Returns a new bearer token, and ends the last one. It's refused for account 1, whose token is ADMIN_TOKEN. To replace that, change the setting and restart every copy |

A list takes `limit` and `after`, which is the last reply's `next`.

## Pulls

A pull has its `id`, `story_id` or `picture_id`, `label`, `reason`, `withdrawn_at`, `withdrawn_by`, `reinstated_at` and `reinstated_by`, and the two lists of its withdrawal's report. Each of its `sent_newsletters` has a `correction`, which is null or has a `note`, `by` and `at`. Each of its `changes` has the story that the slot is `showing`, and the first `state` that's true:

| State | The slot |
|-|-|
| `gone` | Has since been deleted, by itself or with its page, or its newsletter has been sent |
| `edited` | Has since been saved by an editor |
| `as_before` | Shows what it did before the pull, even if that's nothing |
| `empty` | Shows nothing |
| `filled` | Shows another story |

`empty_slots` counts the `empty` states, and `uncorrected` the null corrections. Reinstating fixes each `state` and `showing`, and makes both counts 0.

A stopgap is refused as an edit with just that backup would be, and then with 409 `not_empty`, `held`, `already_on_page` or `too_many_backups`, in that order. A correction can get 409 `not_listed` or `already_corrected`.
