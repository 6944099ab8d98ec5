# Reviews

## 2027-01-08, of 3d62393

Two bugs, both on large pages that README.md's limits allow. I found no wrong lineup, no leak to readers and no fault in correcting a picture.

### Bugs

**1. One pull can break the handover for everyone, and its story can't be reinstated.**

- **Input,** all through the API: File 1,100 stories whose holds ended yesterday, each 10 s earlier than the one before. Make 100 packages, each with the same 100 text slots: a choice and 10 backups, taken from those stories in order. Withdraw the first story, which gets 200. Then send `GET /handover`, `GET /pulls`, `GET /pulls/:id` and `POST /stories/:id/reinstate`.
- **Right answer:** 200 for each, and the story back in its 100 slots. SPEC.md says that reinstating returns it, and README.md allows 100 slots, 20 backups and a few thousand pages.
- **What it did:** All four got 500, "this needs more CPU time than a request's limit of 250 ms", in each of three tries on an idle server. The story stayed withdrawn, and the handover had no other pull to show either, since it gave no list. Reinstating worked once I'd deleted 70 of the packages.
- **Other sizes:** It depends on the machine. With 2 backups, and holds that ended in the stories' order, it failed on some tries. With rows added by SQL, it also failed for 100 pages with 1 backup in each slot, and 30 pages with 20. It didn't fail for pages of 70 slots or fewer, or if only a quarter of the stories had ever been held.

**2. A story on thousands of full pages with long headlines can't be withdrawn, and stays public.**

- **Input:** 100 stories, each with a headline of 300 times "新". 3,000 packages, each with those as the choices of 100 text slots, and no backups. I added these rows by SQL, to save 300,000 requests. Then `POST /stories/:id/withdraw` for the first story.
- **Right answer:** 200, and the story off every page. Each of those sizes is within README.md's limits, and the only failure that it warns of is a 503 after 30 s.
- **What it did:** 500 within 5 s, "this needs more than a request's memory limit of 268435456 bytes", on each try. Readers still got the story and its cards. Holding it or correcting its headline by `PATCH` got the same 500.
- **Other sizes:** It also failed for 2,000 pages with 300 emoji in each headline. It worked for 5,000 pages with 300 ASCII or 150 Cyrillic letters, so few newsrooms would meet it.

### For the owner to decide

README.md or NOTES.md names each of these gaps, or implies it. I tried them, and each could hurt someone.

- **Should a retried send hand out words that have been corrected?** A newsletter was sent with "Mayor is a thief" and a wrong caption. The story and the picture were each pulled, corrected and reinstated. The mailer's retry got 200, with both of the old texts. NOTES.md's open question only mentions captions and credits, but it's true of headlines too.
- **Should the handover have every slot that's empty because of a withdrawal?** A is in a picture slot with no backups. Withdraw A, withdraw its picture, and reinstate A. The front's slot is empty, and the picture's pull is open, but the handover has neither pull. Only that reinstatement's `not_restored` says so. A story that's held and then withdrawn also leaves an empty slot that's in no pull.
- **Should correcting a picture list the newsletters that had the old words?** The reply has none, and the handover doesn't change. An editor only learns of them by withdrawing the picture.
- **Should readers have to wait for a large withdrawal?** With 20 editors' requests queued behind one that took 7 s, a reader waited 6.5 s for an unrelated front. README.md's "about 10 s for 60,000" pages also doesn't hold for full ones. 3,000 pages of 100 slots took 3 to 17 s, and 2,000 with 20 backups in each slot and ended holds took 29 s, just short of the 503.

I also tried two gaps that the owner has already ruled on, and they're as described. A reporter can file a withdrawn image again by adding `?w=800` or `:443`. Reinstating a picture can empty a text slot that was edited after its withdrawal, and `not_restored` is then empty.

### What else I tried

All of this was on the built program, with two copies on one database unless it says otherwise, and none of it showed a fault.

- 240 random nights of 70 steps, on fronts, packages and boxes, against a separate model of the rules. They had edits, deletions, withdrawals, reinstatements, stopgaps, new pictures, new captions, and holds that end by the clock. After each step I compared the lineups, the reports, the pulls' states, the captions and which stories readers could open.
- Odd bodies for `PATCH /pictures/:id`: nulls, unknown and repeated fields, NUL, half a surrogate pair, and the longest texts. Holds in the years 0 and 9999 and at a leap second, odd addresses, and bad ids and cursors.
- A stranger, a reporter, and someone else's idempotency key.
- 150 races of two corrections, two sends and two withdrawals of one picture. Readers fetching a story while it was held and reworded 400 times.
- Killing a server during a withdrawal from 3,000 pages, and retrying on the other.
- Upgrading, with one copy, a database that 2727798 wrote, with a sent newsletter, two spellings of an address and two withdrawals.

## 2027-01-08, a second review, of 9062e46

The code is the same, so the two bugs above are still open. I looked elsewhere, and found one more. I found no wrong lineup, no lost data, and no withdrawn or held story in a public reply.

### Bug

**With the database 1 ms away, a story on 5,000 small pages can't be withdrawn, and stays public.**

- **Input,** all through the API: 5,000 packages, each with one text slot that has the choice A and the backup B. The server reaches Postgres through a proxy that makes a round trip take 1.1 ms, as it might to another machine. Then `POST /stories/:id/withdraw` for A.
- **Right answer:** 200, and A off every page. This is case 7 of the owner's ticket in 9db386f, where it "takes a few seconds at most", and README.md allows a few thousand pages. README.md does say that a remote database takes longer, and that 30 s gets 503, but it says so of going past that limit, with 60,000 pages as its example.
- **What it did:** 503 after 30 s, in each of three tries. Readers still got A and its card. Another withdrawal, of a story on a dozen pages, waited 29 s behind the first try. Once I'd withdrawn A without the delay, reinstating it with the delay got the same 503.
- **Other sizes:** Through the same proxy with no delay, it took 2.6 s and about 30,000 round trips. 3,000 pages also got 503, at under 3 ms a trip. A dozen pages took 0.15 s at 1.1 ms, so an ordinary night isn't affected.

### For the owner to decide

None of these breaks a written rule. I tried each, and each could hurt someone.

- **Should an editor be able to change or hide a page's title?** A package called "Mayor charged" stays public under that title once its only story is withdrawn. One called "Minister resigns: full coverage", whose only story is held, is in `GET /public/pages` at once. No route changes a title, so the only cure is to delete the page, and then the story has no slot to return to.
- **Should a newsletter with no cards be sent?** Its only story was withdrawn, and had no backup. The send got 200 with `"cards": []`, and the pull left the handover. After the reinstatement, another send got `already_sent`.
- **Should a correction that's still owed stay in the handover after a reinstatement?** A newsletter went out with a wrong headline. The story was pulled, corrected and reinstated. The handover was then empty, though that newsletter's `correction` was null.
- **Should an admin be able to list the accounts?** An admin account that was made with ADMIN_TOKEN still worked after that setting was replaced, and made another admin. No route lists accounts, so after a leak the API can't show which to shut out. Nor can it put a name to a pull's `withdrawn_by`.
- **Should `/healthz` fail when a copy can't reach the database?** It gave 200 while a front and a withdrawal on that copy got 503, so a load balancer would keep using it.
- **Is a few thousand pages enough for a stock picture?** Every page that names one of its stories counts, even in a text slot or as a spare backup. A picture on 10,000 archived stories, which 90,000 boxes named in text slots, took 29 s to withdraw on a local database, and changed no slot.

### What else I tried

All of this was on the built program, and none of it showed a fault.

- Six callers making about 14,600 random changes on two copies, with one copy's database connections cut twice a second, and each 503 retried with its key. There was no 500. All 654 sent newsletters and 1,513 pulls matched their replies, and none was made twice.
- A copy cut off from the database in the middle of a withdrawal, which held up the other for 3 s and saved nothing. A database that can't be reached and then can, a caller who hangs up and retries, and holds that end while no server is running.
- An archive of 200,000 stories with a box each, added by SQL. Reads and single withdrawals stayed under 0.1 s. The handover slows as open pulls pile up: 0.5 s for 1,000, and 9 s for 20,000.
- One picture in 36,000 picture slots of 3,000 pages. 3,000 pages of 30 slots whose holds have yet to end, added by SQL. One page with 840 holds and 40 empty slots that want the same 20 backups.
- Text that looks like SQL, JSON or an array, such as `NULL`, `{a,b}` and `\N`, through a newsletter's record, a pull and a correction. Odd bodies for `PATCH /stories/:id`, holds whose offsets cross the years 0 and 9999, and addresses with a user name, IPv6 or 2,000 characters.
- Most kinds of write repeated on the other copy, a key reused for another story, every list paged across both copies, 16 overlapping replacements of one token, and `no-store` on refusals.

I didn't try copies whose clocks disagree, or a restart of Postgres itself.
