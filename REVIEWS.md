# Reviews

## 2027-01-08, of 3d62393

Two bugs, both on large pages that README.md's limits allow. I found no wrong lineup, no leak to readers and no fault in correcting a picture.

### Bugs

**1. One pull can break the handover for everyone, and its story can't be reinstated.**

- **Input,** all through the API: File 1,100 stories whose holds ended yesterday, each 10 s earlier than the one before. Make 100 packages, each with the same 100 text slots: a choice and 10 backups, taken from those stories in order. Withdraw the first story, which gets 200. Then send `GET /handover`, `GET /pulls`, `GET /pulls/:id` and `POST /stories/:id/reinstate`.
- **Right answer:** 200 for each, and the story back in its 100 slots. SPEC.md says that reinstating returns it, and README.md allows 100 slots, 20 backups and a few thousand pages.
- **What it did:** All four got 500, "this needs more CPU time than a request's limit of 250 ms", in each of three tries on an idle server. The story stayed withdrawn, and the handover had no other pull to show either, since it gave no list. Reinstating worked once I'd deleted 70 of the packages.
- **Other sizes:** It depends on the machine. With 2 backups, and holds that ended in the stories' order, it failed on some tries. With rows added by SQL, it also failed for 100 pages with 1 backup in each slot, and 30 pages with 20. It didn't fail for pages of 70 slots or fewer, or if only a quarter of the stories had ever been held.

**2. A story on thousands of full pages with long headlines can't be withdrawn, and stays public.**

- **Input:** 100 stories, each with a headline of 300 times "新". 3,000 packages, each with those as the choices of 100 text slots, and no backups. I added these rows by SQL, to save 300,000 requests. Then `POST /stories/:id/withdraw` for the first story.
- **Right answer:** 200, and the story off every page. Each of those sizes is within README.md's limits, and the only failure that it warns of is a 503 after 30 s.
- **What it did:** 500 within 5 s, "this needs more than a request's memory limit of 268435456 bytes", on each try. Readers still got the story and its cards. Holding it or correcting its headline by `PATCH` got the same 500.
- **Other sizes:** It also failed for 2,000 pages with 300 emoji in each headline. It worked for 5,000 pages with 300 ASCII or 150 Cyrillic letters, so few newsrooms would meet it.

### For the owner to decide

README.md or NOTES.md names each of these gaps, or implies it. I tried them, and each could hurt someone.

- **Should a retried send hand out words that have been corrected?** A newsletter was sent with "Mayor is a thief" and a wrong caption. The story and the picture were each pulled, corrected and reinstated. The mailer's retry got 200, with both of the old texts. NOTES.md's open question only mentions captions and credits, but it's true of headlines too.
- **Should the handover have every slot that's empty because of a withdrawal?** A is in a picture slot with no backups. Withdraw A, withdraw its picture, and reinstate A. The front's slot is empty, and the picture's pull is open, but the handover has neither pull. Only that reinstatement's `not_restored` says so. A story that's held and then withdrawn also leaves an empty slot that's in no pull.
- **Should correcting a picture list the newsletters that had the old words?** The reply has none, and the handover doesn't change. An editor only learns of them by withdrawing the picture.
- **Should readers have to wait for a large withdrawal?** With 20 editors' requests queued behind one that took 7 s, a reader waited 6.5 s for an unrelated front. README.md's "about 10 s for 60,000" pages also doesn't hold for full ones. 3,000 pages of 100 slots took 3 to 17 s, and 2,000 with 20 backups in each slot and ended holds took 29 s, just short of the 503.

I also tried two gaps that the owner has already ruled on, and they're as described. A reporter can file a withdrawn image again by adding `?w=800` or `:443`. Reinstating a picture can empty a text slot that was edited after its withdrawal, and `not_restored` is then empty.

### What else I tried

All of this was on the built program, with two copies on one database unless it says otherwise, and none of it showed a fault.

- 240 random nights of 70 steps, on fronts, packages and boxes, against a separate model of the rules. They had edits, deletions, withdrawals, reinstatements, stopgaps, new pictures, new captions, and holds that end by the clock. After each step I compared the lineups, the reports, the pulls' states, the captions and which stories readers could open.
- Odd bodies for `PATCH /pictures/:id`: nulls, unknown and repeated fields, NUL, half a surrogate pair, and the longest texts. Holds in the years 0 and 9999 and at a leap second, odd addresses, and bad ids and cursors.
- A stranger, a reporter, and someone else's idempotency key.
- 150 races of two corrections, two sends and two withdrawals of one picture. Readers fetching a story while it was held and reworded 400 times.
- Killing a server during a withdrawal from 3,000 pages, and retrying on the other.
- Upgrading, with one copy, a database that 2727798 wrote, with a sent newsletter, two spellings of an address and two withdrawals.
