# Notes

## Open questions
None.

## Rules that must always hold
1. A story that's withdrawn, or held for later, never appears in public or in a newsletter that goes out. Nor does a withdrawn picture.
2. No page shows the same story twice.
3. A picture slot only gets a story with a usable picture.
4. A gap is only filled from that slot's approved backups, and never stays empty while one of them could fill it.
5. Reinstating a story returns it to the slots that nobody has edited since, and never overwrites an editor's later choice.
6. A withdrawal lists every newsletter that has already carried the story or picture, and the record of what went out never changes.
7. Only editors change what readers see.
8. No public reply, count or refusal depends on a held or withdrawn story's words, or on what's in a pending newsletter.
9. Readers can't open a story that no public slot has shown and no newsletter has carried, apart from those that an earlier version opened.
10. Every card on a public page or box is for a story that readers can open at that moment.
11. No picture is filed whose address is the same as another's, even if that one is withdrawn.
12. Whatever is withdrawn has exactly one pull that hasn't ended, and what a pull recorded at its withdrawal never changes.
13. The handover has exactly the pulls that haven't ended and have an `empty` slot or an uncorrected newsletter at that moment.
14. Adding a stopgap changes no other slot, and never costs a pulled story its way back.
15. Every public page, box and story that shows a picture has its latest caption and credit.
16. Correcting a picture never changes which story a slot shows, or which stories will return to it.
17. Readers get each page's latest title, and changing it never changes which story a slot shows, or which will return to it.
18. Saving a slot unchanged changes no story on its page.
19. Within README.md's limits, an editor can always withdraw, reinstate and read the handover.

## Other rules
- Choosing a story takes it from any slot of that page where it's only a backup. It's refused if another slot has chosen it and is showing it. If that slot can't show it now, the later choice wins, and that slot is left with its backups.
- An edit is refused if it names a withdrawn story, or in a picture slot one with no usable picture, even as a backup. It may name a held story, which takes its place at its release.
- A slot with no choice is filled from its backups. To keep one empty, give it neither.
- If two gaps want the same backup, the one that's first on the page gets it.
- A story opens the first time that readers could see its card: on a front, on a package, in the box of a story that they can read at that moment, or in a newsletter as it's sent. Nobody has to fetch the page, and it doesn't matter what brought the card there. That includes a hold that ends by the clock, and a chain of boxes of any length.
- Until it opens, a story gets the same 404 as one that doesn't exist. It then stays open, even on no page, except while it's withdrawn or held.
- A story that an earlier version opened, by its being named in a slot, stays open. If it's still held, it can be read from its release, even on no page.
- Everyone in the newsroom can read everything, including held and withdrawn stories.
- When pictures' addresses are compared, the host doesn't include a user name or a port, and a backslash ends it, as in a browser.
- Withdrawing twice keeps the first reason. Reinstating clears it from the story or picture, and its pull keeps it.
- A backup that's filling a slot stays there, even if a better one becomes free. It only gives way to the slot's choice, or to a backup that was pulled from that slot and has been reinstated. That includes one that took the slot when a hold ended.
- Once a slot's choice or an earlier backup is back, the backups that were pulled from it in the meantime are just backups again. Reinstating one doesn't return it there.
- A reinstated story also fills any empty slot that lists it as a backup.
- Any accepted edit of a slot counts as editing it, even one that keeps the backup that it's showing. A stopgap doesn't, and nor does an edit of another slot on the page, even one that takes this slot's choice.
- A save is unchanged if it has the kind, choice and backups that the slot already has, in the same order. It keeps the backup that's filling the slot, but it's still an edit, so one that was pulled from there doesn't return. Any other save fills the slot afresh.
- A hold and a withdrawal are separate, so ending one doesn't end the other. Holding a story that's already out takes it off its pages until its release.
- A story has at most one related box, which is only public with that story, and can't name it.
- A newsletter is never public, before or after it's sent. It goes out once, with its empty slots left out, and then has no slots and can't be edited or deleted.
- A picture's withdrawal lists the newsletters that showed it in a picture slot. A story's lists those that carried it in any slot.
- A sent newsletter's record keeps each caption and credit as it went out, and a pull's label keeps the caption as it was at the withdrawal. Correcting a picture doesn't list the newsletters that had the old words, or put them in the handover.
- Titles and story bodies are free text, so a withdrawal doesn't touch their mentions of a story. Nor does it remove an image from wherever it's hosted.
- A pull keeps each page's title as it was at the withdrawal, and so does `not_restored`. A pending newsletter goes out with its latest title.
- A pull only follows the slots that its withdrawal changed. If its story was a spare backup, or was held, a slot that's empty for want of it isn't in that pull.
- A stopgap stays among the slot's backups once the pulled story is back, until the slot is edited.
- The pull of something that an earlier version withdrew has the headline at the upgrade as its label, since no earlier one was kept.
- A newsletter's correction can't be changed or removed. One for a page that doesn't exist, or isn't a sent newsletter, gets `not_listed`.
- Every reply says `cache-control: no-store`, since a cached page would outlast a withdrawal.

### Settled by the owner
- A picture is usable if it's attached to the story and isn't withdrawn. Licences that run out aren't tracked, so an editor withdraws such a picture.
- A backup is approved if an editor listed it for that slot. There's no second sign-off.
- Withdrawing a photograph doesn't withdraw its stories. They leave the picture slots, and stay everywhere else without the picture.
- A backup isn't an editor's choice. So a story leaves a text slot where it's only a backup when its picture is reinstated, and goes back to the picture slot that it left.
- A story doesn't return to an unedited slot in two cases. A slot loses its choice for good if an editor chooses that story for another slot while it's held or its picture is withdrawn, even if they then undo that. And a pulled backup has no way back once the slot's choice has returned, even if the choice is then pulled again.
- An editor can correct the caption and credit of any picture, even one that's withdrawn or has gone out in a newsletter. Its id, its address and who filed it never change. That edits no slot, and neither starts nor ends a pull.
- No story or picture needs to be named on more than a few thousand pages. A picture's limit counts every page that names any of its stories.
- This service doesn't deliver newsletters, and the mailer doesn't confirm delivery. If a send's reply is lost and anything in it is pulled before the mailer retries, the retry is refused. The newsletter is then on record as sent though nobody got it, and an editor has to make another.
- What's in a pending newsletter is a secret. So a story that's only there can't be read, even from a preview's link, until that's sent. All pages are numbered in one sequence, so a gap in the public ones' ids shows that some newsletter, box or deleted page was made.
- The overnight editor isn't a role apart. Any editor may arrange, withdraw and reinstate, with nobody else's consent.
- A hold that ends while a change is being saved doesn't matter, and readers don't take turns with editors. So if that change takes the story off its page, the story can be read until the commit, and is then closed.
- Readers may wait behind editors' requests that are queued on the same server.
- A retried send gets its first reply, even if a headline, caption or credit has been corrected since. To stop the old words, keep the story or picture withdrawn while the mailer retries.
- The handover keeps rule 13. So it misses empty slots that no open pull changed, and corrections that are owed after a reinstatement. Correcting a picture lists no newsletters.
- A newsletter with no cards can be sent.
- A front's or package's title is public from the start, even if its stories are held.
- Accounts aren't listed, and replacing ADMIN_TOKEN ends no other account's token.
- `/healthz` doesn't check the database.
