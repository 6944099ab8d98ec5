# Notes

## Rules that must always hold
1. A story that's withdrawn, or held for later, never appears in public or in a newsletter that goes out. Nor does a withdrawn picture.
2. No page shows the same story twice.
3. A picture slot only gets a story with a usable picture.
4. A gap is only filled from that slot's approved backups, and never stays empty while one of them could fill it.
5. Reinstating a story returns it to the slots that nobody has edited since, and never overwrites an editor's later choice.
6. A withdrawal lists every newsletter that has already carried the story or picture, and the record of what went out never changes.
7. Only editors change what readers see.
8. No public reply, count or refusal depends on a held or withdrawn story's words, or on what's in a pending newsletter.
9. Readers can't open a story that no public slot has shown and no newsletter has carried, apart from those that an earlier version opened.
10. Every card on a public page or box is for a story that readers can open at that moment.
11. No picture is filed whose address is the same as another's, even if that one is withdrawn.
12. Whatever is withdrawn has exactly one pull that hasn't ended, and what a pull recorded at its withdrawal never changes.
13. The handover has exactly the pulls that haven't ended and have an `empty` slot or an uncorrected newsletter at that moment.
14. Adding a stopgap changes no other slot, and never costs a pulled story its way back.
15. Every public page, box and story that shows a picture has its latest caption and credit.
16. Correcting a picture never changes which story a slot shows, or which stories will return to it.
17. Readers get each page's latest title, and changing it never changes which story a slot shows, or which will return to it.
18. Saving a slot unchanged changes no story on its page.
19. Within README.md's limits, an editor can always withdraw, reinstate and read the handover.

## Other rules

### Filling a slot
- A backup is approved if an editor listed it for that slot. There's no second sign-off.
- A slot with no choice is filled from its backups. To keep one empty, give it neither.
- If two gaps want the same backup, the one that's first on the page gets it.
- A backup that's filling a slot stays there when a better one becomes free, even if it only took the slot when a hold ended.
- Choosing a story takes it from any slot of that page where it's only a backup. It's refused if another slot has chosen it and is showing it.
- A save is unchanged if it has the kind, choice and backups that the slot already has, in the same order. Any other save fills the slot afresh.
- A stopgap stays among the slot's backups once the pulled story is back, until the slot is edited.

### When a story returns to a slot
- A reinstated story returns to a slot that has chosen it, or that it was pulled from as a backup. It also fills any empty slot that lists it as a backup. README.md says where a story goes when its picture is reinstated.
- Any accepted save counts as editing the slot, even an unchanged one, so a backup that was pulled from there loses its way back. A stopgap doesn't count, and nor does an edit of another slot, even one that takes this slot's choice.
- A story doesn't return to an unedited slot in two cases:
  - An editor chose it for another slot of the page, while it was held or its picture was withdrawn. The later choice wins, and the first slot is left with its backups, even if the editor then undoes that.
  - It was pulled as a backup, and the slot's choice or an earlier backup has since come back. It's then just a backup again, even if that story is pulled once more.

### Withdrawals and holds
- A hold and a withdrawal are separate, so ending one doesn't end the other.
- A slot may name a held story, which takes its place at its release. Holding a story that's already out takes it off its pages until then.
- Withdrawing twice keeps the first reason. Reinstating clears it from the story or picture, and its pull keeps it.
- A withdrawal doesn't touch the mentions of a story in other stories' bodies, or remove an image from wherever it's hosted.

### Pulls and the handover
- A pull only follows the slots that its withdrawal changed. If its story was a spare backup, or was held, a slot that's empty for want of it isn't in that pull, so the handover misses it. It also misses a correction that's still owed after the reinstatement.
- A pull's label is the headline or caption as it was at the withdrawal. It keeps each page's title from then too, and so does `not_restored`.
- A correction for a page that doesn't exist, or isn't a sent newsletter, gets `not_listed`.

### Pictures
- A picture is usable if it's attached to the story and isn't withdrawn. Licences that run out aren't tracked, so an editor withdraws such a picture.
- Withdrawing a picture doesn't withdraw its stories. They leave the picture slots, and stay everywhere else without the picture.
- Any picture can be corrected, even one that's withdrawn or has gone out in a newsletter. That never changes its id or who filed it. It neither starts nor ends a pull, and the newsletters that had the old words aren't listed or put in the handover.
- When addresses are compared, the host doesn't include a user name or a port, and a backslash ends it, as in a browser.

### Newsletters
- A newsletter is never public, before or after it's sent.
- It goes out once, with its empty slots left out, even if that leaves no cards. It then has no slots.
- A picture's withdrawal lists the newsletters that showed it in a picture slot. A story's lists those that carried it in any slot.
- This service doesn't deliver newsletters, and the mailer doesn't confirm delivery. So if it loses a send's reply and its retry is refused, the newsletter is on record as sent though nobody got it, and an editor has to make another.

### What readers can see
- A story opens the first time that readers could see its card: on a front, on a package, in the box of a story that they can read at that moment, or in a newsletter as it's sent. Nobody has to fetch the page, and it doesn't matter what brought the card there. That includes a hold that ends by the clock, and a chain of boxes of any length. A story that's only in a pending newsletter can't be read, even from a preview's link.
- Until it opens, a story gets the same 404 as one that doesn't exist. It then stays open, even on no page, except while it's withdrawn or held.
- Readers don't take turns with editors. So if a hold ends while a change that takes the story off its page is being saved, the story can be read until the commit, and is then closed.
- A story has at most one related box, which is only public with that story.
- A front's or package's title is public from the start, even if its stories are held.
- All pages are numbered in one sequence, so a gap in the public ones' ids shows that some newsletter, box or deleted page was made.
- Every reply says `cache-control: no-store`, since a cached page would outlast a withdrawal.

### Accounts
- Everyone in the newsroom can read everything, including held and withdrawn stories.
- The overnight editor isn't a role apart, and no editor needs anyone else's consent.
- Accounts aren't listed, and replacing ADMIN_TOKEN ends no other account's token.
