# Notes

## Open questions
- Should a note of loss, or a choice that wasn't between a page's pictures, lapse when a correction hands its page's name to another sheet? It still goes by the name. So if an archivist confirms feb 3's only picture, and then relabels jan and feb as feb and mar, that picture goes to the new feb 3, in place of the right one, with no doubt.

## What must always hold
1. A volume closes only when every expected page has exactly one chosen image or an archivist's note of loss.
2. An unnumbered image is placed automatically only when its neighbors leave one possible position.
3. A rescan never deletes the earlier image, and nor does anything else.
4. The service never chooses an illegible image, or one that shows another page's number, and no image or file name stands for two pages.
5. Once a volume is scanned, each page that still needs an image is in exactly one small rescan job.
6. One clerk has a volume at a time, and only that clerk reports its images. Only archivists register, decide and close.
7. A closed volume's list never changes.
8. A volume's expected pages are those of its registered layout.
9. A job's neighbors are the pages just before and after it, and their files are those pages' chosen images.
10. A correction keeps the earlier rescans and decisions that are still right, within the limits below.
11. A page with a legible image is never lost or wanting, unless an order or a rejection set aside that very image.
12. The service never puts an image that names its run on any other run's page, or on an insert.
13. No report is accepted whose file could overwrite another of the volume's by a difference of case.
14. No volume closes while it has a doubt.
15. Only an archivist clears doubts. A clearing ends just those that it names, and changes no page, image or job.
16. Nothing that a clerk does ends a `number`, `repeated` or `unplaced` doubt.
17. Only the clerk who has a volume rejects its pictures, and never one that an archivist chose.
18. A rejection deletes no image, and changes no other page's image or note of loss, unless a correction puts a rejected picture there.
19. When a correction moves the pictures that a job lay between, its rescan stays between them or is unplaced.
20. A picture that was set aside never reaches the final list, unless an archivist has since chosen it.

## Other rules
Aligning
- A number is believed if just one page has it, between the nearest images that every longest in-order reading of the scan agrees on. Otherwise its image is unplaced, even if it names its run.
- Those readings leave out a retake, which is an image with the same number as the last numbered one. It's no retake if the two name different runs, or if two pages that fit them are as far apart as the two images.
- Several unnumbered images in a row are placed when there are exactly as many pages between their neighbors as images. So a clerk who repeats one unnumbered page and misses the next isn't noticed.
- An unnumbered image isn't placed if the nearest numbered image on either side is unplaced. The ends of the volume, or a rescan job's neighbors, count as placed.
- Of one report's legible images of a page, the last is chosen, and one that shows its number is preferred. If a correction gives a page legible images from several reports, the latest report's is chosen, unless an archivist chose another.
- Until the first scan, the findings list every page as missed.
- The findings list a page as `repeated` if it has more than one legible image. Only a `repeated` doubt holds up closing.
- A gap's pages aren't expected, so they need no note of loss and aren't in the final list.

Claims and rescans
- One claim covers a volume's first scan and its rescans. It lasts until the volume is returned or closed, even if its clerk is dismissed. A clerk may have several volumes, and an archivist may act as a clerk.
- A volume that's `complete` or `needs_archivist` can't be claimed, but a clerk who has it keeps it and may still answer its jobs.
- The first scan is one report, and can't be undone. If it's reported for the wrong volume, an archivist has to order a rescan of each page.
- A volume that was saved with file names that differ only in case keeps them, and can be finished.
- A rescan's image of a page outside its job, even of a neighbor, is kept but unplaced.
- Whatever a rescan doesn't supply gets a new job. A clerk who can't find a page reports no images, with a remark.
- A job is withdrawn when an archivist settles one of its pages, and its other pages get new jobs. A report on it then gets 409.

Rejections
- A body that's malformed gets 400 before the volume is looked at, as on every route. The other errors come in the order of README.md's table.
- An archivist who has the volume rejects as any clerk does.
- A picture whose doubts were cleared may be rejected, and so may the rescan of a page whose chosen image or note of loss an archivist has since set aside.
- If a correction leaves a page with the service's choice and also an image that an archivist chose, for whatever page, and that hasn't been set aside since, rejecting it gets `archivist_decided`.
- A correction repeats an order or a rejection on its page's name too, except over an archivist's choice that it didn't set aside. Nor does a rejection undo a note of loss that the correction brings back, unless a legible picture that was rejected is still on its page.

Archivists
- Decisions wait for the first scan. An archivist may choose any image that no other page has chosen, even an illegible one. That doesn't move its neighbors, though an unnumbered one that was placed by where it was gets a `number` doubt.
- A page with a chosen image can't be noted as lost until a rescan has been ordered for it.
- A correction that changes the expected pages withdraws the open jobs, aligns each report again, and repeats each decision whose page is still expected. Pages are known by name, so renaming a run sets aside its rescans, its notes of loss and most choices until the name is put back.
- A choice between one page's pictures goes with them, if a correction puts the chosen one on a page with another of them. If the page that it named is still expected, it goes along only if the picture was already on that page, and then also if the others were rescans that have lost their place. A choice of such a rescan for the page that it was on lapses.
- An image that an order or a rejection set aside stays so on whatever page a correction puts it, until an archivist chooses it for any page. A page that's left wanting by this has the reason `ordered`, and one with a note of loss keeps that. An order that was saved before the service recorded its images sets aside every earlier one, but only for its own page.
- Any other legible image that a correction puts on a page settles it if it's still wanted or lost. A note of loss gives way, without asking, to such an image. The note stays in the history, and holds again if the correction is taken back.
- A note of loss on an insert's page holds only while the insert's `after` is what it was when the note was made. It holds again if the insert is moved back. An order for a rescan sets aside only a note that held when it was given. A note that was saved before the service recorded its spot holds anywhere.
- A moved insert's rescan doesn't go with it, since the clerk was sent to the old place. It's left unplaced for an archivist to choose, and the insert gets a new job.
- A rescan is aligned again with whatever now lies between its job's neighbors. If a neighbor is gone, or is an insert that has moved past a page of the job, the stretch ends where that neighbor would have been. If the neighbor's whole run is gone or has changed places, the rescan is set aside unless its image at that end shows a number and the job's numbered pages are still there, in order.
- A job's pictures are its neighbors' chosen images when its rescan is reported, or for a neighbor that has none, the first image that's on it. If a correction puts either on another page, the rescan is kept only if aligning it between them gives its images the same pages. Otherwise all of it is unplaced.
- A job's picture also counts as moved if it's unplaced by that rule, or is on an insert that now has another numbered page beyond it, unless it's there only by an archivist's choice. A rescan with a moved picture, and none that's on a page, is unplaced.
- If an earlier release's correction brought back a picture that was set aside, and the volume is still open, it's aligned again as it's read. Lists may show its old status until it next changes.
- A choice that an earlier release saved counts as made among the earlier pictures that are on its page now. One that a rename had already undone holds again when the name is put back.
- A rescan that was saved before the service recorded its job's pages outlasts a neighbor that becomes a gap, but not one that was a dropped or moved insert. Its images are then unplaced, and an archivist can choose them.
- The history records who corrected a volume and when, but not the earlier layout, so taking a correction back needs a copy of it. Of two archivists who correct at once, the later wins.
- A shelf mark is registered once, ignoring only case, outer spaces and full-width forms. Case is as Unicode folds it, so ß is ss, and an accented letter is the same whether it's typed as one character or two.
- Nobody signs up by themselves, and nobody can give a role above their own. A forgotten password takes a new account.

Doubts
- The page just before or after an image's is the next expected one, so a gap is passed over and an insert isn't. A neighbor bears an image out even if it's illegible, isn't chosen, or was put there by an archivist.
- After a correction, a rescan's first and last pages are those of the stretch that it's aligned with.
- A rescan is reported for every page of its job. So one with any image ends all of their `not_found` doubts, and an empty one raises none for a page that a correction adds later. An empty first scan raises none.
- An insert's page is `not_found` only while the insert's `after` is what it was when the clerk looked. For a rescan that was saved before there were doubts, a job's page in a run that has since been dropped is taken for an insert's.
- If that insert is moved and later moved back, its doubt returns, unless something was reported, rejected, decided or cleared for the page meanwhile. Another empty rescan at the other spot doesn't count. So a clerk may be sent to look a second time.
- A rescan that was saved before the service recorded its job's pages counts for whatever now lies between its neighbors.
- A picture may have both a `number` and a `repeated` doubt, and each is cleared by itself. For a `repeated` one, the earlier picture counts even if it's set aside, and the one between even if it's illegible, but not if it's unplaced.
- Clearing a `number` or a `repeated` doubt doesn't count as the last thing cleared for a page that's `not_found`.
- A clearing that gives a `remark` other than the open doubt's gets 409 `no_such_doubt`, since the archivist hasn't read what the clerk last said.
- A clearing may name a doubt twice. On a closed volume it gets 409 `closed`.
- A volume that was saved before there were doubts may keep its old status in lists until it next changes. `POST /claims` passes over one that now needs an archivist.

Limits
- A volume has up to 5,000 pages, 50 runs, 500 gaps, 500 inserts and 20,000 images, and a report up to 10,000 images. Page numbers go from 0 to 1,000,000.
- A shelf mark has up to 60 characters, a part's name 40, and a title or a note 200. A file name has up to 255 bytes.
- After 10,000 entries in its history, a volume's wanted pages can still be settled, its doubts cleared and the volume closed, but nothing else can be added.
- A correction is refused with 422 if aligning again takes about a second, as when thousands of rescans each come to lie across thousands of new pages.
