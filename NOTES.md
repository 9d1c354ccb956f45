# Notes

README.md explains the words that are used here, and its "Known limits" says where these rules stop.

## What must always hold
1. A volume's expected pages are those of its registered layout.
2. A volume closes only when it has no doubt, and every expected page has exactly one chosen image or an archivist's note of loss. Its list then never changes.
3. An unnumbered image is placed automatically only when its neighbors leave one possible position.
4. The service never chooses an illegible image, or one that shows another page's number. Nor does it put an image that names its run on another run's page, or on an insert.
5. No image or file name stands for two pages, and no report is accepted with a file name that differs from another of the volume's only in case, as README.md defines that.
6. A rescan never deletes the earlier image, and nor does anything else.
7. Once a volume is scanned, each page that still needs an image is in exactly one small job. A job's neighbors are the pages just before and after it, and their files are those pages' chosen images.
8. One clerk has a volume at a time, and only that clerk reports or rejects its images. Only archivists register, decide, clear doubts and close.
9. A page with a legible image is never lost or wanted, unless an order or a rejection set aside that very image. An image that was set aside never reaches the final list, unless an archivist has since chosen it.
10. A clerk never rejects an image that an archivist chose. A rejection changes no other page's image or note of loss, unless a correction puts a rejected image there.
11. A clearing ends just the doubts that it names, and changes no page, image or job. Nothing that a clerk does ends a `number`, `repeated` or `unplaced` doubt.
12. A correction keeps the earlier rescans and decisions that are still right, as "Corrections" below sets out. When it moves the images that a job lay between, the job's rescan stays between them or is unplaced.

## Other rules

### Aligning
- A number is believed if just one page has it, between the nearest images that every longest in-order reading of the scan agrees on. Otherwise its image is unplaced, even if it names its run.
- Those readings leave out a retake, which is an image with the same number as the last numbered one. It's no retake if the two name different runs, or if two pages that fit them are as far apart as the two images.
- Unnumbered images in a row are placed when the nearest numbered image on each side is placed, and there are exactly as many pages between those two as images. The ends of the volume, or a job's neighbors, count as placed.
- Of one report's legible images of a page, the last is chosen, and one that shows its number is preferred.
- Until the first scan, the findings list every page as missed.
- The findings list a page as `repeated` if it has more than one legible image. Only a `repeated` doubt holds up closing.

### Claims and jobs
- One claim covers a volume's first scan and its rescans, and lasts until the volume is returned or closed. A clerk may have several volumes.
- A rescan's image of a page outside its job, even of a neighbor, is kept but unplaced.
- A job is withdrawn when an archivist settles one of its pages, and its other pages get new jobs. A report on it then gets 409.

### Decisions and rejections
- Decisions wait for the first scan.
- An archivist may choose any image that no other page has chosen, even an illegible one. That doesn't move the images beside it.
- A page with a chosen image can't be noted as lost until a rescan has been ordered for it.
- An image whose doubts were cleared may be rejected, and so may the rescan of a page whose chosen image or note of loss an archivist has since set aside.
- A rejection gets `archivist_decided` if any image on its page was chosen by an archivist, for whatever page, and hasn't been set aside since. That holds even if a correction has left the page with the service's choice.

### Corrections
A correction that changes the expected pages withdraws the open jobs, aligns each report again, and repeats each decision whose page is still expected.

Rescans
- A rescan is aligned with the stretch of pages that now lies between its job's neighbors. If a neighbor is gone, or is an insert that has moved past a page of the job, the stretch ends where that neighbor would have been. If the neighbor's whole run is gone or has changed places, the rescan is unplaced, unless its image at that end shows a number and the job's numbered pages are still there, in order.
- The rescan is then checked against its job's images. Those are the two neighbors' chosen images when it was reported, or for a neighbor that had none, the first image on it. If either has moved, the whole rescan is unplaced, unless at least one of them is on a page and aligning it between them gives its images the same pages. A job's image has moved if:
  - it's on a page of another name, or
  - it's on an insert that now has another numbered page beyond it, and isn't there only by an archivist's choice, or
  - it's unplaced, and came with a rescan whose own job's images have moved.
- A moved insert's rescan doesn't go with it, since the clerk was sent to the old place. It's left unplaced for an archivist to choose, and the insert gets a new job.

Choices
- If a page gets legible images from several reports, the latest report's is chosen, unless an archivist chose another.
- A choice between one page's images goes with them, if the chosen one is now on a page with another of them. If the page that it named is still expected, it goes along only if the image was already on that page, and then also if the others were rescans that have lost their place. A choice of such a rescan for the page that it was on lapses.

Orders and rejections
- A page that's left wanting because it gets an image that's set aside has the reason `ordered`. One that has a note of loss keeps that.
- An order or a rejection is also repeated on the page that now has its page's name, except over an archivist's choice that it didn't set aside. A rejection doesn't undo a note of loss there either, unless a legible image that it set aside is still on that page.

Notes of loss
- A legible image that isn't set aside settles the page that it's put on, if that's wanted or lost. The note of loss gives way without asking. It stays in the history, and holds again if the correction is taken back.
- A note of loss on an insert's page holds only while the insert's `after` is what it was when the note was made, so it holds again if the insert is moved back. An order sets aside only a note that held when the order was given.

### Doubts
- The page just before or after an image's is the next expected one, so a gap is passed over and an insert isn't. A neighbor bears an image out even if it's illegible, isn't chosen, or was put there by an archivist.
- After a correction, a rescan's first and last pages are those of the stretch that it's aligned with.
- An image may have both a `number` and a `repeated` doubt, and each is cleared by itself. For a `repeated` one, the earlier image counts even if it's set aside, and the one between even if it's illegible, but not if it's unplaced.
- A rescan is reported for every page of its job. So one with any image ends all of their `not_found` doubts, and an empty one raises none for a page that a correction adds later. An empty first scan raises none. Clearing a doubt of another kind doesn't end one.
- An insert's page is `not_found` only while the insert's `after` is what it was when the clerk looked. If the insert is moved and then moved back, the doubt returns, unless something was reported, rejected, decided or cleared for the page meanwhile. Another empty rescan at the other spot doesn't count, so a clerk may be sent to look a second time.
- A clearing may name a doubt twice. If it gives a `remark` other than the open doubt's, it gets 409 `no_such_doubt`, since the archivist hasn't read what the clerk last said. On a closed volume it gets 409 `closed`.

### Requests and accounts
- A malformed body gets 400 before the volume is looked at. A rejection's other errors come in the order of README.md's table.
- A shelf mark is registered once, ignoring only case, outer spaces and full-width forms. Case is as Unicode folds it, so ß is ss, and an accented letter is the same whether it's typed as one character or two.
- Nobody signs up by themselves, and nobody can give a role above their own.

### Old data
Each of these is about data that was saved before the service recorded or checked something that it does today.
- A rescan that was saved without its job's pages outlasts a neighbor that becomes a gap, but not one that was a dropped or moved insert. Its images are then unplaced, and an archivist can choose them. For `not_found` doubts, it counts for whatever now lies between its neighbors.
- If a rescan was saved without saying which of its job's pages were inserted, a page in a run that has since been dropped is taken for an insert's.
- A rescan that was saved without its job's images goes by its pages' names alone.
- An order that was saved without its images sets aside every earlier one, but only for its own page's name.
- A note of loss that was saved without its insert's `after` holds wherever the insert is.
- A choice that was saved without its page's images counts as made among the earlier images that are on that page now. One that a rename had already undone holds again when the name is put back.
- An open volume in which a correction brought back an image that was set aside is aligned again as it's read.
- An open volume that was saved before there were doubts, or some kind of them, has them now. A closed one has none.
- In either of the last two cases, lists may show the volume's old status until it next changes. `POST /claims` passes over one that now needs an archivist.
- A volume that was saved with file names that differ only in case keeps them, and can be finished.
