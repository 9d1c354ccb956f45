# Reviews

## 2027-01-07, after rejections were added (1111428)

One small bug, and some gaps for the owner to decide. All were seen on the built server.

### What was tried
- README.md's examples, odd text in names and notes, malformed bodies, and paging through lists.
- A guest, another clerk, a dismissed clerk, retries with an idempotency key, eight rejections of one page at once, a rejection as the volume closes, and 40 claims at once.
- A kill and a restart, a second server on the same data, and a journal cut short. The last two are refused at startup.
- About 12,000 small random volumes, with reports, rejections, decisions, clearings and corrections. No picture came back on the page that it was set aside for, no legible picture was hidden, and every correction could be taken back.
- A 5,000-page volume up to its 10,000th entry. The requests that were sampled took 0.11 s at most.

### Bug

**A shelf mark with a circled or raised number is taken for another mark.** It's minor, since nothing is lost and the archivist can spell the mark another way.
- Input: register `1964-11`, and then a volume with the shelf mark `1964-1①`.
- Right answer: 201. NOTES.md ignores only case, outer spaces and full-width forms, and part ① of volume 1 isn't volume 11.
- The program gave 409 `shelf_mark_taken`. It did the same for `12` after `1²`, and for `一` after `㊀`.

### For the owner to decide
README.md or NOTES.md allows each of these, but each could hurt a user. The worst is first.

1. **A correction can put a rejected picture in the final list, with no warning.** A picture is set aside only for the page name that it had, though the ticket says that it stays aside "through corrections". Should it stay aside wherever it lands, or raise a doubt?
   - The run is main 1–4, the scan is 1, 2, 3, 4, and the clerk rejects page 3. An archivist renames the run to `正文`. The job is gone, the volume is `complete` with no doubt, and it closes with the rejected 3.tif.
   - It takes no renaming. Inserts `a` and `b` follow page 2, the scan is 1, 2, none, none, 3, 4, and the clerk rejects `a`. A correction swaps the two inserts, and the volume closes with the rejected picture for `b`. Splitting a run in two, or renaming an insert, also brings one back.
   - An archivist's choice is dropped as quietly. The scan is 1, 2, 2, 3, 4, and they choose 2.tif for page 2. After the run is renamed, that page has 3.tif and the volume is `complete`.
2. **Two known slips by a clerk put pictures on the wrong pages, with no doubt.** README.md warns of both.
   - Pages 12, 14 and 15 are typed as 12, 13, 15. After "missed" page 14 is rescanned, the volume is `complete` with no picture of page 13.
   - Two runs are both 1–4, and the scan is 1, 2, 3, 2, 3, 4 with no `run`. The last three pictures go on the second run.
3. **An unnumbered image keeps its page when the number that placed it turns out to be wrong.** The run is 1–5, and the scan is 1, none, 3, 5. An archivist sees that the "3" is page 4, orders a rescan of page 3 and chooses 3.tif for page 4. Now 2.tif could be page 2 or 3, but it stays on page 2, and the volume closes with no doubt. SPEC.md allows that only for one possible position. Should it be doubted?
4. **A rescan's file name can still overwrite an earlier picture.** After 3.tif is rejected, a rescan named `./3.tif` is accepted.
5. **A clerk can't reject a spoiled picture between two missed pages.** The run is 1–5 and the scan is 1, 3, 5. Rejecting page 3 gets 409 `doubts_open`, which the ticket doesn't list. This is the open question in NOTES.md.
6. **The largest volume can't recover from a first scan of the wrong book.** NOTES.md says to order a rescan of each page, and each order gets its own job. With 5,000 pages, the last job's report gets 409 `volume_full`, and so does a correction. That page can then only be noted as lost, or given a picture that's already there.
