# Reviews

## 2027-01-07, second review, of the same code (2a44a8f)

One bug that gives a wrong final list, a very small one, and more gaps for the owner to decide. All were seen on the built server. The findings of the review below still stand, and aren't repeated here.

### What was tried
- About 24,000 small books with known contents, scanned by an honest clerk who misses and retakes pages, often under a wrong layout that was then corrected. With `run` given, no picture was on a wrong page. Without it, nine volumes had one. Three of those were `complete`, each after a miss and a retake where two runs meet (item 5).
- Corrections that hand a page's name to another sheet, after a rescan. That found the first bug.
- 400 volumes saved by each of three earlier releases (559caf0, c8c60a1 and fee60bd). All opened unchanged, and the open ones could be corrected and closed. A correction aligns the oldest release's volumes by today's rules, which changed 41 of them. The last of them refuses to start on today's data.
- Accounts: Chinese names, each role against the others, changing a password, logging out, a new head, 406 people in the list, and one idempotency key used by two people.
- A queue of 5,000 volumes, which was claimed in order, and a data folder reached through a link.
- 5,000-page volumes with 500 gaps and 500 inserts, with 5,000 choices, with 2,500 rescans, and with every page not found five times over. No request took 0.4 s. A history padded with 80 huge clearings refused the next with 413, and the volume still closed.

### Bugs

Images are legible unless it says otherwise, and a first scan's are named 1.tif, 2.tif and so on.

**1. A correction can put a truthful rescan on the wrong page, in place of the right picture, with no doubt.** The final list then has one sheet twice, and lacks another.
- Input: the run is main 1–2, and inserts `a` and `b`, of two pages each, follow page 1. The scan is 1, none, none, none, none, 2, and 3.tif is illegible. Its job lies between 2.tif and 4.tif, and is answered by r1.tif, with no number. An archivist sees that `b` is bound first, and corrects the inserts' order.
- Right answer: r1.tif shows the sheet between 2.tif and 4.tif, which is now `b` 2. It should be there, or unplaced, and `a` 2 should have 5.tif. NOTES.md says that a moved insert's rescan doesn't go with it. README.md says that a correction never puts a truthful rescan that was made in order on the wrong page.
- The program put r1.tif on `a` 2, and issued a job for `b` 2. Once s1.tif answered that, the volume closed with 1.tif, 2.tif, s1.tif, 4.tif, **r1.tif** and 6.tif. The only picture of `a` 2, 5.tif, was neither in the list nor unplaced.
- Correcting the inserts' sizes does it too. Take the same scan, with 4.tif as the illegible one and r1.tif as its rescan, and correct `a` to one page and `b` to three. Then r1.tif displaces 3.tif on `b` 1, though it shows `b` 2.
- So does relabeling runs that share their numbers. The runs are jan and feb, both 1–4, the scan is 1, 2, 3, 4, 1, 2, 4, and r1.tif answers the job between 6.tif and 7.tif. A correction renames them feb and mar, or swaps them. Then r1.tif displaces 3.tif in the first run, and the volume closes that way after one more rescan. README.md advises giving `run` here, but an insert's image can't give one.

**2. `KAPI` is accepted beside `kapı` as a file name, and `i` beside `İ`.** It's very minor, and may only need other words in README.md.
- Input: one scan with both names.
- Right answer: 409 `file_reused`. README.md refuses names that differ only in case "in any alphabet", and these are the Turkish pairs.
- The program gave 200.

### For the owner to decide
README.md or NOTES.md allows each of these, but each could hurt a user. The worst is first.

1. **A run that nobody registered can push a whole run out of the final list, with no doubt.** The layout is main 1–4, but the book has two months that are each numbered 1–4. The scan is 1, 2, 3, 4, 1, 2, 3, 4. The volume is `complete`, and closes with 5.tif to 8.tif and nothing unplaced. It's `complete` with 30 pages too. Only `repeated` in the findings shows it. Should a long stretch of repeats be doubted?
2. **Retaking one page of an insert and missing the next isn't noticed, even when the first try is illegible.** A two-page insert follows page 1, and the scan is 1, none (illegible), none (its retake), 2. The retake goes on the insert's second page. After the first is rescanned, the volume is `complete` with no picture of the second.
3. **A mistaken choice can't be fully taken back.** The run is 1–4 and the scan is 1, 2, none, 3, 4, so 3.tif is unplaced and doubted. An archivist chooses it for page 3 by a slip, and then chooses 4.tif again. The doubt is gone, and the volume closes with 3.tif neither in the list nor unplaced. If a correction registers that sheet as an insert before closing, it's called `missed`.
4. **A picture that was cleared as another book's can still reach the final list.** The run is 1–2, and the wrong book is scanned as 1, 2, 3. Both pages are ordered and rescanned, as NOTES.md says, and 3.tif is cleared with the note "wrong book". After a correction to 1–3, the volume closes with 3.tif for page 3, and no doubt.
5. **A retake at the end of a run can pass for the next run's first page.** The runs are jan 1–3 and feb 3–5, and the clerk retakes jan 3 and misses feb 3, with no `run`. The volume is `complete`. README.md warns of this.
6. **A correction from a stale copy silently undoes another's.** The run is 1–2, scanned in full. One archivist corrects it to 1–4, and another then sends the old layout, as they would to mend the title. The volume is `complete` again, and the history doesn't show that pages 3 and 4 were ever expected.
7. **A head archivist's account can never be disabled.** Another head gets 403 `outranked`. So if a head leaves, or their password is stolen, that account keeps every right.

## 2027-01-07, after rejections were added (1111428)

One small bug, and some gaps for the owner to decide. All were seen on the built server.

### What was tried
- README.md's examples, odd text in names and notes, malformed bodies, and paging through lists.
- A guest, another clerk, a dismissed clerk, retries with an idempotency key, eight rejections of one page at once, a rejection as the volume closes, and 40 claims at once.
- A kill and a restart, a second server on the same data, and a journal cut short. The last two are refused at startup.
- About 12,000 small random volumes, with reports, rejections, decisions, clearings and corrections. No picture came back on the page that it was set aside for, no legible picture was hidden, and every correction could be taken back.
- A 5,000-page volume up to its 10,000th entry. The requests that were sampled took 0.11 s at most.

### Bug

**A shelf mark with a circled or raised number is taken for another mark.** It's minor, since nothing is lost and the archivist can spell the mark another way.
- Input: register `1964-11`, and then a volume with the shelf mark `1964-1①`.
- Right answer: 201. NOTES.md ignores only case, outer spaces and full-width forms, and part ① of volume 1 isn't volume 11.
- The program gave 409 `shelf_mark_taken`. It did the same for `12` after `1²`, and for `一` after `㊀`.

### For the owner to decide
README.md or NOTES.md allows each of these, but each could hurt a user. The worst is first.

1. **A correction can put a rejected picture in the final list, with no warning.** A picture is set aside only for the page name that it had, though the ticket says that it stays aside "through corrections". Should it stay aside wherever it lands, or raise a doubt?
   - The run is main 1–4, the scan is 1, 2, 3, 4, and the clerk rejects page 3. An archivist renames the run to `正文`. The job is gone, the volume is `complete` with no doubt, and it closes with the rejected 3.tif.
   - It takes no renaming. Inserts `a` and `b` follow page 2, the scan is 1, 2, none, none, 3, 4, and the clerk rejects `a`. A correction swaps the two inserts, and the volume closes with the rejected picture for `b`. Splitting a run in two, or renaming an insert, also brings one back.
   - An archivist's choice is dropped as quietly. The scan is 1, 2, 2, 3, 4, and they choose 2.tif for page 2. After the run is renamed, that page has 3.tif and the volume is `complete`.
2. **Two known slips by a clerk put pictures on the wrong pages, with no doubt.** README.md warns of both.
   - Pages 12, 14 and 15 are typed as 12, 13, 15. After "missed" page 14 is rescanned, the volume is `complete` with no picture of page 13.
   - Two runs are both 1–4, and the scan is 1, 2, 3, 2, 3, 4 with no `run`. The last three pictures go on the second run.
3. **An unnumbered image keeps its page when the number that placed it turns out to be wrong.** The run is 1–5, and the scan is 1, none, 3, 5. An archivist sees that the "3" is page 4, orders a rescan of page 3 and chooses 3.tif for page 4. Now 2.tif could be page 2 or 3, but it stays on page 2, and the volume closes with no doubt. SPEC.md allows that only for one possible position. Should it be doubted?
4. **A rescan's file name can still overwrite an earlier picture.** After 3.tif is rejected, a rescan named `./3.tif` is accepted.
5. **A clerk can't reject a spoiled picture between two missed pages.** The run is 1–5 and the scan is 1, 3, 5. Rejecting page 3 gets 409 `doubts_open`, which the ticket doesn't list. This is the open question in NOTES.md.
6. **The largest volume can't recover from a first scan of the wrong book.** NOTES.md says to order a rescan of each page, and each order gets its own job. With 5,000 pages, the last job's report gets 409 `volume_full`, and so does a correction. That page can then only be noted as lost, or given a picture that's already there.
