# Scanning the Old Ledgers

This is an HTTP service for a records office that's scanning decades of bound ledgers. It follows each book until every page has one chosen image, or an archivist's note that it's lost.

An archivist registers what pages a book should have, and a clerk scans it and reports the page number on each image. The service works out which pages were missed, repeated or illegible, and sends the clerk back for those. When every page is accounted for, it gives the final ordered list of images. It keeps only their file names, so the files stay wherever the scanner put them.

## The words that it uses

- A **volume** is one bound book. An archivist registers it with a **layout**, which says what pages to expect by listing its runs, gaps and inserts.
- A **run** is a series of pages that are numbered one after another, such as 1 to 200. A volume may have several runs, as when each month begins again at 1.
- A **gap** is a range of a run's numbers that's known to have no pages. It needs no image or note of loss, and isn't in the final list.
- An **insert** is one or more unnumbered pages, such as a receipt that's pasted in after a numbered page.
- An **image** is one file from the scanner. A clerk **reports** its name, the page number that they see on it, and whether it's legible. The service **places** it on a page if it can tell which, and **chooses** one image for each page.
- A page is **wanted** until it has a chosen image, or an archivist notes it as lost.
- A **job** asks the clerk to rescan up to ten wanted pages in a row, and says which pages they lie between. Whatever the rescan doesn't supply gets a new job. A clerk who can't find the pages reports no images, with a remark.
- A **doubt** is something that an archivist has to look at before the volume closes, such as an image that's on no page.
- A **correction** replaces a volume's layout, as when a clerk finds an insert that nobody knew of. The service then aligns the earlier reports again, so that they needn't be repeated.

An archivist may do all that a clerk does, and a head all that an archivist does.

## Running it

Build the server and start it.

    stet build
    HEAD_NAME=head HEAD_PASSWORD='a long password' tmp/main

Those two settings make the first account, the head archivist's. The server listens on `HOST` and `PORT` (127.0.0.1:8080), and keeps its data in the folder `DATA` (data/).

Leave it running, and paste the examples below into another shell, in order. They need curl and Python.

This one takes a volume from registration to its final list. Page 3 is a known gap, a receipt is pasted in after page 4, and the clerk retakes a blurred page 2 and misses page 6.

    field() { python3 -c "import json, sys; print(json.load(sys.stdin)['$1'])"; }
    token=$(curl -s 127.0.0.1:8080/login --json '{"name": "head", "password": "a long password"}' | field token)
    post() { curl -s -H "Authorization: Bearer $token" "127.0.0.1:8080$1" --json "$2"; echo; }

    id=$(post /volumes '{"shelf_mark": "1964-3", "title": "生产台账", "layout": {
      "runs": [{"name": "main", "first": 1, "last": 7}],
      "gaps": [{"run": "main", "first": 3, "last": 3, "note": "skipped in numbering"}],
      "inserts": [{"name": "receipt", "after": {"part": "main", "number": 4}, "pages": 1}]}}' | field id)
    post /claims '{}'
    post /volumes/$id/scan '{"images": [
      {"file": "01.tif", "number": 1, "legible": true},
      {"file": "02.tif", "number": 2, "legible": false},
      {"file": "03.tif", "number": 2, "legible": true},
      {"file": "04.tif", "number": 4, "legible": true},
      {"file": "05.tif", "legible": true},
      {"file": "06.tif", "number": 5, "legible": true},
      {"file": "07.tif", "number": 7, "legible": true}]}'
    post /volumes/$id/rescans/1 '{"images": [{"file": "r1.tif", "number": 6, "legible": true}]}'
    post /volumes/$id/close '{}'

The reply to the scan has job 1, which asks for page 6 between pages 5 and 7. The last reply is the final list, whose pages have the files 01.tif, 03.tif, 04.tif, 05.tif, 06.tif, r1.tif and 07.tif.

### A spoiled image

The clerk who has a volume may reject a page's image, as when they see a thumb on it. An archivist does the same by ordering a rescan. Either way, the images that are on the page are set aside, and the page gets a job with the reason `ordered`. Those images are kept, and stay aside on whatever page a correction puts them, until an archivist chooses one.

    id=$(post /volumes '{"shelf_mark": "1964-5", "title": "生产台账",
      "layout": {"runs": [{"name": "main", "first": 1, "last": 1}]}}' | field id)
    post /claims '{}'
    post /volumes/$id/scan '{"images": [{"file": "1.tif", "number": 1, "legible": true}]}'
    post /volumes/$id/rejections '{"page": {"part": "main", "number": 1}, "note": "thumb on the total"}'
    post /volumes/$id/rescans/1 '{"images": [{"file": "r1.tif", "number": 1, "legible": true}]}'

| A rejection gets | If |
|-|-|
| 409 `closed` | The volume is closed |
| 403 `not_yours` | The caller doesn't have the volume, even if they're an archivist |
| 409 `not_scanned` | The volume hasn't had its first scan |
| 400 `unknown_page` | The volume has no such page |
| 409 `volume_full` | The volume's history is full, and the page isn't wanted |
| 409 `already_wanted` | The page already has a job |
| 409 `archivist_decided` | The page is noted as lost, or an archivist chose its image, even under another name |
| 409 `doubts_open` | Its image has an open `number` or `repeated` doubt, which only an archivist may end |

### The archivist's round

A volume waits for an archivist when it has doubts and nothing else is left to scan. In this one, the clerk types 1, 2, 2, 4 for pages 1 to 4, rescans "missed" page 3, and has also scanned the cover.

    id=$(post /volumes '{"shelf_mark": "1964-4", "title": "生产台账",
      "layout": {"runs": [{"name": "main", "first": 1, "last": 4}]}}' | field id)
    post /claims '{}'
    post /volumes/$id/scan '{"images": [
      {"file": "0.tif", "legible": true},
      {"file": "1.tif", "number": 1, "legible": true},
      {"file": "2.tif", "number": 2, "legible": true},
      {"file": "3.tif", "number": 2, "legible": true},
      {"file": "4.tif", "number": 4, "legible": true}]}'
    post /volumes/$id/rescans/1 '{"images": [{"file": "r1.tif", "number": 3, "legible": true}]}'

The archivist takes it from their queue, and looks at the images that its `doubts` name. They choose the right one for page 2, clear the cover, and close the volume.

    get() { curl -s -H "Authorization: Bearer $token" "127.0.0.1:8080$1"; echo; }
    get '/volumes?status=needs_archivist'
    get /volumes/$id/findings
    post /volumes/$id/choices '{"page": {"part": "main", "number": 2}, "file": "2.tif"}'
    post /volumes/$id/clearings '{"doubts": [{"kind": "unplaced", "file": "0.tif"}], "note": "a cover"}'
    post /volumes/$id/close '{}'

There are four kinds of doubt. They're listed in the order of this table, and then by page, or for `unplaced` as reported. They follow the volume as it stands, so a choice, an order or a correction may end some and raise others.

| `kind` | It has | It means | Clearing it means |
|-|-|-|-|
| `number` | `page`, `file` | The service chose this image. It's numbered, and neither neighbor in its report bears it out. Or it's unnumbered, and a neighbor in its report isn't on the page beside its own | This file is right for this page, through any correction |
| `repeated` | `page`, `file` | The service chose this image, its report has an earlier legible one on the same page, and one between those two is on another page. The clerk turned back, or the book has a run that isn't registered | This file is right for this page, through any correction |
| `unplaced` | `file` | The image is on no page, legible or not | It needs no page, through any correction. It's still listed as unplaced, and counts as usual if a correction places it |
| `not_found` | `page`, and any `remark` | The page is wanted, and the last thing reported, rejected, decided or cleared for it was a rescan with no images. For an insert, that holds only where the clerk looked | Look again. The page still has its job, and another empty rescan raises the doubt anew |

The previous image in a report bears a number out if it's now on the page just before, and the next if it's on the page just after. So does being first in the report and on the first page, or last and on the last, where a rescan's pages are those between its job's neighbors.

A volume with a doubt, and no wanted page except those not found, is `needs_archivist`. With any other wanted page it's `needs_rescans`, and with no wanted page and no doubt it's `complete`. A volume that's `needs_archivist` or `complete` can't be claimed, but a clerk who has it keeps it and may still answer its jobs. A closed volume has no doubts.

## The API

A page is named as `{"part": "main", "number": 6}`, where the part is a run or an insert. An insert's pages are counted from 1. Runs are listed in the order that they're bound, and may use the same numbers again. An insert with no `after` comes at the front.

An image is reported as `{file, number?, run?, legible}`. With a `run`, it's aligned as if no other run had its number, and it's kept but unplaced if that run has no such page, or a correction has left no run of that name. A `run` speaks for its own image alone, and an archivist may still choose the image for any page. A report gets 400 if a `run` has no `number`, or isn't one of the volume's.

Within a volume, a report gets 409 `file_reused` if a file's name is another's, or differs from it only in upper and lower case. Case is compared letter for letter, by Unicode's simple case folding, which doesn't pair the Turkish ı with I, or i with İ. Names are kept, shown and chosen as typed. Nothing else makes two names the same: `a.tif`, `./a.tif` and the full-width `ａ.tif` are three files, ß isn't ss, and two volumes may use the same name.

| Route | Who | What it does |
|-|-|-|
| `POST /volumes` | archivist | Registers `{shelf_mark, title, layout}` |
| `PUT /volumes/:id` | archivist | Corrects those, and aligns any scans again |
| `GET /volumes` | any | Lists volumes, by either `?status=` or `?holder=` if you like. `?limit=` says how many at a time, from 1 to 200, and is 50 if it's left out |
| `GET /volumes/:id` | any | Shows one. Its status is `needs_scan`, `needs_rescans`, `needs_archivist`, `complete` or `closed` |
| `POST /claims` | any | Claims the volume that has waited longest |
| `POST /volumes/:id/claim` | any | Claims this one |
| `DELETE /volumes/:id/claim` | its clerk, or an archivist | Returns it |
| `POST /volumes/:id/scan` | its clerk | Reports the first scan, as `{images, remark?}`, in the order of scanning |
| `GET /volumes/:id/findings` | any | Shows the `missed`, `illegible` and `repeated` pages, the `unplaced` files, the open `rescans` and the `doubts`. A job has its `pages`, and the neighbors that they come `after` and `before` |
| `POST /volumes/:id/rescans/:job` | its clerk | Reports a scan of just that job's pages, in the same form |
| `POST /volumes/:id/rejections` | its clerk | Sets aside the images that are now on a page, and asks for a rescan, as `{page, note}` |
| `POST /volumes/:id/choices` | archivist | Chooses an image for a page, as `{page, file}` |
| `POST /volumes/:id/losses` | archivist | Notes a page as lost, as `{page, note}` |
| `POST /volumes/:id/rescans` | archivist | Sets aside the images that are now on a page, and any note of loss, and orders a rescan, as `{page, note}` |
| `POST /volumes/:id/clearings` | archivist | Clears 1 to 1,000 doubts, as `{doubts, note}`. Each is named as it's listed, with or without its `remark`. If any isn't open, it gets 409 `no_such_doubt` and clears none |
| `GET /volumes/:id/pages` | any | Shows the ordered list so far |
| `POST /volumes/:id/close` | archivist | Closes the volume, and returns the final list. It gets 409 `pages_wanted` if a page is wanted, or else 409 `doubts_open` if there's a doubt |
| `GET /volumes/:id/final` | any | Shows a closed volume's final list |
| `GET /volumes/:id/images` | any | Lists every image ever reported, with its `run` if it gave one, and how it was placed |
| `GET /volumes/:id/history` | any | Lists the reports, rejections, decisions and clearings, with who made them and when |
| `POST /login`, `POST /logout` | | Logging in takes `{name, password}`, and returns a bearer `token` |
| `POST /password` | any | Takes `{old_password, new_password}`, and returns a new token |
| `POST /people` | archivist | Adds `{name, password, role}`, where the role is `clerk`, `archivist` or `head` |
| `GET /people` | any | Lists people, with those roles as 0, 1 and 2 |
| `DELETE /people/:id` | archivist | Disables the account of someone in a lower role |

"Any" is anyone who has logged in. A decision is a choice, a note of loss or an order for a rescan. Reports, rejections, decisions and clearings return the findings. A list of volumes or people that has more to show has a `next`, which you pass back as `?from=`. An error is `{error, message}`. Send an `idempotency-key` header to make a write safe to retry. If the first reply was very large, the retry gets 409 `already_done` in its place.

## Known limits

### What could give a wrong list

The service never looks at an image, so it believes what it's told. None of these raises a doubt.

- **A mistyped number that a neighbor bears out is believed.** If a clerk misses page 13 and types 12, 13, 15 for pages 12, 14 and 15, page 14's image is taken for page 13. Only an archivist who looks at the images can tell, so check those beside a page that was missed.
- **Where runs share their numbers, an image with no `run` can go on the wrong run.** That happens if a clerk skips a run and then turns back, as in 1, 2, 3, 2, 3, 4, or retakes a run's last page and misses the next run's first, which has the same number. A correction that adds a run with the same numbers can also unplace such images, perhaps the whole volume's, or move a rescan that was made out of order onto the new run. In such a volume, give `run` with every number.
- **Retaking an insert's page and missing the next isn't noticed,** even if the first try was illegible. The retake is taken for the next page, as it is for any unnumbered pages in a row. Report just one image of each unnumbered page. If it has happened, order a rescan of the page that was missed.
- **A mistaken choice of an unplaced image ends its doubt for good.** Once another image is chosen for that page, the first is neither in the list nor unplaced. Before closing, look in the volume's list of images for one that an archivist placed and that isn't chosen. If it shows a sheet that the layout lacks, correct the layout and choose the image for the new page.
- **An image that was cleared as another book's is used if a correction places it.** After a correction that adds pages, look at their images, and order a rescan of any that's wrong.
- **A note of loss, or a choice that wasn't between one page's images, goes by the page's name.** If an archivist confirms feb 3's only image, and then relabels the runs jan and feb as feb and mar, that image goes to the new feb 3 in place of the right one. A rescan goes by its pages' names too, if its job's neighbors had no images or the correction unplaces those images. After a correction that hands a page's name to another sheet, as by relabeling runs or swapping inserts, check the list of pages against the history. Then choose or order again where it's wrong.
- **A correction from a stale copy undoes another's.** Each correction replaces the whole layout, even if it's only meant to mend the title, and the later one wins. The history says who corrected a volume and when, but not what the layout was. So read the volume just before you correct it, and keep that copy in case you need to take the correction back.
- **Two names that the service accepts may be one file on your disk.** It accepts `./a.tif` beside `a.tif`, and `KAPI` beside `kapı`, so a rescan could overwrite an earlier image. Have the scanner give each image a new name, such as a serial number.

### What could block your work

- **A first scan is one report, and can't be undone.** If it's reported for the wrong volume, an archivist has to order a rescan of each page.
- **A 5,000-page volume whose every page is ordered again gets `volume_full`.** Each order gets its own job, and the orders and rescans fill the history, which holds 10,000 entries. After that, wanted pages can still be noted as lost or given an image that's already there, doubts can be cleared and the volume can be closed, but nothing else can be added. To scan so large a book again, register it anew under another shelf mark.
- **Renaming a run sets aside its rescans, its notes of loss and most choices,** since pages are known by name. Put the name back to restore them, or choose the unplaced images and note the losses again.
- **A correction gets 422 if aligning again takes about a second,** as when thousands of rescans each come to lie across thousands of new pages. It changes nothing. If the layout has to change that much, register the book anew.
- **A dismissed clerk keeps their volumes.** An archivist can find them with `?holder=`, and return them.
- **A head's account can't be disabled,** even by another head. Give that role to few people. When a head leaves, have them change their password to one that the office keeps, which also ends their old session.
- **A forgotten password can't be reset.** An archivist has to add a new account.
- **An older release may refuse data that a newer one has saved.** Back up the data folder before you upgrade.
- **Sizes are limited.** A volume has up to 5,000 pages, 50 runs, 500 gaps, 500 inserts and 20,000 images, and a report has up to 10,000 images. Register a larger book as several volumes. Page numbers go from 0 to 1,000,000. A shelf mark has up to 60 characters, the name of a run or an insert 40, and a title or a note 200. A file name has up to 255 bytes.

## What's proved

`stet prove` proves each of these for every input, within the bounds that "Where the proofs stop" gives.

### The pages

- A layout that's accepted has exactly these pages: the front inserts, and then each run's numbers in order, without its gaps, each followed by its inserts. No page of a run or an insert is left out, and no two have the same name.
- A volume's pages are always those of the layout that it shows, before and after any correction.

### Closing

- A volume closes exactly when it's open, it has no doubt, and every expected page has one chosen image or a note of loss. A closed volume never changes.
- The final list has one line for each page of the layout, in order, with either the file of an image that's placed on that page or the note of loss. No image or file name is on two lines, and the list names every unplaced file.
- When it's made, a decision settles the page that it names, and no other.
- No scan or correction invents a note of loss or an archivist's choice. Each is in the history, and is on the page that it named, unless it's a choice that was made while that page had another image.
- An insert's page is lost only while it follows the numbered page that it followed when the note was made, or is still at the front.

### Images

- The service places an unnumbered image only where it has one position, even after a rescan or a correction. The images just before and after it in its report are on the pages just before and after its own. If it begins or ends its report, it's at that end of the volume or of the rescanned stretch, which reaches to the job's neighbor, to the nearest numbered page outside the job, or to where such a page was dropped.
- The exception is when an archivist chooses one of those two images for another page. The unnumbered image then stays where it was, and is doubted if the service chose it (see Doubts).
- No report or decision deletes or alters an image, and no file name is used twice in a volume. No report is accepted with a name that differs from another of the volume's only in case, as "The API" defines that.
- A page with a legible image placed on it is never lost or wanted, even after a correction, unless an order or a rejection set aside that very image.
- An order for a rescan, or a rejection, sets aside just the images that are on its page when it's given. None of them is the chosen image of any page, or in the final list, unless an archivist has chosen it since.
- When a report is aligned, a page that gets a legible image from it takes one of that report's over any older one, unless an archivist chose the older one.
- Unless an archivist chose it, a chosen image is legible and doesn't show a number that its page lacks.
- Unless an archivist put it there, an image that names its run is never on another run's page, or on an insert.

### Rescans

- Once a volume is scanned, each page that wants an image is in exactly one open job, of at most ten pages, and no other page is in any.
- The findings show each open job with its own pages, the pages just before and after them, and those two pages' chosen files, if they have any. They list every unplaced file.
- They list each wanted page as missed or illegible, unless its job gives the reason `ordered`. A missed page has no image, and an illegible page has an illegible one. That `ordered` is given only after an order or a rejection is only tested.
- If the service has put either image that a job lay between on another page, each image of its rescan that the service placed is between those images. That leaves out an image that's unplaced, or that an archivist placed.
- When it's reported, a rescan changes only those of its job's pages that wanted an image.
- A claim never takes a volume from another clerk, and a report is accepted only from the clerk who has it.

### Rejections

- A rejection is accepted only from the clerk who has the volume, and only for a page whose image the service chose. It sets aside no image that an archivist has chosen, for any page, and that wasn't already set aside there. One that's refused changes nothing.
- When it's made, it leaves its page wanted, deletes and moves no image, and changes no other page's image or note of loss.

### Doubts

- An open volume's findings have just the `number`, `repeated` and `unplaced` doubts that "The archivist's round" describes, less those that were cleared. Finding the first and last page of a scan or a rescan, which may bear out a number, is only tested.
- No volume closes with a file on no page, unless a clearing names that file.
- A page of an open volume is `not_found` exactly when it's wanted, an empty rescan looked for it, and nothing has been done about it since. That means no image reported for its job, no rejection or decision, and no clearing of that doubt. Which pages a rescan looked for, and where, is only tested.
- A clearing is accepted exactly when the volume is open and so is every doubt that it names. It ends just those, raises none, and changes nothing but the history, which records it.
- No report, rejection, claim or return ends a `number`, `repeated` or `unplaced` doubt.
- A volume is `complete` exactly when it's scanned and open, with no wanted page and no doubt.

### Where the proofs stop

- The rules on a volume's pages, file names, jobs, images and decisions are proved of whatever any route saves, starting from an empty store. Volumes that an earlier release saved aren't checked against them, and "Old data" in NOTES.md says how those differ.
- The rules on what one action does, such as closing or rejecting, are proved of the function that does it. That a route reads its request, calls that function for the right caller and volume, saves the result and writes the right JSON is only tested.
- The proofs are about calls that return, and take Stet's store on trust. Closing, clearing and the final list are proved to succeed when they should. That any other valid request is accepted is only tested.
- They believe the clerk. Nothing looks at the images themselves.

## What's checked as it runs

Every change to the store is checked, so that only archivists register, decide, clear doubts, correct and close, only a volume's clerk adds or rejects images, no clerk's rejection undoes a choice or a note of loss, a volume's line in the lists matches it, and nobody changes a closed volume or removes a volume, an image or a line of history. Each correction of a layout checks that it has kept every image.

## What's only tested

`stet test --scripts` runs the tests. These rules have no proof.

- Which layouts are refused is compared with a slow model.
- Whether a numbered image is placed at all, and on which of the pages that have its number, is compared with a model that tries every reading. It's also tried on honest scans that go forward with any misses and retakes. A scan that names every run is compared with the same scan of runs that share no numbers.
- Examples show which of one report's images of a page is chosen, which one settles an ordered page after a correction, and which pages are listed as repeated.
- A choice between a page's images goes with them through a correction, a page whose images are set aside has the reason `ordered`, and no image lands on another sheet's page. These are tried on generated work on one book, whose runs and inserts are renamed, swapped and resized.
- A correction keeps the earlier rescans and decisions, and can be taken back. While each name stays with its sheet, it never puts a truthful rescan that was made in order on the wrong page. These are tried on generated pairs of layouts. A rescan's image is still unplaced if the correction leaves it more than one position, or none, and NOTES.md says when a whole rescan is unplaced.
- After a correction, a rejection changes only its own page and those that have its images, and doesn't overrule a choice or a note of loss that the correction brings back. That's tried on generated work and layouts. Which error a rejection gets is tried on examples.
- A note of loss holds again when its insert is moved back. That's compared with a model, through generated moves and orders.
- The order of doubts, where an insert is `not_found`, and whether a volume is `needs_rescans` or `needs_archivist` are compared with a model, through generated reports, rejections, decisions, clearings and corrections.
- Volumes that were saved before there were doubts get theirs, and don't hold up the clerks' queue. Open volumes in old data keep their choices and set-aside images through a rename. These are tried on examples.
- Which shelf marks are the same is tried on each character up to U+2FFFF.
- Examples show that a report is refused if it names a run that the volume lacks, and that file names which differ by more than case are accepted.
- The routes, their JSON and logging in are tried with simultaneous callers, crashes and a failing disk. The largest volumes are tried on the built server.

## Where things are

SPEC.md is the owner's brief, and NOTES.md has the rules that must always hold and the finer ones that this page leaves out. The code is in src/, and this is a good order to read it in.

| Files | What they hold |
|-|-|
| layout.stet | A layout, and the pages that follow from it |
| align.stet, collation.stet | Which page each image shows, and which image is chosen for each page |
| rescans.stet | The jobs |
| volume.stet, history.stet, reports.stet | All that can be done to a volume, the record of it, and the checks on a report |
| orders.stet, choices.stet | Which images are set aside, and what a choice records |
| doubts.stet | The doubts |
| replay.stet, stretch.stet, drift.stet | What a correction does to the earlier work |
| placements.stet, decisions.stet, proofs/ | Rules that the claims refer to, and steps of their proofs |
| main.stet, routes/, access.stet, state.stet | The server, who may call it, and the store with its rules |
| findings.stet, page_list.stet, card.stet | What callers are shown |
| old_data.stet, upgrade.stet | The allowances for data that earlier releases saved |

A module's tests are in the .tests file of the same name, and share the helpers in samples.tests and actions.tests. The tests that call the server are in main.tests and scenes/.
