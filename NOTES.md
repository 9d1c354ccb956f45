# Notes

## Open questions
- **Several unnumbered images in a row.** We take it that their neighbors leave one position for each when there are exactly as many pages between the neighbors as images. A clerk who repeats one unnumbered page and misses the next one isn't noticed. The stricter reading would place only a lone image, and send every two-sided insert to an archivist.
- **Is a number that fits its place to be believed?** We believe it. If a clerk types 13, 13, 15 for pages 13, 14, 15, that's a repeat of 13 and a missed 14, and the later "13" is chosen. Only an archivist who looks at the images can tell.
- **Should an image that was never placed stop a volume from closing?** It doesn't, since the spec's condition is about pages. The final list names such images.

## What must always hold
1. A volume closes only when every expected page has exactly one chosen image or an archivist's note of loss.
2. An unnumbered image is placed automatically only when its neighbors leave one possible position.
3. A rescan never deletes the earlier image, and nor does anything else.
4. The service never chooses an illegible image, or one that shows another page's number, and no image stands for two pages.
5. Once a volume is scanned, each page that still needs an image is in exactly one small rescan job.
6. One clerk has a volume at a time, and only that clerk reports its images. Only archivists register, decide and close.
7. A closed volume's list never changes.
