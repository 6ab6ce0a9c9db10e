# Notes

## Open questions about the spec
None.

## Rules that must always hold
1. If my two cameras already agree on every pair, the table changes nothing at all.
2. No entry of the table is below black or above white.
3. A gray ramp never gets darker as it goes up.
4. I never get a table that makes the held-out pairs as a whole worse by more than 1 delta E, or the held-out skin worse at all.
5. A held-out pair is judged by a fit that saw no pair of its group. A fit that did may reject a table, but can't get one accepted.
6. A run that's refused leaves my last table alone, and no run overwrites my input, which includes the photos that it samples.
7. A run that writes a table tells me of any previews in the folder that it didn't make, and removes nothing.
8. A suspect's reference color is shown exactly as I gave it, or as it was measured.
9. A measured color depends only on its own patch, and specks on a quarter of its pixels or fewer never pull it outside the range of the others.
10. Running on measured.csv, with the same `--bits` and `--drop-suspects`, gives the same table and verdict.
11. No two pairs are measured from the same pixel of a photo, whatever names it has.
12. With no suspects, `--drop-suspects` changes nothing.
13. A table that `--drop-suspects` writes is, byte for byte, the one that I'd get by deleting the suspects and running again.
14. I never get a table, other than the identity, whose held-out pairs are still off by more than 15 on average.

## Other rules that a user would notice
- Each entry of the table is a whole number from 0 to 65,280 (255 × 256), and is written as that fraction of 1. Every 8-bit value and every point of the grid is a whole number on that scale, which makes the identity exact.
- Skin and importance are two separate marks, since the dress is important and isn't skin.
- If no sample is marked as skin, the summary warns that skin wasn't checked, and a table may still be written.
- Skin is judged by the plain mean of its color differences, whatever the samples' importance. A tie isn't worse.
- A fit has "seen" a sample if its answer had any say, even in the choice of smoothing. The figures that are printed come from tables that haven't.
- Color differences are CIE 1976 delta E, with values read as sRGB. The table works in whatever encoding the samples have.
- A mark is `yes`, `y`, `x`, `true` or `1`, and its absence is `no`, `n`, `false`, `0` or an empty cell, in any case.
- Cells may be separated by commas, semicolons, tabs or bars. An unknown column is refused, so that a misspelled `skin` can't turn off the check.
- A quoted name may span lines, but not if it also holds a whole row's separators. That's taken for two stray quotes, which would hide the pairs between them.
- Brightness, for the order of groups, is the sum of a source color's channels, and ties go by red and then green. So the order of the rows doesn't matter.
- With `--drop-suspects`, the rest are grouped afresh, as they would be if the suspects were deleted.
- With a dozen groups or fewer, each fold's choice of smoothing is rough, so a correction that's hardly larger than the samples' noise is often rejected.
- A correction is also rejected if the final table worsens the skin samples that it was fitted to, or if its smoothing worsens the held-out ones. The printed figures may then show a gain, and the message says which check failed.
- The pairs as a whole are judged by the plain means on the `all` line, before they're rounded, whether or not any skin is marked. Unlike skin, they aren't judged again at the final table's smoothing. If several checks fail, the message is for skin first, then for the mean's rise, and then for its being far off.
- If the cameras already agree on skin and differ elsewhere, almost any correction worsens skin, and is rejected.
- Smoothing is scored six 8-bit steps away from each held-out pair, so that noisy samples of only a dress and faces don't drain other colors. Colors far from every sample are still a guess.
- Where the fit's gray ramp would dip, it's leveled out, and nearby tints move with it.
- Black and white aren't pinned, so pure white takes on the reference camera's tint.
- A pair is a suspect if it misses by more than 3 and by more than four times the median, both when it's held out and under a fit without any such pairs.
- With a dozen pairs or fewer, a bad pair is often missed, and may be in an accepted table.
- With `--drop-suspects`, the rest are judged first, and if they're rejected, theirs is the message that's given. If they pass, the checks on held-out skin and on the pairs as a whole are made twice more, counting the suspects: on the summary's figures, and on the second fit's, where each suspect is corrected by the table itself. That table may have seen others of the suspect's group, so this can only reject it. These checks also refuse some good tables, where a typo spoiled the first fit. If the rest already agree, the identity is always written, since it has no fit and worsens nothing.
- If every skin pair is dropped, there's no warning that skin wasn't checked, since the table is still tried on them.
- 16-bit values are rounded to the table's 65,281 levels, so the fit takes about one in 256 for its neighbor. A pair agrees if its colors round to the same levels.
- If the depth is wrong and there are too few colors too, the message is about `--bits`. Either way, any lines for pairs that are left out are printed first.
- JPEG, PNG and TIFF photos have to be converted to PPM first.
- Previews are full size, 8-bit and uncompressed. Files from an earlier run stay until a run replaces them, so a rejected run leaves the last table and its previews, with no warning. A run that fails partway may leave new previews beside the old table.
- An old preview is any entry of OUT, even a folder or a link, named `preview-N.png`, where N has no leading zero and is above the run's number of photos. If OUT can't be listed, the run ends with code 3 and keeps the last table.
- A photo is checked before anything is written, and read again for its patches and its preview. If it changes in between, the run ends with code 2 and keeps the last table. A photo from a pipe is held in memory.
- An input is known by the file that it was when the run began. If it's moved to an output's name on the same disk during the run, the run stops there with code 2, and keeps it.
- Runs that share a folder take turns to write. Each file is replaced whole. The table is written last, after the summary is printed, and the others in no fixed order. So a run that can't print ends with code 3 and keeps the last table.
- A sampled photo's name may lead anywhere: up with `..`, through a link, or from the root. The folder of PAIRS is the one in the command line, even if PAIRS is a link.
- Two names are one photo if they lead to the same file, by any kind of link. A copy is another photo.
- A pair's own two patches may share pixels, as when one photo is named for both cameras.
- With `--sample`, every cell is checked first, then the number of pairs, then every photo, then that each patch is inside its photo, and then that no pairs share a pixel. The first line that fails a check is the one that's given.
- Without `--sample`, a `--preview` that doesn't exist is reported before any fault in PAIRS, even too many pairs.
- A chart's rows are lettered and its columns numbered. A list of patches has spaces between them, and it and `6x4` may be in any case.
- The lines for pairs that are left out go to standard output. A control character in a name, such as a line break, is shown there as U+FFFD. If no pair remains, that's bad input.
- measured.csv keeps a name such as `=1+1` as it was written, where suspects.csv guards it from a spreadsheet.
- In measured.csv, a name that would be taken for two stray quotes has spaces for its line breaks, so that the file can be read again.
