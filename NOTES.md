# Notes

## Open questions about the spec
None.

## Rules that must always hold
1. If my two cameras already agree on every pair, the table changes nothing at all.
2. No entry of the table is below black or above white.
3. A gray ramp never gets darker as it goes up.
4. I never get a table that makes the held-out pairs as a whole worse by more than 1 delta E, or the held-out skin worse at all.
5. A held-out pair is judged by a fit that saw no pair of its group. A fit that did may reject a table, but can't get one accepted.
6. A run that's refused leaves my last table alone, and no run overwrites my input, which includes the photos that it samples.
7. A run that writes a table tells me of any previews in the folder that it didn't make, and removes nothing.
8. A suspect's reference color is shown exactly as I gave it, or as it was measured.
9. A measured color depends only on its own patch, and specks on a quarter of its pixels or fewer never pull it outside the range of the others.
10. Running on measured.csv, with the same `--bits` and `--drop-suspects`, gives the same table and verdict.
11. No two pairs are measured from the same pixel of a photo, whatever names it has.
12. With no suspects, `--drop-suspects` changes nothing.
13. A table that `--drop-suspects` writes is, byte for byte, the one that I'd get by deleting the suspects and running again.
14. I never get a table, other than the identity, whose held-out pairs are still off by more than 15 on average.

## Other rules that a user would notice
**Reading PAIRS**
- Cells may be separated by commas, semicolons, tabs or bars. An unknown column is refused, so that a misspelled `skin` can't turn off the check.
- A mark is `yes`, `y`, `x`, `true` or `1`, and its absence is `no`, `n`, `false`, `0` or an empty cell. Marks, a chart's patches and its `6x4` may be in any case.
- A quoted name may span lines, unless it also holds a whole row's separators, which is taken for two stray quotes. So that measured.csv can be read again, such a name has spaces for its line breaks there. It keeps a name such as `=1+1`, which suspects.csv guards from a spreadsheet.
- Of several faults, the first is given. With `--sample`, the order is every cell, the number of pairs, every photo, patches outside their photos, and shared pixels, each from the first line on. Without it, a missing `--preview` comes before any fault in PAIRS. Either way, the last three are that no pair remains, a wrong depth, and too few colors.
- The lines for pairs that are left out go to standard output, even if one of those last three faults follows. A control character in a name is shown there as U+FFFD.

**Fitting and judging**
- Colors and table entries are whole numbers from 0 to 65,280 (255 × 256), which makes the identity exact. So about one 16-bit value in 256 is taken for its neighbor, and a pair agrees if its colors round to the same levels.
- Color differences are CIE 1976 delta E, with values read as sRGB. The table works in whatever encoding the samples have.
- Brightness, for the order of groups, is the sum of a source color's channels, and ties go by red and then green. So the order of the rows doesn't matter.
- The checks use plain means, before rounding and whatever a pair's marks, and a tie isn't worse. If no pair is skin, the summary warns of that, and the other checks still apply.
- If several checks fail, the message is for skin first, then for the mean's rise, and then for being far off. With `--drop-suspects`, a rejection of the rest comes before any that counts the suspects.
- A correction is often rejected if it's hardly larger than the noise of a dozen groups or fewer, and nearly always if the cameras agree on skin and differ elsewhere.
- Smoothing is scored six 8-bit steps away from each held-out pair, so that noisy samples of only a dress and faces don't drain other colors. Colors far from every sample are still a guess.
- Where the fit's gray ramp would dip, it's leveled out, and nearby tints move with it. Black and white aren't pinned, so pure white takes on the reference camera's tint.
- A pair is a suspect if it misses by more than 3 and by more than four times the median, both when it's held out and under a fit without any such pairs. With a dozen pairs or fewer, a bad one is often missed.

**Photos and files**
- A sampled photo's name may lead anywhere: up with `..`, through a link, or from the root. The folder of PAIRS is the one in the command line, even if PAIRS is a link.
- A copy of a photo is another photo, and a pair's own two patches may share pixels.
- A photo is checked before anything is written, and read again for its patches and its preview. One from a pipe is held in memory. If a photo changes in between, or any input is moved to an output's name, the run ends with code 2.
- Previews are full size and uncompressed. An old one is any entry of OUT, even a folder or a link, whose number has no leading zero. A rejected run doesn't warn of them.
- Runs that share a folder take turns to write. The table is written last, after the summary, and the other files in no fixed order. So a run that fails partway may leave new previews beside the old table, and one that can't list OUT or print ends with code 3.
