# Reviews
Each describes the program as it was then. Since the second, the first's bug and its gap 4 have been fixed, and so have the second's gaps 1, 3 and 4. The owner has decided that the first's gap 1 stays.

## 2027-01-09, at 754c205
One bug was found, and five known gaps are listed for the owner. The program wasn't changed.

### Bug: measuring each thing a few times gets a ruinous table accepted, with better figures
Three spots on a cheek, or three frames of one chart, give pairs that differ by about one step. This adds two such readings to each row of the example, with red or green one higher in both cameras:

    awk -F, -v OFS=, '1; NR>1 {$2++; $5++; print; $2--; $5--; $3++; $6++; print}' example/wedding.csv > thrice.csv
    tmp/main thrice.csv out
    sed -n 1091p out/match.cube    # the entry for pure yellow

**The right answer** is about the same table and verdict as for one reading, since the new rows say nothing new. Three exact copies of each row do get the same table. SPEC.md asks for a smooth correction, and for one that worsens held-out skin to be rejected.

**What it did:** it exits with 0, and turns yellow into dark red. The summary says that the match is twice as good.

| | The example | thrice.csv |
|-|-|-|
| Smoothing | 0.1 | 0.00001 |
| `all`, after | 1.85 | 0.98 |
| `skin`, after | 0.84 | 0.36 |
| Yellow, 255 255 0 | 255 255 20 | **103 0 0** |
| Gold, 220 200 70 | 230 209 84 | **251 245 138** |
| Tan, 210 170 120 | 218 177 122 | **224 188 139** |

The gold lies between two samples, the ring and the sunflower, so this isn't just the guess that NOTES.md allows for far colors. Measuring the same colors with `--sample`, from spots that don't overlap, gives the same result. Here the ring is still a suspect, and dropping it mends the yellow. That isn't so in general:
- **It gets past the check on skin.** Change the bride's cheek's `to_r` from 227 to 127. That's rejected, with `skin 9.88 -> 16.87`. After the same awk line it's accepted, with `skin 9.87 -> 4.98` and 15 suspects, and the table turns a face of 215 170 152 green: 133 175 148.
- **It needs no bad pair.** I gave the example's source colors to made-up cameras, with each object off by its own 3 steps or so, and each reading by half a step (both standard deviations). With three readings, 25 of 40 shoots got a table that's worse across the color cube than no correction, and 25 of the 40 had no suspect. With one reading, none of the 34 that were accepted was worse. With cameras that hardly differ, 58 of 100 shoots were rejected on one reading. On three, 51 of those were accepted, and 48 of the tables made new faces worse.

### Known gaps, for the owner to decide
1. **`--drop-suspects` often refuses the run that it's meant to save.** This is the open question in NOTES.md, and TICKET.md asks for the verdict that deleting would give. With the cheek's typo above, and one reading, the cheek is a suspect, yet the option exits with 1. Deleting the two suspects gives `skin 5.77 -> 0.60` and a table. Of about 1,000 made-up shoots with glare, a typo or a swap, where deleting the suspects passed, the option refused 334.
2. **It drops good pairs of rare colors.** Keep only the example's skin, dress, veil and sunflower rows. The sunflower is a suspect, and dropping it takes its error from 0.3 to 4.8 delta E, where no correction leaves 2.5. Of 482 made-up shoots of mostly dress and faces, with no bad pair, 65 had a suspect.
3. **It can drop the only face, and exit with 0.** If the cameras agree on all but one cheek, it says "The cameras already agree" and writes the identity. The cheek is listed as a suspect, but nothing warns that no skin was fitted.
4. **The wrong `--bits` isn't noticed.** The example with `--bits 16` gives `all 0.01 -> 0.01`, no suspects, exit code 0, and a table that leaves faces as they were.
5. **Large shoots where every pair has both marks are slow.** README.md's worst case is 12 s and 1 GB. 16,000 such pairs took 78 s and 2.8 GB, where other shoots of that size took 3 to 6 s and 55 MB or less.

### Tried, with nothing wrong
- 2,500 made-up shoots of 3 to 60 pairs: with the option, without it, with the suspects deleted by hand, and shuffled. Every table that the option wrote matched deleting, byte for byte. No gray ramp in a run without the option got darker, and nothing panicked.
- 1,500 tilted or upside-down charts, with odd names, every separator and depth, and long PPM headers. The measured colors and a sample of each preview's pixels matched a separate version, and measured.csv gave the same table and verdict.
- About 50 odd CSV files: line endings, stray quotes, repeated columns, rows cut short, a file pasted twice, and thousands of copies of one color.
- Photos that are cut short, doubled, piped or one pixel wide. Links and folders at each output's name, inputs inside OUT, names that aren't UTF-8, a full standard output, four runs at once, and kills partway.
- 200 shoots of a dozen of the example's pairs, with two answers swapped. None of the 118 accepted tables made the example's colors worse by more than 1 on average.

## 2027-01-09, second review, at f7c84ec
This looked where the first didn't. No new bug was found, and the one above still stands. Four more gaps are listed, worst first. Each follows the rules as README.md and NOTES.md give them, but could hurt a user. The program wasn't changed.

### Known gaps, for the owner to decide
1. **A chart that's matched the wrong way up gets a ruinous table, with exit code 0 and no suspects.** Say that a 24-patch ColorChecker is upside down in one camera's photo, and its corners are given from the top left in both, with `A1 A2` as skin.
   - It prints `all 52.95 -> 45.35`, `skin 30.07 -> 27.45` and "No suspect pairs." The table turns a face of 222 178 160 into 116 128 138, and black into 111 49 0. With the corners mirrored, black and white both become the same gray.
   - Both mistakes were accepted with all 200 made-up cameras. Adding a correct dress and two faces got them rejected, with the one camera that I tried.
   - Reversing the order of the example's `to` colors is accepted too, and so are 20 of the 29 ways to slide them down the rows.
   - Should a match that's still off by 40 delta E be rejected, or at least get a warning? Only the figures and the pictures show it, so a script would apply the table.
2. **A typo on an important face can get a good pair blamed, and dropped.** NOTES.md warns of missed pairs only for a dozen or fewer, and this has 30:

       sed 's/^groom cheek,142,98/groom cheek,142,68/' example/wedding.csv > typo.csv
       tmp/main typo.csv out --drop-suspects

   - The cheek is 21 delta E from what it should be, but the only suspect is `roses`, which is right.
   - The run exits with 0, and the table turns the red roses rust: 177 89 47, where the reference is 175 36 47. That's off by 26, where no correction is off by 6. With 128 for the 68, it says "No suspect pairs", and writes a table too.
   - It's rare. Of 1,764 single typos of 20 to 100 steps in the example, 24 weren't listed, and 13 of those were on the two cheeks that have both marks. With a chart, a dress and two such faces, an error of 30 steps on one face went unlisted in 44 of 200 made-up shoots.
3. **Patches that are clipped at 0 stay in the fit, and can get a faultless chart rejected.** Only the photo's maximum counts as `clipped`, as its ticket asked. Take a ColorChecker with no noise and `A1 A2` as skin, and a reference camera with 10% more saturation in linear light, which takes a channel of four patches to 0. That's rejected, with `skin 2.14 -> 3.32` and no suspect to say why. Without those four it's accepted, with `skin 2.14 -> 1.55`. The verdicts are the same at 8%, 12% and 15%.
4. **A very large shoot can use up the machine's memory, even with no marks.** This adds to gap 5 above. With pairs all over the cube, 50,000 took 54 s and 118 MB. But 67,600, a size that README.md mentions, passed 8 GB in 18 s, when I stopped it. At 100,000 the system killed it, at 23 GB. No limit is stated or enforced. A wedding is unlikely to have so many.

### Tried, with nothing wrong
- 12,000 made-up shoots of 13 to 60 pairs, with one reading of each thing and no bad pair. None failed or panicked. Of the 9,978 that were accepted, 20 made test colors worse by more than 1 on average, and 2 by more than 3. Those two had 13 noisy pairs.
- 171 tables, four of them from 500 pairs, against a separate solver at the printed smoothing. The sampled entries away from gray matched to within rounding. In 300 tables for wildly curved cameras, the file's entries were in range and its gray ramp never fell.
- 300 shoots without `--drop-suspects`, against the build from before that ticket. The messages, exit codes and files were the same, and so was the time for 8,000 pairs. The example's files are the same on one to three cores.
- Cameras that differ by up to two stops, or in gamma, range or saturation, and shoots of only grays, only faces, or two to six pairs.
- Charts drawn in true perspective. They're measured exactly when turned 45 degrees at half a meter. At 0.4 m, eight patches were wrong, and the run was rejected with eight suspects.
- 96 previews whose sizes fall on the edges of the PNG's blocks and the photo's bands, with maximums from 1 to 65,535, read by a separate decoder. The last pixels of a 7 GB photo were measured correctly.
- Options in odd places, OUT named through a link and `..`, file modes, and CSV files in other encodings or with blank rows. Ctrl-C leaves a hidden, half-written preview in OUT, which the next save of that preview clears.
