# Reviews

## 2027-01-09, at 754c205
One bug was found, and five known gaps are listed for the owner. The program wasn't changed.

### Bug: measuring each thing a few times gets a ruinous table accepted, with better figures
Three spots on a cheek, or three frames of one chart, give pairs that differ by about one step. This adds two such readings to each row of the example, with red or green one higher in both cameras:

    awk -F, -v OFS=, '1; NR>1 {$2++; $5++; print; $2--; $5--; $3++; $6++; print}' example/wedding.csv > thrice.csv
    tmp/main thrice.csv out
    sed -n 1091p out/match.cube    # the entry for pure yellow

**The right answer** is about the same table and verdict as for one reading, since the new rows say nothing new. Three exact copies of each row do get the same table. SPEC.md asks for a smooth correction, and for one that worsens held-out skin to be rejected.

**What it did:** it exits with 0, and turns yellow into dark red. The summary says that the match is twice as good.

| | The example | thrice.csv |
|-|-|-|
| Smoothing | 0.1 | 0.00001 |
| `all`, after | 1.85 | 0.98 |
| `skin`, after | 0.84 | 0.36 |
| Yellow, 255 255 0 | 255 255 20 | **103 0 0** |
| Gold, 220 200 70 | 230 209 84 | **251 245 138** |
| Tan, 210 170 120 | 218 177 122 | **224 188 139** |

The gold lies between two samples, the ring and the sunflower, so this isn't just the guess that NOTES.md allows for far colors. Measuring the same colors with `--sample`, from spots that don't overlap, gives the same result. Here the ring is still a suspect, and dropping it mends the yellow. That isn't so in general:
- **It gets past the check on skin.** Change the bride's cheek's `to_r` from 227 to 127. That's rejected, with `skin 9.88 -> 16.87`. After the same awk line it's accepted, with `skin 9.87 -> 4.98` and 15 suspects, and the table turns a face of 215 170 152 green: 133 175 148.
- **It needs no bad pair.** I gave the example's source colors to made-up cameras, with each object off by its own 3 steps or so, and each reading by half a step (both standard deviations). With three readings, 25 of 40 shoots got a table that's worse across the color cube than no correction, and 25 of the 40 had no suspect. With one reading, none of the 34 that were accepted was worse. With cameras that hardly differ, 58 of 100 shoots were rejected on one reading. On three, 51 of those were accepted, and 48 of the tables made new faces worse.

### Known gaps, for the owner to decide
1. **`--drop-suspects` often refuses the run that it's meant to save.** This is the open question in NOTES.md, and TICKET.md asks for the verdict that deleting would give. With the cheek's typo above, and one reading, the cheek is a suspect, yet the option exits with 1. Deleting the two suspects gives `skin 5.77 -> 0.60` and a table. Of about 1,000 made-up shoots with glare, a typo or a swap, where deleting the suspects passed, the option refused 334.
2. **It drops good pairs of rare colors.** Keep only the example's skin, dress, veil and sunflower rows. The sunflower is a suspect, and dropping it takes its error from 0.3 to 4.8 delta E, where no correction leaves 2.5. Of 482 made-up shoots of mostly dress and faces, with no bad pair, 65 had a suspect.
3. **It can drop the only face, and exit with 0.** If the cameras agree on all but one cheek, it says "The cameras already agree" and writes the identity. The cheek is listed as a suspect, but nothing warns that no skin was fitted.
4. **The wrong `--bits` isn't noticed.** The example with `--bits 16` gives `all 0.01 -> 0.01`, no suspects, exit code 0, and a table that leaves faces as they were.
5. **Large shoots where every pair has both marks are slow.** README.md's worst case is 12 s and 1 GB. 16,000 such pairs took 78 s and 2.8 GB, where other shoots of that size took 3 to 6 s and 55 MB or less.

### Tried, with nothing wrong
- 2,500 made-up shoots of 3 to 60 pairs: with the option, without it, with the suspects deleted by hand, and shuffled. Every table that the option wrote matched deleting, byte for byte. No gray ramp in a run without the option got darker, and nothing panicked.
- 1,500 tilted or upside-down charts, with odd names, every separator and depth, and long PPM headers. The measured colors and a sample of each preview's pixels matched a separate version, and measured.csv gave the same table and verdict.
- About 50 odd CSV files: line endings, stray quotes, repeated columns, rows cut short, a file pasted twice, and thousands of copies of one color.
- Photos that are cut short, doubled, piped or one pixel wide. Links and folders at each output's name, inputs inside OUT, names that aren't UTF-8, a full standard output, four runs at once, and kills partway.
- 200 shoots of a dozen of the example's pairs, with two answers swapped. None of the 118 accepted tables made the example's colors worse by more than 1 on average.
