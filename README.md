# colormatch
Two cameras at one wedding render the same dress and faces differently. This command makes one camera's colors match the other's. You give it *pairs*, each of which is one thing's color as both cameras saw it. It fits a smooth correction, checks that this doesn't make skin tones worse, and writes a `.cube` lookup table that a photo editor can apply to the whole shoot.

## Running it
These commands build the program and run it on a made-up wedding.

    stet build -o tmp/colormatch
    tmp/colormatch example/wedding.csv tmp/match

```text
30 pairs, 8 of skin. Smoothing 0.1.
Mean color difference (delta E) of held-out pairs, before and after:
  all    5.85 -> 1.85
  skin   5.67 -> 0.84
1 suspect pair: see suspects.csv.
```
The figures say how far apart the cameras are before and after the correction, and a difference of about 2 is just noticeable. Each pair is *held out* for this, which means that it's corrected by a fit that didn't see it. A *suspect* is a pair that the others disagree with. This one is a ring that caught some glare.

The table is now in `tmp/match/match.cube`. The whole command line is:

    colormatch PAIRS OUT [--bits N] [--sample] [--drop-suspects] [--preview PHOTO]...

## What it writes
| In the folder OUT | What it holds |
|-|-|
| `match.cube` | This is the table, with 33 points along each edge. |
| `swatches.png` | It shows each pair as three bars (source, corrected, reference), and a gray ramp before and after. |
| `suspects.csv` | It lists the suspects, worst first, with the reference color that was given or measured, and the one that was expected. |
| `preview-1.png`, … | Each is a `--preview` photo, corrected, in the order given. |
| `measured.csv` | With `--sample`, it has the pairs that were kept, as you'd type them. |

The exit code is 0 if a table was written, 1 if the correction was rejected, 2 for bad input, and 3 if output couldn't be written. A rejected run writes only `suspects.csv` and any `measured.csv`. Nothing in OUT is ever removed, so a run that writes a table warns you of any previews that are numbered past its last photo.

## Giving it pairs
PAIRS is a CSV file with a row for each pair. `from` is the camera to correct, and `to` is the reference camera.
```text
name,from_r,from_g,from_b,to_r,to_g,to_b,skin,important
bride cheek,222,178,160,227,183,156,yes,yes
```
You may leave out `name`, `skin` and `important`. Each of the two marks makes a pair count four times as much. Values are whole numbers from 0 to 255, or of up to 16 bits with `--bits`.

A `--preview` is a photo from the camera to correct. Every photo has to be a binary PPM of up to 16 bits, so convert a JPEG, PNG or TIFF first.

### Measuring the pairs in photos
With `--sample`, PAIRS gives places in the two cameras' photos, and the colors are measured there, to the depth of `--bits`. Only the photo and `_at` columns are required, and the photos are named from the folder of PAIRS.
```text
name,from_photo,from_at,to_photo,to_at,size,chart,skin,important
cheek,a1.ppm,2210 1480,b1.ppm,1975 1302,31,,yes,yes
card,a2.ppm,90 80 590 80 590 380 90 380,b2.ppm,70 60 570 90 550 390 50 360,,6x4,A1 A2,
```
- **A spot** is a square patch around `x y`, counting pixels from `0 0` at the top left. Its side is `size`, which is odd, or 11 if none is given.
- **A chart** of `6x4` has six numbered columns and four lettered rows, and may have from 2 to 26 of each. Give the centers of A1, the end of row A, the end of the last row, and its start, so it may be tilted or upside down. Its pairs are named `card A1` and so on. Its `skin` or `important` is a mark for every patch, or a list of patches as above.
- **A patch's color** is the mean of each channel, without its lowest and highest quarter.
- **A pair is left out,** with a line that says so, if a patch is `clipped` or `uneven`. It's clipped if any value that's kept is 0 or the photo's maximum, and uneven if a channel's kept values span more than an eighth of that maximum. Zeros that you type stay in the fit.
- **The run is refused** if a patch isn't wholly inside its photo, if two pairs share a pixel, or if no pair remains.

To get the same table again, give `measured.csv` as PAIRS, with the same `--bits` and `--drop-suspects`.

## When a correction is rejected
A correction is rejected if it makes skin worse at all, if the figure on the `all` line rises by more than 1, or if that figure is still above 15 ("far off"), as when a chart is matched upside down. Skin is checked in three ways and the summary shows only one, so read the message if the figures look good.

These checks won't catch every table that a bad pair spoils, and a wrong chart among many good pairs may pass. So look at the suspects and the swatches too.

### Dropping the suspects
Suspects stay in the fit unless you pass `--drop-suspects`. Then they're dropped, just once, and the table and previews are those that you'd get by deleting them and running again. From a chart, only the suspect patch goes. The other files and the figures still cover every pair, and the summary gains a line:
```text
Fitted again without suspects: 29 pairs, 8 of skin. Smoothing 0.03.
```
If the rest are rejected or are bad input, so is the run. It's also rejected if the correction fails "when the suspects are counted", or else a face that it hurts could be dropped for that very reason. The option has these limits:
- A typo on a face with both marks can get a good pair blamed and dropped. With the groom's cheek's `from_g` at 68, the example's roses turn rust.
- A good pair of a rare color may be dropped, and so may the only face, with no warning.
- It refuses some runs that deleting the suspects' rows would save. If they really are mistakes, delete their rows (for a chart, in a copy of `measured.csv`) and run again.

## Other limits
**There may be at most 20,000 pairs,** even if they agree. Each patch of a chart counts, even one that would be left out.

**Only one wrong depth is noticed.** If `--bits` is above 8 and no value is above 255, that's bad input, unless every pair agrees. This goes for measured pairs too, and for the rest after dropping suspects. Others aren't noticed, such as 10-bit values with `--bits 16`.

**Repeated readings of one thing are only guessed at.** Pairs with close source colors form a *group*, which is held out whole, though each is still fitted, counted and listed by itself. The colors are taken skin first, and then darkest first. Each joins the earliest group whose first color is within ten 8-bit steps of it in every channel, or else begins a new one. A single group is bad input, unless every pair agrees.

So readings of one thing can be split if they're more than ten steps apart, and even if they're one step apart at the edge of an earlier group. One may then be in the fit that judges the other, so the figures look too good, and a bad table can pass. Different things of nearly the same color are held out together, which makes the figures look worse.

**Most shoots are quick, but a large one where every pair has both marks is not.** The first five rows were timed on four cores of a Xeon with AVX-512, and the last two on four of an EPYC.

| Shoot | Time | Memory |
|-|-|-|
| 100 pairs | 0.04 s | 15 MB |
| 3,000 pairs | 0.22 s | 30 MB |
| 3,000 pairs and six cached 24-megapixel photos (`slow/wedding.py`) | 0.4 s | 34 MB |
| 8,000 pairs | 0.8 to 0.9 s | 41 MB |
| 8,000 pairs with both marks | 3 to 4 s, and at worst 12 s | 200 to 530 MB, and at worst 1 GB |
| 20,000 pairs | 1 to 6 s | 60 MB |
| The two worst found, of 20,000 with both marks and `--drop-suspects` (`slow/worst.py`) | 185 s and 136 s | 4.5 GB and 5.5 GB |

On a slower processor, the worst of those ran for more than nine minutes. More cores can take more memory. The six previews come to 432 MB, so a disk that writes under 1 GB a second sets the pace. Dropping suspects fits twice, which took 8,000 pairs from 1.0 s to 1.6 s. Measuring takes 0.01 s for a 6x4 chart, and added 0.8 s for 8,000 pairs and a 9-megapixel patch.

## What's proved
These hold for every input, on runs that don't panic. They're about the pairs once they've been read or measured. A *match* fits some pairs and gives a verdict, and a run makes a second one if it drops suspects. To judge a match, the groups are dealt into up to five *folds*, and each is held out in turn.

**The table**
- If every pair agrees, the match is accepted, and its table is the identity, which returns every color unchanged.
- In every table, no channel gets darker along a gray ramp, under tetrahedral or trilinear interpolation.
- Both are about the table's whole numbers. It's only tested that writing them as decimals moves each by a few millionths at most, and that the file's ramp still never gets darker.

**The verdict**
- If the cameras differ, every pair is held out, and no reference color in its group has a say in how it's then corrected, even through the choice of smoothing.
- Pairs with the same source color share a group, and pairs that are over twenty steps apart never do. The search for a color's group finds the earliest whose first color is within ten steps. That the pairs are grouped and dealt by just that rule, in the right order, is only tested.
- If the cameras differ, a match is bad input just when there's a single group, or `--bits` is above 8 and no value is above 255.
- Otherwise it's rejected just when the mean difference of the held-out pairs rises by more than 1 or ends above 15, or the total for skin rises. Skin is tried held out, held out again at the final table's smoothing, and under the final table itself.
- No more than 20,000 pairs are ever fitted, or looked for in photos.

**Dropping the suspects**
- Without the option, or with no suspects, the verdict and table are those of all the pairs.
- Otherwise just the suspects are dropped, and a table that's written is the one that's accepted for the rest. If the rest are rejected, so is the run, and if they all agree, the identity is accepted.
- Any other table is accepted just when the checks on held-out skin, the mean's rise and being far off pass twice more. They're made on the first match, and on the second with the suspects added as the new table corrects them, though it may have seen others of their groups.

**Measuring**
- Nothing is measured until the places have passed a check, which they do just when every patch is inside its photo and no two pairs share a pixel of one file. Only a patch's own rows and columns are then asked for.
- If a quarter of a channel's values or fewer are specks, the measured value is within the range of the others, scaled to `--bits`. The lowest and highest values that are kept are those that sorting would give.
- A patch is clipped just when those reach 0 or the maximum in some channel. A pair with a bad patch is left out, and the rest are what's judged.
- With `--sample`, a run that's accepted or rejected has saved `measured.csv`, made from the pairs that were judged. Without it, nothing is saved under that name.

**The vector code**
- Each pixel in a band of a preview is exactly what a plain lookup in the accepted table gives, rounded to 8 bits. So the identity leaves an 8-bit photo's pixels as they are, and gray pixels keep their order.
- The solver's innermost product gives the same bits with AVX-512 and without.

**Files**
- Only an accepted table is saved, and the exit code is 0 just when it was (or for `--help`). A run that's rejected or fails doesn't save to `match.cube`, unless that save itself failed. Then the code is 3, and the table may be the old one or the new.
- No file is written until the system has said that it isn't PAIRS or one of the photos. Each save asks again, so an input that's moved into OUT during the run is kept too, unless it arrives between that question and the end of that save. A move from another disk makes a new file, which isn't recognized.
- No table is saved until the old previews have been counted, and any line about them has been printed. They're just the entries named `preview-N.png` whose N is above the number of photos.

## What's checked as it runs
- Every entry of a table is a whole number between black and white. This is checked wherever the compiler can't prove it.
- A fit that's refined from a draft solves the true system to within rounding, or else that system is solved directly.
- A photo's size, time and identity are the same after its preview as when it was checked.

## What's only tested
- **The fit** is compared with a plain version and tried on made-up cameras, as are the folds' tables. The formula for color difference is only tested too. No real camera's samples have been tried.
- **Drafts** never ruled out the best smoothing, but their margin of error is measured and isn't derived. The gate tries 62 made-up shoots of 450 to 600 pairs, and `slow/drafts.stet` has tried 1,680 of up to 3,000, in which no draft used more than three quarters of its margin. A wrong choice would break nothing that's proved.
- **Reading** is tested for pairs, places and photos: that each pair gets the colors and marks that PAIRS calls for, that 20,000 are read whole, and that more are refused.
- **Measuring** is compared with a plain version, on small photos and on 8,000 pairs. That covers a chart's centers, reading the right bytes of the right photo, counting each pixel once, the exact mean, and which patches are uneven. Other tests check which names are one file, and that `measured.csv` has the right text and gives the same table and verdict.
- **Suspects** are tested for how they're found, for being listed as they were given, and for being the pairs that are dropped. Deleting their rows gave the same files, byte for byte, on up to 8,000 pairs.
- **The output** is tested for the summary's figures and warnings, the swatches, cutting a photo into bands and making a PNG of them, and the layout of the `.cube` file. No photo editor has been tried on it.
- **Saving** is tested under a kill, a power loss or a failing disk, with a photo that changes, and beside a second run, which mustn't add a preview after the count. Tests also show that names lead to the right files, that a link in OUT isn't followed, that a save is all or nothing, and that the work grows no faster than the number of photos, up to 5,000.

## For programmers
Each pair is the center of a radial basis function that reaches across the whole color cube. Vector code solves the dense system of all the pairs, and evaluates the result across the cube (`src/warp.stet`). The smoothing is chosen by cross-validation, and each fold's table chooses its own again without that fold (`src/holdout.stet`). From 450 pairs on, quick *drafts* of each fit rule out the smoothings that clearly lose. The table that's written is fitted to all the pairs, and `src/matching.stet` judges it. Photos are read a band or a row at a time, so their size hardly affects memory.

Start reading at `run` in `src/main.stet`. The tests of whole runs share the helpers in `src/runs.tests`. A change has to pass `stet prove --thorough` and `stet test --thorough --scripts`, and NOTES.md has the rules that it must keep.
