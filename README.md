# colormatch
Makes one camera's colors match another's. From paired samples it fits a smooth correction, checks it on skin tones that the fit didn't see, and writes a `.cube` lookup table that an editor can apply to a whole shoot.

    stet build -o tmp/colormatch
    tmp/colormatch example/wedding.csv tmp/match

```text
30 pairs, 8 of skin. Smoothing 0.1.
Mean color difference (delta E) of held-out pairs, before and after:
  all    5.85 -> 1.85
  skin   5.67 -> 0.84
1 suspect pair: see suspects.csv.
```
A difference of about 2 is just noticeable. The example is made up, and its suspect is a ring that caught some glare.

## Input
    colormatch PAIRS OUT [--bits N] [--sample] [--drop-suspects] [--preview PHOTO]...

PAIRS is a CSV file with a row for each patch that both cameras photographed. `from` is the camera to correct, and `to` is the one to match.
```text
name,from_r,from_g,from_b,to_r,to_g,to_b,skin,important
bride cheek,222,178,160,227,183,156,yes,yes
```
Values are whole numbers from 0 to 255, or up to 16 bits with `--bits`. If that's above 8 and no value is above 255, it's bad input, unless every pair agrees. The same goes for measured pairs, and for the rest after dropping suspects. Other wrong depths aren't noticed, such as 10-bit values with `--bits 16`. `name`, `skin` and `important` may be left out. Each mark makes a pair count four times as much. Each `--preview` is a photo from the camera to correct, as a binary PPM of up to 16 bits.

More than 20,000 pairs is bad input, even if they agree. Each patch of a chart counts, even one that would be left out.

### Repeated readings
No file can say which rows are readings of one thing, so pairs with close source colors form a *group*, which is always held out whole. The colors are taken skin first, and then darkest first. Each joins the earliest group whose first color is within ten 8-bit steps of it in every channel, or else begins a new one. Every pair is still fitted, counted and listed by itself. Unless every pair agrees, a single group is bad input.

**That rule has a limit.** Readings of one thing can be split if they're more than ten steps apart, and even if they're a step apart, when just one of them is close enough to an earlier group's first color. One may then be in the fit that judges the other, so the figures look too good, and a bad table can pass. Different things of nearly the same color are held out together, which makes the figures look worse.

### Measuring the pairs
With `--sample`, PAIRS gives places in the two cameras' photos, and the colors are measured there, to the depth of `--bits`.
```text
name,from_photo,from_at,to_photo,to_at,size,chart,skin,important
cheek,a1.ppm,2210 1480,b1.ppm,1975 1302,31,,yes,yes
card,a2.ppm,90 80 590 80 590 380 90 380,b2.ppm,70 60 570 90 550 390 50 360,,6x4,A1 A2,
```
Only the photo and `_at` columns are required. The photos are binary PPMs too, named from the folder of PAIRS.
- **A spot** is a square around `x y`, counting pixels from `0 0` at the top left. Its side is `size`, which is odd, or 11 if none is given.
- **A chart** of `6x4` has six columns and four rows, each from 2 to 26. Give the centers of A1, the end of row A, the end of the last row, and its start, so it may be tilted or upside down. Its pairs are named `card A1`, `card A2` and so on. Its `skin` or `important` is a mark for every patch, or a list of patches.
- **A patch's color** is the mean of each channel, without its lowest and highest quarter.
- **A pair is left out,** with a line that says so, if a patch is `clipped` (a value that's kept is 0 or the photo's maximum, in any channel) or `uneven` (a channel's kept values span more than an eighth of that maximum). Zeros that are typed stay in the fit.
- **The run is refused** if a patch isn't wholly inside its photo, or if two pairs share a pixel, since a fit would then see the sample that judges it.

## Output
| In the folder OUT | |
|-|-|
| `match.cube` | The table, with 33 points along each edge |
| `suspects.csv` | Pairs that the others disagree with, worst first, with the reference color as it was given or measured, and the one that was expected. They're still in the fit unless you pass `--drop-suspects` |
| `measured.csv` | Only with `--sample`: the pairs that weren't left out, as they'd be typed. Give it as PAIRS, with the same `--bits` and `--drop-suspects`, to get the same table |
| `swatches.png` | Each pair as three bars (source, corrected, reference), and a gray ramp before and after |
| `preview-1.png`, … | Each photo, corrected, in the order given |

The exit code is 0 if a table was written, 1 if the correction was rejected, 2 for bad input, and 3 if output couldn't be written. A rejected run writes only `suspects.csv`, and with `--sample`, `measured.csv`.

A correction is rejected if it worsens skin at all, or if the figure on the `all` line rises by more than 1, or is still above 15 ("far off"), as when a chart is matched upside down. That won't catch every table that a bad pair spoils, and a wrong chart among many good pairs may pass, so look at the suspects and the swatches too.

Nothing in OUT is ever removed. If a run writes a table, and the folder has previews numbered past its last photo, the summary ends with a warning that counts them.

### Dropping the suspects
With `--drop-suspects`, the suspects are dropped, just once, and the table is fitted to the rest. From a chart, only the suspect patch goes. The table and previews are those that you'd get by deleting the suspects and running again. The summary, `suspects.csv`, `measured.csv` and the swatches still cover every pair, and the summary gains a line:
```text
1 suspect pair: see suspects.csv.
Fitted again without suspects: 29 pairs, 8 of skin. Smoothing 0.03.
```
If the rest are rejected, so is the run, and if they have too few colors, that's bad input. **It's also rejected if the correction worsens the held-out pairs, or leaves them far off, "when the suspects are counted",** either in the summary's figures, or with the new table tried on the suspects. Otherwise a face that the correction hurts could be dropped for that very reason, and the table would pass. If you've looked at the suspects and they really are mistakes, delete their rows (for a chart, in a copy of `measured.csv`) and run again.

## How it works
Each pair is the center of a radial basis function that reaches across the whole color cube. Vector code solves the dense system of all the pairs, and evaluates the result across the cube. The smoothing is chosen by five-fold cross-validation, so every pair is held out once. Skin is judged by each fold's finished table, whose smoothing is chosen again without that fold, and again by tables with the smoothing that was chosen. The table that's written is fitted to all the pairs.

Under 450 pairs, every system is solved by Cholesky factorization. With more, quick *drafts* of each fit, made from 704 fixed landmarks, rule out the smoothings that clearly lose. A fit that's used starts from a draft, and is refined until it solves the true system to within rounding. That's checked on every call, and if it isn't reached, the system is factored after all.

Photos are read, corrected and written a band at a time, each on its own thread. A patch is read a row at a time, and its values are counted, so its size doesn't affect memory.

| On four cores | Time | Memory |
|-|-|-|
| 100 pairs | 0.04 s | 15 MB |
| 1,000 pairs | 0.13 s | 28 MB |
| 3,000 pairs | 0.22 s | 30 MB |
| 8,000 pairs | 0.8 to 0.9 s | 41 MB |
| 3,000 pairs and six 24-megapixel photos | 0.4 s | 34 MB |

These are medians of 11 runs, on a Xeon with AVX-512. `slow/wedding.py FOLDER` makes up the last of them, which was timed with the photos in the system's cache. The previews come to 432 MB, so a disk that writes under 1 GB a second sets the pace. A system that has to be factored after all costs much more: 8,000 pairs that all have both marks took 3 to 4 s and 200 to 530 MB, and the worst of that size so far has taken 12 s and 1 GB.

**At the limit of 20,000 pairs,** a usual shoot took 1 to 6 s and about 60 MB, on four cores of an EPYC. The worst that have been found have both marks on every pair, and are in `slow/worst.py`: with `--drop-suspects`, one took 185 s and 4.5 GB, and the other 136 s and 5.5 GB. Each core may factor a system of its own, so more cores can take more memory.

`--drop-suspects` fits twice if there are suspects, which took 8,000 pairs from 1.0 s to 1.6 s, in 45 MB.

Measuring adds little to a usual shoot: a 6x4 chart in two 24-megapixel photos of 16 bits took 0.01 s and 14 MB in all. `test/sampled.py` has 8,000 patches in each and one of 9 megapixels, and took 1.3 s and 42 MB, where its measured.csv took 0.5 s.

## What's proved
These hold for every input, on runs that don't panic. They're about the pairs once they've been read or measured. That each pair gets the colors and marks that PAIRS calls for is only tested.

A *match* fits some pairs and gives a verdict on them. A run makes one, or two if it drops suspects. To judge a match, the groups are dealt into up to five *folds*, and each fold is *held out* in turn and corrected by a table that's fitted to the others.

**The table**
- If every pair agrees, the match is accepted and its table is exactly the identity. Looking up any color in that table returns the same color.
- In every table, no channel gets darker along a gray ramp, under tetrahedral or trilinear interpolation.
- These are about the table's whole numbers. Writing them as decimals moves each by a few millionths at most. That's only tested, and so is that the file's gray ramp still never gets darker.

**Accepting and rejecting a match**
- Every pair is held out, and its reference color has no say in how it's then corrected, even through the choice of smoothing. Nor has that of any pair in its group. If every pair agrees, there's no fit to hold them out from.
- Pairs with the same source color share a group, and pairs that are over twenty steps apart never do. The search for a color's group finds the earliest whose first color is within ten steps. That the pairs are grouped and dealt by just that rule, in the right order, is only tested, against a plain version.
- If the cameras differ, a match is bad input just when there's a single group, or `--bits` is above 8 and no value is above 255.
- Otherwise, if they differ, a match is accepted unless it's far off, as below, or raises one of these:
  - the total color difference of the held-out skin
  - the same, when every fold uses the final table's smoothing, which all the pairs helped to choose
  - the total for the skin samples, under the final table itself
  - the mean for all the held-out pairs, by more than 1.
- If it does raise one, it's rejected. So is a match that leaves that mean above 15. That the summary prints the figures that were judged is only tested.
- The formula for color difference is only tested, and so is the fit: that a table is any good, and that a fold's table is the one that the other folds should give.

**Dropping the suspects**
- Without the option, or with no suspects, there's no second match, and the verdict and table are those of all the pairs.
- Otherwise just the suspects are dropped, and a table that's written is the one that's accepted for the rest.
- If the rest are rejected, so is the run. If they all agree, the identity is accepted.
- Any other table is accepted just when it passes three more checks: the held-out skin gets no worse, the mean of all the held-out pairs rises by no more than 1, and that mean ends at 15 or less. They're made on the second match, with the suspects added as the new table corrects them, though it may have seen others of their groups. They're made on the first match too, since every reference color had a say in what was dropped.
- It's only tested that suspects.csv lists the pairs that were dropped, and that deleting those rows gives the same files, byte for byte (on up to 8,000 pairs).

**Measuring**
- If a quarter of a channel's values or fewer are specks, the measured value is within the range of the others, scaled to `--bits`. The lowest and highest values that are kept are those that sorting would give. That the mean is exactly theirs is only tested.
- To measure a patch, only its own rows and columns are asked for. That they're read from the right photo and bytes, and that each pixel is counted once, in the right channels, is only tested.
- Nothing is measured until the places have been checked. They pass just when every patch is inside its photo, and no two pairs share a pixel of one file. Telling which names are one file is only tested.
- A pair with a bad patch is left out, and the rest are what's judged. A patch is clipped just when the values that are kept reach 0 or the maximum in some channel. Which patches are uneven is only tested.
- With `--sample`, a run that's accepted or rejected has saved `measured.csv`. Without it, nothing is saved under that name. The file's text is made from the pairs that were judged, and that it's right is only tested.

**Previews**
- The vector code gives every pixel exactly what a plain lookup in the accepted table gives, rounded to 8 bits, for photos of any depth. So the identity leaves an 8-bit photo's pixels as they are, and gray pixels keep their order.
- That's about one band of pixels. Cutting a photo into bands, and making a PNG of them, are only tested.

**Files**
- The only table that's saved is one that was accepted, and the exit code is 0 just when it was saved (or for `--help`). A run that's rejected or fails doesn't save to `match.cube`, unless it's that save itself that failed. In that case the code is 3, and the table may be the old one or the new.
- No file is written, on any thread, until the system has said that it isn't the pairs' file or any of the photos, previewed or sampled. Each save asks again, so an input that's moved into OUT during the run is kept too, unless it arrives in the moment between that question and the end of that save. A move from another disk makes a new file, which isn't recognized.
- No table is saved until the old previews in OUT have been counted, and the line about them has been printed, if there is one. They're just the entries named `preview-N.png` whose N is above the number of photos. Turning that count into a warning is only tested. So is the rest of the summary, and that no other run adds a preview after the count.
- These are about the calls that the program makes. That names lead to the right files, that a link in OUT isn't followed, and that a save is all or nothing, are only tested.

**Size**
- No more than 20,000 pairs are ever fitted, and no more than that are looked for in photos. That a shoot of 20,000 is read whole, and that a larger one is refused, are only tested.

**The solver**
- Its innermost product gives the same bits with AVX-512 and without.

## What's checked at run time
- Every entry of a table is a whole number between black and white. Its type says so, and is checked wherever the compiler can't prove it.
- A refined fit solves the true system, as above.
- A photo's size, time and identity are the same after its preview as when it was checked.

## What's only tested
- That drafts never rule out the best smoothing. Their margin of error is measured, and isn't derived. The gate compares drafts with direct fits on 62 made-up shoots of 450 to 600 pairs, and `slow/drafts.stet` has done so on 1,680 of up to 3,000. Every choice was right, and no draft used more than three quarters of its margin. A wrong choice would break none of the rules above.
- The fit itself: the solver and the vector code against a plain version, and their accuracy on made-up cameras. No real camera's samples have been tried.
- That the work on files grows no faster than the number of photos, up to a shoot of 5,000.
- Reading the pairs and the photos, and the layout of the `.cube` file. No photo editor has been tried on it.
- Reading the places, and finding a chart's centers. Measured colors are compared with a plain version that sorts, on small made-up photos and on 8,000 pairs.
- That a run on `measured.csv` gives the same table and verdict. Generated pairs with awkward names are written and read back, and three whole shoots are run again.
- Finding suspects, drawing the swatches, and the summary's line about a second fit.
- That a suspect's reference color is listed as it was given. The test tries every value of every depth.
- Whole runs under a kill, a power loss or a failing disk, with a photo that changes at any step, and beside a second run.
