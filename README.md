# colormatch
Makes one camera's colors match another's. From paired samples it fits a smooth correction, checks it on skin tones that the fit didn't see, and writes a `.cube` lookup table that an editor can apply to a whole shoot.

    stet build -o tmp/colormatch
    tmp/colormatch example/wedding.csv tmp/match

```text
30 pairs, 8 of skin. Smoothing 0.1.
Mean color difference (delta E) of held-out pairs, before and after:
  all    5.85 -> 1.85
  skin   5.67 -> 0.84
1 suspect pair: see suspects.csv.
```
A difference of about 2 is just noticeable. The example is made up, and its suspect is a ring that caught some glare.

## Input
    colormatch PAIRS OUT [--bits N] [--preview PHOTO]...

PAIRS is a CSV file with a row for each patch that both cameras photographed. `from` is the camera to correct, and `to` is the one to match.
```text
name,from_r,from_g,from_b,to_r,to_g,to_b,skin,important
bride cheek,222,178,160,227,183,156,yes,yes
```
Values are whole numbers from 0 to 255, or up to 16 bits with `--bits`. `name`, `skin` and `important` may be left out. Each mark makes a pair count four times as much. Each `--preview` is a photo from the camera to correct, as a binary PPM of up to 16 bits.

## Output
| In the folder OUT | |
|-|-|
| `match.cube` | The table, with 33 points along each edge |
| `suspects.csv` | Pairs that the others disagree with, worst first, with the color that was expected. They're still in the fit, so mend or delete them and run again |
| `swatches.png` | Each pair as three bars (source, corrected, reference), and a gray ramp before and after |
| `preview-1.png`, … | Each photo, corrected, in the order given |

The exit code is 0 if a table was written, 1 if the correction was rejected for worsening skin, 2 for bad input, and 3 if output couldn't be written. A rejected run writes only `suspects.csv`.

## How it works
Each pair is the center of a radial basis function that reaches across the whole color cube. Vector code solves the dense system of all the pairs, and evaluates the result across the cube. The smoothing is chosen by five-fold cross-validation, so every pair is held out once. Skin is judged by each fold's finished table, whose smoothing is chosen again without that fold, and the table that's written is then fitted to all the pairs.

Under 450 pairs, every system is solved by Cholesky factorization. With more, quick *drafts* of each fit, made from 704 fixed landmarks, rule out the smoothings that clearly lose. A fit that's used starts from a draft, and is refined until it solves the true system to within rounding. That's checked on every call, and if it isn't reached, the system is factored after all.

Photos are read, corrected and written a band at a time, each on its own thread.

| On four cores | Time | Memory |
|-|-|-|
| 100 pairs | 0.01 s | 13 MB |
| 1,000 pairs | 0.06 s | 29 MB |
| 3,000 pairs | 0.1 s | 30 MB |
| 8,000 pairs | 0.8 s | 41 MB |
| 3,000 pairs and six 24-megapixel photos | 0.2 to 0.3 s | 34 MB |

`slow/wedding.py FOLDER` makes up the last of those. It was timed with the photos in the system's cache, and a disk that writes 3 GB a second. The previews come to 432 MB, so a slower disk sets the pace.

## What's proved
- If every pair agrees, the match is accepted and its table is exactly the identity. Looking up any color in that table returns the same color.
- Every entry of a table is a whole number between black and white. Its type says so, and is checked at run time wherever the compiler can't prove it.
- In every table, no channel gets darker along a gray ramp, under tetrahedral interpolation. That the previews' vector code does the same interpolation is only tested.
- A correction is rejected if it raises the total color difference of the held-out skin samples, and no pair is left out of that check. The command's step that saves the table only gets one that was accepted.
- The solver's innermost product gives the same bits with AVX-512 and without.

## What's only tested
- That drafts never rule out the best smoothing. Their margin of error was measured on made-up shoots of many shapes, and isn't derived.
- The fit itself: the solver and the vector code against a plain version, and their accuracy on made-up cameras. No real camera's samples have been tried.
- That a held-out pair's prediction comes from a table that never saw it, and the formula for color difference. The proof about skin relies on both.
- That gray also rises under trilinear interpolation, which some editors use.
- Reading and writing the files, including the table's conversion to decimals. No photo editor has been tried on the `.cube` file.
- Finding suspects, drawing previews, keeping the old table after a refusal, and never overwriting an input.
