# Notes

## Open questions about the spec
- **What is "the integer color range"?** Editors load `.cube` files, which hold fractions. So each entry is a whole number from 0 to 65,280 (255 × 256), and is written as that fraction of 1. Every 8-bit value and every point of the grid is a whole number on that scale, which makes the identity exact.
- **Are skin samples and important samples the same thing?** They're taken to be two marks, since the dress is important and isn't skin.
- **What if no sample is marked as skin?** The table is written, with a warning that skin wasn't checked.
- **What does "overall" mean for skin?** The plain mean of the color differences, whatever the samples' importance. A tie isn't worse.

## Rules that must always hold
1. If my two cameras already agree on every pair, the table changes nothing at all.
2. No entry of the table is below black or above white.
3. A gray ramp never gets darker as it goes up.
4. I never get a table that makes the held-out skin samples worse overall.
5. A held-out sample is judged by a fit that never saw it.
6. A run that's refused leaves my last table alone, and no run overwrites my input.
