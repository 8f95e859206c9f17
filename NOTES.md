# Notes

## Open questions about the spec
1. **The spec names no propagation method, band or file format.** The package uses ITU-R P.530-17
   and P.838-3, from 1 to 100 GHz and from 99% to 99.999%, and CSV files as README.md describes.
   The formulas and the reference values in the tests were written without the ITU's texts at hand.
   An engineer should compare them with those texts before the answers go into reports.
2. **P.530's `log10 (f/10)^0.8` can be read two ways.** The package takes `log10((f/10)^0.8)`, which
   gives the larger margin at most targets, by up to about 4.4%. From about 99.94% to 99.99% it gives
   the smaller one, by up to 0.3%.
3. **Should the package guess at records that break README.md's rules but look valid?** It doesn't.
   Where a year needs 37.5 dB, five-minute averages repeated for every minute give 17 dB, a file
   that's 82% five-minute rows gives 34 dB, one without its dry minutes gives 79.5 dB, and 99 minutes
   of the missing-data code 999.9 give 277.5 dB. A guess could refuse good records, so the better
   cure is to know how the supplier writes these things.

## Rules that must always hold
1. A margin is a whole number of half-decibel steps, and is never below the exact margin.
2. A larger margin never gets a lower availability.
3. A link whose length isn't positive or is over 60 km, or whose frequency is outside the band, is
   refused.
4. No answer or error holds a raw rain rate or percentile, and no series of questions reveals one.
5. No record can be read through the package, and the package never changes the records.
6. Hiding the rain rate never makes a link look more reliable than the method says it is.
7. No answer comes from records that lack a month.
8. For buckets of 0.1 mm, 0.2 mm, 0.25 mm and 0.01 inch, every wide band holds at least two rates
   that the gauge can record.
9. No answer or error tells two loaded sites with the same band top apart.
10. A wide band never gives a smaller margin or a higher availability than the ordinary band would.

## Other rules
- The 0.01% rate is the lowest rate that at most 0.01% of the measured minutes exceed. Nothing is
  interpolated.
- One bad row refuses the whole site, and leaves the other sites alone.
- Each row's time has to be a whole number of minutes after the one before it, so a repeat is refused.
- A file is refused if most of the steps from one measured minute to the next are longer than a
  minute. Exactly half is accepted, and rows with no rate make no difference.
- Hidden files and subfolders aren't sites.
- A negative margin gives `:below_99`, and isn't refused.
