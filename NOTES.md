# Notes

## Open questions about the spec
1. **Half-decibel steps alone don't hide the percentiles. How much accuracy is the license worth?**
   A caller chooses the link's length. By searching for the length at which the margin goes up a
   step, and inverting the published formula, it would get a site's rain rate to many digits. So the
   package first rounds that rate up to the top of a fixed band, 5 mm/h or 10% wide, whichever is
   more, and works from the band alone. The price is a margin that can be higher than the site needs,
   by up to 10% or 20% in heavy rain, and a larger share in light. The band can still be worked out.
   Does the license allow that much? If not, or if it allows more, change the list in bands.stet
   before any answers go out, since answers from two lists together give a narrower band.

   **With a tipping-bucket gauge, the band gives the raw percentile away, against the spec.** A
   0.2 mm bucket's one-minute rates are multiples of 12 mm/h, and no band below 152 mm/h holds two
   of them. So one margin tells a caller who knows the gauge exactly which it was. Hiding that takes
   bands of at least 24 mm/h, which could nearly double the margin of a 25 mm/h site. Are any of
   the licensed records of this kind?
2. **The spec names no propagation method, band or file format.** The package uses ITU-R P.530-17
   and P.838-3, from 1 to 100 GHz and from 99% to 99.999%, and CSV files as README.md describes.
   The formulas and the reference values in the tests were written without the ITU's texts at hand.
   An engineer should compare them with those texts before the answers go into reports.
3. **P.530's `log10 (f/10)^0.8` can be read two ways.** The package takes `log10((f/10)^0.8)`, which
   gives the larger margin at most targets, by up to about 4.4%. From about 99.94% to 99.99% it gives
   the smaller one, by up to 0.3%.
4. **Should the package guess at records that break README.md's rules but look valid?** It doesn't.
   Where a year needs 37.5 dB, five-minute averages repeated for every minute give 17 dB, a file
   that's 82% five-minute rows gives 34 dB, one without its dry minutes gives 79.5 dB, and 99 minutes
   of the missing-data code 999.9 give 277.5 dB. A guess could refuse good records, so the better
   cure is to know how the supplier writes these things.

## Rules that must always hold
1. A margin is a whole number of half-decibel steps, and is never below the exact margin.
2. A larger margin never gets a lower availability.
3. A link whose length isn't positive or is over 60 km, or whose frequency is outside the band, is
   refused.
4. No answer or error holds a raw rain rate or percentile, and no series of questions reveals one.
   Question 1 has a case where this isn't met.
5. No record can be read through the package, and the package never changes the records.
6. Hiding the rain rate never makes a link look more reliable than the method says it is.
7. No answer comes from records that lack a month.

## Other rules
- The 0.01% rate is the lowest rate that at most 0.01% of the measured minutes exceed. Nothing is
  interpolated.
- One bad row refuses the whole site, and leaves the other sites alone.
- Each row's time has to be a whole number of minutes after the one before it, so a repeat is refused.
- A file is refused if most of the steps from one measured minute to the next are longer than a
  minute. Exactly half is accepted, and rows with no rate make no difference.
- Hidden files and subfolders aren't sites.
- A negative margin gives `:below_99`, and isn't refused.
