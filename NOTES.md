# Notes

## Open questions about the spec
1. **Is rule 10 about a plan's total margin, and not each hop's?** It's read that way. A wide band
   at one hop changes how the outage is best shared, so a hop can get less while the total goes up.
   Preventing that would need the ordinary band of a wide band's site, which rule 13 forbids.

## Rules that must always hold
1. A margin is a whole number of half-decibel steps, and is never below the exact margin.
2. A larger margin never gets a lower availability.
3. A link whose length isn't positive or is over 60 km, or whose frequency is outside the band, is
   refused.
4. No answer or error holds a raw rain rate or percentile, and no series of questions reveals one.
5. No record can be read through the package, and the package never changes the records.
6. Hiding the rain rate never makes a link look more reliable than the method says it is.
7. No answer comes from records that lack a month.
8. For buckets of 0.1 mm, 0.2 mm, 0.25 mm and 0.01 inch, every wide band holds at least two rates
   that the gauge can record.
9. No answer or error tells two loaded sites with the same band top apart.
10. A wide band never gives a smaller margin or a higher availability than the ordinary band would.
11. A plan's margins are whole half-decibel steps within their ceilings, and with them the route
    reaches the target.
12. A route is never more available than its weakest hop, and raising a hop's margin never lowers
    the route's availability.
13. No route answer or refusal changes when a site is swapped for another with the same band top,
    apart from any site's name.

## Other rules
- The 0.01% rate is the lowest rate that at most 0.01% of the measured minutes exceed. Nothing is
  interpolated.
- P.530's `log10 (f/10)^0.8` is read as `log10((f/10)^0.8)`.
- One bad row refuses the whole site, and leaves the other sites alone.
- Each row's time has to be a whole number of minutes after the one before it, so a repeat is refused.
- A file is refused if most of the steps from one measured minute to the next are longer than a
  minute. Exactly half is accepted, and rows with no rate make no difference.
- Hidden files and subfolders aren't sites.
- A negative margin gives `:below_99`, and isn't refused.
- A route whose hops' outages add up to exactly 1% is available at least 99%.
- A hop with no ceiling is planned like one whose ceiling is infinite.
