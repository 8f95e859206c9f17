# Notes

## Rules that must always hold
1. A margin is a whole number of half-decibel steps, and is never below the exact margin.
2. A larger margin never gets a lower availability.
3. A link whose length isn't positive or is over 60 km, or whose frequency is outside the band, is
   refused.
4. No answer or error holds a raw rain rate or percentile, and no series of questions reveals one.
   So an error doesn't show a time cell that could hold a rate, nor a harmless one that looks alike.
   A rate that reads as part of a time can't be noticed, and the owner accepts that.
5. No record can be read through the package, and the package never changes the records. All that
   an error may show of a row is the time that it was refused for.
6. Hiding the rain rate never makes a link look more reliable than the method says it is.
7. No answer comes from records that lack a month, or that have 60 steps in a row, from one measured
   minute to the next, that are each longer than a minute.
8. For buckets of 0.1 mm, 0.2 mm, 0.25 mm and 0.01 inch, a site's wide band holds at least two rates
   above 0 that its gauge can record.
9. No answer or error tells two loaded sites with the same band top apart.
10. A wide band never gives a smaller margin or a higher availability than the ordinary band would.
    For a plan, this is about the total margin, and not each hop's.
11. A plan's margins are whole half-decibel steps within their ceilings, and with them the route
    reaches the target.
12. A route is never more available than its weakest hop, and raising a hop's margin never lowers
    the route's availability.
13. No route answer or refusal changes when a site is swapped for another with the same band top,
    apart from any site's name.
14. No answer counts more margin than a hop's ceiling.
15. No error's text holds a control character from a supplier's file, or from its name.

## Other rules
- The 0.01% rate is the lowest rate that at most 0.01% of the measured minutes exceed. Nothing is
  interpolated.
- P.530's `log10 (f/10)^0.8` is read as `log10((f/10)^0.8)`.
- One bad row refuses the whole site, and leaves the other sites alone.
- Each row's time has to be a whole number of minutes after the one before it, so a repeat is refused.
- A refused time's 40 characters are Unicode code points, and the spaces that are dropped from its
  ends are ASCII whitespace. A byte in it that isn't UTF-8 is shown as U+FFFD, and nothing is escaped.
- Exactly half of the steps from one measured minute to the next may be longer than a minute.
- An outage is one long step, however long it lasts, so a long stretch can begin just before it.
- Hidden files and subfolders aren't sites.
- A negative margin gives `:below_99`, and isn't refused.
- A route whose hops' outages add up to exactly 1% is available at least 99%.
- A hop with no ceiling is planned like one whose ceiling is infinite.
