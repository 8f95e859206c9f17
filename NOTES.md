# Notes

## Rules that must always hold
1. A margin is a whole number of half-decibel steps, and is never below the exact margin.
2. A larger margin never gets a lower availability, on a single link or on any hop of a route.
3. A link whose length isn't positive or is over 60 km, or whose frequency is outside the band, is
   refused.
4. The package never changes the records, and gives out no record, raw rain rate or percentile, in
   an answer, in an error or through any series of questions. All that an error may show of a row is
   the time that it was refused for, and only if that cell doesn't look as if it could hold a rate.
   The owner accepts that a rate that reads as part of a time can't be noticed.
5. No answer or error, for a link or a route, tells two loaded sites with the same band top apart,
   except by their names.
6. A bucket of 0.1 mm, 0.2 mm, 0.25 mm or 0.01 inch gets a wide band that holds at least two rates
   above 0 that it can record, as long as none of its rain is lighter than one tip. The owner
   accepts that one stray minute that's lighter can give its site narrower bands.
7. Hiding the rain rate never makes a link look more reliable. A band never gives a smaller margin
   or a higher availability than the method does for the site's own rate, nor a wide band than the
   ordinary one would. For a plan, this is about the total margin, and not each hop's.
8. No answer comes from records that lack a month, or that have 60 steps in a row, from one measured
   minute to the next, that are each longer than a minute.
9. No answer counts more margin than a hop's ceiling. A plan's margins are within their ceilings,
   and with them the route reaches the target.
10. A route is never more available than its weakest hop.
11. No error's text holds a control character from a supplier's file, or from its name.

## Other rules
- The 0.01% rate is the lowest rate that at most 0.01% of the measured minutes exceed. Nothing is
  interpolated.
- P.530's `log10 (f/10)^0.8` is read as `log10((f/10)^0.8)`.
- A refused time's 40 characters are Unicode code points, and the spaces that are dropped from its
  ends are ASCII whitespace. A byte in it that isn't UTF-8 is shown as U+FFFD, and nothing is
  escaped.
- An outage is one long step, however long it lasts, so a long stretch can begin just before it.
- Hidden files and subfolders aren't sites.
- A single link's negative margin gives `:below_99`, and isn't refused.
- A hop with no ceiling is planned like one whose ceiling is infinite.
