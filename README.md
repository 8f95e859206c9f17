# rainvault

Rain can fade a point-to-point microwave link until it drops out. This Stet package tells a planning
tool how much fade margin a link needs to be available for a given share of the time, and what
availability a given margin gives. It does the same for a route of several hops.

It works from one-minute rain-rate records, whose license forbids passing on the raw statistics. It
never gives out the records or their percentiles, so its answers can go into reports for customers.

## A first margin
Start in this folder. These commands make a new tool beside it, give the tool a year of made-up
records for the sites harbor and rainforest, and add the package with permission to read files.

```sh
vault=$PWD
stet new ../first_tool tool empty
stet run demo/make_records.stet -- ../first_tool/records
cd ../first_tool
stet add "$vault" firm/rainvault
echo '  may use files.read' >> package.stet
```

Replace the tool's src/main.stet with this program.

```stet
import grants
import firm/rainvault { Link }

fn main() {
  site = rainvault.load_site(grants.readable("records"), "harbor")
  link = Link { length_km: 8.0, frequency_ghz: 18.0, polarization: :vertical }

  Console.print("99.99% needs {site.margin(link, 99.99)}")
  Console.print("25 dB gives {site.availability(link, 25.0)}")
}
```

The first of these commands lets the tool read the folder called records, and the second runs it.

```sh
stet needs --fix
stet run
```

The tool prints:

```text
99.99% needs 15.5 dB
25 dB gives at least 99.998%
```

## A first plan
A route is a list of hops, and a hop is a link at a site. A hop may have a ceiling, which is the
most margin that its radios can give. This program asks what two margins give, and then plans the
margins for a target. Put it in src/main.stet in place of the first one.

```stet
import grants
import firm/rainvault { Hop, Link }

fn main() {
  harbor = rainvault.load_site(grants.readable("records"), "harbor")
  rainforest = rainvault.load_site(grants.readable("records"), "rainforest")
  long = Link { length_km: 8.0, frequency_ghz: 18.0, polarization: :vertical }
  short = Link { length_km: 3.0, frequency_ghz: 23.0, polarization: :horizontal }
  first = Hop { site: harbor, link: long }
  second = Hop { site: rainforest, link: short, ceiling_db: 40.0 }

  answer = rainvault.route_availability([first.with_margin(17.0), second.with_margin(29.0)])
  Console.print("17 dB and 29 dB give {answer.end_to_end}")
  Console.print("{rainvault.plan_route([first, second], 99.98)}")
}
```

```sh
stet run
```

The tool prints:

```text
17 dB and 29 dB give at least 99.9802%
margins: 16.5 dB, 29.5 dB
route: at least 99.9802%, with an outage of at most 105 minutes a year
hop 1: at least 99.9923%
hop 2: at least 99.9879% (weakest)
```

There's also a demo, which prints one link's answers for each site in a folder. Run it from the
package's folder, with `stet run demo/main.stet -- ../first_tool/records`.

## Asking about a link
| Call | What it does |
|-|-|
| `site_names(folder)` | It lists the folder's sites. |
| `load_site(folder, name)` | It reads one site's records, or fails with a `LoadError`. That takes about 0.1 s for each year of records, so keep the `Site`. |
| `site.margin(link, target)` | It returns the `Margin` for a target from 99% to 99.999%, which has up to four decimal places. Read it with `decibels()` or `half_decibel_steps`. |
| `site.availability(link, margin_db)` | It returns `:at_least(percent)`, up to 99.999%, or `:below_99`. Only the margin's whole half-decibel steps count. `reaches(target)` compares it with a target. |

A link has a positive length of at most 60 km, a frequency from 1 to 100 GHz, and a polarization
that's `:horizontal`, `:vertical` or `:circular`. A bad question fails with a `Refusal`.

## Asking about a route
A route has 1 to 50 hops, which are numbered from 1 and may share a site. Neither question reads any
records.

`route_availability(hops)` says what the hops' margins give. It takes a `HopWithMargin` for each,
which has a site, a link, a margin and perhaps a `ceiling_db`. `with_margin` keeps the hop's
ceiling, and **a margin counts only up to the ceiling**. Print the `RouteAvailability` for a report,
or read its parts:

- `hops` holds what each hop's site answers for its link and the margin that counts. Hop 1 is
  `hops[0]`.
- `end_to_end` is 100% minus the sum of the hops' outages. It's `:below_99` if any hop is, or if the
  sum is over 1%.
- `outage_minutes_per_year` is that sum in a year of 525,960 minutes, rounded up. It's none if the
  route is below 99%.
- `weakest_hop` is the number of the hop with the lowest availability, or of the first on a tie. All
  hops below 99% tie.

**Adding the outages is cautious.** It counts as if no two hops ever faded together, though one
storm often fades several. And since no hop is promised more than 99.999%, **a route can't be
promised more than 100% minus 0.001% for each hop**, which is 99.997% for three hops and 99.95% for
fifty.

`plan_route(hops, target)` finds the margins that reach a target from 99% to 99.999% with the least
total dB. On a tie it takes the highest availability, and then the smallest margin on hop 1, on hop
2 and so on. Each margin is within its hop's ceiling, of which only the whole half-decibel steps
count. The `Plan` has the `margins` and their `availability`.

Deep fades take longer to plan. In a built program, fifty hops of nearly 100 dB each take up to
about a second. Fifty hops of 60 km at 40 GHz, horizontal, in the top band are about the slowest,
and take 4 to 8 s for 99%, depending on the machine.

Both questions fail with the first `RouteRefusal` that applies:

1. `:bad_hop_count` means that there are no hops, or more than 50.
2. `:bad_hop(number, reason)` names the first hop with a bad length, else a bad frequency, else a
   margin or ceiling that isn't a number. A negative one isn't bad, and puts that hop below 99%.
3. `:unsupported_target` means that a plan's target is out of range.
4. `:out_of_reach(best)` means that no plan reaches the target. It holds the route's best
   availability within its ceilings.

## The records
The folder has one file for each site, called NAME.csv. It has one column called `time` and one
called `rate_mm_h`. Other columns are ignored.

    time,rate_mm_h
    2025-01-01T00:00:00Z,0
    2025-01-01T00:01:00Z,12.4
    2025-01-01T00:02:00Z,

There's one row for each minute, in order, dry minutes included. A time is an RFC 3339 timestamp,
and a rate is from 0 to 2,500 mm/h. A minute with no row or no rate wasn't measured, and isn't
counted.

A site is refused for the first of these reasons that applies, and the other sites can still be
loaded.

1. **A row is bad.** Each row has to be one line of CSV with a good time and a good or blank rate,
   and has to come one or more whole minutes after the last. The error gives its line.
2. **Most steps are long.** A step is the time from one measured minute to the next, and it's long
   if it's over a minute. Averages over several minutes would flatten a storm's peak.
3. **There's a long stretch**, which is 60 long steps in a row. The error gives the line of the
   measured row where the first one begins.
4. **A month falls short.** Each of the twelve calendar months needs at least 28,800 measured
   minutes, which is 20 days. Months go by UTC, and the same month of different years adds up. The
   error names the first that falls short, counting from January.
5. **There's no light rain**, which is a minute above 0 and at most 16 mm/h. Records with no rain at
   all get the same error.

## Warnings about records
The package doesn't guess at records that look valid, so find out how your supplier writes them.
These all load, and can mislead you:

- **A storm whose rates are blank, or a month that's filled in with zeros, can make a margin far too
  small.** At a site whose only storm is an hour at 80 mm/h, either one takes the first example's
  link from 31.5 dB to 3.5 dB.
- **Five-minute averages can make a margin too small.** They aren't noticed if they're repeated for
  every minute, or if they last for less than five hours at a time.
- **A missing-data code such as 999.9 is taken as real rain**, and makes a margin too large.
- **Months that were measured more often weigh more**, since all measured minutes count alike. Give
  the package whole years, because the answers are about an average year.
- **A file that's cut short inside its last rate loads**, so a last rate of 120 may count as 12.
- **One stray minute that's lighter than a tip can give a tipping bucket's site narrower bands**,
  and a margin can then give its exact rate away. A single rate above 0 and at most 2 mm/h, from a
  correction or another gauge, does that to any bucket. For a 0.25 mm or 0.01 inch bucket, so does
  one of up to 12 mm/h. The next section explains the bands.

These can puzzle you when a site is refused:

- **A cell with a quote in it has to be quoted, even in an ignored column.** Write `8" bucket` as
  `"8"" bucket"`, and close each quote on the line where it opens. The error only says that the line
  isn't a CSV row.
- **Some harmless times, such as `20250101 0001`, aren't shown in an error**, since part of them
  could be a rain rate. The error still gives the line.
- **The demo stops at the first refused site**, and prints nothing for those after it. A tool that
  should go on has to catch the `LoadError`.

## How the answers are worked out
The fade comes from ITU-R P.530-17 and P.838-3, and covers rain alone. The ITU vouches for the
method on paths of up to 60 km, so a longer one is refused. Even within that, the method can give a
long path a slightly smaller margin than a shorter one. All that it needs of a site is the rain rate
that's exceeded 0.01% of the time.

The formulas, and the tests' reference values, were written without the ITU's texts at hand. **An
engineer should compare the formulas with the ITU's texts** before the answers go into reports.

Half-decibel steps alone wouldn't hide the 0.01% rate, since a caller could search for the length at
which the margin goes up a step. So the package keeps only the rate's **band**, which is 5 mm/h or
about 10% wide, whichever is more, and answers for the worst site in that band or a lighter one.
That's the *exact margin*, which is then rounded up. It has two consequences:

- A margin can be higher than the site's own rate calls for, by up to 10% or 20% where the rain is
  heavy, and by a larger share where it's light.
- A determined caller can work out the band's top, though nothing finer. The license allows that.

A tipping bucket records so few rates that a band might hold only one of them: a 0.2 mm bucket
records only multiples of 12 mm/h. So the bands go by the site's lightest rain, which is its lowest
rate above 0.

| Lightest rain | Bands |
|-|-|
| At most 2 mm/h | The site gets the ordinary bands. |
| Above 2 and at most 12 mm/h | It gets **wide bands**, whose tops are 25, 50, 83, 113, 138, 168, 204, 248 and 301 mm/h, and then the ordinary ones from 332 up. |
| Above 12 and at most 16 mm/h | It gets wide bands whose first tops are 35, 61, 92 and 138 mm/h, and then the same as above from 168 up. |
| Above 16 mm/h, or no rain | It's refused. |

A wide band gets just the answers that a finer gauge's site with the same top gets, so it can cost
much more margin. The wide bands are made for buckets of 0.1 mm, 0.2 mm, 0.25 mm and 0.01 inch, and
one of them can hold a single rate of another gauge.

The package can't guard the files themselves. A program that can grant the folder can also open it,
so limit who can run programs where the records are.

## What's proved
Stet's prover has shown that these hold for every input.

**The answers**
- A margin is a whole number of half-decibel steps. It's never below the exact margin, and one step
  less would be.
- A larger margin never gets a lower availability.
- An availability agrees with `site.margin`. The margin that was given is enough for it, and isn't
  enough for 0.0001% more, unless the answer is already 99.999%. The answer is `:below_99` only if
  the margin isn't enough for 99%.
- A length that isn't positive, or is over 60 km, is refused as a bad length. A frequency outside
  1 to 100 GHz is refused too. The only other questions that are refused have a target out of range,
  a margin that isn't a number, or an exact margin that isn't from 0 to 10^12 dB.

The exact margin is proved to be worked out from the top of the site's band. That the formulas are
right, and that they cover every lighter rain too, is only tested.

**Routes**
- Each hop's availability is its site's answer for that link and margin, or for its ceiling if
  that's lower. The route's availability, minutes and weakest hop follow from those as "Asking
  about a route" says.
- Whatever margin a hop is given, its ceiling is enough for the availability that it's promised.
- A route is never more available than its weakest hop, and raising margins never lowers its
  availability.
- A plan's margins are whole half-decibel steps within their ceilings. Its availability is what
  `route_availability` gives for them, and reaches the target.
- If any margins in whole steps within the ceilings reach the target, there's a plan. No such
  margins have a smaller total than the plan's, or beat it by the rules for ties.
- A route is refused only for the four reasons above, in that order. A target is out of reach
  exactly when the ceilings themselves don't reach it, and the refusal holds their availability.

**What a caller can learn**
- Two loaded sites whose bands have the same top differ only in their names, even if just one band
  is wide. They get the same answer or refusal to every question, alone or in a route.
- Each ordinary band is at least 5 mm/h wide and at least 10% wide. It's either just 5 mm/h wide or
  at most 12% wide.
- A bucket of 0.1 mm, 0.2 mm, 0.25 mm or 0.01 inch gets a wide band, as long as none of its rain is
  lighter than one tip. That band holds at least two rates above 0 that the bucket can record.
- A `LoadError` holds only the name that was asked for and a reason. For a bad row, that's its line
  number, what's wrong with it and perhaps its time. All that it tells of the rate's cell is whether
  that's a bad one. A refusal for a long stretch gives just a line, and one for no light rain tells
  just that.
- A time that an error shows is that row's time cell, trimmed, and has 1 to 40 characters. Each one
  is checked before it's shown, so it's never just a number from 0 to 2,500, and has no control
  character. Noticing a rate beside other text in the cell is only tested, and so is which
  characters count as control characters.
- No question causes a panic, short of running out of stack or memory. Nor does reading a file's
  rows. That counting their minutes and listing the sites never panic is only tested.

These proofs say nothing of how long a call takes, or of how an answer or an error is printed.

**The records**
- `load_site` reads NAME.csv once, and no other file. It succeeds only if the read reached the end
  and every row was good.
- Each row gives one minute, with that row's line and time, and its rate rounded up to a whole mm/h.
  A row with no rate isn't counted, and no minute is counted twice.
- A row is refused exactly when it isn't one line of CSV, doesn't have one good time and one good or
  blank rate, or isn't a whole number of minutes after the one before.
- A file of good rows is refused exactly when most of its steps are long, 60 in a row are, a month
  has fewer than 28,800 measured minutes, or no minute has light rain. The reason that's given is
  the first of those that applies. The line is where the first long stretch begins, and the month is
  the first that falls short.
- Every `Site` comes from records that have 28,800 measured minutes in each month, and no 60 long
  steps in a row.
- A site's band is the one that holds the 0.01% rate of its measured minutes. It's a wide one
  exactly when no minute is above 0 and at most 2 mm/h, and the wide bands start at 35 exactly when
  none is above 0 and at most 12 mm/h. A wide band's top is never below the top of the ordinary band
  for the same rate.

Stet's CSV library splits the file into rows and cells, and these proofs are about the rows that it
returns. It's proved to be given all of the file. That it's given nothing else, that its rows and
line numbers are the file's, and that other columns make no difference, is only tested.

The compiler also checks that a caller can't read, print or compare what's inside a `Site`, that
`load_site` only reads, and that `site_names` only lists the folder. A public function that's added
later needs claims of its own.

## What's only tested
Tests check these on many inputs, but nothing proves them.

- The ITU formulas match P.838's table, some worked examples, and a plain version of P.530 at every
  0.1 GHz, for all three polarizations.
- The answer for a band is never more hopeful than the method's answer for the site's own rate, and
  both ends of every ordinary band get the plain version's answers for its top.
- A wide band never gives a link a smaller margin or a higher availability than the ordinary one.
- A wide band never gives a plan a smaller total. One of its hops can get less, since the outage is
  then shared differently.
- A route's answers are printed as shown above, and the longest routes are planned in good time.
- Every link of up to 60 km has a margin, and none gets over 1.5 dB less than a shorter one.
- The margin for a target gives at least that target back, and only a margin's whole steps count.
- Generated files get the band or the error that a plain reading gives, and twenty years of minutes
  can be loaded.
- A refused time is shown if it's a timestamp or has a usual layout, and isn't if there's a rate
  beside it.
- `site_names` lists just the folder's visible CSV files.
- No error's text quotes a rate, and it escapes a site's name.
- A tool can be released, whichever of the package's calls it uses.
- The steps for a first margin and a first plan print what's shown above.

## Fine points about load errors
A `LoadError` has the `site` that was asked for and a `problem`, which is `:unknown_site`,
`:unreadable(reason)` or `:invalid(fault)`. A long stretch's fault is `:long_stretch(line)`. A
refused time's is `:bad_time(line, time)`, or `:out_of_step(line, time)` if it isn't one or more
whole minutes after the last. The time is shown as the file writes it, without the CSV's quotes or
spaces at either end:

    the records for the site harbor are invalid: the time on line 2 ("2025-01-01T00:00:00") isn't an RFC 3339 timestamp

The time is none, and the message gives just the line, in these cases:

- The cell is empty, or is longer than 40 characters.
- It could hold a rain rate, as it does when the columns are swapped. That's any cell with a number
  up to 2,500 that isn't part of a date or a time of day in a usual layout, such as `73.25` or
  `2025-01-01T00:00:00Z;12`. A rate that reads as part of a time, as the 12 would in
  `2025-01-01 00:00:12`, can't be noticed.
- Once trimmed, it has a control character, which could clear a terminal or overwrite a line. Those
  are U+0000 to U+001F, U+007F to U+009F, U+2028 to U+202E and U+2066 to U+2069.

In a site's name, an error's text escapes those characters and other direction marks, as in
`\u{1b}`. `site_names`, `site.name` and an error's `site` give the name as it is, so escape it
before you print it, as the demo does.
