# rainvault

A Stet package that turns licensed one-minute rain-rate records into fade margins and
availabilities for point-to-point microwave links, without giving out the records or their
percentiles.

## Using it
Add it with `stet add PATH_TO_THIS_FOLDER firm/rainvault`, and put `may use files.read` below its
entry in your package.stet. If that file limits your program, give it `may read records` too.

```stet
import grants
import firm/rainvault { Link }

fn main() {
  site = rainvault.load_site(grants.readable("records"), "harbor")
  link = Link { length_km: 8.0, frequency_ghz: 18.0, polarization: :vertical }

  Console.print("{site.margin(link, 99.99)}")  // 15.5 dB
  Console.print("{site.availability(link, 25.0)}")  // at least 99.998%
}
```

| Call | What it does |
|-|-|
| `site_names(folder)` | Lists the folder's sites. |
| `load_site(folder, name)` | Reads one site's records, or fails with a `LoadError`. It takes about 0.1 s for each year of records, so keep the `Site`. |
| `site.margin(link, target)` | Returns the `Margin` for a target from 99% to 99.999%, which has up to four decimal places. Read it with `decibels()` or `half_decibel_steps`. |
| `site.availability(link, margin_db)` | Returns `:at_least(percent)`, up to 99.999%, or `:below_99`. Only the margin's whole half-decibel steps count. `reaches(target)` compares it with a target. |

A link has a positive length, a frequency from 1 to 100 GHz, and a polarization that's
`:horizontal`, `:vertical` or `:circular`. A bad question fails with a `Refusal`.

The demo prints one link's answers for each site in a folder. To try it on made-up records:

    stet build demo/make_records.stet -o tmp/make_records
    stet build demo/main.stet -o tmp/demo
    tmp/make_records tmp/records
    tmp/demo tmp/records

## The records
The folder has one file for each site, called NAME.csv. Other columns are ignored.

    time,rate_mm_h
    2025-01-01T00:00:00Z,0
    2025-01-01T00:01:00Z,12.4
    2025-01-01T00:02:00Z,

There's one row for each minute, in order, dry minutes included. A rate is from 0 to 2,500 mm/h. A
minute with no row or no rate wasn't measured, and isn't counted. A site needs at least 10,000
measured minutes, but give it whole years, since the answers are about an average year.

## How the answers are worked out
The fade comes from ITU-R P.530-17 and P.838-3, and covers rain alone. The ITU vouches for the
method on paths of up to 60 km. All that it needs of a site is the rain rate that's exceeded 0.01% of
the time.

Half-decibel steps alone wouldn't hide that rate, since a caller could search for the length at
which the margin goes up a step. So the package keeps only the rate's **band**, which is 5 mm/h or
10% wide, whichever is more, and answers for the worst site in that band. That's the *exact margin*,
which is then rounded up. It has two consequences:

- A margin can be higher than the site's own rate calls for, by up to 10% or 20% where the rain is
  heavy, and by a larger share where it's light.
- A determined caller can work out the band, though nothing finer. If a gauge's own steps are wider
  than a band, the band is enough to tell which step it was.

The package can't guard the files themselves. A program that can grant the folder can also open it,
so limit who can run programs where the records are.

## What's proved
- A margin is a whole number of half-decibel steps, and is never below the exact margin.
- A larger margin never gets a lower availability, and the exact margin for a reported availability
  is never more than the margin that was given.
- A length that isn't positive, or a frequency outside the band, is refused. The only other
  questions that are refused have an infinite length, a target out of range, a margin that isn't a
  number, or an exact margin that isn't from 0 to 10^12 dB.
- A site's band is the one that holds the 0.01% rate of the minutes that were counted. Two sites in
  the same band have the same exact margins, and each band is as wide as is said above. Reading the
  minutes from the file is only tested.

The compiler also checks that a caller can't read, print or compare what's inside a `Site`, and that
the package only reads files.

## What's only tested
- The ITU formulas, against worked examples. NOTES.md says what an engineer should still check.
- That the answer for a band is never more hopeful than the method's answer for the site's own rate.
- That the margin for a target gives at least that target back, and that `decibels()` is exactly half
  the number of steps.
- Reading the files, up to twenty years of minutes, and that no error quotes a rate. An error holds
  only the site's name, a line number and a reason.
