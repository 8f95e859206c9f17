# Reviews

## 2027-01-07, at 52bbf1d
**One bug found.** This review looked where the one below didn't.

### Bug: a program that calls `plan_route` can't be released
**Input.** In an empty folder, write `stet 55` in package.stet, and run
`stet add PATH_TO_THIS_FOLDER firm/rainvault`. Add the grants that README.md asks for, so that
package.stet ends:

      may use files.read

    limits src/main.stet
      may read records

Copy README.md's example under "Routes" to src/main.stet, unchanged, and run `stet release`.

**The right answer** is a release in out/. SPEC.md asks for a package that planning tools import,
this is README.md's own example, and `stet release` is how a Stet program is shipped.

**What it did.** After about 25 s it exited with 1, and built nothing:

    deps/firm.rainvault/proofs/planner.stet:71: not proved: no proof was found. The search reached its limit at the end of the function.
      It couldn't prove `tail is some(_)`.
      4 more claims are held up by this one, with no other problem found so far: deps/firm.rainvault/planner.stet:93, 95, 160, 161.
    ...
    release: FAILED: the claim at deps/firm.rainvault/proofs/planner.stet:71 isn't proved.

- It failed every time: with two empty caches, with `--fresh`, `--thorough` or `--no-tests`, and
  with a plan for just one hop. The caller's `stet prove --thorough` stops at the same line.
- Callers of each of the other functions are released.
- The same caller's `stet build` works and gives a plan. Its `stet prove deps` passes, as does
  `stet release` of the package itself, and the caller's release still fails afterwards.

### What else was tried
All of this behaved as documented.

- 300 routes of 4 to 50 hops, with repeated hops and ceilings. Each printed plan or refusal matches
  a separate planner's, given the package's answers for single links.
- Every band top, at each 0.5 GHz and 0.25 km. No path gets over 1.5 dB less than a shorter one.
- 60,000 files with damaged rows, before and after the last ticket. Each got the same reason and
  line. Two errors showed a rate that had run into its time, which is case 6 below.
- About 50 files as suppliers might write them: exports in the style of pandas and R, summer time,
  titles, totals, rows of units, 200 other columns, UTF-16 and gzip.
- Loads on several tasks and cores at once, loads that a deadline cut short, and grants that limit
  names or sizes. None gave an answer from part of a file.
- The 79 tests that can run as JavaScript and as Wasm.

### For the owner to decide
These go with the nine below, and use the same link and year.

10. **A gauge that fails in a storm gives too small a margin, with no warning.** An hour at 80 mm/h
    in July needs 31.5 dB. With that hour's rates blank, or July's first eleven days, it's 3.5 dB.
    The input is extreme, but storms are when gauges lose power, and a third of each month may be
    missing. A `Site` doesn't say how much was. Should it?
11. **A month of zeros passes for a measured month.** With all of July blank, that site is refused.
    With all of July 0, as a blocked gauge or a supplier who fills gaps would write it, it gets
    3.5 dB. A month can really be dry, but README.md's warnings don't name this case.
12. **`with_margin` ignores the hop's ceiling.** At a 36 mm/h site, a hop with a ceiling of 17 dB
    and `with_margin(25.0)` is reported as at least 99.997%. Its radios can give only 99.9902%.
13. **A quote in an ignored column refuses the site.** One note of `8" bucket` or `said "ok"`, not
    itself in quotes, gets "isn't a CSV row with one cell for each column". That's strict CSV, but
    the message doesn't mention the quote, and the planner often can't open the file.
14. **The demo stops at the first refused site.** With a bad bay.csv beside a good harbor.csv, it
    prints bay's error and nothing for harbor. Tools that copy its loop will do the same.

## 2027-01-07, at 012e382
**No bug found.**

### What was tried
All of it went through a separate program that added the package.

- 40,000 margins and availabilities on ten generated sites, with fine gauges and all four buckets.
  They match a separate model, and no margin is below the one for the site's own rate. The model
  has the same coefficients, so an engineer still has to check those against the ITU's texts.
- 600 plans of up to three hops, with ties and ceilings, which match trying every margin. Fifty hops
  of 60 km took under 1 s at 70 mm/h, and up to 5 s at 2,500 mm/h, where README.md says about 2 s.
- Questions at the limits, with NaN, infinity, -0 and the shortest length, and 0, 50 and 51 hops.
- Files with odd line endings, byte order marks, stray quotes, huge cells, a leap second, the years
  0 and 9999, and twenty years of minutes. Files that were doubled, reversed, cut short, or replaced
  or emptied while being read. Odd names, a pipe, and links into and out of the folder.
- 36 odd time cells, README.md's two examples, and getting inside a `Site` by a trace, JSON, a
  `Set`, a wrapper or a private module.

### For the owner to decide
The program does what README.md or NOTES.md says in each of these, but a user could be hurt. The
margins are for 8 km at 18 GHz, vertical, at 99.99%. Each site has a year of minutes, which are dry
but for one at 1 mm/h and those that are named.

**Too small a margin, with no warning**
1. **Five-minute records are accepted if enough one-minute records come with them.** Sixty minutes
   at 80 mm/h, five minutes apart, need 31.5 dB. Add three more years of the same rain as
   five-minute averages, and the file loads and gives 9.5 dB. The rule counts rows, so up to five
   sixths of a file's time can be five-minute records. One year of those averages, repeated for
   every minute, gives 9.5 dB too. Should a long run of five-minute rows be refused?
2. **Part of an extra year dilutes the storms.** An hour at 80 mm/h in July needs 31.5 dB. Add a dry
   January to March of the next year, and it's 3.5 dB. This input is an extreme one, but any file
   that ends partway through a year leans towards the months that it has twice. Should the months
   be weighted equally?
3. **A file that's cut short inside its last rate loads.** With 53 minutes at 120 mm/h, one of them
   the last row, the margin is 44.5 dB. Cut that `120` to `12`, and it's 7.5 dB. It matters only if
   that minute decides the band.

**A licensed rate can get out**

4. **The lowest wide band gives away the rate of a 0.25 mm or 0.01 inch bucket.** With 3,000 minutes
   at 15.24 mm/h and no others, the margin is 11.5 dB, which shows a band top of 25. The band's only
   other rate is 0, which would mean at most 52 wet minutes a year. So a caller who knows the gauge
   knows that the 0.01% rate is 15.24 mm/h. That meets rule 8 in NOTES.md, but hardly rule 4.
5. **So does one light minute in a bucket's records.** With a 0.2 mm bucket, sites at 36 and 48 mm/h
   both get 20.5 dB. With one minute at 1 mm/h they get 17.0 and 20.5 dB, and each of those bands
   holds just one multiple of 12. A gauge with other steps, such as 16 mm/h, can be alone in a wide
   band too, as 128 is between 113 and 138.
6. **An error shows a rate that has run into its time.** The cells `2025-01-01 00:00:12.4`,
   `2025-01-01 00:00:00 +12` and `20250101000073.25` are all shown. This is the open question in
   NOTES.md.

**Others**

7. **Some common times aren't shown, though the ticket asks for them.** Each of these gets only its
   line number: `20250101 0001`, `2025-01-01 00:01 UTC+01:00`, `2025-01-01 00:01:00,000`,
   `Wed Jan  1 00:01:00 2025`, `01 Okt 2025 00:01`, `2025年1月1日 0:01` and `1.7357E+09`. That's more
   than the "few" in NOTES.md suggests, and README.md doesn't say which layouts are usual.
8. **A missing-data code counts as rain.** Adding an hour of 999.9 takes 31.5 dB to 277.5 dB.
9. **A shown time isn't escaped.** A cell's escape codes and carriage returns reach the message, so
   a supplier's file can clear the planner's terminal or overwrite a line of a log.
