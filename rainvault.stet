// Turns licensed one-minute rain-rate records into fade margins and availabilities for microwave
// links, without giving out the records or their percentiles.

pub module

// A failed guard would give the caller a message that nobody had checked for licensed values.
must only panic explicitly

import error as errors
import grants
import io
import system
import ./availability
import ./bands
import ./fade
import ./link
import ./margin { decibels_in }
import ./planner
import ./records
import ./route
import ./series

part hop, route_questions, proofs/routes

pub type Link = link.Link
pub type Polarization = link.Polarization
pub type Percent = fade.Percent
pub type Covered = fade.Covered
pub type Margin = margin.Margin
pub type Availability = availability.Availability
pub type Refusal = link.Refusal
pub type Fault = records.Fault

// A site whose records have been read. It answers any number of questions without the folder.
pub type Site {
  pub readonly name: Text,
  climate: bands.Climate,
  // The rows of its file, which only proofs have.
  minutes: ProofOnly<List<series.Minute>>,
}
  claim series.is_usable(@minutes)
  claim bands.is_climate_of(@climate, series.rates_of(@minutes))

// Returns the fade margin that the link needs to be available `target` percent of the time.
pub fn Site.margin(self, path: Link, target: Percent) -> Margin fails Refusal uses nothing {
  claim never panics
  claim if not is_supported_length(path) { fails :bad_length }
  claim if not is_supported(path) or target < 99 or target > 99.999 {
    fails
  } else {
    succeeds == (0.0 <= @exact_margin_db(path, target) <= 1e12)
  }

  // The margin covers the fade, and one step less wouldn't.
  claim if succeeds { result.decibels() >= @exact_margin_db(path, target) }
  claim if succeeds and result.half_decibel_steps > 0 {
    decibels_in(result.half_decibel_steps - 1) < @exact_margin_db(path, target)
  }

  if path.refusal() is some(reason) { fail reason }
  if not (fade.min_percent <= target <= fade.max_percent) { fail :unsupported_target }
  margin.covering(@exact_margin_db(path, target)) else fail :fade_too_large
}

// Returns the availability that the link has with this fade margin. Only the margin's whole
// half-decibel steps count.
pub fn Site.availability(self, path: Link, margin_db: F64) -> Availability fails Refusal
    uses nothing {
  claim never panics except ["deep recursion"]
  claim if not is_supported_length(path) { fails :bad_length }
  claim succeeds == (is_supported(path) and not margin_db.is_nan())
  claim if succeeds and result is :at_least(percent) {
    @exact_margin_db(path, percent) <= margin_db
  }

  // The answer agrees with `margin`: this margin is enough for it, and not for the next one up.
  claim if succeeds {
    match result {
      :below_99 => not @is_enough(path, margin_db, 99)
      :at_least(percent) => @is_enough(path, margin_db, percent)
        and (percent == 99.999 or not @is_enough(path, margin_db, percent + 0.0001))
    }
  }

  if path.refusal() is some(reason) { fail reason }
  if margin_db.is_nan() { fail :bad_margin }
  availability.given_by(bands.fade_curve(@climate, path), margin_db)
}

pub proof fn margins_are_whole_steps(answer: Margin) {
  claim answer.decibels() == decibels_in(answer.half_decibel_steps)
}

pub proof fn availability_never_decreases(site: Site, path: Link, smaller_db: F64, larger_db: F64) {
  require is_supported(path), smaller_db <= larger_db

  claim if site.availability(path, smaller_db) is :at_least(before) {
    site.availability(path, larger_db) is :at_least(after) and after >= before
  }

  availability.never_decreases(bands.fade_curve(site.climate, path), smaller_db, larger_db)
}

// Two sites whose bands have the same top hold just the same, apart from their names, and give the
// same answer or refusal to every question. So no series of questions can tell them apart, even if
// only one of the bands is wide.
pub proof fn only_the_band_shows(a: Site, b: Site, path: Link, target: Percent, margin_db: F64) {
  require a.band_top() == b.band_top()

  claim identical(a, Site { ..b, name: a.name, minutes: a.minutes })
  claim if a.margin(path, target) returns answer { b.margin(path, target) == answer }
  claim if a.margin(path, target) fails reason { b.margin(path, target) fails reason }
  claim if a.availability(path, margin_db) returns answer {
    b.availability(path, margin_db) == answer
  }

  claim if a.availability(path, margin_db) fails reason {
    b.availability(path, margin_db) fails reason
  }
}

// The exact margin is worked out for the top of the band that holds the file's own 0.01% rate.
pub proof fn answers_are_for_the_top_of_the_band(site: Site, path: Link, target: Covered) {
  spec top = site.band_top()

  claim bands.reference_rate(series.rates_of(site.minutes)) <= top
  claim identical(
    site.exact_margin_db(path, target),
    fade.FadeCurve.up_to_rate(path, F64(top)).exact_db(target),
  )
}

spec fn Site.band_top(self) -> Int { bands.band_top_for(series.rates_of(@minutes)) }

// Whether `margin_db` is at least the margin that the site gives for this target.
spec fn Site.is_enough(self, path: Link, margin_db: F64, target: Percent) -> Bool {
  @margin(path, target) returns needed and needed.decibels() <= margin_db
}

fn Site.exact_margin_db(self, path: Link, target: Covered) -> F64 {
  bands.fade_curve(@climate, path).exact_db(target)
}

pub spec fn is_supported(path: Link) -> Bool {
  is_supported_length(path) and 1.0 <= path.frequency_ghz <= 100.0
}

spec fn is_supported_length(path: Link) -> Bool { 0.0 < path.length_km <= 60.0 }

pub data LoadError { site: Text, problem: LoadProblem }
pub type LoadProblem = unknown_site | unreadable(system.FsError) | invalid(Fault)

LoadError is Shown {
  fn text(self) -> Text {
    // The name may come from a supplier's file, so it mustn't act on a terminal.
    name = errors.printable(@site, Int.max_value())
    match @problem {
      :unknown_site => "there are no records for the site {name}"
      :unreadable(reason) => "can't read the records for the site {name}: {reason}"
      :invalid(fault) => "the records for the site {name} are invalid: {fault}"
    }
  }
}

const file_suffix = ".csv"

// Returns the names of the folder's sites, in order.
pub fn site_names(folder: grants.Readable) -> List<Text> fails io.Error uses files.read {
  claim never uses files except [grants.Readable.list]

  var names = List<Text>()
  for entry in folder.list(".") {
    name = entry.name.strip_suffix(file_suffix) else continue
    if is_site_name(name) and entry.stat.kind is not :folder { names.push(name) }
  }

  names.sorted()
}

// Reads the file NAME.csv in the folder. That's the slow part, so keep the Site.
pub fn load_site(folder: grants.Readable, name: Str) -> Site fails LoadError uses files.read {
  // The file is looked for unless the name is empty, hidden or in another folder.
  claim if name.is_empty() or name.starts_with(".") or name.has('/') {
    fails and grants.Readable.read_with never called
  } else {
    grants.Readable.read_with called
  }

  // The site has its name and the minutes of one whole reading of its own file.
  claim never uses series.Series.add except [records.Reader.end_line]
  claim never uses files except [grants.Readable.read_with]
  claim before grants.Readable.read_with(_, file_name) { file_name == name + ".csv" }
  claim records.Reader.new.calls.size <= 1 and grants.Readable.read_with.calls.size <= 1
  claim if succeeds {
    grants.Readable.read_with returned _ and records.Reader.add never failed
  }

  claim if succeeds {
    result.name == name
      and any records.Reader.finish(reader) returned _ { result.minutes == reader.series.minutes }
  }

  // A panic's message could hold a rate too. These three only count, and could overflow.
  claim never panics except [series.Steps.add, series.Months.add, bands.Tally.add]

  // An error holds only the name, and a reason that the disk or the reader gave.
  claim if fails error {
    error == LoadError { site: name, problem: error.problem } and match error.problem {
      :unknown_site | :unreadable(_) => grants.Readable.read_with never returned _
      :invalid(fault) => records.Reader.add failed fault or records.Reader.finish failed fault
    }
  }

  claim if fails error and error.problem is :invalid(fault) { not records.shows_unsafe_time(fault) }

  if not is_site_name(name) { fail LoadError { site: name, problem: :unknown_site } }
  read_site(folder, name) catch e {
    problem: LoadProblem = match e {
      io.Error(failure) => if failure.reason is :missing {
        :unknown_site
      } else {
        :unreadable(failure.reason)
      }
      Fault(fault) => :invalid(fault)
    }

    fail LoadError { site: name, problem }
  }
}

// A slash would reach into another folder, and a name with a leading dot is a hidden file's.
fn is_site_name(name: Str) -> Bool {
  not name.is_empty() and not name.starts_with(".") and not name.has('/')
}

fn read_site(folder: grants.Readable, name: Str) -> Site {
  var reader = records.Reader.new()
  folder.read_with(name + file_suffix, chunk => {
    claim records.Reader.add(chunk: chunk) called and records.Reader.add.calls.size == 1

    reader.add(chunk)
  })

  climate = reader.finish()
  Site { name, climate, minutes: reader.series.minutes }
}
