import system { FakeDisk }
import ./samples { file_of }

with Fs, Disk, FileInfo, FileControl = FakeDisk.new()

fn put(name: Str, text: Str) { Fs.files[name] = copy text.bytes }
fn load(name: Str) -> Site { load_site(grants.fake_folder().readable, name) }

fn load_error(name: Str) -> LoadError {
  _ = load(name) catch e { return e }
  panic("the site shouldn't load")
}

test "each visible CSV file is a site" {
  for name in ["b.csv", "a-2.csv", "a.csv", "LICENSE.txt", "._a.csv", ".csv", "old.csv/c.csv"] {
    put(name, "")
  }

  expect site_names(grants.fake_folder().readable) == ["a", "a-2", "b"]
}

test "a site is loaded by its name, whatever the other files hold" {
  put("São Paulo.csv", file_of(["99", "42"]))
  put("broken.csv", "?")
  expect load("São Paulo").name == "São Paulo"
}

test "a name that isn't a file in the folder is unknown" {
  put("old/quay.csv", file_of([]))
  name = each("quay", "old/quay", "../quay", "")
  expect load_error(name) == LoadError { site: name, problem: :unknown_site }
}

test "a file that can't be read isn't taken for a missing one" {
  put("quay.csv", file_of([]))
  Fs.denied.push("quay.csv")
  expect load_error("quay").problem == :unreadable(:denied)
}

test "an error says where the fault is, and is the same whatever the rates are" {
  rate = each("0", "73.25", "118")
  (bad_row, fault) = each(
    ("{rate},{rate}\n", "the time on line 4 isn't an RFC 3339 timestamp"),
    (samples.row(2, "{rate}mm"), "the rain rate on line 4 isn't a possible number of mm/h"),
    (samples.row(2, "\"{rate}"), "line 4 isn't a CSV row with one cell for each column"),
    (samples.row(1, rate), "the time on line 4 isn't one or more whole minutes after the last"),
    (samples.row(2, rate), "fewer than 10,000 minutes were measured"),
  )
  put("quay.csv", file_of([rate, rate], 2) + bad_row)
  expect "{load_error("quay")}" == "the records for the site quay are invalid: {fault}"
}

test "a read that fails partway never gives a site from part of its records" {
  put("quay.csv", file_of([], 12_000) + "the last line is bad")
  simulate(() => { expect load("quay") fails _ })
}
