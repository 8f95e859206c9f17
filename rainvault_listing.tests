// Which files are sites, and how a site is found by its name.

import grants
import system { FakeDisk }
import ./rainvault { LoadError, site_names }
import ./samples { file_of, year_of }
import ./sites { load, load_error, put }

with Fs, Disk, FileInfo, FileControl = FakeDisk.new()

test "each visible CSV file is a site" {
  for name in ["b.csv", "a-2.csv", "a.csv", "LICENSE.txt", "._a.csv", ".csv", "old.csv/c.csv"] {
    put(name, "")
  }

  expect site_names(grants.fake_folder().readable) == ["a", "a-2", "b"]
}

test "a site is loaded by its name, whatever the other files hold" {
  put("São Paulo.csv", year_of(["99", "42"]))
  put("broken.csv", "?")
  expect load("São Paulo").name == "São Paulo"
}

test "a name that isn't a file in the folder is unknown" {
  put("old/quay.csv", file_of([]))
  name = each("quay", "old/quay", "../quay", "")
  expect load_error(name) == LoadError { site: name, problem: :unknown_site }
}

test "a file that can't be read isn't taken for a missing one" {
  put("quay.csv", file_of([]))
  Fs.denied.push("quay.csv")
  expect load_error("quay").problem == :unreadable(:denied)
}
