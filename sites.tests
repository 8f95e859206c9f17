// Loads sites from a fake disk, as a caller would, for the tests of the package's public calls.

import grants
import system { FakeDisk }
import ./rainvault { Fault, LoadError, Site }
import ./samples { link_a }

with Fs, Disk, FileInfo, FileControl = FakeDisk.new()

pub fn put(file_name: Str, text: Str) { Fs.files[file_name] = copy text.bytes }
pub fn load(name: Str) -> Site { rainvault.load_site(grants.fake_folder().readable, name) }

// The file is gone once the site is loaded, so no question can read it.
pub fn site_from(text: Str, name: Str = "quay") -> Site {
  put("{name}.csv", text)
  site = load(name)
  Fs.files.clear()
  site
}

// The margin that link A needs for 99.99% at a site with these records.
pub fn usual_margin_db(text: Str) -> F64 { site_from(text).margin(link_a, 99.99).decibels() }

pub fn load_error(name: Str) -> LoadError {
  _ = load(name) catch e { return e }
  panic("the site shouldn't load")
}

// Checks both the values and the message of the error for a site with these records.
pub fn expect_refusal(text: Str, fault: Fault, message: Str) {
  put("quay.csv", text)
  error = load_error("quay")
  expect error == LoadError { site: "quay", problem: :invalid(fault) }
  expect "{error}" == "the records for the site quay are invalid: {message}"
}
