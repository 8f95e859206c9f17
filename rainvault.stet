// Turns licensed one-minute rain-rate records into fade margins and availabilities for microwave
// links, without giving out the records or their percentiles.

pub module

// A failed guard would give the caller a message that nobody had checked for licensed values.
must only panic explicitly

import grants
import io
import system
import ./bands
import ./link
import ./records

pub type Link = link.Link
pub type Polarization = link.Polarization
pub type Refusal = link.Refusal
pub type Fault = records.Fault

// A site whose records have been read. It answers any number of questions without the folder.
pub type Site { pub readonly name: Text, climate: bands.Climate }

pub data LoadError { site: Text, problem: LoadProblem }
pub type LoadProblem = unknown_site | unreadable(system.FsError) | invalid(Fault)

LoadError is Shown {
  fn text(self) -> Text {
    match @problem {
      :unknown_site => "there are no records for the site {@site}"
      :unreadable(reason) => "can't read the records for the site {@site}: {reason}"
      :invalid(fault) => "the records for the site {@site} are invalid: {fault}"
    }
  }
}

const file_suffix = ".csv"

// Returns the names of the folder's sites, in order.
pub fn site_names(folder: grants.Readable) -> List<Text> fails io.Error uses files.read {
  var names = List<Text>()
  for entry in folder.list(".") {
    name = entry.name.strip_suffix(file_suffix) else continue
    if is_site_name(name) and entry.stat.kind is not :folder { names.push(name) }
  }

  names.sorted()
}

// Reads the file NAME.csv in the folder. That's the slow part, so keep the Site.
pub fn load_site(folder: grants.Readable, name: Str) -> Site fails LoadError uses files.read {
  if not is_site_name(name) { fail LoadError { site: name, problem: :unknown_site } }
  climate = read_climate(folder, name + file_suffix) catch e {
    problem: LoadProblem = match e {
      io.Error(failure) => if failure.reason is :missing {
        :unknown_site
      } else {
        :unreadable(failure.reason)
      }
      Fault(fault) => :invalid(fault)
    }

    fail LoadError { site: name, problem }
  }

  Site { name, climate }
}

// A slash would reach into another folder, and a name with a leading dot is a hidden file's.
fn is_site_name(name: Str) -> Bool {
  not name.is_empty() and not name.starts_with(".") and not name.has('/')
}

fn read_climate(folder: grants.Readable, file_name: Str) -> bands.Climate {
  var reader = records.Reader.new()
  folder.read_with(file_name, chunk => reader.add(chunk))
  reader.finish()
}
