// Reads the files in a mission's folder, and refuses it if a CSV file there would go unread.
import io
import ./records { Records }
import ./sheets { Sheet }

const known_files: List<Text> = ["allowances.csv", "places.csv", "packing.csv", "decisions.csv"]

pub data StrayFiles { names: List<Text> }

pub fn StrayFiles.message(self) -> Text {
  "{@names.join(", ")} would go unread: a mission has only {known_files.join(", ")} and logs/"
}

pub fn read_records(folder: Path) -> Records {
  claim if succeeds { has_read_each_csv(folder) }
  claim if succeeds { has_each_log(result.logs, path_in(folder, "logs")) }
  claim if succeeds {
    is_file(result.allowances, folder, "allowances.csv")
      and is_file(result.places, folder, "places.csv")
      and is_file(result.packing, folder, "packing.csv")
  }

  claim if succeeds {
    if result.decisions is some(sheet) {
      is_file(sheet, folder, "decisions.csv")
    } else {
      any io.list_names(listed) returned names {
        listed == folder and not names.has("decisions.csv")
      }
    }
  }

  names = io.list_names(folder) catch e {
    _ = read_sheet(folder, "allowances.csv")  // If that fails too, its message says what's wanted.
    fail e
  }

  strays = names.filter(name => is_stray(name))
  if not strays.is_empty() { fail StrayFiles { names: strays } }

  Records {
    allowances: read_sheet(folder, "allowances.csv"),
    places: read_sheet(folder, "places.csv"),
    packing: read_sheet(folder, "packing.csv"),
    logs: read_log_files(path_in(folder, "logs")),
    // A broken link is listed, and so is refused. Passing over it could undo a rejection.
    decisions: if names.has("decisions.csv") { read_sheet(folder, "decisions.csv") } else { none },
  }
}

// Whether each visible CSV file that's directly in the folder was read.
pub spec fn has_read_each_csv(folder: Path) -> Bool {
  any io.list_names(listed) returned names {
    listed == folder and every name in names {
      name.starts_with(".")
        or not name.lower_ascii().ends_with(".csv")
        or any read_sheet(from, file) returned _ { from == folder and file == name }
    }
  }
}

spec fn is_file(sheet: Sheet, folder: Path, name: Text) -> Bool {
  any read_sheet(from, file) returned read { from == folder and file == name and read == sheet }
}

fn is_stray(name: Str) -> Bool {
  name.lower_ascii().ends_with(".csv") and not name.starts_with(".") and not known_files.has(name)
}

// Whether a file is hidden, or else was read and has its text among the sheets that were found.
spec fn has_log(found: [Sheet], folder: Path, name: Text) -> Bool {
  name.starts_with(".") or any read_sheet(from, file) returned read {
    from == folder and file == name and any sheet in found { sheet.text == read.text }
  }
}

spec fn has_each_log(found: [Sheet], folder: Path) -> Bool {
  any io.list_names(listed) returned names {
    listed == folder and every name in names { has_log(found, folder, name) }
  }
}

// Every file that isn't hidden is read, so that no log is passed over because of its extension.
fn read_log_files(folder: Path) -> List<Sheet> {
  claim if succeeds { has_each_log(result, folder) }

  names = io.list_names(folder)
  var found = List<Sheet>()
  for index, name in names {
    invariant every done in names[..index] { has_log(found, folder, done) }

    if name.starts_with(".") { continue }
    found.push(Sheet { ..read_sheet(folder, name), name: "logs/{name}" })
  }

  found
}

fn read_sheet(folder: Path, name: Str) -> Sheet {
  claim if succeeds {
    any io.read_text(path, _) returned text {
      path == path_in(folder, name) and text == result.text
    }
  }

  Sheet { name, text: io.read_text(path_in(folder, name)) }
}

fn path_in(folder: Path, name: Str) -> Path { "{folder}/{name}" }
