// Turns paths as they were typed into those that start at the top of the fast folder.
import cli
import io
import ./archive

pub data NotInArchive {}

pub NotInArchive is Shown {
  fn text(self) -> LogLine { "it isn't among the episodes in the fast folder" }
}

// It follows links, so the answer can change while a command runs.
pub fn resolve(fast: Path, typed: Path) -> Text {
  top = io.real_path(fast).trim_suffix("/") + "/"
  full = io.real_path(typed).trim_suffix("/") + "/"
  below = full.strip_prefix(top) else fail NotInArchive {}
  if below.starts_with("{archive.state_folder}/") { fail NotInArchive {} }
  below.trim_suffix("/")
}

// Whether one of the typed `paths` has led to `path`.
pub spec fn was_resolved_from(path: Str, paths: [cli.File]) -> Bool {
  any resolve(_, asked) returned found {
    found == path and any typed in paths { identical(asked, typed.path()) }
  }
}

// Leaves out those that lead nowhere in the fast folder.
pub fn resolve_all(fast: Path, paths: [cli.File]) -> List<Text> {
  paths.filter_map(typed => resolve(fast, typed.path()) catch _ { none })
}

// A hold that's gone can be named by the path that it had, or just as it's listed. Returns none if
// nothing is at `typed`, and it's none of the `gone` holds' paths.
pub fn resolve_hold(fast: Path, typed: cli.File, gone: [Text]) -> Text? {
  resolve(fast, typed.path()) catch io.Error { reason: :missing | :not_folder, .. } {
    return find_gone(fast, typed, gone)
  }
}

fn find_gone(fast: Path, typed: cli.File, gone: [Text]) -> Text? {
  text = trim("{typed}")
  for path in gone {
    if not path.ends_with(text.cut_last('/').1 else text) { continue }
    had = fast.inside(path) else continue
    is_spelled_out = text == path or text == "{trim(fast.display())}/{path}"
    if is_spelled_out or is_same_path(typed.path(), had) { return path }
  }

  none
}

fn trim(path: Str) -> Text { path.trim_prefix("./").trim_suffix("/") }

// Neither has to exist. It can't tell if a file has taken the name of one of their folders.
fn is_same_path(a: Path, b: Path) -> Bool {
  (io.is_within(a, b) and io.is_within(b, a)) catch io.Error { reason: :not_folder, .. } { false }
}
