// Paths that start at the top of the fast folder, such as "s1/a.mxf" or "s1".
//
// A folder's path has one other form, with a slash, as in "s1/", or "./" for the top. Only a
// Sighting has that, since holds are saved and printed so. The last two functions convert.

pub const top = ""

// The top is in itself.
pub fn folder_of(path: Str) -> Str {
  (parent, name) = path.cut_last('/')
  if name is none { top } else { parent }
}

// It takes either form, and leaves a folder's slash on its name.
pub fn name_of(path: Str) -> Str {
  (parent, name) = path.trim_suffix("/").cut_last('/')
  if name is none { path } else { path[parent.size + 1..] }
}

expect ["a", "s1/a", "s1/extras/", "./"].map(path => name_of(path)) == ["a", "a", "extras/", "./"]

pub fn folders_above(path: Str) -> List<Text> {
  var folders: List<Text> = [top]
  for at, byte in path.bytes {
    if byte == '/' { folders.push(path[..at]) }
  }

  folders
}

expect folders_above("a/b/c") == ["", "a", "a/b"]

pub spec fn is_below(path: Str, folder: Str) -> Bool {
  folder == "" or path.starts_with(folder + "/")
}

// Hidden files belong to other programs, such as a transfer that's under way.
pub fn is_hidden(path: Str) -> Bool { "/{path}".contains("/.") }

pub fn with_slash(folder: Str) -> Text {
  if folder == top { "./" } else { "{folder}/" }
}

// A file's path stays as it is.
pub fn without_slash(path: Str) -> Str {
  if path == "./" { top } else { path.trim_suffix("/") }
}

test "a folder's path gets its slash and loses it again" {
  (plain, slashed) = each(("", "./"), ("s1", "s1/"), ("s1/.x", "s1/.x/"))
  expect with_slash(plain) == slashed and without_slash(slashed) == plain
}
