// Reads a wiki from a folder of .wiki files. It reads all of it or fails, since a page that was
// passed over could hide a contradiction.
import io
import ./pages { Page }
import ./titles

pub data Refusal { message: Text }

fn last_name(path: Str) -> Str { path.cut_last('/').1 else path }

// What macOS and Emacs leave beside a file. Other names with a dot are pages, as .NET.wiki is.
fn is_litter(name: Str) -> Bool { name.starts_with("._") or name.starts_with(".#") }

// A page's file without its ending, which may be in any case.
fn stem_of(file: Str) -> Str? {
  (stem, ending) = file.cut_last('.')
  if (try ending).equals_no_case_ascii("wiki") and not is_litter(last_name(file)) {
    stem
  } else {
    none
  }
}

fn is_hidden(path: Str) -> Bool { last_name(path).starts_with(".") }

// Where a hidden folder or page stands, and its name there in one spelling.
fn hidden_name(path: Str) -> (Text, Text)? {
  if not is_hidden(path) { return none }
  (path.trim_suffix(last_name(path)), try titles.parse(last_name(path)))
}

// All that's below a folder, sorted. That leaves out what's in a hidden folder, unless a page of
// its name stands beside it, as .NET.wiki does for the subpages in .NET/.
fn entries_below(folder: Path) -> List<io.WalkEntry> {
  var entries = io.walk(folder, enter: below => not is_hidden(below))
  hidden_pages = Set.of(entries.filter_map(entry => {
    if entry.stat.kind is :folder { none } else { hidden_name(try stem_of(entry.name)) }
  }))

  var subpages = List<io.WalkEntry>()
  for entry in entries {
    if entry.stat.kind is :folder
        and hidden_name(entry.name) is some(name)
        and hidden_pages.has(name) {
      for inner in entries_below(entry.path) {
        subpages.push(io.WalkEntry { ..inner, name: "{entry.name}/{inner.name}" })
      }
    }
  }

  entries.append(subpages)
  entries.sort_by(entry => entry.name[..])
  entries
}

// Returns the pages in the order of their files' names.
pub fn read_pages(folder: Path) -> List<Page> {
  claim if succeeds { pages.have_own_titles(result) }

  // Every file that it tries to read becomes a page, or else the whole run fails.
  claim if succeeds {
    not (io.read_text failed _) and io.read_text.calls.size == result.size
  }

  // UTF-16 can pass for UTF-8, but then has a NUL byte beside each bracket of a mark.
  claim before pages.parse(_, _, contents) { not contents.has(0) }

  var found = List<Page>(), files_by_title = Map<Text, Text>()
  for entry in entries_below(folder) {
    invariant pages.have_own_titles(found)
      and every page in found { files_by_title.has(page.title) }

    invariant io.read_text.calls.size == found.size

    file = entry.name
    if entry.stat.kind is :folder or is_litter(last_name(file)) { continue }
    if entry.stat.kind is :link {
      fail Refusal { message: "{file} is a symbolic link, and those aren't followed" }
    }

    stem = stem_of(file) else continue
    if entry.stat.kind is not :file { fail Refusal { message: "{file} isn't a regular file" } }

    title = titles.of_file(stem) else fail Refusal { message: "{file} can't be a page's name" }
    if files_by_title.put(title, file) is some(other) {
      fail Refusal { message: "{other} and {file} are both the page {title}" }
    }

    text = io.read_text(entry.path)
    if text.has(0) {
      fail Refusal { message: "{file} holds a NUL byte, so it may be UTF-16 and not UTF-8" }
    }

    found.push(pages.parse(title, file, text))
  }

  if found.is_empty() { fail Refusal { message: "the folder has no .wiki files" } }
  found
}
