// Reads a wiki from a folder of .wiki files. It reads all of it or fails, since a page that was
// passed over could hide a contradiction.
import io
import ./pages { Page }
import ./titles

pub data Refusal { message: Text }

fn last_name(path: Str) -> Str { path.cut_last('/').1 else path }

// What macOS and Emacs leave beside a file. Other names with a dot are pages, as .NET.wiki is.
fn is_litter(name: Str) -> Bool { name.starts_with("._") or name.starts_with(".#") }

// Returns the pages in the order of their files' names.
pub fn read_pages(folder: Path) -> List<Page> {
  claim if succeeds { pages.have_own_titles(result) }

  // Every file that it tries to read becomes a page, or else the whole run fails.
  claim if succeeds {
    not (io.read_text failed _) and io.read_text.calls.size == result.size
  }

  var found = List<Page>(), files_by_title = Map<Text, Text>()
  for entry in io.walk(folder, enter: below => not last_name(below).starts_with(".")) {
    invariant pages.have_own_titles(found)
      and every page in found { files_by_title.has(page.title) }

    invariant io.read_text.calls.size == found.size

    file = entry.name
    if entry.stat.kind is :folder or is_litter(last_name(file)) { continue }
    if entry.stat.kind is :link {
      fail Refusal { message: "{file} is a symbolic link, and those aren't followed" }
    }

    stem = file.strip_suffix(".wiki") else continue
    if entry.stat.kind is not :file { fail Refusal { message: "{file} isn't a regular file" } }

    title = titles.of_file(stem) else fail Refusal { message: "{file} can't be a page's name" }
    if files_by_title.put(title, file) is some(other) {
      fail Refusal { message: "{other} and {file} are both the page {title}" }
    }

    found.push(pages.parse(title, file, io.read_text(entry.path)))
  }

  if found.is_empty() { fail Refusal { message: "the folder has no .wiki files" } }
  found
}
