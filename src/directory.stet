// Finds the page that a name means, in spite of a slip in its capitals or a section after it.
import ./redirects { end_of }
import ./titles

// `alike` has the titles by their case key. A slip means the first of its group.
pub type Directory { pub readonly pages: Set<Text>, pub readonly alike: Map<Text, List<Text>> }

// Each slip is forgiven at first, since only the redirects can tell whether its pages are one.
pub fn Directory.of(all: [Text]) -> Directory {
  var alike = Map<Text, List<Text>>()
  for title in all { alike.get_or_insert(titles.case_key(title), []).push(title) }
  Directory { pages: Set.of(all), alike }
}

// Stops forgiving each slip that fits different pages, since a guess could make up a fact. `ends`
// says where the redirects end. Returns whether there was such a slip.
pub fn Directory.drop_ambiguous(edit self, ends: Map<Text, Text>) -> Bool {
  before = @alike.size
  @alike.retain(
    (_, group) => group[1..].all(title => end_of(ends, title) == end_of(ends, group[0]))
  )
  @alike.size < before
}

// The title of the page that has this name, or else has it in other capitals.
pub fn Directory.title_of(self, name: Str) -> Str? {
  if @pages.has(name) { return name }
  (try @alike.get(titles.case_key(name)))[0]
}

const max_title_size = 4096  // A title is a file's path, and no system has longer ones.

// Whether a link is a page's name, of this size, and then a # and a section. No section starts
// with a space, which is also how a title spells an underscore.
spec fn Directory.has_section_at(self, link: Str, size: Int) -> Bool {
  0 <= size < link.size - 1
    and size <= max_title_size
    and link[size] == '#'
    and link[size + 1] != ' '
    and @title_of(link[..size]) is not none
}

// A link to a section is a link to its page. Where there's no such page, the # is part of the name,
// so that Rack #1 and Rack #2 stay apart.
pub fn Directory.page_of(self, link: Str) -> Str {
  claim result == link or (@pages.has(result) and not @pages.has(link))
  claim if @title_of(link) is some(title) { result == title }

  // Otherwise it's the longest page whose name the link starts with, up to a #.
  claim if @title_of(link) is none {
    if any size in 0..link.size { @has_section_at(link, size) } {
      any size in 0..link.size {
        @has_section_at(link, size)
          and @title_of(link[..size]) == result
          and every longer in size + 1..link.size { not @has_section_at(link, longer) }
      }
    } else {
      result == link
    }
  }

  if @title_of(link) is some(title) { return title }
  if not link.has('#') { return link }
  for size in reverse 0..min(link.size - 1, max_title_size + 1) {
    if link[size] == '#' and link[size + 1] != ' ' and @title_of(link[..size]) is some(title) {
      return title
    }
  }

  link
}
