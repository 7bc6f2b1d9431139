// Finds the page that a name means, in spite of a slip in its capitals or a section after it.
import ./redirects { end_of }
import ./titles

// A name fits the titles that differ from it only in case, and `alike` groups those by their key.
// A name that isn't exact is a slip, and means the first of its group, unless its key is
// `ambiguous`. `mended` has the exact names that have no page.
pub type Directory {
  pub readonly pages: Set<Text>,
  pub readonly alike: Map<Text, List<Text>>,
  pub readonly ambiguous: Set<Text> = Set(),
  pub readonly mended: Set<Text> = Set(),
}
  claim every key, group in @alike {
    not group.is_empty() and every title in group { @pages.has(title) and has_key(title, key) }
  }
  // A group leaves none of its titles out, and is only ambiguous if it has several.
  claim every title in @pages {
    @alike.get(titles.case_key(title)) is some(group) and group.has(title)
  }
  claim every title in @pages {
    if @ambiguous.has(titles.case_key(title)) { @has_twin(title) }
  }

// Making a key takes memory, so the claims have to say that those calls return.
pub spec fn has_key(title: Str, key: Str) -> Bool {
  titles.case_key(title) returns _ and titles.case_key(title) == key
}

// Whether another page's title differs from this one only in case.
pub spec fn Directory.has_twin(self, title: Str) -> Bool {
  any other in @pages { other != title and has_key(other, titles.case_key(title)) }
}

// Whether the titles that one forgiven slip fits are all one value, given where the redirects end.
pub spec fn Directory.is_unambiguous(self, ends: Map<Text, Text>) -> Bool {
  every key, group in @alike {
    @ambiguous.has(key) or every title in group { end_of(ends, title) == end_of(ends, group[0]) }
  }
}

// Whether a name fits this title, if it fits any.
pub spec fn Directory.fits_title_if_any(self, name: Str, title: Str) -> Bool {
  every key, _ in @alike {
    if has_key(name, key) { has_key(title, key) }
  }
}

// Each slip is forgiven at first, since only the redirects can tell whether its pages are one.
pub fn Directory.of(all: [Text]) -> Directory {
  claim every title: Text { result.pages.has(title) == all.has(title) }
  claim result.mended.is_empty()

  var alike = Map<Text, List<Text>>()
  for done, title in all {
    invariant every key, group in alike {
      not group.is_empty() and every other in group { all.has(other) and has_key(other, key) }
    }

    invariant every earlier in all[..done] {
      alike.get(titles.case_key(earlier)) is some(group) and group.has(earlier)
    }

    alike.get_or_insert(titles.case_key(title), []).push(title)
  }

  Directory { pages: Set.of(all), alike }
}

fn is_one_value(group: [Text], ends: Map<Text, Text>) -> Bool {
  group.size == 1 or group.all(title => end_of(ends, title) == end_of(ends, group[0]))
}

// Stops forgiving each slip that fits different pages, since a guess could make up a fact. `ends`
// says where the redirects end. Returns whether there was such a slip.
pub fn Directory.drop_ambiguous(edit self, ends: Map<Text, Text>) -> Bool {
  claim identical(self, Directory { ..old self, ambiguous: @ambiguous })
  claim result or (identical(self, old self) and @is_unambiguous(ends))

  var is_changed = false
  for key, group in @alike {
    if not is_one_value(group, ends) and @ambiguous.add(key) { is_changed = true }
  }

  is_changed
}

// If the redirect from `title` only changes its capitals, to a name with no page, stops taking its
// target for a slip. Returns whether it was one until now.
pub fn Directory.mend(edit self, title: Str, target: Str) -> Bool {
  claim identical(self, Directory { ..old self, mended: @mended })
  claim result or identical(self, old self)
  claim every name in @mended {
    (old @mended).has(name) or (name == target and @fits_title_if_any(name, title))
  }

  name = @name_in(target) else return false
  not @pages.has(name) and titles.case_key(name) == titles.case_key(title) and @mended.add(target)
}

// Whether the wiki itself spells a name this way: as a page's title, or in a redirect that mends
// its own capitals.
pub fn Directory.is_exact(self, name: Str) -> Bool { @pages.has(name) or @mended.has(name) }

// The title of the page that has this name, or else has it in other capitals.
pub fn Directory.title_of(self, name: Str) -> Str? {
  claim if result is some(title) {
    @pages.has(title) and titles.case_key(title) == titles.case_key(name)
  }

  if @pages.has(name) { return name }
  key = titles.case_key(name)
  if @ambiguous.has(key) { return none }
  (try @alike.get(key))[0]
}

const max_title_size = 4096  // A title is a file's path, and no system has longer ones.

// Whether a link could be a title of this size, and then a # and a section. No section starts with
// a space, which is also how a title spells an underscore.
spec fn may_cut_at(link: Str, size: Int) -> Bool {
  0 <= size < link.size - 1
    and size <= max_title_size
    and link[size] == '#'
    and link[size + 1] != ' '
}

// Whether that title is a page's.
spec fn Directory.has_section_at(self, link: Str, size: Int) -> Bool {
  may_cut_at(link, size) and @title_of(link[..size]) is not none
}

// A link to a section is a link to its page. Where there's no such page, the # is part of the name,
// so that Rack #1 and Rack #2 stay apart.
pub fn Directory.page_of(self, link: Str) -> Str {
  claim result == link or (@pages.has(result) and not @pages.has(link))
  claim if @mended.has(link) { result == link }
  claim if not @mended.has(link) and @title_of(link) is some(title) { result == title }

  // Otherwise it's the longest page whose name the link starts with, up to a #.
  claim if not @mended.has(link) and @title_of(link) is none {
    if any size in 0..link.size { @has_section_at(link, size) } {
      any size in 0..link.size {
        @has_section_at(link, size)
          and @title_of(link[..size]) == result
          and every longer in size + 1..link.size { not @has_section_at(link, longer) }
      }
    } else {
      result == link
    }
  }

  if @is_exact(link) { return link }
  look_up_longest(link, name => @title_of(name)) else link
}

// Looks up a whole link, and then what's before each # that could start a section, from the last
// to the first. Returns the first answer.
fn look_up_longest(link: Str, look_up: pure fn(Str) -> Str?) -> Str? {
  claim if look_up(link) is some(found) { result == found }
  claim if look_up(link) is none {
    if result is none {
      every size in 0..link.size { not may_cut_at(link, size) or look_up(link[..size]) is none }
    } else {
      any size in 0..link.size {
        may_cut_at(link, size)
          and look_up(link[..size]) == result
          and every longer in size + 1..link.size {
            not may_cut_at(link, longer) or look_up(link[..longer]) is none
          }
      }
    }
  }

  if look_up(link) is some(found) { return found }
  if not link.has('#') { return none }
  for size in reverse 0..min(link.size - 1, max_title_size + 1) {
    if starts_section(link, size) and look_up(link[..size]) is some(found) { return found }
  }

  none
}

fn starts_section(link: Str, at: Size) -> Bool { link[at] == '#' and link[at + 1] != ' ' }

// The longest name in a link that fits any title, as it's written and without its section. Unlike
// `page_of`, this stops at a slip that fits different pages.
fn Directory.name_in(self, link: Str) -> Str? {
  look_up_longest(link, name => if @alike.has(titles.case_key(name)) { name } else { none })
}

// If a link has a slip that fits different pages, returns it with their titles, sorted.
pub fn Directory.ambiguous_slip(self, link: Str) -> (Str, List<Text>)? {
  if @ambiguous.is_empty() or @pages.has(link) { return none }
  name = try @name_in(link)
  key = titles.case_key(name)
  if @pages.has(name) or not @ambiguous.has(key) { return none }
  (name, @alike[key].sorted())
}

pub spec fn Directory.means(self, link: Str, page: Str) -> Bool {
  @page_of(link) returns _ and @page_of(link) == page
}

pub proof fn titles_mean_themselves(known: Directory) {
  claim every title in known.pages { known.means(title, title) }
}
