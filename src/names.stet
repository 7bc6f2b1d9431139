// Knows which page each name stands for.
import ./pages { Page, Redirect, Warning, have_own_titles }
import ./redirects
import ./titles

pub type Names { pages: Set<Text>, redirects: Map<Text, Redirect>, ends: Map<Text, Text> }
  claim every name, redirect in @redirects {
    redirects.end_of(@ends, name) == redirects.end_of(@ends, redirect.target)
      and @pages.has(name)
      and without_section(redirect.target, @pages) == redirect.target
  }
  claim every name, end in @ends {
    @redirects.has(name)
      and redirects.end_of(@ends, end) == end
      and without_section(end, @pages) == end
  }

const max_title_size = 4096  // A title is a file's path, and no system has longer ones.

// Whether a title is a page's name, of this size, and then a # and a section. No section starts
// with a space, which is also how a title spells an underscore.
spec fn has_section_at(title: Str, size: Int, pages: Set<Text>) -> Bool {
  0 <= size < title.size - 1
    and size <= max_title_size
    and title[size] == '#'
    and title[size + 1] != ' '
    and pages.has(title[..size])
}

// A link to a section is a link to its page. Where there's no such page, the # is part of the name,
// so that Rack #1 and Rack #2 stay apart.
fn without_section(title: Str, pages: Set<Text>) -> Str {
  claim result == title or (pages.has(result) and not pages.has(title))

  // It's the longest page whose name the title starts with, up to a #.
  claim result == title
    or (has_section_at(title, result.size, pages) and result == title[..result.size])
  claim every size in 0..title.size {
    if has_section_at(title, size, pages) { pages.has(result) and result.size >= size }
  }

  if not title.has('#') or pages.has(title) { return title }
  for size in reverse 0..min(title.size - 1, max_title_size + 1) {
    if title[size] == '#' and title[size + 1] != ' ' and pages.has(title[..size]) {
      return title[..size]
    }
  }

  title
}

fn targets_of(followed: Map<Text, Redirect>) -> Map<Text, Text> {
  claim every name: Text { result.get(name) == followed.get(name)?.target }

  var targets = Map<Text, Text>()
  for name, redirect in followed { targets[name] = redirect.target }
  targets
}

// A property's redirect to anything but a property is ignored.
spec fn followed_target(page: Page) -> Text? {
  redirect = try page.redirect
  if page.title.starts_with("Property:") and not redirect.target.starts_with("Property:") {
    none
  } else {
    redirect.target
  }
}

// A redirect is the same value as its target, and any other page is only itself.
pub spec fn Names.fits(self, all: [Page]) -> Bool {
  every page in all {
    if followed_target(page) is some(target) {
      @resolve(page.title) == @resolve(target)
    } else {
      @resolve(page.title) == page.title
    }
  }
}

pub fn Names.of(all: [Page], edit warnings: List<Warning>) -> Names {
  claim if have_own_titles(all) { result.fits(all) }
  claim (old warnings).is_prefix_of(warnings)

  pages: Set<Text> = Set.of(all.map(page => copy page.title))
  var followed = Map<Text, Redirect>()
  for done, page in all {
    invariant every name, redirect in followed {
      pages.has(name)
        and without_section(redirect.target, pages) == redirect.target
        and any earlier in all[..done] { earlier.title == name }
    }

    invariant if have_own_titles(all) {
      every earlier in all[..done] {
        if followed_target(earlier) is some(target) {
          followed.get(earlier.title) is some(redirect)
            and redirect.target == without_section(target, pages)
        } else {
          not followed.has(earlier.title)
        }
      }
    }

    redirect = page.redirect else continue
    if titles.is_property(page.title) and not titles.is_property(redirect.target) {
      message = "the redirect is ignored, since {redirect.target} isn't a property"
      warnings.push(Warning { place: redirect.place, message })
    } else {
      followed[page.title] = Redirect {
        ..redirect,
        target: without_section(redirect.target, pages),
      }
    }
  }

  ends = redirects.follow_all(targets_of(followed))
  for name, redirect in followed {
    if ends[name] == name {
      message = "the redirects from {name} go round in a loop, so that name stands for them all"
      warnings.push(Warning { place: redirect.place, message })
    }
  }

  Names { pages, redirects: followed, ends }
}

pub fn Names.has_page(self, title: Str) -> Bool { @pages.has(title) }

pub fn Names.resolve(self, title: Str) -> Str {
  claim if not @has_page(title) and not title.has('#') { result == title }

  redirects.end_of(@ends, without_section(title, @pages))
}

// No redirect is left to follow in a name that has been resolved.
pub proof fn resolving_once_is_enough(names: Names, title: Str) {
  claim names.resolve(names.resolve(title)) == names.resolve(title)
}

// The redirects that are followed from this title, in order, each with its own name.
pub fn Names.route(self, title: Str) -> List<(Text, Redirect)> {
  end = @resolve(title)
  var steps = List<(Text, Redirect)>(), at: Text = without_section(title, @pages)
  while at != end {
    redirect = @redirects[at]
    steps.push((at, redirect))
    at = redirect.target
  }

  steps
}

// The other names of each page that has some, sorted.
pub fn Names.aliases(self) -> Map<Text, List<Text>> {
  var found = Map<Text, List<Text>>()
  for name in @ends.keys().sorted() {
    if @ends[name] != name { found.get_or_insert(@ends[name], []).push(name) }
  }

  found
}
