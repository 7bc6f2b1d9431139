// Knows which page each name stands for.
import ./pages { Page, Redirect, Warning }
import ./redirects
import ./titles

pub type Names { pages: Set<Text>, redirects: Map<Text, Redirect>, ends: Map<Text, Text> }

// A link to a section is a link to its page. Where there's no such page, the # is part of the name,
// so that Rack #1 and Rack #2 stay apart.
fn without_section(title: Str, pages: Set<Text>) -> Str {
  page = title.cut('#').0
  if pages.has(page) and not pages.has(title) and not title.ends_with("#") { page } else { title }
}

pub fn Names.of(all: [Page], edit warnings: List<Warning>) -> Names {
  pages: Set<Text> = Set.of(all.map(page => copy page.title))
  var followed = Map<Text, Redirect>()
  for page in all {
    redirect = page.redirect else continue
    if titles.is_property(page.title) and not titles.is_property(redirect.target) {
      message = "the redirect is ignored, since {redirect.target} isn't a property"
      warnings.push(Warning { place: redirect.place, message })
    } else {
      followed[page.title] = Redirect {
        ..redirect,
        target: without_section(redirect.target, pages),
      }
    }
  }

  ends = redirects.follow_all(
    Map.of_pairs(followed.map((name, redirect) => (copy name, copy redirect.target)))
  )
  for name, redirect in followed {
    if ends[name] == name {
      message = "the redirects from {name} go round in a loop, so that name stands for them all"
      warnings.push(Warning { place: redirect.place, message })
    }
  }

  Names { pages, redirects: followed, ends }
}

pub fn Names.has_page(self, title: Str) -> Bool { @pages.has(title) }

pub fn Names.resolve(self, title: Str) -> Str {
  redirects.end_of(@ends, without_section(title, @pages))
}

// The redirects that are followed from this title, in order, each with its own name.
pub fn Names.route(self, title: Str) -> List<(Text, Redirect)> {
  end = @resolve(title)
  var steps = List<(Text, Redirect)>(), at: Text = without_section(title, @pages)
  while at != end {
    redirect = @redirects[at]
    steps.push((at, redirect))
    at = redirect.target
  }

  steps
}

// The other names of each page that has some, sorted.
pub fn Names.aliases(self) -> Map<Text, List<Text>> {
  var found = Map<Text, List<Text>>()
  for name in @ends.keys().sorted() {
    if @ends[name] != name { found.get_or_insert(@ends[name], []).push(name) }
  }

  found
}
