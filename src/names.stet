// Knows which page each name stands for.
import ./directory { Directory }
import ./pages { Page, Redirect, Warning, have_own_titles }
import ./redirects
import ./titles

pub type Names { directory: Directory, redirects: Map<Text, Redirect>, ends: Map<Text, Text> }
  claim every name, redirect in @redirects {
    redirects.end_of(@ends, name) == redirects.end_of(@ends, redirect.target)
      and @directory.pages.has(name)
      and @directory.page_of(redirect.target) == redirect.target
  }
  claim every name, end in @ends {
    @redirects.has(name) and redirects.end_of(@ends, end) == end and @directory.page_of(end) == end
  }

fn targets_of(followed: Map<Text, Redirect>) -> Map<Text, Text> {
  claim every name: Text { result.get(name) == followed.get(name)?.target }

  var targets = Map<Text, Text>()
  for name, redirect in followed { targets[name] = redirect.target }
  targets
}

// A property's redirect to anything but a property is ignored.
spec fn followed_target(page: Page) -> Text? {
  redirect = try page.redirect
  if page.title.starts_with("Property:") and not redirect.target.starts_with("Property:") {
    none
  } else {
    redirect.target
  }
}

// A redirect is the same value as its target, and any other page is only itself.
pub spec fn Names.fits(self, all: [Page]) -> Bool {
  every page in all {
    if followed_target(page) is some(target) {
      @resolve(page.title) == @resolve(target)
    } else {
      @resolve(page.title) == page.title
    }
  }
}

// Of titles that differ only in case, a slip means a page before a redirect, so that no redirect is
// cited without need. A redirect to the same name comes last, since it may be that very slip.
fn preference(page: Page) -> Int {
  redirect = page.redirect else return 0
  if titles.case_key(redirect.target) == titles.case_key(page.title) { 2 } else { 1 }
}

fn is_ignored(title: Str, redirect: Redirect) -> Bool {
  titles.is_property(title) and not titles.is_property(redirect.target)
}

// The redirects that count, each with the page that its target means.
fn redirects_in(all: [Page], known: Directory) -> Map<Text, Redirect> {
  var followed = Map<Text, Redirect>()
  for done, page in all {
    invariant every name, redirect in followed {
      known.page_of(redirect.target) == redirect.target
        and any earlier in all[..done] { earlier.title == name }
    }

    invariant if have_own_titles(all) {
      every earlier in all[..done] {
        if followed_target(earlier) is some(target) {
          followed.get(earlier.title) is some(redirect) and redirect.target == known.page_of(target)
        } else {
          not followed.has(earlier.title)
        }
      }
    }

    if page.redirect is some(redirect) and not is_ignored(page.title, redirect) {
      followed[page.title] = Redirect { ..redirect, target: known.page_of(redirect.target) }
    }
  }

  followed
}

// A redirect's target may be a slip that turns out to fit different pages. Then the redirects have
// to be followed again.
fn Names.settle(all: [Page]) -> Names {
  claim if have_own_titles(all) { result.fits(all) }

  ranked = all.map(page => (preference(page), page.title[..])).sorted_by(pair => pair.0)
  var known = Directory.of(ranked.map(pair => copy pair.1))
  loop {
    followed = redirects_in(all, known)
    ends = redirects.follow_all(targets_of(followed))
    if not known.drop_ambiguous(ends) {
      return Names { directory: known, redirects: followed, ends }
    }
  }
}

pub fn Names.of(all: [Page], edit warnings: List<Warning>) -> Names {
  claim if have_own_titles(all) { result.fits(all) }
  claim (old warnings).is_prefix_of(warnings)

  names = Names.settle(all)
  for page in all {
    redirect = page.redirect else continue
    if is_ignored(page.title, redirect) {
      target = names.directory.title_of(redirect.target) else redirect.target
      message = "the redirect is ignored, since {target} isn't a property"
      warnings.push(Warning { place: redirect.place, message })
    }
  }

  for name, redirect in names.redirects {
    if names.ends[name] == name {
      message = "the redirects from {name} go round in a loop, so that name stands for them all"
      warnings.push(Warning { place: redirect.place, message })
    }
  }

  names
}

pub fn Names.has_page(self, title: Str) -> Bool { @directory.pages.has(title) }

pub fn Names.resolve(self, title: Str) -> Str {
  // A name that matches no page is only itself.
  claim if not title.has('#')
      and (every page in @directory.pages { titles.case_key(page) != titles.case_key(title) }) {
    result == title
  }

  redirects.end_of(@ends, @directory.page_of(title))
}

// No redirect is left to follow in a name that has been resolved.
pub proof fn resolving_once_is_enough(names: Names, title: Str) {
  claim names.resolve(names.resolve(title)) == names.resolve(title)
}

// Whether any redirect is followed from this title. A slip or a section alone isn't one.
pub fn Names.is_redirected(self, title: Str) -> Bool {
  page = @directory.page_of(title)
  redirects.end_of(@ends, page) != page
}

// The redirects that are followed from this title, in order, each with its own name.
pub fn Names.route(self, title: Str) -> List<(Text, Redirect)> {
  end = @resolve(title)
  var steps = List<(Text, Redirect)>(), at: Text = @directory.page_of(title)
  while at != end {
    redirect = @redirects[at]
    steps.push((at, redirect))
    at = redirect.target
  }

  steps
}

// The other names of each page that has some, sorted.
pub fn Names.aliases(self) -> Map<Text, List<Text>> {
  var found = Map<Text, List<Text>>()
  for name in @ends.keys().sorted() {
    if @ends[name] != name { found.get_or_insert(@ends[name], []).push(name) }
  }

  found
}
