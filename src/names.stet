// Knows which page each name stands for.
import ./directory { Directory }
import ./pages { Page, Redirect, Warning, have_own_titles }
import ./redirects
import ./titles

pub type Names { directory: Directory, redirects: Map<Text, Redirect>, ends: Map<Text, Text> }
  claim every name, redirect in @redirects {
    redirects.end_of(@ends, name) == redirects.end_of(@ends, redirect.target)
      and @directory.pages.has(name)
      and @directory.means(redirect.target, redirect.target)
  }
  claim every name, end in @ends {
    @redirects.has(name) and redirects.end_of(@ends, end) == end and @directory.means(end, end)
  }
  claim @directory.is_unambiguous(@ends)

fn targets_of(followed: Map<Text, Redirect>) -> Map<Text, Text> {
  claim every name: Text { result.get(name) == followed.get(name)?.target }

  var targets = Map<Text, Text>()
  for name, redirect in followed { targets[name] = redirect.target }
  targets
}

// A property's redirect to anything but a property is ignored.
spec fn followed_target(page: Page) -> Text? {
  redirect = try page.redirect
  if page.title.starts_with("Property:") and not redirect.target.starts_with("Property:") {
    none
  } else {
    redirect.target
  }
}

spec fn are_titles_of(known: Set<Text>, all: [Page]) -> Bool {
  (every page in all { known.has(page.title) }) and every title in known {
    any page in all { page.title == title }
  }
}

// Each mended name is the target of a redirect whose title it fits.
spec fn are_mended_by(known: Directory, all: [Page]) -> Bool {
  every name in known.mended {
    any page in all {
      followed_target(page) == name and known.fits_title_if_any(name, page.title)
    }
  }
}

// A redirect is the same value as its target, and any other page is only itself.
pub spec fn Names.fits(self, all: [Page]) -> Bool {
  are_titles_of(@directory.pages, all) and are_mended_by(@directory, all) and every page in all {
    if followed_target(page) is some(target) {
      @resolve(page.title) == @resolve(target)
    } else {
      @resolve(page.title) == page.title
    }
  }
}

// Of titles that differ only in case, a slip means a page before a redirect, so that no redirect is
// cited without need. A redirect to its own name comes last, since its target may be that very
// slip.
type Preference = page | redirect | redirect_to_itself

fn preference(page: Page) -> Preference {
  redirect = page.redirect else return :page
  is_to_itself = titles.case_key(redirect.target) == titles.case_key(page.title)
  if is_to_itself { :redirect_to_itself } else { :redirect }
}

fn is_ignored(title: Str, redirect: Redirect) -> Bool {
  titles.is_property(title) and not titles.is_property(redirect.target)
}

// The redirects that count, each with the page that its target means.
fn redirects_in(all: [Page], known: Directory) -> Map<Text, Redirect> {
  claim every name, redirect in result {
    known.means(redirect.target, redirect.target) and any page in all { page.title == name }
  }

  claim if have_own_titles(all) {
    every page in all {
      if followed_target(page) is some(target) {
        result.get(page.title) is some(redirect) and known.means(target, redirect.target)
      } else {
        not result.has(page.title)
      }
    }
  }

  proof directory.titles_mean_themselves(known)
  var followed = Map<Text, Redirect>()
  for done, page in all {
    invariant every name, redirect in followed {
      known.means(redirect.target, redirect.target)
        and any earlier in all[..done] { earlier.title == name }
    }

    invariant if have_own_titles(all) {
      every earlier in all[..done] {
        if followed_target(earlier) is some(target) {
          followed.get(earlier.title) is some(redirect) and known.means(target, redirect.target)
        } else {
          not followed.has(earlier.title)
        }
      }
    }

    if page.redirect is some(redirect) and not is_ignored(page.title, redirect) {
      followed[page.title] = Redirect { ..redirect, target: known.page_of(redirect.target) }
    }
  }

  followed
}

// A redirect to its own title in other capitals goes round in a loop if that's taken for a slip.
// Returns whether there was one.
fn mend_loops(all: [Page], ends: Map<Text, Text>, edit known: Directory) -> Bool {
  claim identical(known.pages, old known.pages) and identical(known.alike, old known.alike)
  claim result or identical(known, old known)
  claim every name in known.mended {
    (old known.mended).has(name) or any page in all {
      ends.has(page.title)
        and page.redirect?.target == name
        and known.fits_title_if_any(name, page.title)
    }
  }

  var is_changed = false
  for page in all {
    redirect = page.redirect else continue
    is_looping = ends.get(page.title) is some(end) and ends.has(end)
    if is_looping and known.mend(page.title, redirect.target) { is_changed = true }
  }

  is_changed
}

// A redirect's target may turn out to be no slip, or one that fits different pages. Then the
// redirects have to be followed again. That ends, since each further round takes a new mended name
// or a new ambiguous key. Neither is ever taken back, and a page gives at most one of each.
fn Names.settle(all: [Page]) -> Names {
  claim if have_own_titles(all) { result.fits(all) }

  ranked = all.map(page => (preference(page), page.title[..])).sorted_by(pair => Int(pair.0))
  var known = Directory.of(ranked.map(pair => copy pair.1))
  loop {
    invariant are_titles_of(known.pages, all)
    invariant if have_own_titles(all) { are_mended_by(known, all) }

    proof directory.titles_mean_themselves(known)
    followed = redirects_in(all, known)
    ends = redirects.follow_all(targets_of(followed))

    // Mending comes first, since it's a loop that shows a redirect to be mending its capitals.
    // Dropping its target as an ambiguous slip would break that loop, and leave the name unmended.
    if mend_loops(all, ends, edit known) { continue }
    if not known.drop_ambiguous(ends) {
      return Names { directory: known, redirects: followed, ends }
    }
  }
}

pub fn Names.of(all: [Page], edit warnings: List<Warning>) -> Names {
  claim if have_own_titles(all) { result.fits(all) }
  claim (old warnings).is_prefix_of(warnings)

  names = Names.settle(all)
  for page in all {
    redirect = page.redirect else continue
    if is_ignored(page.title, redirect) {
      target = names.directory.title_of(redirect.target) else redirect.target
      message = "the redirect is ignored, since {target} isn't a property"
      warnings.push(Warning { place: redirect.place, message })
    }

    if names.ambiguity_in(redirect.target) is some(message) {
      warnings.push(Warning { place: redirect.place, message })
    }
  }

  for name, redirect in names.redirects {
    if names.ends[name] == name {
      message = "the redirects from {name} go round in a loop, so that name stands for them all"
      warnings.push(Warning { place: redirect.place, message })
    }
  }

  names
}

// The warning for a link with a slip that fits different pages.
pub fn Names.ambiguity_in(self, link: Str) -> Text? {
  (slip, fitted) = try @directory.ambiguous_slip(link)
  "{slip} means no page, since it fits several: {fitted.join(", ")}"
}

pub fn Names.has_page(self, title: Str) -> Bool { @directory.pages.has(title) }

pub fn Names.is_exact(self, name: Str) -> Bool { @directory.is_exact(name) }

pub fn Names.resolve(self, title: Str) -> Str {
  // A name that matches no page is only itself.
  claim if not title.has('#')
      and (every page in @directory.pages { titles.case_key(page) != titles.case_key(title) }) {
    result == title
  }

  redirects.end_of(@ends, @directory.page_of(title))
}

// No redirect is left to follow in a name that has been resolved.
pub proof fn resolving_once_is_enough(names: Names, title: Str) {
  claim names.resolve(names.resolve(title)) == names.resolve(title)
}

// A slip is the same value as the only page that it fits. If it fits several, it's never taken for
// one of them unless they're all one value.
pub proof fn a_slip_means_its_page(all: [Page], names: Names, title: Str, slip: Str) {
  require names.fits(all)
  require titles.case_key(slip) returns _, titles.case_key(title) returns _
  require names.resolve(slip) returns _
  require names.has_page(title), titles.case_key(slip) == titles.case_key(title)
  claim names.resolve(slip) == names.resolve(title) or names.directory.has_twin(title)

  claim if not names.has_page(slip) and not slip.has('#') {
    names.resolve(slip) == names.resolve(title) or names.resolve(slip) == slip
  }

  known = names.directory
  prove known.page_of(title) == title
  if known.pages.has(slip) or known.mended.has(slip) { return }
  key = titles.case_key(slip)
  if not known.ambiguous.has(key) and known.alike.get(key) is some(group) {
    prove known.page_of(slip) == group[0]
    prove redirects.end_of(names.ends, title) == redirects.end_of(names.ends, group[0])
    prove names.resolve(slip) == names.resolve(title)
  } else {
    prove slip.has('#') or known.page_of(slip) == slip
    prove not names.ends.has(slip)
  }
}

// Whether any redirect is followed from this title. A slip or a section alone isn't one.
pub fn Names.is_redirected(self, title: Str) -> Bool {
  page = @directory.page_of(title)
  redirects.end_of(@ends, page) != page
}

// The redirects that are followed from this title, in order, each with its own name.
pub fn Names.route(self, title: Str) -> List<(Text, Redirect)> {
  end = @resolve(title)
  var steps = List<(Text, Redirect)>(), at: Text = @directory.page_of(title)
  while at != end {
    redirect = @redirects[at]
    steps.push((at, redirect))
    at = redirect.target
  }

  steps
}

// The other names of each page that has some, sorted.
pub fn Names.aliases(self) -> Map<Text, List<Text>> {
  var found = Map<Text, List<Text>>()
  for name in @ends.keys().sorted() {
    if @ends[name] != name { found.get_or_insert(@ends[name], []).push(name) }
  }

  found
}
