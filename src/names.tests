import ./pages

fn names_of(texts: [(Str, Str)]) -> (Names, List<Text>) {
  var warnings = List<Warning>()
  names = Names.of(texts.map(((title, text)) => pages.parse(title, title, text)), edit warnings)
  (names, warnings.map(warning => "{warning.place.file}: {warning.message}"))
}

test "a double redirect reaches its page, which needn't exist" {
  (names, warnings) = names_of([("B", "#REDIRECT [[C]]"), ("A", "#REDIRECT [[B]]")])
  expect names.resolve("A") == "C" and warnings == []
  expect names.route("A").map(((name, _)) => copy name) == ["A", "B"]
  expect names.route("C").is_empty()
  expect names.aliases()["C"] == ["A", "B"]
}

test "a # starts a section only if the page exists" {
  (names, _) = names_of([("A", "#REDIRECT [[C#Top]]"), ("C", ""), ("C#2", ""), ("Rack", "")])
  expect names.resolve("A#Disks") == "C"
  for name in ["Rack #1", "C#", "C#2"] { expect names.resolve(name) == name }
}

test "a page with a # in its name has sections too" {
  (names, _) = names_of([("C", ""), ("C#", ""), ("Rack #1", "")])
  expect names.resolve("Rack #1#Power") == "Rack #1"
  expect names.resolve("C##History") == "C#"
  expect names.resolve("C#Unlike C#") == "C"
}

test "a # before a space starts no section, in a redirect either" {
  (names, _) = names_of([("A", "#REDIRECT [[C#_10]]"), ("C", ""), ("C# 11", "")])
  expect names.resolve("A") == "C# 10"
  expect names.resolve("C# 10#History") == "C# 10#History"
  expect names.resolve("C# 11#History") == "C# 11"
}

test "a loop gets one warning, and its names are one value" {
  (names, warnings) =
    names_of([("A", "#REDIRECT [[B]]"), ("B", "#REDIRECT [[C]]"), ("C", "#REDIRECT [[B]]")])
  expect names.resolve(each("A", "B", "C")) == "B"
  expect names.route("C").size == 1
  expect warnings
    == ["B: the redirects from B go round in a loop, so that name stands for them all"]
}

expect names_of([("P", "#REDIRECT [[Property:P]]")]).0.resolve("P") == "Property:P"

test "a property can only redirect to a property" {
  (names, warnings) = names_of([("Property:P", "#REDIRECT [[Q]]")])
  expect names.resolve("Property:P") == "Property:P"
  expect warnings == ["Property:P: the redirect is ignored, since Q isn't a property"]
}

test "a slip means its page, and is no step of a route and no alias" {
  (names, warnings) = names_of([("Web", "#REDIRECT [[ATLAS#Disks]]"), ("Atlas", "")])
  expect names.resolve(each("ATLAS", "WEB", "WEB#top")) == "Atlas" and warnings == []
  expect names.route("WEB").map(((name, redirect)) => "{name}>{redirect.target}") == ["Web>Atlas"]
  expect names.route("ATLAS").is_empty()
  expect names.aliases() == Map.of_pairs([("Atlas", ["Web"])])
}

test "the longest page counts, even if it takes a slip or its letters have other sizes" {
  (names, _) = names_of([("RACK", ""), ("Rack#a", ""), ("Aⱥ", "")])
  expect names.resolve(each("RACK#A", "RACK#A#Power")) == "Rack#a"
  expect names.resolve("Rack#b") == "RACK"
  expect names.resolve("AȺ#Top") == "Aⱥ"
  expect names.resolve("Rack# 2") == "Rack# 2"
}

test "pages that differ only in case stay apart, and a slip that fits both means neither" {
  (names, warnings) = names_of([("AIX", ""), ("Aix", each("", "#REDIRECT [[Provence]]"))])
  expect names.resolve("AIX") == "AIX" and names.resolve("AIX#Top") == "AIX"
  expect names.resolve("Aix") != "AIX" and warnings == []
  for name in ["AIx", "AIx#Top"] { expect names.resolve(name) == name }
}

test "a redirect to its exact title is a loop" {
  (names, warnings) = names_of([("Hall", each("#REDIRECT [[Hall]]", "#REDIRECT [[hall#Top]]"))])
  expect names.resolve(each("Hall", "HALL")) == "Hall"
  expect warnings
    == ["Hall: the redirects from Hall go round in a loop, so that name stands for them all"]
}

test "a redirect to its own title in other capitals leads to that name" {
  (names, warnings) = names_of([("Hall", "#REDIRECT [[HALL]]"), ("Annex", "#REDIRECT [[HALL]]")])
  expect names.resolve(each("Hall", "HALL", "HaLL", "Annex")) == "HALL" and warnings == []
  expect names.route("Annex").size == 1 and names.route("HALL").is_empty()
  expect names.aliases() == Map.of_pairs([("HALL", ["Annex", "Hall"])])
}

test "two redirects that mend one name in different ways give two values, with warnings" {
  (names, warnings) = names_of([("ASH", "#REDIRECT [[ASh]]"), ("Ash", "#REDIRECT [[AsH]]")])
  expect names.resolve("ASH") == "ASh" and names.resolve("Ash") == "AsH"
  expect warnings == [
    "ASH: ASh means no page, since it fits several: ASH, Ash",
    "Ash: AsH means no page, since it fits several: ASH, Ash",
  ]
}

test "a redirect mends its capitals even if its target also fits a different page" {
  (names, _) = names_of([("ASH", "#REDIRECT [[ASh]]"), ("Ash", "#REDIRECT [[Ash]]")])
  expect names.resolve("ASH") == "ASh" and names.is_exact("ASh")
  expect names.ambiguity_in("ASh") is not none
}

expect names_of([("Property:P", "#REDIRECT [[HALL]]"), ("Hall", "")]).1
  == ["Property:P: the redirect is ignored, since Hall isn't a property"]

test "a slip that fits a page and a redirect to it means the page" {
  page = ("Old Hall", "")
  redirect = ("Old hall", each("#REDIRECT [[Old Hall]]", "#REDIRECT [[OLD HALL]]"))
  (names, warnings) = names_of(if each(true, false) { [page, redirect] } else { [redirect, page] })
  expect names.resolve(each("OLD HALL", "Old hall")) == "Old Hall" and warnings == []
  expect names.route("OLD HALL").is_empty() and names.route("Old hall").size == 1
}

test "a slip that fits several redirects to one page follows one of them" {
  (names, warnings) = names_of([
    ("ITS", each("#REDIRECT [[Its]]", "#REDIRECT [[ITs]]")),
    ("Its", "#REDIRECT [[IT DESK]]"),
    ("IT Desk", ""),
    ("IT desk", "#REDIRECT [[IT Desk]]"),
  ])
  expect names.resolve(each("ITS", "ITs")) == "IT Desk" and warnings == []
  expect names.route("ITs").map(((name, _)) => copy name) == ["Its"]
}

test "no redirect leads to a guess, and no other slip is forgiven because of one" {
  (names, _) = names_of([
    ("AIX", ""),
    ("Aix", ""),
    ("UNIX", "#REDIRECT [[AIX]]"),
    ("Unix", "#REDIRECT [[AIx]]"),
  ])
  expect names.resolve("Unix") == "AIx" and names.resolve("UNix") == "UNix"
}

// What follows compares generated wikis, whose titles may differ only in case, with a slow model.
type Word = ash | bay | elm

data Spelling { word: Word, has_second_up: Bool, has_third_up: Bool }

fn Spelling.title(self) -> Text {
  (lower, upper) = (@word.name, @word.name.upper_ascii())
  second = if @has_second_up { upper[1..2] } else { lower[1..2] }
  third = if @has_third_up { upper[2..] } else { lower[2..] }
  "{upper[..1]}{second}{third}"
}

// `targets` has each page, and where it redirects to. Returns none if some reading is a loop.
fn model_value(name: Str, targets: Map<Text, Text?>, seen: [Text]) -> Text? {
  if seen.has(name) { return none }
  if targets.get(name) is some(redirect) {
    target = redirect else return name
    return model_value(target, targets, seen + [name])
  }

  var values = Set<Text>()
  for title in targets.keys().filter(title => title.equals_no_case_ascii(name)) {
    values.add(try model_value(title, targets, seen + [name]))
  }

  if values.size == 1 { values.keys()[0] } else { name }
}

fn pages_of(targets: Map<Text, Text?>, section: Str = "") -> List<Page> {
  targets.map((title, target) => {
    pages.parse(title, title, target.map(it => "#REDIRECT [[{it}{section}]]") else "")
  })
}

test "a slip means the one value that its pages have, or else itself" (
  plan: List<(Spelling, Spelling?)>,
  asked: List<Spelling>,
) {
  targets = Map.of(plan, ((page, target)) => (page.title(), target.map(it => it.title())))
  var warnings = List<Warning>()
  names = Names.of(pages_of(targets), edit warnings)
  for name in targets.keys() + asked.map(it => it.title()) {
    value = names.resolve(name)
    if model_value(name, targets, []) is some(expected) { expect value == expected }

    // A name that isn't the same value as each title that it fits never goes untold.
    fitted = targets.keys().filter(title => title.equals_no_case_ascii(name)).sorted()
    is_left = not targets.has(name) and fitted.any(title => names.resolve(title) != value)
    expect names.ambiguity_in(name)
      == if is_left {
        "{name} means no page, since it fits several: {fitted.join(", ")}"
      } else {
        none
      }

    // Even among loops, a slip is never a guess, and a route leads to the value.
    if not targets.has(name) and value != name {
      for title, _ in targets {
        if title.equals_no_case_ascii(name) { expect names.resolve(title) == value }
      }
    }

    if names.route(name).last() is some((_, redirect)) { expect redirect.target == value }
  }
}

// Where the redirects from a page end as they're written, with the last page on the way. Returns
// none for a loop.
fn written_end(title: Str, targets: Map<Text, Text?>) -> (Text, Text)? {
  var last: Text = title, at: Text = title
  for _ in 0..=targets.size {
    some(some(target)) = targets.get(at) else return (last, at)
    last = at
    at = target
  }

  none
}

test "redirects are only called a loop if they're one as written, or by a slip for another name" (
  plan: List<(Spelling, Spelling?)>,
) {
  targets = Map.of(plan, ((page, target)) => (page.title(), target.map(it => it.title())))
  for title, _ in targets {
    (last, end) = written_end(title, targets) else return
    if not targets.has(end) and not end.equals_no_case_ascii(last) { return }
  }

  section = each("", "#Top")
  var warnings = List<Warning>()
  names = Names.of(pages_of(targets, section), edit warnings)
  expect not warnings.any(warning => warning.message.contains("loop"))

  // An end keeps its spelling, if each title that it fits leads to it. With no page, its # is
  // part of its name.
  for title, _ in targets {
    (_, end) = written_end(title, targets) else panic("there's no loop")
    twins = targets.keys().filter(other => other.equals_no_case_ascii(end))
    if twins.all(other => written_end(other, targets)?.1 == end) {
      value = if targets.has(end) { end } else { end + section }
      expect names.resolve(title) == value and names.resolve(end) == value
      expect names.route(value).is_empty() and names.ambiguity_in(value) is none
    }
  }
}
