test "spellings of one title" {
  written = each(
    "Main hall",
    "main_hall",
    " :main \n hall_",
    "Main&nbsp;hall\u{200e}",
    "&#77;ain hall",
    "\u{200f}Main hall",
  )
  expect parse(written) == "Main hall"
}

test "spellings of one property" {
  expect parse_property(each("runs_on", "property : runs on", ":Property:Runs on"))
    == "Property:Runs on"
  expect of_file(each("Property/Runs_on", "Property:Runs on")) == "Property:Runs on"
}

test "what no page could be called" {
  expect parse(
    each("", " _ ", ":", "Property:", "user :", "\{\{PAGENAME}}", "a|b", "a<b", "a\u{1b}b")
  ) is none
}

expect parse("Main Hall") != parse("Main hall")
expect parse("e\u{301}cole") == "École"
expect parse("R&amp;D") == "R&D"
expect tidy("?a=1&copy=2&b;&") == "?a=1&copy=2&b;&"
expect of_file("Atlas/Backups") == "Atlas/Backups"
expect parse("\u{202a}Atlas\u{202c}") == "Atlas"
expect parse("Atlas\u{200b}") == "Atlas"
expect parse("Room&#95;101") == "Room 101"

// Unicode's own list of direction marks, and the hints for breaking lines.
fn unseen_chars() -> List<Char> {
  var found = "\u{ad}\u{200b}\u{2060}\u{feff}".char_list()
  ranges = unicode.property_ranges("Bidi_Control") else panic("Unicode has this property")
  for range in ranges.chunks(2) {
    for code in range[0]..=range[1] {
      found.push(Char.of(u32(code)) else panic("it's a character"))
    }
  }

  found
}

test "an unseen character changes no name or text, wherever it is" {
  name = "property: é_b &"
  unseen = each(unseen_chars())
  for (at, _) in unicode.char_indices(name) {
    written = "{name[..at]}{unseen}{name[at..]}"
    expect parse(written) == parse(name) and tidy(written) == tidy(name)
  }
}

test "a character means the same in a name when it's written as an entity" {
  for code in u8(32)..127 { expect parse("a&#{code};b") == parse("a{Char(code)}b") }
}

expect parse("a\u{200c}b") != parse("ab")  // A joiner changes how a Persian word is read.

table Prefix | text: Str  | is_namespace: Bool {
  property   | "Property" | true
  user       | "User"     | true
  category   | "Category" | true
  file       | "File"     | true
  template   | "Template" | true
  help       | "Help"     | true
  lab        | "Lab"      | false
  users      | "Users"    | false
}

// What follows a prefix, and how it's spelled in a namespace.
table Rest | text: Str  | in_namespace: Str {
  lower    | "éa"       | "Éa"
  upper    | "Éa"       | "Éa"
  second   | "éA"       | "ÉA"
  prefixed | "user : a" | "User : a"
}

data Name { prefix: Prefix, is_shouted: Bool, is_spaced: Bool, rest: Rest }

fn Name.written(self) -> Text {
  prefix = if @is_shouted { @prefix.text.upper_ascii() } else { @prefix.text.lower_ascii() }
  "{prefix}{if @is_spaced { " :_" } else { ":" }}{@rest.text}"
}

fn every_name() -> Name {
  Name {
    prefix: each(Prefix.all),
    is_shouted: each(false, true),
    is_spaced: each(false, true),
    rest: each(Rest.all),
  }
}

test "a name in a namespace has one spelling, and any other keeps its own" {
  name = every_name()
  title = if name.prefix.is_namespace {
    "{name.prefix.text}:{name.rest.in_namespace}"
  } else {
    "{name.prefix.text[..1]}{name.written()[1..].replace("_", " ")}"
  }

  expect parse(name.written()) == title and of_file(name.written()) == title
}

test "a mark names its property's page, whatever the property's name starts with" {
  name = every_name()
  if name.prefix is :property { return }  // That prefix may be left out.
  written = name.written()
  expect parse_property(written) == parse("Property:{written}")
  expect parse_property(written) == of_file("Property/{written}")
}

expect of_file("User/jsmith") == "User/jsmith"

test "titles that differ only in case have one key, in any alphabet" {
  (one, other) = each(
    ("North Campus", "NORTH cAMPUS"),
    ("École", "ÉCOLE"),
    ("Москва", "МОСКВА"),
    ("Οδος", "ΟΔΟΣ"),
    ("Straße", "STRAẞE"),
    ("Aⱥ", "AȺ"),
    ("Aǰ", "AJ\u{30c}"),
  )
  expect case_key(one) == case_key(other)
}

test "an accent, another letter or two letters for one is more than case" {
  (one, other) = each(
    ("École", "Ecole"),
    ("Straße", "STRASSE"),
    ("Oﬃce", "OFFICE"),
    ("Kırk", "Kirk"),
    ("İzmir", "Izmir"),
    ("Room ①", "Room 1"),
  )
  expect case_key(one) != case_key(other)
}
