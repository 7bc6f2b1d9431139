import ./pages

fn wiki_of(texts: [(Str, Str)]) -> Wiki {
  Wiki.of(texts.map(((title, text)) => pages.parse(title, title, text)))
}

fn Wiki.describe(self, at: Size) -> Text {
  "{@text(@facts[at].triple.property)}={@text(@facts[at].triple.value)}"
}

fn campus() -> Wiki {
  wiki_of([
    ("Property:In", "It nests [[Is transitive::yes]]. Its opposite is [[Inverse of::Holds]]."),
    ("Room", "Nice. It's in [[In::Old hall]]."),
    ("Old hall", "#REDIRECT [[Hall]]"),
    ("Campus", "It has a [[Holds::Hall]]."),
  ])
}

expect campus().box_titles() == ["Campus", "Hall", "Property:In", "Room"]
expect campus().facts_of("Nowhere").is_empty()

test "a fact is traced through a redirect, an inverse and a chain" {
  wiki = campus()
  facts = wiki.facts_of("Room")
  expect facts.map(at => wiki.describe(at)) == ["Property:In=Campus", "Property:In=Hall"]
  expect wiki.evidence(facts[0]).map(source => "{source.place.file}: {source.sentence.value}") == [
    "Room: It's in [[In::Old hall]].",
    "Campus: It has a [[Holds::Hall]].",
    "Property:In: It nests [[Is transitive::yes]].",
    "Property:In: Its opposite is [[Inverse of::Holds]].",
    "Old hall: (Old hall redirects to Hall)",
  ]
}

test "values are compared by what they mean" {
  (type_name, one, same, other) = each(
    ("Page", "B", "alias", "C"),
    ("Number", "1000", "1,000.0", "1001"),
    ("Date", "2027-01-09", "9 Jan 2027", "1 Sep 2027"),
    ("Boolean", "yes", "True", "no"),
    ("Text", "B", " B ", "Alias"),
  )
  for (second, count) in [(same, 0), (other, 1)] {
    wiki = wiki_of([
      ("Property:P", "[[Has type::{type_name}]] [[Is single-valued::true]]"),
      ("Alias", "#REDIRECT [[B]]"),
      ("A", "[[P::{one}]] [[P::{second}]]"),
    ])
    expect wiki.contradictions.size == count and wiki.warnings.is_empty()
  }
}

test "declarations that disagree are a contradiction" {
  wiki = wiki_of([("Property:P", "[[Has type::Date]] [[Has type::Text]]")])
  expect wiki.contradictions.values().map(sides => sides.map(at => wiki.describe(at)))
    == [["Property:Has type=date", "Property:Has type=text"]]
}
