import ./pages

fn wiki_of(texts: [(Str, Str)]) -> Wiki {
  Wiki.of(texts.map(((title, text)) => pages.parse(title, title, text)))
}

fn Wiki.describe(self, at: Size) -> Text {
  "{@text(@facts[at].triple.property)}={@text(@facts[at].triple.value)}"
}

fn campus() -> Wiki {
  wiki_of([
    ("Property:In", "It nests [[Is transitive::yes]]. Its opposite is [[Inverse of::Holds]]."),
    ("Room", "Nice. It's in [[In::Old hall]]."),
    ("Old hall", "#REDIRECT [[Hall]]"),
    ("Campus", "It has a [[Holds::Hall]]."),
  ])
}

expect campus().box_titles() == ["Campus", "Hall", "Property:In", "Room"]
expect campus().facts_of("Nowhere").is_empty()

test "a fact is traced through a redirect, an inverse and a chain" {
  wiki = campus()
  facts = wiki.facts_of("Room")
  expect facts.map(at => wiki.describe(at)) == ["Property:In=Campus", "Property:In=Hall"]
  expect wiki.evidence(facts[0]).map(source => "{source.place.file}: {source.sentence.value}") == [
    "Room: It's in [[In::Old hall]].",
    "Campus: It has a [[Holds::Hall]].",
    "Property:In: It nests [[Is transitive::yes]].",
    "Property:In: Its opposite is [[Inverse of::Holds]].",
    "Old hall: (Old hall redirects to Hall)",
  ]
}

test "values are compared by what they mean" {
  (type_name, one, same, other) = each(
    ("Page", "B", "alias", "C"),
    ("Number", "1000", "1,000.0", "1001"),
    ("Date", "2027-01-09", "9 Jan 2027", "1 Sep 2027"),
    ("Boolean", "yes", "True", "no"),
    ("Text", "B", " B ", "Alias"),
  )
  for (second, count) in [(same, 0), (other, 1)] {
    wiki = wiki_of([
      ("Property:P", "[[Has type::{type_name}]] [[Is single-valued::true]]"),
      ("Alias", "#REDIRECT [[B]]"),
      ("A", "[[P::{one}]] [[P::{second}]]"),
    ])
    expect wiki.contradictions.size == count and wiki.warnings.is_empty()
  }
}

test "declarations that disagree are a contradiction" {
  wiki = wiki_of([("Property:P", "[[Has type::Date]] [[Has type::Text]]")])
  expect wiki.contradictions.values().map(sides => sides.map(at => wiki.describe(at)))
    == [["Property:Has type=date", "Property:Has type=text"]]
}

// What follows compares whole generated wikis with a model that's written from SPEC.md's words.
type Name = a | b | c | d | e
type Relation = p | q | r
type Voice = prose | comment | nowiki | indented
type Link = (Name, Relation, Name)

data Plan {
  marks: List<(Link, Voice)>,
  redirects: List<(Name, Name)>,
  inverses: List<(Relation, Relation)>,
  transitive: List<Relation>,
  single_valued: List<Relation>,
}

// A page's first redirect is the one that counts.
fn Plan.target(self, name: Name) -> Name? { (try @redirects.first_where(pair => pair.0 == name)).1 }

// Five steps reach the end of any chain of redirects, or else its loop, whose first name is taken.
fn Plan.page(self, name: Name) -> Name {
  var at = name
  for _ in 0..5 { at = @target(at) else at }
  var first = at
  for _ in 0..5 {
    at = @target(at) else at
    if Int(at) < Int(first) { first = at }
  }

  first
}

fn Plan.model(self) -> Set<Link> {
  var facts = Set<Link>()
  for ((subject, relation, value), voice) in @marks {
    if voice is :prose { facts.add((@page(subject), relation, @page(value))) }
  }

  loop {
    before = facts.keys()
    for (subject, relation, value) in before {
      for other in Relation.all {
        if @inverses.has((relation, other)) or @inverses.has((other, relation)) {
          facts.add((value, other, subject))
        }
      }

      for end in Name.all {
        if @transitive.has(relation) and before.has((value, relation, end)) {
          facts.add((subject, relation, end))
        }
      }
    }

    if facts.size == before.size { return facts }
  }
}

fn Plan.texts(self) -> Map<Text, Text> {
  var texts = Map<Text, Text>()
  for name in Name.all {
    texts[name.name.upper_ascii()] = if @target(name) is some(target) {
      "#REDIRECT [[{target.name}]]\n"
    } else {
      ""
    }
  }

  for ((subject, relation, value), voice) in @marks {
    mark = "[[{relation.name}::{value.name}]]"
    texts[subject.name.upper_ascii()].add(match voice {
      :prose => "It has {mark}.\n"
      :comment => "<!-- Example {mark}. -->\n"
      :nowiki => "<nowiki>Example {mark}.</nowiki>\n\n"
      :indented => " Example {mark}.\n"
    })
  }

  for relation in Relation.all {
    var text = ""
    for (one, other) in @inverses {
      if one == relation { text.add("* [[Inverse of::{other.name}]]\n") }
    }

    text.add("* [[Is transitive::{@transitive.has(relation)}]]\n")
    text.add("* [[Is single-valued::{@single_valued.has(relation)}]]\n")
    texts["Property:{relation.name.upper_ascii()}"] = text
  }

  texts
}

fn wiki_of_texts(texts: Map<Text, Text>) -> Wiki {
  Wiki.of(texts.map((title, text) => pages.parse(title, title, text)))
}

// A fact in the model's terms, or none for a declaration.
fn Wiki.link(self, at: Size, plan: Plan) -> Link? {
  triple = @facts[at].triple
  subject = try Name.from_name(@text(triple.subject).lower_ascii())
  relation = try Relation.from_name(titles.property_name(@text(triple.property)).lower_ascii())
  value = try Name.from_name(@text(triple.value).lower_ascii())
  (plan.page(subject), relation, plan.page(value))
}

test "the boxes and the contradictions match the model" (plan: Plan) {
  wiki = wiki_of_texts(plan.texts())
  expected = plan.model()
  shown =
    wiki.box_titles().flat_map(title => wiki.facts_of(title)).filter_map(at => wiki.link(at, plan))
  expect Set.of(shown) == expected and shown.size == expected.size

  disputed = expected.filter(((subject, relation, value)) => {
    plan.single_valued.has(relation)
      and Name.all.any(other => other != value and expected.has((subject, relation, other)))
  })

  sides = wiki.contradictions.values().flat_map(sides => copy sides)
  expect Set.of(sides.filter_map(at => wiki.link(at, plan))) == disputed
    and sides.size == disputed.size
}

test "a wiki with only the lines that are cited for a fact still has that fact" (
  plan: Plan,
  choice: u16,
) {
  texts = plan.texts()
  wiki = wiki_of_texts(texts)
  goal = Int(choice) % wiki.facts.size
  link = wiki.link(goal, plan) else return

  var cited = Map<Text, Text>()
  for source in wiki.evidence(goal).sorted_by(source => source.place.line) {
    line = texts[source.place.file].lines()[source.place.line - 1]
    expect line == source.sentence.value or line.starts_with("#REDIRECT")
    cited.get_or_insert(source.place.file, "").add("{line}\n")
  }

  smaller = wiki_of_texts(cited)
  expect List.filled_by(smaller.facts.size, at => smaller.link(at, plan)).has(link)
}
