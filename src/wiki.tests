import ./pages
import ./values { Type }

fn wiki_of(texts: [(Str, Str)]) -> Wiki {
  Wiki.of(texts.map(((title, text)) => pages.parse(title, title, text)))
}

fn Wiki.describe(self, at: Size) -> Text {
  "{@text(@facts[at].triple.property)}={@text(@facts[at].triple.value)}"
}

fn campus() -> Wiki {
  wiki_of([
    ("Property:In", "It nests [[Is transitive::yes]]. Its opposite is [[Inverse of::Holds]]."),
    ("Room", "Nice. It's in [[In::Old hall]]."),
    ("Old hall", "#REDIRECT [[Hall]]"),
    ("Campus", "It has a [[Holds::Hall]]."),
  ])
}

expect campus().box_titles() == ["Campus", "Hall", "Property:In", "Room"]
expect campus().facts_of("Nowhere").is_empty()

test "a fact is traced through a redirect, an inverse and transitivity" {
  wiki = campus()
  facts = wiki.facts_of("Room")
  expect facts.map(at => wiki.describe(at)) == ["Property:In=Campus", "Property:In=Hall"]
  expect wiki.evidence(facts[0]).map(source => "{source.place.file}: {source.sentence.value}") == [
    "Room: It's in [[In::Old hall]].",
    "Campus: It has a [[Holds::Hall]].",
    "Property:In: It nests [[Is transitive::yes]].",
    "Property:In: Its opposite is [[Inverse of::Holds]].",
    "Old hall: (Old hall redirects to Hall)",
  ]
}

test "a trace has the redirects in its declarations, and the type that its value was read by" {
  wiki = wiki_of([
    ("Property:Old", "#REDIRECT [[Property:On]]\n\n[[Inverse of::Has]]"),
    ("Property:Has", "#REDIRECT [[Property:Hosts]]"),
    ("Property:Cores", "[[Has type::Number]]"),
    ("A", "[[On::B]]\n\n[[Cores::1,024]]"),
  ])
  expect wiki.evidence(wiki.facts_of("B")[0]).map(source => source.sentence.value) == [
    "[[On::B]]",
    "[[Inverse of::Has]]",
    "(Property:Old redirects to Property:On)",
    "(Property:Has redirects to Property:Hosts)",
  ]
  expect wiki.evidence(wiki.facts_of("A")[0]).map(source => source.sentence.value)
    == ["[[Cores::1,024]]", "[[Has type::Number]]"]
}

test "a chain is traced in its order, then by its declarations, types and redirects" {
  wiki = wiki_of([
    ("Property:Call", "[[Has type::Text]]\n\n[[Follows from::Owner > Tel]]"),
    ("Property:Tel", "#REDIRECT [[Property:Phone]]"),
    ("Property:Phone", "[[Has type::String]]"),
    ("A", "[[Phone::42]]"),
    ("B", "[[Owner::A]]"),
  ])
  expect wiki.evidence(wiki.facts_of("B")[0]).map(source => source.sentence.value) == [
    "[[Owner::A]]",
    "[[Phone::42]]",
    "[[Follows from::Owner > Tel]]",
    "[[Has type::Text]]",
    "[[Has type::String]]",
    "(Property:Tel redirects to Property:Phone)",
  ]
}

test "values are compared by what they mean" {
  (type_name, one, same, other) = each(
    ("Page", "B", "alias", "C"),
    ("Number", "1000", "1,000.0", "1001"),
    ("Date", "2027-01-09", "9 Jan 2027", "1 Sep 2027"),
    ("Boolean", "yes", "True", "no"),
    ("Text", "B", " B ", "Alias"),
  )
  for (second, count) in [(same, 0), (other, 1)] {
    wiki = wiki_of([
      ("Property:P", "[[Has type::{type_name}]] [[Is single-valued::true]]"),
      ("Alias", "#REDIRECT [[B]]"),
      ("A", "[[P::{one}]] [[P::{second}]]"),
    ])
    expect wiki.contradictions.size == count and wiki.warnings.is_empty()
  }
}

test "a property that's both nested and not is a contradiction" {
  wiki = wiki_of([("Property:P", "[[Is transitive::yes]] [[is-nested::yes]] [[Is nested::no]]")])
  expect wiki.contradictions.values().map(sides => sides.map(at => wiki.describe(at)))
    == [["Property:Is nested=true", "Property:Is nested=false"]]
}

test "declarations that disagree are a contradiction" {
  wiki = wiki_of([("Property:P", "[[Has type::Date]] [[Has type::Text]]")])
  expect wiki.contradictions.values().map(sides => sides.map(at => wiki.describe(at)))
    == [["Property:Has type=date", "Property:Has type=text"]]
}

// What follows compares whole generated wikis with a model that's written from SPEC.md's words.
type Name = ash | bay | cay | dam | elm
type Relation = pa | qi | re | so
type Voice = prose | comment | nowiki | indented
type Written = page(Name, Case) | section(Name, Case) | literal(Literal)
type Case = lower | upper

// A subject, a property and a value.
type Link = (Text, Text, Text)

// Under any other type, a literal means just what it says.
table Literal | text: Str    | of_type: Type | meaning: Str {
  plain       | "1000"       | :number       | "1000"
  grouped     | "1,000.0"    | :number       | "1000"
  negative    | "-1000"      | :number       | "-1000"
  iso         | "2027-01-09" | :date         | "2027-01-09"
  worded      | "9 Jan 2027" | :date         | "2027-01-09"
  swapped     | "1 Sep 2027" | :date         | "2027-09-01"
  yes         | "Yes"        | :boolean      | "true"
  is_true     | "True"       | :boolean      | "true"
  no          | "No"         | :boolean      | "false"
}

// In a page's name, upper case is a slip.
fn Case.spell(self, name: Str) -> Text {
  if self is :upper { name.upper_ascii() } else { name.lower_ascii() }
}

fn Written.text(self) -> Text {
  match self {
    :page(name, case) => case.spell(name.name)
    :section(name, case) => "{case.spell(name.name)}#Top"
    :literal(literal) => "{literal.text}"
  }
}

fn capitalized(name: Str) -> Text { name[..1].upper_ascii() + name[1..].lower_ascii() }

fn Name.title(self) -> Text { capitalized(@name) }

fn Relation.title(self) -> Text { "Property:{capitalized(@name)}" }

// With more of these, few wikis would have two properties left to infer anything with.
type PropertyRedirects = List<(Relation, Relation)> where it.size <= 2
type Types = List<(Relation, Type)> where it.size <= 2

type Steps = List<Relation> where 1 <= it.size <= 3
type Chains = List<(Relation, Steps)> where it.size <= 3

data Plan {
  marks: List<((Name, Relation, Written), Voice)>,
  redirects: List<(Name, Name)>,
  property_redirects: PropertyRedirects,
  types: Types,
  inverses: List<(Relation, Relation)>,
  transitive: List<Relation>,
  single_valued: List<Relation>,
  chains: Chains,
  nested: List<Relation>,
  property_case: Case,
  declaration_case: Case,
  redirect_case: Case,
}

// A page's first redirect is the one that counts.
fn Plan.target(self, title: Str) -> Text? {
  @redirects.first_where(pair => pair.0.title() == title).map(pair => pair.1.title())
    else @property_redirects
      .first_where(pair => pair.0.title() == title)
      .map(pair => pair.1.title())
}

// Any name in a loop of redirects may stand for the loop. The model takes the first.
fn Plan.loop_name(self, title: Str) -> Text {
  var at: Text = title, first: Text = title
  for _ in 0..5 {
    at = @target(at) else break
    if at < first { first = at }
    if at == title { return first }
  }

  title
}

// Five steps reach the end of any chain of redirects, or else its loop. A redirect to its own title
// in capitals is no loop, and leads to that name.
fn Plan.page(self, title: Str) -> Text {
  var at: Text = title
  for _ in 0..5 { at = @target(at) else break }
  if @target(at) == at and @redirect_case is :upper {
    return at.upper_ascii().replace("PROPERTY:", "Property:")
  }

  @loop_name(at)
}

// The marks on a property's page, as a name and a value.
fn Plan.marks_on(self, relation: Relation) -> List<(Text, Text)> {
  var marks = List<(Text, Text)>()
  for (one, other) in @inverses {
    if one == relation {
      marks.push(("Inverse of", @declaration_case.spell(other.name)))
    }
  }

  for (one, value_type) in @types {
    if one == relation { marks.push(("Has type", "{value_type.name}")) }
  }

  for (one, steps) in @chains {
    if one == relation {
      marks.push(("Follows from", steps.map(step => @declaration_case.spell(step.name)).join(">")))
    }
  }

  marks.push(("Is transitive", "{@transitive.has(relation)}"))
  marks.push(("Is single-valued", "{@single_valued.has(relation)}"))
  marks.push(("Is nested", "{@nested.has(relation)}"))
  marks
}

// In the order of the pages, with every redirect followed.
fn Plan.declarations(self) -> List<Link> {
  var found = List<Link>()
  for relation in Relation.all {
    for (name, written) in @marks_on(relation) {
      value = if name is "Inverse of" | "Follows from" {
        written.split('>').map(step => @page("Property:{capitalized(step)}")).join(">")
      } else {
        written
      }

      found.push((@page(relation.title()), "Property:{name}", value))
    }
  }

  found
}

fn first_setting(declared: [Link], property: Str, name: Str) -> Text? {
  declared
    .first_where(link => link.0 == property and link.1 == "Property:{name}")
    .map(link => copy link.2)
}

fn type_in(declared: [Link], property: Str) -> Text {
  first_setting(declared, property, "Has type") else "page"
}

fn Plan.meaning(self, written: Written, type_name: Str) -> Text {
  match written {
    :page(name, _) | :section(name, _) if type_name == "page" => @page(name.title())
    :literal(literal) if literal.of_type.name == type_name => "{literal.meaning}"
    else => written.text()
  }
}

// What the chains give from these facts, if their types fit.
fn along_chains(facts: [Link], declared: [Link]) -> List<Link> {
  var found = List<Link>()
  for (property, name, value) in declared {
    if name != "Property:Follows from" { continue }
    steps = value.split('>').list()
    types = steps.map(step => type_in(declared, step))
    if types != List<Text>.filled(steps.size - 1, "page") + [type_in(declared, property)] {
      continue
    }

    var paths = facts.filter(link => link.1 == steps[0])
    for step in steps[1..] {
      paths = paths.flat_map(
        path => facts
          .filter(next => next.0 == path.2 and next.1 == step)
          .map(next => (copy path.0, copy next.1, copy next.2))
      )
    }

    for (start, _, end) in paths { found.push((start, property, end)) }
  }

  found
}

fn Plan.model(self) -> Set<Link> {
  declared = @declarations()
  var facts = Set.of(declared)
  for ((subject, relation, written), voice) in @marks {
    property = @page(relation.title())
    value = @meaning(written, type_in(declared, property))
    if voice is :prose { facts.add((@page(subject.title()), property, value)) }
  }

  linking = Relation.all.map(it => @page(it.title())).filter(it => type_in(declared, it) == "page")
  loop {
    before = facts.keys()
    for (subject, property, value) in before {
      if not linking.has(property) { continue }
      for other in linking {
        if declared.has((property, "Property:Inverse of", other))
            or declared.has((other, "Property:Inverse of", property)) {
          facts.add((value, other, subject))
        }
      }

      if first_setting(declared, property, "Is transitive") != "true" { continue }
      for next in before {
        if next.0 == value and next.1 == property { facts.add((subject, property, next.2)) }
      }
    }

    facts.extend(along_chains(before, declared))
    if facts.size == before.size { return facts }
  }
}

fn Plan.texts(self) -> Map<Text, Text> {
  var texts = Map<Text, Text>()
  for title in Name.all.map(it => it.title()) + Relation.all.map(it => it.title()) {
    texts[title] = if @target(title) is some(target) {
      "#REDIRECT [[{@redirect_case.spell(target)}]]\n"
    } else {
      ""
    }
  }

  for ((subject, relation, written), voice) in @marks {
    mark = "[[{@property_case.spell(relation.name)}::{written.text()}]]"
    texts[subject.title()].add(match voice {
      :prose => "It has {mark}.\n"
      :comment => "<!-- Example {mark}. -->\n"
      :nowiki => "<nowiki>Example {mark}.</nowiki>\n\n"
      :indented => " Example {mark}.\n"
    })
  }

  for relation in Relation.all {
    for (name, value) in @marks_on(relation) {
      texts[relation.title()].add("* [[{name}::{value}]]\n")
    }
  }

  texts
}

fn Plan.wiki(self) -> Wiki {
  texts = @texts()
  wiki_of(texts.map((title, text) => (title[..], text[..])))
}

fn Wiki.link(self, at: Size) -> Link {
  triple = @facts[at].triple
  (@text(triple.subject), @text(triple.property), @text(triple.value))
}

// A fact as the model spells it. A redirect that wasn't followed stays as it is.
fn Plan.respell(self, link: Link) -> Link {
  value = if link.1 is "Property:Inverse of" | "Property:Follows from" {
    link.2.split_text(" > ").map(step => @loop_name("Property:{step}")).join(">")
  } else {
    @loop_name(link.2)
  }

  (@loop_name(link.0), @loop_name(link.1), value)
}

// Whether a fact of a nested property is one that should be reported.
fn is_badly_nested(facts: Set<Link>, link: Link) -> Bool {
  (page, property, value) = link
  values = facts.keys().filter(it => it.0 == page and it.1 == property).map(it => copy it.2)
  if values.has(page) { return value == page }
  nearest = values.filter(
    one => not values.any(other => other != one and facts.has((other, property, one)))
  )
  nearest.size >= 2 and nearest.has(value)
}

test "the boxes and the contradictions match the model" (plan: Plan) {
  wiki = plan.wiki()
  expected = plan.model()
  shown =
    wiki.box_titles().flat_map(title => wiki.facts_of(title)).map(at => plan.respell(wiki.link(at)))
  expect Set.of(shown) == expected and shown.size == expected.size

  declared = plan.declarations()
  disputed = expected.filter(((subject, property, value)) => {
    allows_one = first_setting(declared, property, "Is single-valued") == "true"
      or property is "Property:Has type" | "Property:Is transitive" | "Property:Is single-valued"
        | "Property:Is nested"
    if allows_one {
      return expected.any(other => other.0 == subject and other.1 == property and other.2 != value)
    }

    first_setting(declared, property, "Is nested") == "true"
      and first_setting(declared, property, "Is transitive") == "true"
      and type_in(declared, property) == "page"
      and is_badly_nested(expected, (subject, property, value))
  })

  sides = wiki.contradictions.values().flat_map(sides => copy sides)
  expect Set.of(sides.map(at => plan.respell(wiki.link(at)))) == disputed
    and sides.size == disputed.size
  for at in 0..wiki.facts.size { expect wiki.is_disputed(at) == sides.has(at) }
}

test "each mark's fact can be asked for in the mark's own words, and cites that mark" (plan: Plan) {
  all = plan.texts().map((title, text) => pages.parse(title, title, text))
  wiki = Wiki.of(all)
  for page in all {
    for mark in page.annotations {
      found = wiki.facts_matching(wiki.names.resolve(page.title), mark.property, mark.value)
      expect found.size == 1 and wiki.evidence(found[0]).has(mark.source)
    }
  }
}

// The same pages, with all but the cited lines taken out.
fn cut_down(texts: Map<Text, Text>, sources: [Source]) -> Wiki {
  var cited = Map.of(texts.keys(), title => (copy title, copy ""))
  for source in sources.sorted_by(source => source.place.line) {
    line = texts[source.place.file].lines()[source.place.line - 1]
    expect line == source.sentence.value or line.starts_with("#REDIRECT")
    cited[source.place.file].add("{line}\n")
  }

  // Left blank, a redirect that mends its own capitals would be a page for the name that it
  // retires.
  cited.retain((title, text) => {
    not text.is_empty() or not texts[title].starts_with("#REDIRECT [[{title.upper_ascii()}]]")
  })

  wiki_of(cited.map((title, text) => (title[..], text[..])))
}

fn expect_traces_suffice(plan: Plan) {
  texts = plan.texts()
  wiki = plan.wiki()
  for goal in 0..wiki.facts.size {
    smaller = cut_down(texts, wiki.evidence(goal))
    expect List.filled_by(smaller.facts.size, at => smaller.link(at)).has(wiki.link(goal))
  }
}

test "a wiki with only the lines that are cited for a fact still has that fact" (plan: Plan) {
  expect_traces_suffice(plan)
}

// Few generated plans have two properties of one type, and a chain that joins them.
test "and so it does where a chain ends in a value of any type" (plan: Plan, value_type: Type) {
  types: Types = [(:re, value_type), (:so, value_type)]
  expect_traces_suffice(Plan { ..plan, types, chains: [(:re, [:pa, :so]), (:so, [:re])] })
}

test "a wiki with only the lines that are cited for a contradiction still has it" (plan: Plan) {
  texts = plan.texts()
  wiki = plan.wiki()
  for slot, sides in wiki.contradictions {
    var sources = sides.flat_map(at => wiki.evidence(at))
    if wiki.schema.single_valued.get(wiki.text(slot.1)) is some(declaration) {
      sources.append(wiki.evidence_of_rule(declaration))
    }

    // A report doesn't cite the sentence that lets a property be nested, unless a side needs it.
    if wiki.schema.nested.get(wiki.text(slot.1)) is some(declaration) {
      sources.append(wiki.evidence_of_rule(declaration))
      sources.append(wiki.evidence_of_rule(wiki.schema.transitive[wiki.text(slot.1)]))
    }

    smaller = cut_down(texts, sources)
    disputed = smaller.contradictions.values().flat_map(found => found.map(at => smaller.link(at)))
    for at in sides { expect disputed.has(wiki.link(at)) }
  }
}
