// Words the results for people.
import printf
import unicode
import ./contradictions { Slot }
import ./pages { Place, Source, Warning }
import ./schema { Declaration }
import ./titles
import ./wiki { Wiki }

// Anyone can edit a wiki, so its text mustn't be able to control the terminal.
fn safe(text: Str) -> Text { printf.replace_control_chars(text) }

pub fn heading(title: Str) -> Text { "== {safe(title)} ==\n" }

fn locate(place: Place) -> Text { "{place.file}:{place.line}" }

fn property_of(wiki: Wiki, at: Size) -> Str {
  titles.property_name(wiki.text(wiki.facts[at].triple.property))
}

fn value_of(wiki: Wiki, at: Size) -> Str { wiki.text(wiki.facts[at].triple.value) }

// The last step that led to a fact.
fn origin(wiki: Wiki, at: Size) -> Text {
  match wiki.facts[at].reason {
    :stated => Set.of(wiki.statements_of(at).map(statement => locate(statement.source.place)))
      .keys()
      .join(", ")
    :inverse(source) => "inverse of {property_of(wiki, source)}"
    :transitive(first, _) => "through {value_of(wiki, first)}"
    :chain(_, path) => "from {titles.steps_text(wiki.steps_of(path.value))}"
  }
}

// `aliases` has the names that redirect to the page.
pub fn fact_box(wiki: Wiki, title: Str, aliases: [Text]) -> Text {
  var box = heading(title)
  if not wiki.names.has_page(title) { box.add("  (no page yet)\n") }
  if not aliases.is_empty() { box.add("  (also called {safe(aliases.join(", "))})\n") }

  rows: List<List<Text>> = wiki.facts_of(title).map(at => {
    flag = if wiki.is_disputed(at) { "!" } else { " " }
    ["{flag} {safe(property_of(wiki, at))}", safe(value_of(wiki, at)), safe(origin(wiki, at))]
  })

  box
    + if rows.is_empty() {
      "  (no facts)\n"
    } else {
      unicode.format_table(rows, [:left, :left, :left])
    }
}

fn cite(source: Source) -> Text { safe("{locate(source.place)}: {source.sentence.value}") }

// A fact as it would be marked, with all that it rests on below it.
pub fn explanation(wiki: Wiki, at: Size) -> Text {
  note = if wiki.facts[at].reason is :stated { "" } else { " (inferred)" }
  var text = "  {safe(property_of(wiki, at))}::{safe(value_of(wiki, at))}{note}\n"
  for source in wiki.evidence(at) { text.add("    {cite(source)}\n") }
  text
}

const only_one = "Only one is allowed"
const must_nest = "Values must be nested"

fn broken_rule(wiki: Wiki, rule: Str, declaration: Declaration) -> Text {
  var text = "  {rule}\n"
  for source in wiki.evidence_of_rule(declaration) { text.add("    {cite(source)}\n") }
  text
}

pub fn contradiction(wiki: Wiki, slot: Slot) -> Text {
  sides = wiki.contradictions[slot].sorted_by(at => wiki.facts[at].triple.value)
  counted = "has {sides.size} values for"
  (fault, rule): (Str, Text) = match wiki.fault_in(slot) {
    :several_values(none) => (counted, "")
    :several_values(some(declared)) => (counted, broken_rule(wiki, only_one, declared))
    :values_not_nested(declared) => (counted, broken_rule(wiki, must_nest, declared))
    :inside_itself(declared) => ("is inside itself by", broken_rule(wiki, must_nest, declared))
  }

  name = titles.property_name(wiki.text(slot.1))
  var text = safe("Contradiction: {wiki.text(slot.0)} {fault} {name}") + "\n"
  for at in sides { text.add(explanation(wiki, at)) }
  text + rule
}

pub fn warning(warning: Warning) -> Text {
  safe("Warning: {locate(warning.place)}: {warning.message}") + "\n"
}

pub fn summary(wiki: Wiki) -> Text {
  facts = wiki.facts.size.with_noun("fact", "facts")
  inferred = wiki.facts.count(fact => fact.reason is not :stated).with_commas()
  disputes = wiki.contradictions.size.with_noun("contradiction", "contradictions")
  warnings = wiki.warnings.size.with_noun("warning", "warnings")
  "{facts} ({inferred} inferred), {disputes}, {warnings}\n"
}
