// Puts the steps together: from parsed pages to all their facts, and the sentences behind each.
import ./contradictions { Slot }
import ./inference { Fact, Rules, Term, Triple }
import ./names { Names }
import ./pages { Page, Source, Warning }
import ./schema { Declaration, Keyword, Schema }
import ./statements { Statement }
import ./titles

pub type Wiki {
  pub readonly names: Names,
  pub readonly schema: Schema,
  pub readonly facts: List<Fact>,
  pub readonly contradictions: Map<Slot, List<Size>>,
  pub readonly warnings: List<Warning>,
  terms: Terms,
  statements: Map<Triple, List<Statement>>,
  facts_by_subject: List<List<Size>>,
}

// Every title and value. They're numbered in sorted order, so sorting terms sorts their texts.
type Terms { texts: Map<Text, Term> }

fn Terms.of(all: [Page], stated: [Statement], declared: Schema) -> Terms {
  var texts = Set<Text>()
  for page in all { texts.add(page.title) }
  for keyword in Keyword.all { texts.add(keyword.title) }
  for (property, _), _ in declared.inverses { texts.add(property) }
  for statement in stated {
    texts.extend([statement.subject, statement.property, statement.value])
  }

  var numbers = Map<Text, Term>()
  for term, text in texts.keys().sorted() { numbers[text] = term }
  Terms { texts: numbers }
}

fn Terms.number(self, text: Str) -> Term { @texts[text] }

fn rules_of(declared: Schema, terms: Terms) -> Rules {
  var inverses = Map<Term, List<Term>>()
  for (property, other), _ in declared.inverses {
    inverses.get_or_insert(terms.number(property), []).push(terms.number(other))
  }

  Rules {
    inverses,
    transitive: Set.of(declared.transitive.map((property, _) => terms.number(property))),
  }
}

fn single_valued_of(declared: Schema, terms: Terms) -> Set<Term> {
  var found = Set.of(declared.single_valued.map((property, _) => terms.number(property)))
  for keyword in Keyword.all {
    if keyword.is_single_valued { found.add(terms.number(keyword.title)) }
  }

  found
}

// No two of the pages may have the same title.
pub fn Wiki.of(all: [Page]) -> Wiki {
  var warnings = all.flat_map(page => copy page.warnings)
  known = Names.of(all, edit warnings)
  declared = Schema.of(statements.declarations_in(all, known), edit warnings)
  stated = statements.collect(all, known, declared, edit warnings)
  warnings.sort_by(warning => (warning.place.file[..], warning.place.line))

  terms = Terms.of(all, stated, declared)
  var by_triple = Map<Triple, List<Statement>>()
  for statement in take stated {
    triple = Triple {
      subject: terms.number(statement.subject),
      property: terms.number(statement.property),
      value: terms.number(statement.value),
    }

    by_triple.get_or_insert(triple, []).push(statement)
  }

  facts = inference.derive(by_triple.keys(), rules_of(declared, terms))
  var facts_by_subject = List.filled(terms.texts.size, List<Size>())
  for at, fact in facts { facts_by_subject[fact.triple.subject].push(at) }
  disputes = contradictions.find(facts, single_valued_of(declared, terms))

  Wiki {
    names: known,
    schema: declared,
    facts,
    contradictions: disputes,
    warnings,
    terms,
    statements: by_triple,
    facts_by_subject,
  }
}

pub fn Wiki.text(self, term: Term) -> Str { @terms.texts.key_at(term) }

// The positions of the facts about a title, sorted by property and value.
pub fn Wiki.facts_of(self, title: Str) -> List<Size> {
  subject = @terms.texts.get(title) else return []
  @facts_by_subject[subject].sorted_by(at => (@facts[at].triple.property, @facts[at].triple.value))
}

// The facts about a title that `[[property::value]]` would state there, or with no value, all those
// of the property.
pub fn Wiki.facts_matching(self, title: Str, property: Str, value: Str?) -> List<Size> {
  named = titles.parse_property(property) else return []
  resolved = statements.resolve_property(named, @names)
  found = @facts_of(title).filter(at => @text(@facts[at].triple.property) == resolved)
  written = value else return found

  wanted = statements.value_for(resolved, written, @schema, @names)
  found.filter(at => @text(@facts[at].triple.value) == wanted)
}

// Each page but a redirect has a fact box, and so does a name with no page, if it has facts.
pub fn Wiki.has_box(self, title: Str) -> Bool {
  term = @terms.texts.get(title) else return false
  not @facts_by_subject[term].is_empty()
    or (@names.has_page(title) and @names.resolve(title) == title)
}

pub fn Wiki.box_titles(self) -> List<Text> { @terms.texts.keys().filter(title => @has_box(title)) }

// The marks that state a fact. An inferred fact has none.
pub fn Wiki.statements_of(self, at: Size) -> [Statement] {
  if @statements.get(@facts[at].triple) is some(found) { found } else { [] }
}

fn Wiki.redirects_from(self, aliases: [Text]) -> List<Source> {
  aliases.flat_map(alias => @names.route(alias)).map(((name, redirect)) => Source {
    place: redirect.place,
    sentence: Frozen.of("({name} redirects to {redirect.target})"),
  })
}

fn without_repeats(sources: [Source]) -> List<Source> {
  var seen = Set<Source>()
  sources.filter(source => seen.add(source))
}

// A declaration's sentence, and then the redirects that were followed in it.
pub fn Wiki.evidence_of_rule(self, declaration: Declaration) -> List<Source> {
  without_repeats([declaration.source] + @redirects_from(declaration.aliases))
}

// The declaration that the last step to a fact relies on. A value is a page unless one says
// otherwise.
fn Wiki.rule_behind(self, at: Size) -> read Declaration? {
  property = @text(@facts[at].triple.property)
  match @facts[at].reason {
    :inverse(source) => @schema.inverses[(property, @text(@facts[source].triple.property))]
    :chain(_, _) => @schema.transitive[property]
    :stated if Keyword.of(property) is none and @schema.type_of(property) is not :page =>
      @schema.types[property]
    :stated => none
  }
}

// What a fact rests on: the marked sentences along its chain, then the declarations that were
// applied to them, and then the redirects that were followed in either.
pub fn Wiki.evidence(self, goal: Size) -> List<Source> {
  var marked = List<Source>(), declared = List<Source>(), aliases = Set<Text>()
  for at in inference.support(@facts, goal) {
    for statement in @statements_of(at) {
      marked.push(statement.source)
      aliases.extend(statement.aliases)
    }

    if @rule_behind(at) is some(declaration) {
      declared.push(declaration.source)
      aliases.extend(declaration.aliases)
    }
  }

  without_repeats(marked + declared + @redirects_from(aliases.keys()))
}
