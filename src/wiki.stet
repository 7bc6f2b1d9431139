// Puts the steps together: from parsed pages to all their facts, and the sentences behind each.
part proofs/wiki

import ./contradictions { Disputes, Slot }
import ./inference { Chain, Fact, Rules, Term, Triple }
import ./names { Names }
import ./pages { Annotation, Page, Source, Warning }
import ./schema { Declaration, Keyword, Schema }
import ./statements { Statement }
import ./titles

pub type Wiki {
  pub readonly names: Names,
  pub readonly schema: Schema,
  pub readonly facts: List<Fact>,
  pub readonly contradictions: Disputes,
  pub readonly warnings: List<Warning>,
  terms: Terms,
  rules: Rules,
  single_valued: Set<Term>,
  nested: Set<Term>,
  statements: Map<Triple, List<Statement>>,
  facts_by_subject: List<List<Size>>,
}
  // The numbers stand for just what the statements and the schema say.
  claim are_filed(@statements, @terms)
  claim are_rules_of(@rules, @schema, @terms) and are_single_valued(@single_valued, @schema, @terms)
  claim @terms.are_properties_of(@nested, @schema.nested)

  // The facts are the statements and all that follows from them, each once.
  claim inference.is_grounded(@facts, @statements.keys(), @rules)
  claim every triple, _ in @statements { inference.has_triple(@facts, triple) }
  claim inference.is_complete(@facts, @rules) and inference.has_no_repeats(@facts)
  claim @facts_by_subject.size == @terms.texts.size and is_index_of(@facts_by_subject, @facts)

  claim contradictions.has_every_side(@contradictions, @facts, @single_valued)
  claim contradictions.has_every_misplaced(@contradictions, @facts, @nested)
  claim contradictions.has_only_sides(@contradictions, @facts, @single_valued, @nested)
  claim contradictions.has_just_bad_nestings(@contradictions, @facts, @nested)
  claim contradictions.has_each_value_once(@contradictions, @facts)

// Every title and value. They're numbered in sorted order, so sorting terms sorts their texts.
type Terms { texts: Map<Text, Term> }
  claim every text, term in @texts { term < @texts.size and @texts.key_at(term) == text }

fn Terms.of(all: [Page], stated: [Statement], declared: Schema) -> Terms {
  var texts = Set<Text>()
  for page in all { texts.add(page.title) }
  for keyword in Keyword.all { texts.add(keyword.title) }
  for (property, _), _ in declared.inverses { texts.add(property) }
  for (_, steps), _ in declared.chains { texts.extend(steps) }
  for statement in stated {
    texts.extend([statement.subject, statement.property, statement.value])
  }

  var numbers = Map<Text, Term>()
  for text in texts.keys().sorted() { _ = numbers.get_or_insert(text, numbers.size) }
  Terms { texts: numbers }
}

fn Terms.number(self, text: Str) -> Term {
  claim @names(result, text)

  @texts[text]
}

// The numbers of the properties that have a declaration here.
fn Terms.of_properties(self, declared: Map<Text, Declaration>) -> Set<Term> {
  claim @are_properties_of(result, declared)
  claim every term in result { term < @texts.size }

  var found = Set<Term>()
  for property, _ in declared {
    invariant every text, term in @texts {
      found.has(term) == (declared.has(text) and not _rest.has(text))
    }

    found.add(@number(property))
  }

  found
}

fn chains_of(declared: Schema, terms: Terms) -> List<Chain> {
  claim are_chains_of(result, declared, terms)

  declared.chains.keys().map(((property, steps)) => Chain {
    steps: steps.map(step => terms.number(step)),
    property: terms.number(property),
  })
}

fn rules_of(declared: Schema, terms: Terms) -> Rules {
  claim are_rules_of(result, declared, terms)

  var inverses = Map<Term, List<Term>>()
  for (property, other), _ in declared.inverses {
    invariant every one, others in inverses {
      every two in others {
        one < terms.texts.size
          and two < terms.texts.size
          and declared.inverses.has((terms.texts.key_at(one), terms.texts.key_at(two)))
      }
    }

    invariant every pair, _ in declared.inverses {
      _rest.has(pair)
        or (terms.texts.get(pair.0) is some(one)
          and terms.texts.get(pair.1) is some(two)
          and inverses.get(one) is some(others)
          and others.has(two))
    }

    inverses.get_or_insert(terms.number(property), []).push(terms.number(other))
  }

  Rules {
    inverses,
    transitive: terms.of_properties(declared.transitive),
    chains: chains_of(declared, terms),
  }
}

fn single_valued_of(declared: Schema, terms: Terms) -> Set<Term> {
  claim are_single_valued(result, declared, terms)

  var found = terms.of_properties(declared.single_valued)
  for keyword in Keyword.all {
    if keyword.is_single_valued { found.add(terms.number(keyword.title)) }
  }

  found
}

fn group_by_triple(take stated: List<Statement>, terms: Terms) -> Map<Triple, List<Statement>> {
  claim are_filed(result, terms)
  claim every _, group in result {
    every statement in group { (old stated).has(statement) }
  }

  claim every statement in old stated {
    any _, group in result { group.has(statement) }
  }

  var by_triple = Map<Triple, List<Statement>>()
  for done, statement in take stated {
    invariant are_filed(by_triple, terms)
    invariant every _, group in by_triple {
      every earlier in group { (old stated).has(earlier) }
    }

    invariant every earlier in (old stated)[..done] {
      terms.triple_of(earlier) is some(key)
        and by_triple.get(key) is some(group)
        and group.has(earlier)
    }

    triple = Triple {
      subject: terms.number(statement.subject),
      property: terms.number(statement.property),
      value: terms.number(statement.value),
    }

    by_triple.get_or_insert(triple, []).push(statement)
  }

  by_triple
}

fn index_by_subject(facts: [Fact], term_count: Size) -> List<List<Size>> {
  claim result.size == term_count and is_index_of(result, facts)

  var index = List.filled(term_count, List<Size>())
  for at, fact in facts { index[fact.triple.subject].push(at) }

  index
}

// No two of the pages may have the same title.
pub fn Wiki.of(all: [Page]) -> Wiki {
  claim if pages.have_own_titles(all) { result.names.fits(all) }
  claim result.schema.is_made_of(statements.declarations_in(all, result.names))

  // Each statement is made by a mark. Each mark makes one, or else it's unusable and has a warning.
  claim every _, group in result.statements {
    every statement in group {
      statements.is_marked_in(all, statement, result.schema, result.names)
    }
  }

  claim every page in all {
    every mark in page.annotations { result.accounts_for(page, mark) }
  }

  claim every page in all {
    every warning in page.warnings { result.warnings.has(warning) }
  }

  var warnings = all.flat_map(page => copy page.warnings)
  known = Names.of(all, edit warnings)
  declared = Schema.of(statements.declarations_in(all, known), edit warnings)
  stated = statements.collect(all, known, declared, edit warnings)
  warnings.sort_by(warning => (warning.place.file[..], warning.place.line))

  terms = Terms.of(all, stated, declared)
  by_triple = group_by_triple(stated, terms)
  rules = rules_of(declared, terms)
  facts = inference.derive(by_triple.keys(), rules)
  facts_by_subject = index_by_subject(facts, terms.texts.size)
  single_valued = single_valued_of(declared, terms)
  nested = terms.of_properties(declared.nested)
  disputes = contradictions.find(facts, single_valued, nested)
  proof nested_are_transitive(
    declared,
    statements.declarations_in(all, known),
    terms,
    rules,
    single_valued,
    nested,
  )
  proof contradictions.derived_facts_are_closed(facts, by_triple.keys(), rules, nested)
  proof contradictions.nearest_values_are_enough(disputes, facts, single_valued, nested)

  Wiki {
    names: known,
    schema: declared,
    facts,
    contradictions: disputes,
    warnings,
    terms,
    rules,
    single_valued,
    nested,
    statements: by_triple,
    facts_by_subject,
  }
}

pub fn Wiki.text(self, term: Term) -> Str { @terms.texts.key_at(term) }

// The positions of the facts about a title, sorted by property and value.
pub fn Wiki.facts_of(self, title: Str) -> List<Size> {
  claim every at in result { at < @facts.size }
  claim every at, fact in @facts { result.has(at) == (@text(fact.triple.subject) == title) }

  subject = @terms.texts.get(title) else return []
  @facts_by_subject[subject].sorted_by(at => (@facts[at].triple.property, @facts[at].triple.value))
}

// The facts about a title that `[[property::value]]` would state there, or with no value, all those
// of the property.
pub fn Wiki.facts_matching(self, title: Str, property: Str, value: Str?) -> List<Size> {
  named = titles.parse_property(property) else return []
  resolved = statements.resolve_property(named, @names)
  found = @facts_of(title).filter(at => @text(@facts[at].triple.property) == resolved)
  written = value else return found

  wanted = statements.value_for(title, resolved, written, @schema, @names)
  found.filter(at => @text(@facts[at].triple.value) == wanted)
}

fn Wiki.has_facts(self, title: Str) -> Bool {
  @terms.texts.get(title) is some(term) and not @facts_by_subject[term].is_empty()
}

// The title that a written name stands for, unless the wiki knows nothing of it.
pub fn Wiki.look_up(self, name: Str) -> Text? {
  title: Text = @names.resolve(try titles.parse(name))
  if @names.is_exact(title) or @has_facts(title) { title } else { none }
}

// Each page but a redirect has a fact box, and so does a name with no page, if it has facts.
fn Wiki.has_box(self, title: Str) -> Bool {
  @has_facts(title) or (@names.has_page(title) and @names.resolve(title) == title)
}

pub fn Wiki.box_titles(self) -> List<Text> {
  claim every fact in @facts { result.has(@text(fact.triple.subject)) }

  @terms.texts.keys().filter(title => @has_box(title))
}

// Whether a fact is a side of a contradiction. A page can have very many of those.
pub fn Wiki.is_disputed(self, at: Size) -> Bool {
  claim result
    == (@contradictions.get(contradictions.slot_of(@facts[at])) is some(all) and all.has(at))

  sides = @contradictions.get(contradictions.slot_of(@facts[at])) else return false
  sides.get(sides.partition_point(side => side < at)) == at
}

// What's wrong in a contradiction, with the declaration that forbids it.
pub type Fault =
  | several_values(read Declaration?)  // A built-in property needs none to be single-valued.
  | values_not_nested(read Declaration)
  | inside_itself(read Declaration)

// `slot` has to be one of the contradictions.
pub fn Wiki.fault_in(self, slot: Slot) -> Fault {
  property = @text(slot.1)
  nesting =
    @schema.nested.get(property) else return :several_values(@schema.single_valued.get(property))

  is_ring = @contradictions[slot].any(at => @facts[at].triple.value == slot.0)
  if is_ring { :inside_itself(nesting) } else { :values_not_nested(nesting) }
}

// The marks that state a fact. An inferred fact has none.
pub fn Wiki.statements_of(self, at: Size) -> [Statement] {
  if @statements.get(@facts[at].triple) is some(found) { found } else { [] }
}

fn Wiki.redirects_from(self, aliases: [Text]) -> List<Source> {
  aliases.flat_map(alias => @names.route(alias)).map(((name, redirect)) => Source {
    place: redirect.place,
    sentence: Frozen.of("({name} redirects to {redirect.target})"),
  })
}

fn without_repeats(sources: [Source]) -> List<Source> {
  var seen = Set<Source>()
  sources.filter(source => seen.add(source))
}

// A declaration's sentence, and then the redirects that were followed in it.
pub fn Wiki.evidence_of_rule(self, declaration: Declaration) -> List<Source> {
  without_repeats([declaration.source] + @redirects_from(declaration.aliases))
}

// The properties of the facts along a chain.
pub fn Wiki.steps_of(self, path: [Size]) -> List<Text> {
  path.map(at => @text(@facts[at].triple.property))
}

// The declaration that the last step to a fact relies on.
fn Wiki.rule_behind(self, at: Size) -> read Declaration? {
  property = @text(@facts[at].triple.property)
  match @facts[at].reason {
    :stated => none
    :inverse(source) => @schema.inverses[(property, @text(@facts[source].triple.property))]
    :transitive(_, _) => @schema.transitive[property]
    :chain(_, path) => @schema.chains[(property, @steps_of(path.value))]
  }
}

// The declaration of a fact's type. A value is a page unless one says otherwise.
fn Wiki.type_behind(self, at: Size) -> read Declaration? {
  property = @text(@facts[at].triple.property)
  if @schema.type_of(property) is :page or Keyword.of(property) is not none { return none }
  @schema.types[property]
}

// What a fact rests on: the marked sentences along its derivation, then the declarations that were
// applied to them, and then the redirects that were followed in either.
pub fn Wiki.evidence(self, goal: Size) -> List<Source> {
  var marked = List<Source>(), declared = List<Source>(), aliases = Set<Text>()
  for at in inference.support(@facts, goal) {
    for statement in @statements_of(at) {
      marked.push(statement.source)
      aliases.extend(statement.aliases)
    }

    for behind in [@rule_behind(at), @type_behind(at)] {
      declaration = behind else continue
      declared.push(declaration.source)
      aliases.extend(declaration.aliases)
    }
  }

  without_repeats(marked + declared + @redirects_from(aliases.keys()))
}
