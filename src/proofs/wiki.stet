// What the claims of `Wiki` mean. They tie the numbers that inference works on to the wiki's words.
part of wiki

spec fn Terms.names(self, term: Term, text: Str) -> Bool { @texts.get(text) == term }

spec fn Terms.triple_of(self, statement: Statement) -> Triple? {
  Triple {
    subject: try @texts.get(statement.subject),
    property: try @texts.get(statement.property),
    value: try @texts.get(statement.value),
  }
}

// Each triple has some statements, and they all say just what it does.
spec fn are_filed(by_triple: Map<Triple, List<Statement>>, terms: Terms) -> Bool {
  every triple, group in by_triple {
    not group.is_empty() and every statement in group { terms.triple_of(statement) == triple }
  }
}

spec fn Terms.are_properties_of(self, found: Set<Term>, declared: Map<Text, Declaration>) -> Bool {
  every text, term in @texts { found.has(term) == declared.has(text) }
}

// The chains are the schema's, in its order.
spec fn are_chains_of(chains: [Chain], declared: Schema, terms: Terms) -> Bool {
  chains.size == declared.chains.size and every rule, chain in chains {
    (property, steps) = declared.chains.key_at(rule)
    terms.names(chain.property, property) and terms.names_all(chain.steps, steps)
  }
}

spec fn Terms.names_all(self, terms: [Term], texts: [Text]) -> Bool {
  terms.size == texts.size and every at, term in terms { @names(term, texts[at]) }
}

spec fn are_rules_of(rules: Rules, declared: Schema, terms: Terms) -> Bool {
  terms.are_properties_of(rules.transitive, declared.transitive)
    and are_chains_of(rules.chains, declared, terms)
    and (every one, others in rules.inverses {
      every other in others {
        one < terms.texts.size
          and other < terms.texts.size
          and declared.inverses.has((terms.texts.key_at(one), terms.texts.key_at(other)))
      }
    })
    and every pair, _ in declared.inverses {
      terms.texts.get(pair.0) is some(one)
        and terms.texts.get(pair.1) is some(other)
        and inference.are_inverses(rules, one, other)
    }
}

spec fn are_single_valued(found: Set<Term>, declared: Schema, terms: Terms) -> Bool {
  every text, term in terms.texts {
    found.has(term)
      == (declared.single_valued.has(text)
        or text == "Property:Has type"
        or text == "Property:Is transitive"
        or text == "Property:Is single-valued"
        or text == "Property:Is nested")
  }
}

proof fn nested_are_transitive(
  declared: Schema,
  declarations: [Declaration],
  terms: Terms,
  rules: Rules,
  single_valued: Set<Term>,
  nested: Set<Term>,
) {
  require declared.is_made_of(declarations), are_rules_of(rules, declared, terms)
  require are_single_valued(single_valued, declared, terms)
  require every property, _ in declared.transitive { not schema.is_built_in(property) }
  require terms.are_properties_of(nested, declared.nested)
  require every term in nested { term < terms.texts.size }
  claim every term in nested { rules.transitive.has(term) and not single_valued.has(term) } by {
    text = terms.texts.key_at(term)
    prove terms.names(term, text)
    prove declared.nested.has(text)
    prove declared.transitive.has(text) and not declared.single_valued.has(text)
  }
}

// Each fact is listed under its subject, and under no other.
spec fn is_index_of(index: [List<Size>], facts: [Fact]) -> Bool {
  (every at, fact in facts {
    fact.triple.subject < index.size and index[fact.triple.subject].has(at)
  })
    and every subject, positions in index {
      every at in positions { at < facts.size and facts[at].triple.subject == subject }
    }
}

spec fn Wiki.accounts_for(self, page: Page, mark: Annotation) -> Bool {
  if statements.is_usable(page, mark, @schema, @names) {
    any _, group in @statements {
      any statement in group {
        statements.is_stated_by(statement, page, mark, @schema, @names)
      }
    }
  } else {
    any warning in @warnings { warning.place == mark.source.place }
  }
}
