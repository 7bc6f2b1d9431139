// Works out what follows from the stated facts, and keeps the reason for each new fact.

// The number that stands for a page, a property or a value.
pub type Term = Size

pub data Triple { subject: Term, property: Term, value: Term }

pub data Rules {
  inverses: Map<Term, List<Term>>,  // Each pair has to be listed under both of its properties.
  transitive: Set<Term>,
}

// The numbers are the positions of earlier facts.
pub type Reason = stated | inverse(Size) | chain(Size, Size)

pub data Fact { triple: Triple, reason: Reason }

// The facts so far, in the order they were found.
type Found { facts: List<Fact> = [], known: Set<Triple> = Set() }

fn Found.add(edit self, triple: Triple, reason: Reason) {
  if @known.add(triple) { @facts.push(Fact { triple, reason }) }
}

fn Found.add_inverses(edit self, at: Size, rules: Rules) {
  triple = @facts[at].triple
  inverses = rules.inverses.get(triple.property) else return
  for property in inverses {
    @add(Triple { subject: triple.value, property, value: triple.subject }, :inverse(at))
  }
}

// The positions of the facts that chains are made of, by their subject and property.
type Links = Map<(Term, Term), List<Size>>

fn index_links(facts: [Fact], rules: Rules) -> Links {
  var links: Links = Map()
  for at, fact in facts {
    if rules.transitive.has(fact.triple.property) {
      links.get_or_insert((fact.triple.subject, fact.triple.property), []).push(at)
    }
  }

  links
}

fn Found.add_chains(edit self, at: Size, links: Links) {
  triple = @facts[at].triple
  onward = links.get((triple.value, triple.property)) else return
  for link in onward {
    @add(Triple { ..triple, value: @facts[link].triple.value }, :chain(at, link))
  }
}

// Returns the stated facts and all that follows from them, each once.
pub fn derive(stated: [Triple], rules: Rules) -> List<Fact> {
  var found = Found {}
  for triple in stated { found.add(triple, :stated) }

  var at: Size = 0
  while at < found.facts.size {
    found.add_inverses(at, rules)
    at += 1
  }

  // A chain only ever grows by one of the facts so far. Joining two long chains would find nothing
  // more, and would take cubic time. Going breadth first gives each fact its shortest chain.
  links = index_links(found.facts, rules)
  at = 0
  while at < found.facts.size {
    found.add_chains(at, links)
    found.add_inverses(at, rules)
    at += 1
  }

  found.facts
}

// Returns the positions of a fact and of all the facts that it rests on, from the start of its
// chain to the end.
pub fn support(facts: [Fact], goal: Size) -> List<Size> {
  var steps = List<Size>(), waiting: List<Size> = [goal]
  while waiting.pop() is some(at) {
    steps.push(at)
    match facts[at].reason {
      :stated => {}
      :inverse(source) => waiting.push(source)
      :chain(first, second) => {
        waiting.push(second)
        waiting.push(first)
      }
    }
  }

  steps
}
