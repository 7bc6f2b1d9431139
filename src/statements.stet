// Turns each mark into a statement, with its redirects followed and its value in one spelling.
import ./names { Names }
import ./pages { Annotation, Page, Source, Warning }
import ./schema { Declaration, Keyword, Schema, Setting }
import ./titles
import ./values { Type }

// `aliases` has the names in the mark, and that of its page, which stand for some other name.
pub data Statement {
  subject: Text,
  property: Text,
  value: Text,
  source: Source,
  aliases: List<Text>,
}

// Returns a value's one spelling, or none if it isn't of this type. Redirects aren't followed yet.
pub fn spell(value_type: Type, written: Str) -> Text? {
  text = titles.tidy(written)
  match value_type {
    :page => titles.parse(written)
    :text => text
    :number => values.parse_number(text)
    :date => "{try values.parse_date(text)}"
    :boolean => "{try values.parse_boolean(text)}"
  }
}

// Returns the title that a property's facts are filed under.
pub fn resolve_property(title: Str, names: Names) -> Text {
  end = names.resolve(title)
  (Keyword.of(title) else Keyword.of(end))?.title else end
}

type Collector { names: read Names, statements: List<Statement>, warnings: List<Warning> }

fn Collector.warn(edit self, mark: Annotation, take message: Text) {
  @warnings.push(Warning { place: mark.source.place, message })
}

// `linked` is the title that the value names, if it's a page or a property.
fn aliases_in(page: Page, mark: Annotation, linked: Text?, names: Names) -> List<Text> {
  var used: List<Text> = [page.title, mark.property]
  if linked is some(title) { used.push(title) }
  used.retain(name => names.resolve(name) != name)
  used
}

fn Collector.state(
  edit self,
  page: Page,
  mark: Annotation,
  take value: Text,
  linked: Text? = none,
) {
  @statements.push(Statement {
    subject: @names.resolve(page.title),
    property: resolve_property(mark.property, @names),
    value,
    source: mark.source,
    aliases: aliases_in(page, mark, linked, @names),
  })
}

fn parse_setting(keyword: Keyword, written: Str, names: Names) -> Setting? {
  text = titles.tidy(written)
  match keyword {
    :has_type => :has_type(try values.parse_type(text))
    :inverse_of => :inverse_of(resolve_property(try titles.parse_property(written), names))
    :transitive => :transitive(try values.parse_boolean(text))
    :single_valued => :single_valued(try values.parse_boolean(text))
  }
}

fn setting_text(setting: Setting) -> Text {
  match setting {
    :has_type(value_type) => "{value_type.name}"
    :inverse_of(other) => "{titles.property_name(other)}"
    :transitive(is_on) | :single_valued(is_on) => "{is_on}"
  }
}

// The value to look for, to find the fact that `[[property::written]]` would state.
pub fn value_for(property: Str, written: Str, declared: Schema, names: Names) -> Text {
  if Keyword.of(property) is some(keyword)
      and parse_setting(keyword, written, names) is some(setting) {
    return setting_text(setting)
  }

  value_type = declared.type_of(property)
  spelled = spell(value_type, written) else titles.tidy(written)
  if value_type is :page { names.resolve(spelled) } else { spelled }
}

// A declaration is also a fact about its property, so two that disagree are a contradiction.
fn Collector.declare(edit self, page: Page, mark: Annotation, keyword: Keyword) -> Declaration? {
  property = @names.resolve(page.title)
  name = titles.property_name(keyword.title)
  if not titles.is_property(property) {
    @warn(mark, "a declaration is ignored, since {name} belongs on a property's page")
    return none
  }

  setting = parse_setting(keyword, mark.value, @names) else {
    @warn(mark, "a declaration is ignored, since {name} can't be \"{titles.tidy(mark.value)}\"")
    return none
  }

  linked = if keyword is :inverse_of { titles.parse_property(mark.value) } else { none }
  @state(page, mark, setting_text(setting), linked)
  Declaration {
    property,
    setting,
    source: mark.source,
    aliases: aliases_in(page, mark, linked, @names),
  }
}

fn Collector.add_fact(edit self, page: Page, mark: Annotation, value_type: Type) {
  text = titles.tidy(mark.value)
  if text.is_empty() {
    return @warn(mark, "a mark is ignored, since it has no value")
  }

  match spell(value_type, mark.value) {
    some(title) if value_type is :page => @state(page, mark, @names.resolve(title), title)
    some(value) => @state(page, mark, value)
    none if value_type is :page =>
      @warn(mark, "a mark is ignored, since \"{text}\" can't be a page's name")
    none => {
      // Dropping it could hide a contradiction.
      @warn(mark, "\"{text}\" isn't a {value_type.name}, so it's compared as it's written")
      @state(page, mark, text)
    }
  }
}

// Each mark becomes a statement, or gets a warning, or both.
pub fn collect(
  all: [Page],
  names: Names,
  edit warnings: List<Warning>,
) -> (Schema, List<Statement>) {
  var collector = Collector { names, statements: [], warnings: [] }

  // The declarations come first, since a value's meaning depends on its property's type.
  var declarations = List<Declaration>()
  for page in all {
    for mark in page.annotations {
      keyword = Keyword.of(resolve_property(mark.property, names)) else continue
      if collector.declare(page, mark, keyword) is some(declaration) {
        declarations.push(declaration)
      }
    }
  }

  declared = Schema.of(declarations, edit warnings)
  var seen = Set.of(declared.inverses.keys().map(pair => copy pair.0))
  for page in all {
    for mark in page.annotations {
      property = resolve_property(mark.property, names)
      if Keyword.of(property) is not none { continue }
      if seen.add(property) and not names.has_page(property) {
        collector.warn(
          mark,
          "{property} has no page, so it's misspelled or nothing is declared of it",
        )
      }

      collector.add_fact(page, mark, declared.type_of(property))
    }
  }

  warnings.append(take collector.warnings)
  (declared, take collector.statements)
}
