// Turns each mark into a statement, with its redirects followed and its value in one spelling.
part proofs/statements

import ./names { Names }
import ./pages { Annotation, Page, Source, Warning }
import ./schema { Declaration, Keyword, Schema, Setting }
import ./titles
import ./values { Type }

// `aliases` has the names in the mark, and that of its page, which redirect to some other name.
pub data Statement {
  subject: Text,
  property: Text,
  value: Text,
  source: Source,
  aliases: List<Text>,
}

// Returns a value's one spelling, or none if it isn't of this type. Redirects aren't followed yet.
pub fn spell(value_type: Type, written: Str) -> Text? {
  text = titles.tidy(written)
  match value_type {
    :page => titles.parse(written)
    :text => text
    :number => values.parse_number(text)
    :date => "{try values.parse_date(text)}"
    :boolean => "{try values.parse_boolean(text)}"
  }
}

// Returns the title that a property's facts are filed under.
pub fn resolve_property(title: Str, names: Names) -> Str {
  claim Keyword.of(title) is not none
    or Keyword.of(names.resolve(title)) is not none
    or result == names.resolve(title)

  end = names.resolve(title)
  (Keyword.of(title) else Keyword.of(end))?.title else end
}

type Collector {
  names: read Names,
  declared: read Schema,
  seen: Set<Text>,  // The properties that need no more warning about a missing page.
  statements: List<Statement>,
  warnings: List<Warning>,
}

fn Collector.warn(edit self, mark: Annotation, take message: Text) {
  @warnings.push(Warning { place: mark.source.place, message })
}

// `linked` has the titles of the pages or properties that the value names.
fn aliases_in(page: Page, mark: Annotation, linked: [Text], names: Names) -> List<Text> {
  var used: List<Text> = [page.title, mark.property]
  used.extend(linked)
  used.retain(name => names.is_redirected(name))
  used
}

fn Collector.state(edit self, page: Page, mark: Annotation, take value: Text, linked: [Text] = []) {
  @statements.push(Statement {
    subject: @names.resolve(page.title),
    property: resolve_property(mark.property, @names),
    value,
    source: mark.source,
    aliases: aliases_in(page, mark, linked, @names),
  })
}

// A built-in property can't be a step of a chain, nor follow from one.
fn parse_chain(property: Str, written: Str, names: Names) -> List<Text>? {
  claim if result is some(found) {
    titles.parse_steps(written) is some(named)
      and found.size == named.size
      and Keyword.of(property) is none
      and every at, step in found {
        step == resolve_property(named[at], names) and Keyword.of(step) is none
      }
  }

  steps: List<Text> = (try titles.parse_steps(written)).map(step => resolve_property(step, names))
  if Keyword.of(property) is not none or steps.any(step => Keyword.of(step) is not none) {
    return none
  }

  steps
}

// `property` is the one whose page the mark is on.
fn parse_setting(property: Str, keyword: Keyword, written: Str, names: Names) -> Setting? {
  claim if result is some(setting) { setting.keyword() == keyword }
  claim if result is some(:inverse_of(other)) {
    titles.parse_property(written) is some(title) and other == resolve_property(title, names)
  }

  text = titles.tidy(written)
  match keyword {
    :has_type => :has_type(try values.parse_type(text))
    :inverse_of => :inverse_of(resolve_property(try titles.parse_property(written), names))
    :transitive => :transitive(try values.parse_boolean(text))
    :single_valued => :single_valued(try values.parse_boolean(text))
    :nested => :nested(try values.parse_boolean(text))
    :follows_from => :follows_from(try parse_chain(property, written, names))
  }
}

fn setting_text(setting: Setting) -> Text {
  match setting {
    :has_type(value_type) => "{value_type.name}"
    :inverse_of(other) => "{titles.property_name(other)}"
    :transitive(is_on) | :single_valued(is_on) | :nested(is_on) => "{is_on}"
    :follows_from(steps) => titles.steps_text(steps)
  }
}

// The value to look for, to find the fact that `[[property::written]]` would state about a subject.
pub fn value_for(
  subject: Str,
  property: Str,
  written: Str,
  declared: Schema,
  names: Names,
) -> Text {
  if Keyword.of(property) is some(keyword)
      and parse_setting(subject, keyword, written, names) is some(setting) {
    return setting_text(setting)
  }

  value_type = declared.type_of(property)
  spelled = spell(value_type, written) else titles.tidy(written)
  if value_type is :page { names.resolve(spelled) } else { spelled }
}

fn linked_properties(keyword: Keyword, mark: Annotation) -> List<Text> {
  if keyword is :inverse_of and titles.parse_property(mark.value) is some(title) { return [title] }
  if keyword is :follows_from and titles.parse_steps(mark.value) is some(steps) { return steps }
  []
}

// What comes of a mark that names a built-in property.
type Reading =
  | declares(Declaration, linked: List<Text>)  // With the properties that its value names.
  | misplaced
  | unreadable

fn read_declaration(page: Page, mark: Annotation, keyword: Keyword, names: Names) -> Reading {
  proved require Keyword.of(resolve_property(mark.property, names)) == keyword
  claim if result is :declares(declaration, _) { is_declared_by(declaration, page, mark, names) }
  claim (result is :misplaced | :unreadable) == (setting_in(page, mark, names) is none)

  property = names.resolve(page.title)
  if not titles.is_property(property) { return :misplaced }
  setting = parse_setting(property, keyword, mark.value, names) else return :unreadable
  linked = linked_properties(keyword, mark)
  aliases = aliases_in(page, mark, linked, names)
  :declares(Declaration { property, setting, source: mark.source, aliases }, linked)
}

// In the order of the pages, and then of their marks.
pub fn declarations_in(all: [Page], names: Names) -> List<Declaration> {
  claim every declaration in result {
    any page in all {
      any mark in page.annotations { is_declared_by(declaration, page, mark, names) }
    }
  }

  claim every page in all {
    every mark in page.annotations {
      setting_in(page, mark, names) is none
        or any declaration in result { is_declared_by(declaration, page, mark, names) }
    }
  }

  var found = List<Declaration>()
  for page in all {
    for mark in page.annotations {
      keyword = Keyword.of(resolve_property(mark.property, names)) else continue
      if read_declaration(page, mark, keyword, names) is :declares(declaration, _) {
        found.push(declaration)
      }
    }
  }

  found
}

fn Collector.note_use(edit self, property: Str, mark: Annotation) {
  claim @only_warned(old self)

  if @seen.add(property) and not @names.has_page(property) {
    @warn(mark, "{property} has no page, so it's misspelled or nothing is declared of it")
  }
}

fn Collector.note_ambiguity(edit self, link: Str, mark: Annotation) {
  claim @only_warned(old self)

  if @names.ambiguity_in(link) is some(message) { @warn(mark, message) }
}

// A declaration is also a fact about its property, so two that disagree are a contradiction.
fn Collector.add_declaration(edit self, page: Page, mark: Annotation, keyword: Keyword) {
  proved require Keyword.of(resolve_property(mark.property, @names)) == keyword
  claim @has_added(old self, page, mark)

  name = titles.property_name(keyword.title)
  match read_declaration(page, mark, keyword, @names) {
    :misplaced => @warn(mark, "a declaration is ignored, since {name} belongs on a property's page")
    :unreadable =>
      @warn(mark, "a declaration is ignored, since {name} can't be \"{titles.tidy(mark.value)}\"")
    :declares(declaration, linked) => {
      if declaration.setting is :follows_from(steps) {
        for step in steps { @note_use(step, mark) }
      }

      for title in Set.of(linked) {
        if Keyword.of(title) is none { @note_ambiguity(title, mark) }
      }

      @statements.push(Statement {
        subject: declaration.property,
        property: keyword.title,
        value: setting_text(declaration.setting),
        source: declaration.source,
        aliases: declaration.aliases,
      })
    }
  }
}

fn visible_text(written: Str) -> Text? {
  text = titles.tidy(written)
  if text.is_empty() { none } else { text }
}

fn Collector.add_fact(edit self, page: Page, mark: Annotation, value_type: Type) {
  proved require Keyword.of(resolve_property(mark.property, @names)) is none
  proved require value_type == @declared.type_of(resolve_property(mark.property, @names))
  claim @has_added(old self, page, mark)

  text =
    visible_text(mark.value) else return @warn(mark, "a mark is ignored, since it has no value")

  match spell(value_type, mark.value) {
    some(title) if value_type is :page => {
      @note_ambiguity(title, mark)
      @state(page, mark, @names.resolve(title), [title])
    }
    some(value) => @state(page, mark, value)
    none if value_type is :page =>
      @warn(mark, "a mark is ignored, since \"{text}\" can't be a page's name")
    none => {
      // Dropping it could hide a contradiction.
      @warn(mark, "\"{text}\" isn't a {value_type.name}, so it's compared as it's written")
      @state(page, mark, text)
    }
  }
}

fn Collector.add_mark(edit self, page: Page, mark: Annotation) {
  claim @has_added(old self, page, mark)

  property = resolve_property(mark.property, @names)
  if Keyword.of(property) is some(keyword) { return @add_declaration(page, mark, keyword) }
  @note_ambiguity(mark.property, mark)
  @note_use(property, mark)
  @add_fact(page, mark, @declared.type_of(property))
}

// Each mark becomes a statement, or gets a warning, or both.
pub fn collect(
  all: [Page],
  names: Names,
  declared: Schema,
  edit warnings: List<Warning>,
) -> List<Statement> {
  claim every statement in result { is_marked_in(all, statement, declared, names) }
  claim every page in all {
    every mark in page.annotations {
      is_accounted_for(page, mark, result, warnings, declared, names)
    }
  }

  claim every warning in old warnings { warnings.has(warning) }

  seen = Set.of(declared.inverses.keys().map(pair => copy pair.0))
  var collector = Collector { names, declared, seen, statements: [], warnings: copy warnings }
  for page in all {
    for marks_done, mark in page.annotations {
      invariant every statement in collector.statements {
        is_marked_in(all, statement, declared, names)
      }

      invariant collector.accounts_for(page, page.annotations[..marks_done])

      collector.add_mark(page, mark)
    }
  }

  warnings = take collector.warnings
  take collector.statements
}
