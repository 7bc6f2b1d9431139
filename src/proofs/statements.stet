// What the claims of `declarations_in` and `collect` mean.
part of statements

// What a mark declares, if it names a built-in property and is on a property's page.
pub spec fn setting_in(page: Page, mark: Annotation, names: Names) -> Setting? {
  keyword = try Keyword.of(resolve_property(mark.property, names))
  if not names.resolve(page.title).starts_with("Property:") { return none }
  parse_setting(names.resolve(page.title), keyword, mark.value, names)
}

pub spec fn is_declared_by(
  declaration: Declaration,
  page: Page,
  mark: Annotation,
  names: Names,
) -> Bool {
  opaque
  declaration.source == mark.source
    and declaration.property == names.resolve(page.title)
    and setting_in(page, mark, names) == declaration.setting
}

// Whether a value is what's written, with its redirects followed if it's a page.
spec fn is_value_of(value: Str, written: Str, value_type: Type, names: Names) -> Bool {
  if value_type is :page {
    return titles.parse(written) is some(title) and value == names.resolve(title)
  }

  (spell(value_type, written) else visible_text(written)) is some(spelled) and value == spelled
}

// A declaration's value isn't described here, since no rule is read from it.
pub spec fn is_stated_by(
  statement: Statement,
  page: Page,
  mark: Annotation,
  declared: Schema,
  names: Names,
) -> Bool {
  opaque
  statement.source == mark.source
    and statement.subject == names.resolve(page.title)
    and statement.property == resolve_property(mark.property, names)
    and (Keyword.of(statement.property) is not none
      or is_value_of(statement.value, mark.value, declared.type_of(statement.property), names))
}

pub spec fn is_marked_in(
  all: [Page],
  statement: Statement,
  declared: Schema,
  names: Names,
) -> Bool {
  any page in all {
    any mark in page.annotations { is_stated_by(statement, page, mark, declared, names) }
  }
}

pub spec fn is_usable(page: Page, mark: Annotation, declared: Schema, names: Names) -> Bool {
  opaque
  property = resolve_property(mark.property, names)
  if Keyword.of(property) is not none { return setting_in(page, mark, names) is not none }
  visible_text(mark.value) is not none
    and (declared.type_of(property) is not :page or titles.parse(mark.value) is not none)
}

pub spec fn is_accounted_for(
  page: Page,
  mark: Annotation,
  stated: [Statement],
  warnings: [Warning],
  declared: Schema,
  names: Names,
) -> Bool {
  if is_usable(page, mark, declared, names) {
    any statement in stated { is_stated_by(statement, page, mark, declared, names) }
  } else {
    any warning in warnings { warning.place == mark.source.place }
  }
}

spec fn Collector.is_for(self, names: Names, declared: Schema) -> Bool {
  identical(@names, names) and identical(@declared, declared)
}

spec fn Collector.accounts_for(self, page: Page, marks: [Annotation]) -> Bool {
  every mark in marks {
    is_accounted_for(page, mark, @statements, @warnings, @declared, @names)
  }
}

spec fn Collector.only_warned(self, before: Collector) -> Bool {
  @is_for(before.names, before.declared)
    and before.warnings.is_prefix_of(@warnings)
    and @statements == before.statements
}

// Whether all that's new since `before` is this mark's statement, or a warning in its place.
spec fn Collector.has_added(self, before: Collector, page: Page, mark: Annotation) -> Bool {
  @is_for(before.names, before.declared)
    and before.warnings.is_prefix_of(@warnings)
    and before.statements.is_prefix_of(@statements)
    and if is_usable(page, mark, @declared, @names) {
      @statements.size == before.statements.size + 1
        and is_stated_by(@statements[before.statements.size], page, mark, @declared, @names)
    } else {
      @statements.size == before.statements.size
        and @warnings.last() is some(warning)
        and warning.place == mark.source.place
    }
}
