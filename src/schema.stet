// What the property pages declare.
import ./pages { Source, Warning }
import ./titles
import ./values { Type }

// The built-in properties, which describe other properties.
pub table Keyword | title: Str                  | is_single_valued: Bool {
  has_type        | "Property:Has type"         | true
  inverse_of      | "Property:Inverse of"       | false
  transitive      | "Property:Is transitive"    | true
  single_valued   | "Property:Is single-valued" | true
  follows_from    | "Property:Follows from"     | false
  nested          | "Property:Is nested"        | true
}

pub spec fn is_built_in(title: Str) -> Bool {
  any keyword in Keyword.all { keyword.title == title }
}

// Case and hyphens don't matter, since a declaration that's missed hides contradictions.
pub fn Keyword.of(title: Str) -> Keyword? {
  claim if is_built_in(title) { result is not none }

  Keyword.all.first_where(
    keyword => keyword.title.size == title.size
      and keyword.title.replace("-", " ").equals_no_case_ascii(title.replace("-", " "))
  )
}

pub type Setting =
  | has_type(Type)
  | inverse_of(Text)
  | transitive(Bool)
  | single_valued(Bool)
  | follows_from(List<Text>)
  | nested(Bool)

// `aliases` has the names in the mark, and that of its page, which redirect to some other name.
pub data Declaration { property: Text, setting: Setting, source: Source, aliases: List<Text> }

pub spec fn Setting.keyword(self) -> Keyword {
  match self {
    :has_type(_) => :has_type
    :inverse_of(_) => :inverse_of
    :transitive(_) => :transitive
    :single_valued(_) => :single_valued
    :follows_from(_) => :follows_from
    :nested(_) => :nested
  }
}

// Where declarations disagree, the first counts. They're reported as a contradiction elsewhere.
spec fn first_of(declarations: [Declaration], property: Str, keyword: Keyword) -> Declaration? {
  declarations.first_where(it => it.property == property and it.setting.keyword() == keyword)
}

// The declaration that makes a property transitive, single-valued or nested, if the first says so.
spec fn switched_on(declarations: [Declaration], property: Str, keyword: Keyword) -> Declaration? {
  first = try first_of(declarations, property, keyword)
  if first.setting is :transitive(true) | :single_valued(true) | :nested(true) {
    first
  } else {
    none
  }
}

spec fn pairs_up(declaration: Declaration, one: Str, other: Str) -> Bool {
  declaration.setting is :inverse_of(named)
    and ((declaration.property == one and named == other)
      or (declaration.property == other and named == one))
}

// Each rule has the declaration that made it. An inverse pair is there in both orders.
pub type Schema {
  pub readonly types: Map<Text, Declaration> = Map(),
  pub readonly inverses: Map<(Text, Text), Declaration> = Map(),
  pub readonly transitive: Map<Text, Declaration> = Map(),
  pub readonly single_valued: Map<Text, Declaration> = Map(),
  pub readonly nested: Map<Text, Declaration> = Map(),
  pub readonly chains: Map<(Text, List<Text>), Declaration> = Map(),  // By property and steps.
}

// Whether the rules are just those that the declarations make.
pub spec fn Schema.is_made_of(self, declarations: [Declaration]) -> Bool {
  (every property: Text {
    @types.get(property) == first_of(declarations, property, :has_type)
  })
    and @has_rules_of(declarations)
    and @has_chains_of(declarations)
    and @are_nested(@nested, declarations)
}

spec fn Schema.are_nested(
  self,
  nested: Map<Text, Declaration>,
  declarations: [Declaration],
) -> Bool {
  every property: Text {
    nested.get(property)
      == if @transitive.has(property) and not @single_valued.has(property) {
        switched_on(declarations, property, :nested)
      } else {
        none
      }
  }
}

spec fn Schema.types_fit(self, property: Str, steps: [Text]) -> Bool {
  not steps.is_empty() and every at, step in steps {
    @type_of(step) == if at == steps.size - 1 { @type_of(property) } else { Type.page }
  }
}

spec fn Schema.has_chains_of(self, declarations: [Declaration]) -> Bool {
  (every (property, steps), declaration in @chains {
    declarations.has(declaration)
      and declaration.property == property
      and declaration.setting is :follows_from(declared)
      and declared == steps
      and @types_fit(property, steps)
  })
    and every declaration in declarations {
      if declaration.setting is :follows_from(steps) and @types_fit(declaration.property, steps) {
        @chains.has((declaration.property, steps))
      }
    }
}

spec fn Schema.has_rules_of(self, declarations: [Declaration]) -> Bool {
  (every property: Text {
    @single_valued.get(property) == switched_on(declarations, property, :single_valued)
  })
    and (every property: Text {
      @transitive.get(property)
        == if @type_of(property) is :page {
          switched_on(declarations, property, :transitive)
        } else {
          none
        }
    })
    and (every (one, other), declaration in @inverses {
      declarations.has(declaration)
        and pairs_up(declaration, one, other)
        and @type_of(one) is :page
        and @type_of(other) is :page
    })
    and every declaration in declarations {
      if declaration.setting is :inverse_of(other)
          and @type_of(declaration.property) is :page
          and @type_of(other) is :page {
        @inverses.has((declaration.property, other))
          and @inverses.has((other, declaration.property))
      }
    }
}

pub fn Schema.type_of(self, property: Str) -> Type {
  claim if result is :page { not is_built_in(property) }

  if Keyword.of(property) is not none { return :text }
  if @types.get(property)?.setting is some(:has_type(value_type)) { value_type } else { :page }
}

// Only a page can be the subject of a fact, so only links between pages can be turned round or
// joined. Warns if one of these properties holds something else.
fn Schema.links_pages(
  self,
  properties: [Text],
  source: Source,
  edit warnings: List<Warning>,
) -> Bool {
  claim result == every property in properties { @type_of(property) is :page }
  claim if result {
    every property in properties { not is_built_in(property) }
  }

  claim (old warnings).is_prefix_of(warnings)

  other = properties.first_where(property => @type_of(property) is not :page) else return true
  message =
    "a declaration is ignored, since the values of {titles.property_name(other)} aren't pages"
  warnings.push(Warning { place: source.place, message })
  false
}

// Each step starts from a page, and the last one gives the property its value. Warns if not.
fn Schema.fits_along(
  self,
  property: Str,
  steps: [Text],
  source: Source,
  edit warnings: List<Warning>,
) -> Bool {
  claim result == @types_fit(property, steps)
  claim (old warnings).is_prefix_of(warnings)

  if steps.last() is some(last)
      and @type_of(last) == @type_of(property)
      and steps[..steps.size - 1].all(step => @type_of(step) is :page) {
    return true
  }

  message = "a declaration is ignored, since the types along {titles.steps_text(steps)} don't fit"
  warnings.push(Warning { place: source.place, message })
  false
}

// What a setting decides for its property, unless a property may have several of its kind.
fn Setting.decides(self) -> Keyword? {
  match self {
    :has_type(_) => :has_type
    :transitive(_) => :transitive
    :single_valued(_) => :single_valued
    :nested(_) => :nested
    :inverse_of(_) | :follows_from(_) => none
  }
}

spec fn are_overruled(positions: Set<Size>, declarations: [Declaration]) -> Bool {
  every at, declaration in declarations {
    keyword = declaration.setting.keyword()
    positions.has(at)
      == (keyword is not :inverse_of | :follows_from
        and first_of(declarations[..at], declaration.property, keyword) is not none)
  }
}

// The positions of the declarations that don't count, since an earlier one has decided the same.
fn overruled_in(declarations: [Declaration]) -> Set<Size> {
  claim are_overruled(result, declarations)

  var overruled = Set<Size>(), decided = Set<(Text, Keyword)>()
  for at, declaration in declarations {
    invariant are_overruled(overruled, declarations[..at]) and every done in overruled { done < at }
    invariant every name: Text {
      every keyword: Keyword {
        decided.has((name, keyword))
          == (keyword is not :inverse_of | :follows_from
            and first_of(declarations[..at], name, keyword) is not none)
      }
    }

    matter = declaration.setting.decides() else continue
    if not decided.add((declaration.property, matter)) { overruled.add(at) }
  }

  overruled
}

// This has to come last, since it depends on what else is declared of a property.
fn Schema.nested_in(
  self,
  declarations: [Declaration],
  overruled: Set<Size>,
  edit warnings: List<Warning>,
) -> Map<Text, Declaration> {
  proved require are_overruled(overruled, declarations)
  claim @are_nested(result, declarations)
  claim (old warnings).is_prefix_of(warnings)

  var nested = Map<Text, Declaration>()
  for done, declaration in declarations {
    invariant @are_nested(nested, declarations[..done]) and (old warnings).is_prefix_of(warnings)

    Declaration { property, setting, source, .. } = declaration
    if setting is not :nested(true) or overruled.has(done) { continue }
    if @transitive.has(property) and not @single_valued.has(property) {
      nested[property] = declaration
    } else {
      message = "a declaration is ignored, since only a transitive property that isn't "
        + "single-valued can be nested"
      warnings.push(Warning { place: source.place, message })
    }
  }

  nested
}

pub fn Schema.of(declarations: [Declaration], edit warnings: List<Warning>) -> Schema {
  claim result.is_made_of(declarations)
  claim every property, _ in result.transitive { not is_built_in(property) }
  claim (old warnings).is_prefix_of(warnings)

  overruled = overruled_in(declarations)
  var schema = Schema {}
  for done, declaration in declarations {
    invariant every property: Text {
      schema.types.get(property) == first_of(declarations[..done], property, :has_type)
    }

    if declaration.setting is :has_type(_) and not overruled.has(done) {
      schema.types[declaration.property] = declaration
    }
  }

  spec typed = schema
  for done, declaration in declarations {
    invariant identical(schema.types, typed.types) and (old warnings).is_prefix_of(warnings)
    invariant schema.has_rules_of(declarations[..done])
    invariant schema.has_chains_of(declarations[..done])
    invariant every name, _ in schema.transitive { not is_built_in(name) }

    if overruled.has(done) { continue }
    Declaration { property, setting, source, .. } = declaration
    match setting {
      :has_type(_) | :nested(_) => {}
      :inverse_of(other) => if schema.links_pages([property, other], source, edit warnings) {
        _ = schema.inverses.get_or_insert((property, other), declaration)
        _ = schema.inverses.get_or_insert((other, property), declaration)
      }
      :transitive(is_on) => if is_on and schema.links_pages([property], source, edit warnings) {
        schema.transitive[property] = declaration
      }
      :single_valued(is_on) => if is_on { schema.single_valued[property] = declaration }
      :follows_from(steps) => if schema.fits_along(property, steps, source, edit warnings) {
        _ = schema.chains.get_or_insert((property, steps), declaration)
      }
    }
  }

  schema.nested = schema.nested_in(declarations, overruled, edit warnings)
  schema
}
