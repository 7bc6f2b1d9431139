// What the property pages declare.
import ./pages { Source, Warning }
import ./titles
import ./values { Type }

// The built-in properties, which describe other properties.
pub table Keyword | title: Str                  | is_single_valued: Bool {
  has_type        | "Property:Has type"         | true
  inverse_of      | "Property:Inverse of"       | false
  transitive      | "Property:Is transitive"    | true
  single_valued   | "Property:Is single-valued" | true
}

// Case and hyphens don't matter, since a declaration that's missed hides contradictions.
pub fn Keyword.of(title: Str) -> Keyword? {
  spaced = title.replace("-", " ")
  Keyword.all.first_where(keyword => keyword.title.replace("-", " ").equals_no_case_ascii(spaced))
}

pub type Setting = has_type(Type) | inverse_of(Text) | transitive(Bool) | single_valued(Bool)

// `aliases` has the names in the mark, and that of its page, which stand for some other name.
pub data Declaration { property: Text, setting: Setting, source: Source, aliases: List<Text> }

// Each rule has the declaration that made it. An inverse pair is there in both orders.
pub type Schema {
  pub readonly types: Map<Text, Declaration> = Map(),
  pub readonly inverses: Map<(Text, Text), Declaration> = Map(),
  pub readonly transitive: Map<Text, Declaration> = Map(),
  pub readonly single_valued: Map<Text, Declaration> = Map(),
}

pub fn Schema.type_of(self, property: Str) -> Type {
  if Keyword.of(property) is not none { return :text }
  if @types.get(property)?.setting is some(:has_type(value_type)) { value_type } else { :page }
}

// Only a page can be the subject of a fact, so only links between pages can be turned round or
// chained. Warns if one of these properties holds something else.
fn Schema.links_pages(
  self,
  properties: [Text],
  source: Source,
  edit warnings: List<Warning>,
) -> Bool {
  other = properties.first_where(property => @type_of(property) is not :page) else return true
  message =
    "a declaration is ignored, since the values of {titles.property_name(other)} aren't pages"
  warnings.push(Warning { place: source.place, message })
  false
}

// Where declarations disagree, the first counts. They're reported as a contradiction elsewhere.
pub fn Schema.of(declarations: [Declaration], edit warnings: List<Warning>) -> Schema {
  var schema = Schema {}
  for declaration in declarations {
    if declaration.setting is :has_type(_) {
      _ = schema.types.get_or_insert(declaration.property, declaration)
    }
  }

  var decided = Set<(Text, Keyword)>()
  for declaration in declarations {
    Declaration { property, setting, source, .. } = declaration
    match setting {
      :has_type(_) => {}
      :inverse_of(other) => if schema.links_pages([property, other], source, edit warnings) {
        _ = schema.inverses.get_or_insert((property, other), declaration)
        _ = schema.inverses.get_or_insert((other, property), declaration)
      }
      :transitive(is_on) => if decided.add((property, :transitive))
          and is_on
          and schema.links_pages([property], source, edit warnings) {
        schema.transitive[property] = declaration
      }
      :single_valued(is_on) => if decided.add((property, :single_valued)) and is_on {
        schema.single_valued[property] = declaration
      }
    }
  }

  schema
}
