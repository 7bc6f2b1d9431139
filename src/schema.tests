import ./pages { Place }

fn schema_of(settings: [(Str, Setting)]) -> (Schema, List<Text>) {
  source = Source { place: Place { file: "f", line: 1 }, sentence: Frozen.of("") }
  var warnings = List<Warning>()
  declarations =
    settings.map(((property, setting)) => Declaration { property, setting, source, aliases: [] })
  schema = Schema.of(declarations, edit warnings)
  (schema, warnings.map(warning => copy warning.message))
}

expect Keyword.of("Property:Is Single valued") == :single_valued
expect Keyword.of("Property:Runs on") is none

test "an inverse is declared on one page and holds both ways" {
  (schema, warnings) = schema_of([("P", :inverse_of("Q"))])
  expect schema.inverses.keys() == [("P", "Q"), ("Q", "P")] and warnings == []
}

test "the first of two declarations counts" {
  (schema, _) = schema_of([
    ("P", :transitive(false)),
    ("P", :transitive(true)),
    ("P", :single_valued(true)),
    ("P", :single_valued(false)),
    ("P", :has_type(:date)),
    ("P", :has_type(:text)),
  ])
  expect schema.transitive.is_empty() and schema.single_valued.has("P")
  expect schema.type_of("P") == :date and schema.type_of("Q") == :page
}

test "only links between pages have inverses or are transitive, wherever the type is declared" {
  rule: (Str, Setting) = each(
    ("N", Setting.transitive(true)),
    ("N", Setting.inverse_of("P")),
    ("P", Setting.inverse_of("N")),
  )
  (schema, warnings) = schema_of([rule, ("N", :has_type(:number))])
  expect schema.transitive.is_empty() and schema.inverses.is_empty()
  expect warnings == ["a declaration is ignored, since the values of N aren't pages"]
}

test "a chain leads through pages to its property's type, wherever the types are declared" {
  (property, steps, fits): (Str, List<Text>, Bool) = each(
    ("P", ["P", "Q"], true),
    ("N", ["P", "N"], true),
    ("N", ["N"], true),
    ("P", ["P", "N"], false),
    ("N", ["P"], false),
    ("N", ["T"], false),
    ("N", ["P", "N", "N"], false),
  )
  (schema, warnings) = schema_of([
    (property, :follows_from(steps)),
    ("N", :has_type(:number)),
    ("T", :has_type(:text)),
  ])
  warning = "a declaration is ignored, since the types along {steps.join(" > ")} don't fit"
  expect schema.chains.has((property, steps)) == fits
  expect warnings == if fits { [] } else { [warning] }
}

test "only a transitive property that isn't single-valued is nested, if the first one says so" {
  (is_nested, is_transitive, is_single) = (each(true, false), each(true, false), each(true, false))
  (schema, warnings) = schema_of([
    ("P", :nested(is_nested)),
    ("P", :nested(not is_nested)),
    ("P", :transitive(is_transitive)),
    ("P", :single_valued(is_single)),
  ])
  can_be = is_transitive and not is_single
  expect schema.nested.has("P") == (is_nested and can_be)
  expect warnings.size == Int(is_nested and not can_be)
}
