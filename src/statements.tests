import ./pages

const property_pages: List<(Text, Text)> = [
  ("Property:On", ""),
  ("Property:Upon", "#REDIRECT [[Property:On]]"),
  ("Property:Cores", "[[Has type::Number]]"),
  ("Property:Nests", "#REDIRECT [[Property:Is Transitive]]"),
  ("Property:Has type", "#REDIRECT [[Property:On]]"),
  ("Property:OS type", ""),
  ("Property:Os type", ""),
  ("Property:IS NESTED", ""),
  ("Property:Is Nested", ""),
  ("AIX", ""),
  ("Aix", ""),
  ("Old", "#REDIRECT [[New]]\n[[On::Rack]]"),
]

// The statements and warnings from one page, in a wiki with the pages above.
fn outcome(text: Str, title: Str = "A") -> List<Text> {
  var all: List<Page> = [pages.parse(title, "here", text)]
  for (other, contents) in property_pages { all.push(pages.parse(other, other, contents)) }

  var warnings = all.flat_map(page => copy page.warnings)
  names = Names.of(all, edit warnings)
  found = collect(all, names, Schema.of(declarations_in(all, names), edit warnings), edit warnings)
  here = found.filter(it => it.source.place.file == "here")
  here.map(it => "{it.subject} {it.property} {it.value}") + warnings.map(it => copy it.message)
}

expect outcome("[[upon::old]]") == ["A Property:On New"]
expect outcome("#REDIRECT [[Old]] [[On::B]]") == ["New Property:On B"]
expect outcome("[[Cores::1,024.0]]") == ["A Property:Cores 1024"]
expect outcome("[[Inverse of::upon]]", "Property:P") == ["Property:P Property:Inverse of On"]
expect outcome("[[is Transitive::Yes]]", "Property:P") == ["Property:P Property:Is transitive true"]

test "a built-in property can have another name, but can't be redirected or have an inverse" {
  expect outcome("[[Nests::yes]]", "Property:P") == ["Property:P Property:Is transitive true"]
  expect outcome("[[Has type::Text]]", "Property:P") == ["Property:P Property:Has type text"]
  expect outcome("[[Inverse of::Nests]]", "Property:P") == [
    "Property:P Property:Inverse of Is transitive",
    "a declaration is ignored, since the values of Is transitive aren't pages",
  ]
}

test "a chain's steps are spelled and redirected as an inverse is" {
  written = each("upon>cores", " Property:On  >  Cores_", "On &gt; Cores")
  expect outcome("[[Has type::Number]] [[follows-from::{written}]]", "Property:P")
    == ["Property:P Property:Has type number", "Property:P Property:Follows from On > Cores"]
}

test "each step has to be a name, and no built-in property may be in a chain" {
  (title, written) = each(
    ("Property:P", ""),
    ("Property:P", "> On"),
    ("Property:P", "On >> On"),
    ("Property:P", "Onn > a<b"),
    ("Property:P", "Nests"),
    ("Property:P", "Follows from > On"),
    ("Property:Inverse Of", "On"),
  )
  expect outcome("[[Follows from::{written}]]", title)
    == ["a declaration is ignored, since Follows from can't be \"{written}\""]
}

test "a step with no page gets one warning, unless it's declared as an inverse" {
  expect outcome(
    "[[Follows from::Onn > Has > Onn]] [[Onn::B]] [[Inverse of::Has]]",
    "Property:P",
  )[3..] == ["Property:Onn has no page, so it's misspelled or nothing is declared of it"]
}

test "a value of the wrong type is kept, and isn't taken for a page" {
  expect outcome("[[Cores::Old]]")
    == ["A Property:Cores Old", "\"Old\" isn't a number, so it's compared as it's written"]
}

test "a property with no page gets one warning" {
  expect outcome("[[Onn::B]] [[Onn::C]]") == [
    "A Property:Onn B",
    "A Property:Onn C",
    "Property:Onn has no page, so it's misspelled or nothing is declared of it",
  ]
}

test "a query is no value, and braces in code are only text" {
  expect outcome("[[Cores::\{\{#show: B|?Cores}}]]")
    == ["a mark is ignored, since \"\{\{#show: B|?Cores}}\" needs a template"]
  expect outcome("[[\{\{#show:B}}::C]]")
    == ["a mark is ignored, since \"\{\{#show:B}}\" can't be a property's name"]
  expect outcome("[[Cores::<nowiki>\{\{N}}</nowiki>]]")[0] == "A Property:Cores \{\{N}}"
}

test "a mark that can't be used gets a warning" {
  expect outcome("[[On:: ]] [[Cores::\{\{N}}]] [[On::a<b]]") == [
    "a mark is ignored, since \"\{\{N}}\" needs a template",
    "a mark is ignored, since it has no value",
    "a mark is ignored, since \"a<b\" can't be a page's name",
  ]
  expect outcome("[[Has type::Text]]")
    == ["a declaration is ignored, since Has type belongs on a property's page"]
  expect outcome("[[Has type::Colour]]", "Property:P")
    == ["a declaration is ignored, since Has type can't be \"Colour\""]
}

test "each mark with a slip that fits different pages gets a warning, wherever a name can be" {
  warning = "AIx means no page, since it fits several: AIX, Aix"
  expect outcome("[[On::AIx]] [[On::aIx#Top]] [[On::AIX]] [[On::aix#Top]]")[4..]
    == [warning, warning]

  mark = each("[[OS Type::B]]", "[[Inverse of::OS Type]]", "[[Follows from::OS Type > OS_Type]]")
  expect outcome("{mark} {mark}", "Property:P").count(line => {
    line
      == "Property:OS Type means no page, since it fits several: Property:OS type, Property:Os type"
  }) == 2
}

test "a text or a built-in property's name is no such slip" {
  expect outcome("[[Has type::Text]] [[P::AIx]] [[is nested::no]]", "Property:P").size == 3
}
