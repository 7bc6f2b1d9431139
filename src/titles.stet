// Gives each page name one spelling, by MediaWiki's rules.
import html
import unicode

const property_prefix = "Property:"
const namespaces: List<Text> = ["Property", "User", "Category", "File", "Template", "Help"]
const forbidden = ascii_set("<>[]\{}|")

// Decodes `&amp;` and the like. Unlike in HTML, the semicolon is needed, so `a&copy=1` stays.
fn decode_entities(written: Str) -> Text {
  var text = ""
  for at, part in written.split('&').list() {
    if at == 0 {
      text.add(part)
      continue
    }

    (name, after) = part.cut(';')
    if after is some(rest) and (name.starts_with("#") or html.entity(name) is not none) {
      text.add(html.unescape("&{name};") + rest)
    } else {
      text.add("&{part}")
    }
  }

  text
}

// The direction marks and the hints for breaking lines, which come along with pasted text.
fn is_unseen(char: Char) -> Bool {
  Int(char) is 0xad | 0x61c | 0x200b | 0x200e | 0x200f | 0x202a..=0x202e | 0x2060 | 0x2066..=0x2069
    | 0xfeff
}

fn normalize(decoded: Str) -> Text {
  var visible = ""
  for char in decoded.chars {
    if not is_unseen(char) { visible.push_char(char) }
  }

  unicode.nfc(unicode.words(visible).join(" "))
}

// Removes the differences that a reader of the wiki couldn't see: entities, runs of spaces, how an
// accent is encoded, and unseen characters.
pub fn tidy(written: Str) -> Text { normalize(decode_entities(written)) }

fn capitalize(name: Str) -> Text {
  var rest = name
  first = rest.next_char() else return ""
  "{unicode.upper_char(first)}{rest}"
}

// A name as it's seen, or none if no page could have it.
fn plain_name(decoded: Str) -> Text? {
  spaced = normalize(decoded.replace("_", " "))
  name = spaced.trim_prefix(":").trim()
  if name.is_empty() or name.has_controls() or name.find_in(forbidden) is not none { return none }
  name
}

// What follows this namespace's prefix, if the name starts with that.
fn strip_namespace(name: Str, namespace: Str) -> Str? {
  (prefix, some(rest)) = name.cut(':') else return none
  if prefix.trim().equals_no_case_ascii(namespace) { rest.trim() } else { none }
}

fn title_in(namespace: Str, name: Str) -> Text? {
  if name.is_empty() { none } else { "{namespace}:{capitalize(name)}" }
}

// Returns the title that a link names, or none if no page could have it.
pub fn parse(written: Str) -> Text? {
  name = try plain_name(decode_entities(written))
  for namespace in namespaces {
    if strip_namespace(name, namespace) is some(rest) { return title_in(namespace, rest) }
  }

  capitalize(name)
}

fn property_title(decoded: Str) -> Text? {
  name = try plain_name(decoded)
  title_in("Property", strip_namespace(name, "Property") else name)
}

// Returns the title of a property's page. The prefix may be written or left out.
pub fn parse_property(written: Str) -> Text? { property_title(decode_entities(written)) }

// Returns the titles of the properties between `>` signs, or none if one of them can't be a name.
pub fn parse_steps(written: Str) -> List<Text>? {
  var steps = List<Text>()
  for step in decode_entities(written).split('>') { steps.push(try property_title(step)) }
  steps
}

pub fn steps_text(steps: [Text]) -> Text { steps.map(step => property_name(step)).join(" > ") }

// Two titles have the same key if they differ only in case, letter for letter. Some accents only
// compose with a small letter, as in ǰ, so the key is composed again.
pub fn case_key(title: Str) -> Text {
  if title.is_ascii() { title.lower_ascii() } else { unicode.nfc(unicode.fold_simple(title)) }
}

pub fn is_property(title: Str) -> Bool { title.starts_with(property_prefix) }

pub fn property_name(title: Str) -> Str { title.trim_prefix(property_prefix) }

// `stem` is a file's path in the wiki, without its extension. Not every system allows a colon in a
// file's name, so the folder Property/ also stands for the prefix.
pub fn of_file(stem: Str) -> Text? {
  (folder, name) = stem.cut('/')
  if name is some(rest) and folder.equals_no_case_ascii("property") { return parse_property(rest) }
  parse(stem)
}
