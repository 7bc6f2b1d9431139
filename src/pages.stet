// Reads one page: its redirect, and its marks with their sentences.
part pages/redirect

import unicode
import ./backticks
import ./layout { Layout, lay_out }
import ./links
import ./prose { Kind }
import ./sentences
import ./stray_fences
import ./titles
import ./unread

pub data Place { file: Text, line: Int }

Place is Ordered

// The marks in one sentence share its text.
pub data Source { place: Place, sentence: Frozen<Text> }

// Something on a page that couldn't be used as it's written.
pub data Warning { place: Place, message: Text }

// `property` is a title. `value` is as it's written, since its meaning depends on the property's
// type.
pub data Annotation { property: Text, value: Text, source: Source }

pub data Redirect { target: Text, place: Place }

pub data Page {
  title: Text,
  redirect: Redirect?,
  annotations: List<Annotation>,
  warnings: List<Warning>,
}

pub spec fn have_own_titles(all: [Page]) -> Bool {
  every at, page in all {
    every earlier in 0..at { all[earlier].title != page.title }
  }
}

// A page's text, with what's known about each byte.
data Sheet { file: Str, text: [u8], kinds: [Kind], line_breaks: List<Size> }

fn Sheet.place(self, at: Size) -> Place {
  Place { file: @file, line: @line_breaks.partition_point(line_break => line_break < at) + 1 }
}

fn Sheet.excerpt(self, from: Size, to: Size, keep: fn(Kind) -> Bool) -> Text {
  var kept = List<u8>()
  for at in from..to {
    if keep(@kinds[at]) { kept.push(@text[at]) }
  }

  kept.into_text() else panic("markup is ASCII, so it never cuts a character")
}

// What a reader would see. Templates and hiding calls are left as they're written.
fn Sheet.shown(self, from: Size, to: Size) -> Text {
  @excerpt(from, to, kind => kind is :prose | :code | :hiding_call | :off)
}

// A mark closes at its first `]]`, but in `[[P::argv[0]]]` the first bracket is the value's own.
fn Sheet.value(self, mark: links.Mark) -> Text {
  from = mark.separator + 2
  if mark.value_end < mark.close { return @shown(from, mark.value_end) }
  written = @excerpt(from, mark.close, kind => kind is :prose)
  unmatched = max(written.count("[") - written.count("]"), 0)
  spare = @text.skip(mark.close, "]") - mark.close - 2
  @shown(from, mark.close + min(unmatched, spare))
}

// Braces in code are only text.
fn Sheet.has_template(self, from: Size, to: Size) -> Bool {
  @excerpt(from, to, kind => kind is :prose | :hiding_call | :off).contains("\{\{")
}

// What an editor would see, on one line and without comments.
fn Sheet.quote(self, from: Size, to: Size) -> Text {
  unicode.words(@excerpt(from, to, kind => kind is not :comment)).join(" ")
}

fn Page.warn(edit self, take place: Place, take message: Text) {
  @warnings.push(Warning { place, message })
}

// A mark with code in its property's name is an example.
spec fn is_meant(mark: links.Mark, kinds: [Kind]) -> Bool {
  mark.open <= mark.separator <= kinds.size and not kinds[mark.open..mark.separator].has(:delimiter)
}

fn Page.read_marks(edit self, sheet: Sheet, marks: [links.Mark], boundaries: [Size]) {
  claim @title == old @title and @warnings.size >= old @warnings.size
  claim @annotations.size + @warnings.size
    == old @annotations.size + old @warnings.size + marks.count(mark => is_meant(mark, sheet.kinds))

  var quotes = Map<Size, Frozen<Text>>()
  in_order = marks.sorted_by(mark => mark.open)
  for done, mark in in_order {
    invariant @annotations.size + @warnings.size
      == old @annotations.size
        + old @warnings.size
        + in_order[..done].count(earlier => is_meant(earlier, sheet.kinds))

    if mark.is_example(sheet.kinds) { continue }

    place = sheet.place(mark.open)
    name = sheet.shown(mark.open + 2, mark.separator)
    property = titles.parse_property(name) else {
      @warn(place, "a mark is ignored, since \"{name}\" can't be a property's name")
      continue
    }

    value = sheet.value(mark)
    if sheet.has_template(mark.separator + 2, mark.value_end) {
      @warn(place, "a mark is ignored, since \"{titles.tidy(value)}\" needs a template")
      continue
    }

    next = boundaries.partition_point(boundary => boundary <= mark.open)
    sentence = quotes.get_or_insert_by(
      next,
      () => Frozen.of(sheet.quote(boundaries[next - 1], boundaries[next])),
    )
    @annotations.push(Annotation { property, value, source: Source { place, sentence } })
  }
}

// Warns where the writer may have meant a fact that isn't read.
fn Page.note_doubts(edit self, sheet: Sheet, layout: Layout) {
  for at in unread.indented_marks(sheet.text, layout) {
    @warn(sheet.place(at), "a mark is ignored, since its line is indented, which makes it code")
  }

  for (at, setter) in unread.setter_calls(sheet.text, layout) {
    @warn(sheet.place(at), "#{setter.name} is ignored, since only marks in sentences are read")
  }

  for at in backticks.mispaired_lines(sheet.text, sheet.kinds) {
    @warn(
      sheet.place(at),
      "a mark may be misread, since a backtick on its line may not be meant for code",
    )
  }

  for at in stray_fences.above_marks(sheet.text, sheet.kinds, layout.stray_fences) {
    @warn(
      sheet.place(at),
      "marks below may be misread, since a fence only opens at the start of a line",
    )
  }

  for open in layout.unclosed {
    @warn(
      sheet.place(open.at),
      "the rest of the page is ignored, since {open.opener} is never closed",
    )
  }
}

fn without_byte_order_mark(contents: Str) -> [u8] { contents.trim_prefix("\u{feff}").bytes }

pub fn parse(title: Str, file: Str, contents: Str) -> Page {
  claim result.title == title

  // Only the marks in the prose are read, and there's a warning for each of them that isn't.
  spec kinds = lay_out(without_byte_order_mark(contents)).kinds
  spec in_prose = links.find(without_byte_order_mark(contents), kinds)
  spec meant = in_prose.marks.count(mark => is_meant(mark, kinds))
  claim result.annotations.size <= meant
  claim result.annotations.size + result.warnings.size >= meant + in_prose.unclosed.size

  text = without_byte_order_mark(contents)
  layout = lay_out(text)
  found = links.find(text, layout.kinds)
  var line_breaks = List<Size>()
  for at, byte in text {
    if byte == '\n' { line_breaks.push(at) }
  }

  sheet = Sheet { file, text, kinds: layout.kinds, line_breaks }
  var page = Page { title, redirect: none, annotations: [], warnings: [] }
  page.read_redirect(sheet, found.spans)
  page.read_marks(sheet, found.marks, sentences.boundaries(text, layout.kinds, found.spans))
  spec before = page
  for done, at in found.unclosed {
    invariant page.warnings.size == before.warnings.size + done
      and page.annotations.size == before.annotations.size

    page.warn(
      sheet.place(at),
      "a mark is ignored, since it isn't closed before the next link or the paragraph's end",
    )
  }

  page.note_doubts(sheet, layout)
  page
}
