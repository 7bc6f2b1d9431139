// Reads a page's redirect, and warns of each other line that may be meant for one.
part of pages

// The link of a redirect, which has to come first on its page, apart from comments and blanks.
fn redirect_link(sheet: Sheet, spans: [(Size, Size)]) -> (Size, Size)? {
  (open, close) = try spans.first()
  if not sheet.excerpt(0, open, kind => kind is not :prose | :comment).is_blank() { return none }
  keyword = sheet.shown(0, open)
  if not keyword.trim().trim_suffix(":").trim().equals_no_case_ascii("#redirect") { return none }
  (open, close)
}

// Whether only comments and spaces come before `at` on its line.
fn starts_line(sheet: Sheet, at: Size) -> Bool {
  for before in reverse 0..at {
    if sheet.kinds[before] is not :comment and sheet.text[before] is not ' ' | '\t' {
      return sheet.text[before] == '\n'
    }
  }

  true
}

// It takes capitals to get this warning, since `#Redirect the traffic` is an item of a list.
fn Page.note_mistyped_redirects(edit self, sheet: Sheet, from: Size) {
  var at = from
  while sheet.text[at..].find_bytes("#REDIRECT") is some(distance) {
    at += distance
    if sheet.kinds[at] is :prose and starts_line(sheet, at) {
      @warn(
        sheet.place(at),
        "the redirect is ignored, since it isn't #REDIRECT [[Name]] at the top of its page",
      )
    }

    at += 1
  }
}

fn Page.read_unindented_redirect(edit self, sheet: Sheet, spans: [(Size, Size)]) {
  (open, close) = redirect_link(sheet, spans) else return @note_mistyped_redirects(sheet, from: 0)
  place = sheet.place(open)
  link = sheet.shown(open + 2, close)
  if titles.parse(link.cut('|').0) is some(target) {
    @redirect = Redirect { target, place }
  } else {
    @warn(place, "the redirect is ignored, since \"{link}\" can't be a page's name")
  }

  @note_mistyped_redirects(sheet, from: close)
}

// If the page starts with a # on an indented line, returns what its bytes would be with no indent.
// That takes in the whole page, since a link or a switch on that line can reach below it.
fn unindented_kinds(sheet: Sheet) -> List<Kind>? {
  Sheet { text, kinds, .. } = sheet
  var start: Size = 0
  while start < text.size and (text[start].is_space() or kinds[start] is :comment) { start += 1 }
  if text.get(start) != '#' or kinds[start] is not :block { return none }
  kinds[..start] + lay_out(text[start..]).kinds
}

// An indent doesn't matter to a redirect, though it still makes its line code for the marks.
// `spans` has the sheet's links.
fn Page.read_redirect(edit self, sheet: Sheet, spans: [(Size, Size)]) {
  kinds = unindented_kinds(sheet) else return @read_unindented_redirect(sheet, spans)
  @read_unindented_redirect(Sheet { ..sheet, kinds }, links.find(sheet.text, kinds).spans)
}
