test "spellings of one title" {
  written = each(
    "Main hall",
    "main_hall",
    " :main \n hall_",
    "Main&nbsp;hall\u{200e}",
    "&#77;ain hall",
    "\u{200f}Main hall",
  )
  expect parse(written) == "Main hall"
}

test "spellings of one property" {
  expect parse_property(each("runs_on", "property : runs on", ":Property:Runs on"))
    == "Property:Runs on"
  expect of_file(each("Property/Runs_on", "Property:Runs on")) == "Property:Runs on"
}

test "what no page could be called" {
  expect parse(each("", " _ ", ":", "Property:", "\{\{PAGENAME}}", "a|b", "a<b", "a\u{1b}b"))
    is none
}

expect parse("Main Hall") != parse("Main hall")
expect parse("e\u{301}cole") == "École"
expect parse("R&amp;D") == "R&D"
expect tidy("?a=1&copy=2&b;&") == "?a=1&copy=2&b;&"
expect of_file("Atlas/Backups") == "Atlas/Backups"
expect parse("\u{202a}Atlas\u{202c}") == "Atlas"
expect parse("Atlas\u{200b}") == "Atlas"
expect parse("Room&#95;101") == "Room 101"
