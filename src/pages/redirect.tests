import /src/page_helpers { jumble, page_of, values_of, warnings_of }

test "the ways to write a redirect" {
  text = each(
    "#REDIRECT [[B]]",
    "\u{feff}\n#redirect:[[b|c]]\n[[Category:C]]",
    "<!-- c -->\n#Redirect [[B]]",
    " #REDIRECT [[B]]",
    " \n\t<!-- c -->\n#REDIRECT [[B]]",
  )
  expect page_of(text).redirect?.target == "B"
}

test "what isn't a redirect" {
  text = each(
    "See\n#REDIRECT [[B]]",
    "<!-- #REDIRECT [[B]] -->",
    "See\n #REDIRECT [[B]]",
    "`#REDIRECT` [[B]]",
    "#REDIRECT to [[B]]",
  )
  expect page_of(text).redirect is none
}

test "however #REDIRECT is mistyped, it counts or gets one warning on its line" {
  (above, is_first) = each(
    ("", true),
    ("\n <!-- a\nb -->\r\n", true),
    ("__NOTOC__\n", false),
    ("See [[C]].\n\n", false),
    (" ls\n", false),
  )
  lead = if is_first { each("", " ", "\t ", "<!-- a --> ", " <!-- a -->") } else { "" }
  open = each(" [[", ": [[", "[[", " [", " ", " to [[", " [[<")
  close = each("]]", "|b]] `c`", "]", "")
  page = "{above}{lead}#REDIRECT{open}B{close}{each("", "\nSee [[C]].")}"
  if is_first and open.ends_with("[[") and not open.contains("to") and close.contains("]]") {
    expect page_of(page).redirect?.target == "B" and warnings_of(page) == []
  } else {
    expect page_of(page).redirect is none
    expect page_of(page).warnings.map(warning => warning.place.line) == [above.count("\n") + 1]
  }
}

test "each later line of prose that starts with #REDIRECT gets a warning, and no other does" {
  page = "{each("", " ")}#REDIRECT\n[[B]]\n#REDIRECT [[C]] #REDIRECT\n<!-- a --> #REDIRECT\n"
    + "#Redirect [[C]]\n #REDIRECT\nA #REDIRECT\n<!--\n#REDIRECT -->\n[[SMW::off]]\n#REDIRECT\n[[SMW::on]]"
  expect page_of(page).redirect?.target == "B"
  expect page_of(page).warnings.map(warning => warning.place.line) == [3, 4]
}

expect values_of(" #REDIRECT [[B]] [[P::example]]\n[[Q::v]]") == ["v"]

test "an indent changes nothing about the redirect that a page starts with" (choices: List<u8>) {
  page = "{each("#REDIRECT", "#redirect", "#REDIRECT [[", "#Redirect [[B]]")}{jumble(choices)}"
  expect page_of(each(" ", "\t", " \t ") + page).redirect == page_of(page).redirect
}
