import ./prose

fn links_of(page: Str) -> Links { find(page, prose.find(page).kinds) }

fn marks_of(page: Str) -> List<Text> {
  links_of(page).marks
    .map(mark => "{page[mark.open + 2..mark.separator]}={page[mark.separator + 2..mark.value_end]}")
}

expect marks_of("a [[P::v]], [[Plain]] and [[Q::w|a label]].") == ["P=v", "Q=w"]
expect marks_of("[[IPv6::2001:db8::1]]") == ["IPv6=2001:db8::1"]
expect marks_of("[[File:a.png|on [[P::v]] now]]") == ["P=v"]
expect marks_of("[[[P::v]]]") == ["P=v"]
expect marks_of("[[P::two\nlines]]") == ["P=two\nlines"]
expect marks_of("[[P::`a|b]]`|label]]") == ["P=`a|b]]`"]

test "what isn't a mark" {
  page = each(
    "[[Page|std::map]]",
    "[[:std::map]]",
    "[P::v]",
    "P::v]]",
    "[<nowiki/>[P::v]]",
    "[[P:<nowiki/>:v]]",
    "[[P<!--::-->v]]",
  )
  expect marks_of(page) == [] and links_of(page).unclosed == []
}

test "a mark that isn't closed in its paragraph is noted, and doesn't swallow the next" {
  page = "a [[P::v] b" + each(" ", "\n\n]] ", "\r\n\r\n]] ", "\n code\n]] ") + "[[Q::w]]"
  expect marks_of(page) == ["Q=w"] and links_of(page).unclosed == [2]
}

test "a mark's value can't hold another link" {
  page = "[[P::a [[Q::b [[R::c]] ]] ]]"
  expect marks_of(page) == ["R=c"] and links_of(page).unclosed == [0, 7]
}
