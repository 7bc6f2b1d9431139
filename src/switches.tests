import ./page_helpers { annotations_of, values_of, warnings_of }

test "a switch may have spaces, and be in any case" {
  (off, on) = each(("[[ SMW :: off ]]", "[[SMW:: on]]"), ("[[smw::OFF]]", "[[Smw::On]]"))
  page = "{on}[[Q::before]] {off}[[P::example]]{off}{on} [[Q::after]]"
  expect values_of(page) == ["before", "after"] and warnings_of(page) == []
}

expect values_of("[[SMW::offline]] [[SMW::only]] [[Power::off]]") == ["offline", "only", "off"]

test "what's switched off is still part of its sentence, and has sentences of its own" {
  sentence = "It's on [[P::new]], not [[SMW::off]][[P::old]][[SMW::on]] now."
  expect annotations_of("[[SMW::off]] One. Two.\n\n[[SMW::on]]\n\n{sentence} End.")
    == ["5 Property:P=new | {sentence}"]
}
