test "every byte of any page still has one kind once the switches are followed" (page: List<u8>) {
  expect lay_out(page).kinds.size == page.size
}

test "a switch that's left off and an example that's left open are both noted" {
  expect lay_out("[[SMW::off]] <!--").unclosed
    == [Unclosed { at: 0, opener: "[[SMW::off]]" }, Unclosed { at: 13, opener: "<!--" }]
}
