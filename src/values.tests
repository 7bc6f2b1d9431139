expect parse_type("Number") == :number
  and parse_type("URL") == :text
  and parse_type("Colour") is none

expect parse_boolean("Yes") == true
  and parse_boolean("false") == false
  and parse_boolean("") is none

test "spellings of one number" {
  expect parse_number(each("1024", "1,024", "+01024", "1024.00")) == "1024"
  expect parse_number(each("0", "-0", "-00.0")) == "0"
  expect parse_number("-0.50") == "-0.5"
}

test "what isn't a number" {
  expect parse_number(
    each("", "-", "1,5", "0,125", "1234,567", "1.", "1.2.3", "64 GB", "-+1", "1e3")
  ) is none
}

expect parse_number("9007199254740993.10") == "9007199254740993.1"

test "a whole number keeps its value" (number: Int) {
  expect parse_number(number.with_commas()) == "{number}"
}

test "spellings of one date" {
  expect parse_date(each("2027-01-09", "9 January 2027", "Jan 9, 2027", "09 jan 2027"))
    == time.Date.of(2027, 1, 9)
}

test "what isn't a date" {
  expect parse_date(
    each(
      "",
      "2027-02-29",
      "9/1/2027",
      "9 Jan 27",
      "32 May 2027",
      "May 2027",
      "1 2 2027",
      "1 Ju 2027",
    )
  ) is none
}
