fn keys(text: Str) -> Text { tokenize(text).map(token => token.key).join("|") }

test "numerals" {
  expect keys("200g, 1½ cups") == "200|g|,|1|1/2|cup"
  expect keys("1,000 1,5 0,125 .5 1\u{2044}2 2.") == "1000|1.5|0.125|.5|1/2|2|."
  expect keys("10–12 2×400g") == "10|-|12|2|x|400|g"
}

test "a word matches whatever its case, accents and number" {
  expect keys("Tomatoes berries chillies cookies peaches CRÈME")
    == keys("tomato berry chilli cookie peach creme")
  expect keys("self-raising **flour** don’t") == "self|raising|flour|dont"
  expect keys("1 T 1 t") == "1|T|1|t"
}

test "tokens come in order, from inside the text" (text: Text) {
  var end = 0
  for token in tokenize(text) {
    expect end <= token.start < token.end
    expect text.slice(token.start, token.end) is not none
    end = token.end
  }
}
