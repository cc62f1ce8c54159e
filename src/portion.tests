import ./tests/helpers { words }
import ./tokens { tokenize }

// Reads the portion in the words that would come before a name.
fn portion(before: Str) -> Text {
  match read_lead(words, tokenize(before), 0).portion {
    :plain => "plain"
    :one => "one"
    :share(share) => "{share.mixed()} of all"
    :share_of_rest(share) => "{share.mixed()} of the rest"
    :measured(quantity) => quantity.text()
    :all_but(quantity) => "all but {quantity.text()}"
    :vague => "vague"
  }
}

test "a share is read in any words" {
  half = each(
    "half",
    "half the",
    "about half of your lovely",
    "1/2 of",
    "1/2 the",
    "50% of the",
    "the other half of the",
  )
  expect portion("Stir in {half}") == "1/2 of all"
  expect portion("two-thirds of the") == "2/3 of all"
  expect portion(each("the rest of the", "remaining", "what's left of the")) == "1 of the rest"
  expect portion(each("half the remaining", "half of the rest of the")) == "1/2 of the rest"
}

test "a measure is read in any words" {
  spoons = each(
    "2 tbsp",
    "2 heaped tbsp of the",
    "the remaining 2 tbsp",
    "2 more tbsp",
    "an extra 2 tbsp good",
  )
  expect portion("Add {spoons}") == "2 tbsp"
  expect portion(each("a cup of", "another cup of", "the last cup of", "1 cup cold, cubed"))
    == "1 cup"
  expect portion(each("half an", "1/2")) == "1/2"
  expect portion("2 of the") == "2"
  expect portion("all but 50 g of the") == "all but 50 g"
  expect portion(each("an", "another", "a large")) == "one"
}

test "a vague portion has no amount" {
  vague = each(
    "some of the",
    "a little",
    "most of the remaining",
    "a few tbsp",
    "a few spoonfuls of the",
    "a little bit of",
    "two ladles of",
    "a layer of the",
    "more",
  )
  expect portion("Add {vague}") == "vague"
}

test "a number that belongs to something else is no portion" {
  before = each(
    "After 2 minutes add the",
    "At 180 degrees, the",
    "In a skillet warm",
    "Brown both sides of the",
    "Add the can of",
    "Slice the",
    "Slice",
    "Add extra virgin",
  )
  expect portion(before) == "plain"
}
