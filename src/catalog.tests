import ./ingredient { parse_line }
import ./tests/helpers { words }
import ./tokens { tokenize }

// Lists what a name could mean, with a ~ before each loose match.
fn meanings(name: Str, lines: [Str]) -> Text {
  catalog = Catalog.new(words, none, lines.flat_map(line => parse_line(words, line)))
  match catalog.find(words, tokenize(name), 0)?.meaning {
    some(:listed(candidates)) => candidates
      .map(found => (if found.is_exact { "" } else { "~" }) + catalog.ingredients[found.id].label)
      .join(", ")
    some(_) => "unlisted"
    none => "nothing"
  }
}

test "a name can be shortened" {
  expect meanings("egg", ["2 large eggs"]) == "large eggs"
  expect meanings(each("chicken", "thighs", "meat"), ["4 chicken thighs"]) == "~chicken thighs"
  expect meanings("sugar", ["1 g sugar", "1 g brown sugar"]) == "sugar, ~brown sugar"
  expect meanings("ground ginger", ["1 g ginger", "1 g ground ginger"]) == "~ginger, ground ginger"
  expect meanings("dried thyme", ["1 g thyme", "1 g dried thyme"]) == "dried thyme"
  expect meanings("margarine", ["1 g butter or margarine"]) == "butter or margarine"
}

test "synonyms and kinds" {
  expect meanings("scallions", ["2 spring onions"]) == "spring onions"
  expect meanings("cheese", ["1 g mature cheddar"]) == "~mature cheddar"
  expect meanings("spaghetti", ["1 g pasta"]) == "~pasta"
}

test "a different food isn't matched" {
  expect meanings("butter", ["1 g peanut butter"]) == "unlisted"
  expect meanings("peanut butter", ["1 g butter"]) == "unlisted"
  expect meanings("chicken", ["1 l chicken stock"]) == "unlisted"
  expect meanings("brown sugar", ["1 g white sugar"]) == "unlisted"
  expect meanings("sauce", ["1 tsp oyster sauce"]) == "nothing"
}
