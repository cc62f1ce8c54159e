import ./tests/helpers { pick_from, words, words_with }

// Shows each ingredient as quantity|label|note.
fn reading(line: Str) -> Text {
  parse_line(words, line)
    .map(each_one => "{each_one.quantity?.text() else ""}|{each_one.label}|{each_one.note}")
    .join(" + ")
}

test "a quantity, a name and a note" {
  expect reading("200g plain flour, sifted") == "200 g|plain flour|sifted"
  expect reading("1 onion finely chopped") == "1|onion|finely chopped"
  expect reading("2 boneless, skinless chicken breasts") == "2|boneless, skinless chicken breasts|"
  expect reading("½ tsp cream of tartar (optional)") == "1/2 tsp|cream of tartar|optional"
  expect reading("50 g butter or margarine") == "50 g|butter or margarine|"
  expect reading("100 g 70% chocolate") == "100 g|70% chocolate|"
  expect reading("2 eggs, yolks only") == "2|eggs|yolks only"
  expect reading("2 cups (12-oz. pkg.) raisins, divided") == "2 cups|raisins|12-oz. pkg., divided"
  expect reading("Zest and juice of 1 lemon") == "1|lemon|Zest and juice"
}

test "things that are counted" {
  expect reading(each("3 garlic cloves", "3 cloves of garlic")) == "3 cloves|garlic|"
  expect reading("4 cloves") == "4|cloves|"
  expect reading(each("Pinch of salt", "a pinch of salt", "pinch salt")) == "1 pinch|salt|"
  expect reading("2 mugs of rice") == "2 mugs|rice|"
  expect reading("Glug of olive oil") == "1 glug|olive oil|"
}

test "the quantity can come last" {
  expect reading(each("Flour: 200 g", "Flour - 200g", "Flour 200g", "Flour (200 g)"))
    == "200 g|Flour|"
  expect reading("eggs x2") == "2|eggs|"
}

test "a line may have no quantity" {
  expect reading("oil, for frying") == "|oil|for frying"
  expect reading("a few sprigs of thyme") == "|thyme|"
  expect reading("???") == "|???|"
}

test "a line can hold several ingredients" {
  expect reading("Salt and pepper, to taste") == "|Salt| + |pepper|to taste"
  expect reading("1 tsp each cumin and paprika") == "1 tsp|cumin| + 1 tsp|paprika|"
  expect reading("2 eggs, salt") == "2|eggs| + |salt|"
  expect reading("100 g nuts, almonds or pecans") == "100 g|nuts|almonds or pecans"
  expect reading("salt, 2 eggs and 100 g flour") == "|salt| + 2|eggs| + 100 g|flour|"
}

test "each ingredient keeps its own part of the line" {
  expect parse_line(words, "2 eggs, 9 g ham, diced").map(parsed => parsed.line).join("|")
    == "2 eggs|9 g ham, diced"
}

test "a density is only for its own food" {
  vocabulary = words_with("[conversions]\nflour = 120 g per cup")
  for (line, count) in [
    ("1 cup sifted plain flour", 1),
    ("1 cup rye flour", 0),
    ("1 cup almond flour", 0),
    ("1 cup rye flour (100 g)", 1),
  ] {
    expect parse_line(vocabulary, line)[0].equivalences(vocabulary).size == count
  }
}

test "nothing drops off a line that holds several" {
  expect reading("2 carrots, grated, 100 g sugar, 50 g gochujang")
    == "2|carrots|grated + 100 g|sugar| + 50 g|gochujang|"
  expect reading("2 eggs plus 1 yolk") == "2|eggs| + 1|yolk|"
}

test "an amount in a note isn't another ingredient" {
  note = each(
    "plus 20 g for the tin",
    "plus 20 g butter for the tin",
    "about 1 kg",
    "200 g each",
    "240 g drained weight",
    "2 cm cubes",
    "softened (1 min, 2 tbsp water helps)",
    "or 80 ml oil",
  )
  expect reading("2 blocks butter, {note}") == "2 blocks|butter|{note}"
}

const entries: List<Text> = [
  "100 g sugar",
  "2 eggs",
  "1 onion (chopped)",
  "2 carrots, grated",
  "3 garlic cloves, peeled, crushed",
  "50 g gochujang",
  "1 tsp sumac, to serve",
  "1 cup (120 g) flour, plus extra",
  "2 x 400 g tins tomatoes, drained",
  "2 tbsp oil, for frying",
]

test "a list is the same on one line as on several" (draws: List<u8>) {
  lines = (draws + [0]).map(draw => pick_from(entries, draw))
  expect parse_line(words, lines.join(each(", ", "; "))).map(details)
    == lines.flat_map(line => parse_line(words, line)).map(details)
}

fn details(parsed: Ingredient) -> Text {
  "{parsed.line}|{parsed.quantity?.text() else ""}|{parsed.label}|{parsed.note}"
    + "|{parsed.has_extra}|{parsed.is_aside}"
}

test "what's around the quantity doesn't hide it" {
  expect reading("● 2 eggs") == "2|eggs|"
  expect reading("Topping: 50 g walnuts") == "50 g|walnuts|Topping"
  expect reading("250 g / 9 oz / 2 cups flour") == "250 g|flour|"
  expect reading("1 large (200 g) onion") == "1|onion|large (200 g)"
  expect reading("Flour: 200 g, sifted") == "200 g|Flour|sifted"
}

test "a number in a name isn't its quantity" {
  expect reading("70% dark chocolate, 200 g") == "200 g|70% dark chocolate|"
  expect reading("00 flour 500g") == "500 g|00 flour|"
}

test "a description or a breakdown of what's listed isn't another ingredient" {
  note = each(
    "1.5 kg free range",
    "2 kg bone in",
    "1 juiced, 1 lemon sliced",
    "2 whole plus 1 yolk",
    "chopped, a red onion is best",
  )
  expect reading("3 things, {note}") == "3|things|{note}"
}

test "a digit that can't be read is no mark, and a label can give a purpose" {
  expect parse_line(words, each("１００ g flour", "¹\u{2044}₂ cup milk"))[0].names.is_empty()
  expect parse_line(words, "To serve: 2 tbsp cream")[0].is_aside
}

test "the T of a T-bone is no tablespoon" {
  expect reading("2 T-bone steaks") == "2|T-bone steaks|"
}

test "a measure can be taken away" {
  expect reading("1 cup minus 2 tbsp flour") == "7/8 cup|flour|"
}

test "a dot or a space can mark a thousand grams" {
  expect reading(each("1.000 g carrots", "1 000 g carrots")) == "1000 g|carrots|"
}

test "what's between a name and its amount is its note" {
  expect reading(
    each(
      "Milk (whole): 200 ml",
      "Milk, whole - 200 ml",
      "Milk (whole), 200 ml",
      "| Milk | whole | 200 | ml |",
    )
  ) == "200 ml|Milk|whole"
  expect reading(each("| Flour | 500 g |", "| 500 g | Flour |", "500 | g | Flour"))
    == "500 g|Flour|"
  expect reading("Eggs (large) x2, beaten") == "2|Eggs|large, beaten"
  expect reading("Potatoes, cut in 4 - 500 g") == "500 g|Potatoes|cut in 4"
  expect reading("| Salt, no. 2 | pinch |") == "1 pinch|Salt|no. 2"
  expect reading("Butter, cut in 4 - 100 - 150 g") == "100 to 150 g|Butter|cut in 4"
  expect reading("Oil, olive: 2 tbsp") == "2 tbsp|Oil|olive"
  expect reading("Cloves of garlic, crushed: 2") == "2 cloves|garlic|crushed"
  expect reading("Leg of lamb (boned): 2 kg") == "2 kg|lamb|boned"
}

test "a note's own number isn't the line's amount" {
  note = each(
    "cut in 4",
    "cut in 4 - 6 pieces",
    "cut in 4-6",
    "diced - 2 cm cubes",
    "cooked - 2 days old",
    "warm: 40 C",
    "warm: 40°C",
    "waxy - 70% of them",
    "mashed 1:2",
    "new - a must",
    "diced: a few",
    "diced - half for the top",
    "diced - 2 of them",
    "cut up - 2 x 3 cm",
    "cut up, Butter: 100 g",
  )
  expect reading("Potatoes, {note}") == "|Potatoes|{note}"
}

test "a later amount doesn't replace one that's plainly the line's" {
  rest = each(
    ": 200 g - 50 g",
    " 200 g - 7 oz",
    " (200 g) - 20 g for dusting",
    " (200 g), plus extra: 20 g",
  )
  expect reading("Flour{rest}").starts_with("200 g|Flour|")
  expect reading("Pinch of salt - 1 g") == "1 pinch|salt|1 g"
}

test "each name on a line has the amount after its own note" {
  expect reading("Milk (whole): 200 ml, Butter, soft: 9 g") == "200 ml|Milk|whole + 9 g|Butter|soft"
  expect reading("Salt (fine), 2 eggs") == "|Salt|fine + 2|eggs|"
  expect reading("Eggs 2 and sugar: 100 g") == "2|Eggs| + 100 g|sugar|"
}
