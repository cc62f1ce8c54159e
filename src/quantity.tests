import ./tests/helpers { words }
import ./tokens { tokenize, wording }

// Shows the quantity, each equivalence, and the text that's left.
fn reading(text: Str) -> Text? {
  tokens = tokenize(text)
  quantity = try read_quantity(words, tokens, 0)
  pairs = quantity.equivalences.map(pair => " [{pair.one.text()} = {pair.other.text()}]")
  "{quantity.text()}{pairs.join("")} | {wording(text, tokens[quantity.end..])}"
}

test "ways to write one and a half" {
  number = each("1 1/2", "1½", "1 ½", "1-1/2", "1.5", "1,5", "3/2", "one and a half", "1 and 1/2")
  expect reading("{number} cups rice") == "1 1/2 cups | rice"
}

test "numbers in words" {
  expect reading("half a cup of milk") == "1/2 cup | of milk"
  expect reading("three quarters of a pint") == "3/4 pint | "
  expect reading("half a dozen eggs") == "6 | eggs"
  expect reading("half of the butter") == "1/2 | of the butter"
  expect reading("a pinch of salt") == "1 pinch | of salt"
  expect reading(each("salt", "", "1/0 cup")) is none
}

test "a unit is read after its number" {
  expect reading("about 200g flour") == "200 g | flour"
  expect reading("2 heaped Tbsp. sugar") == "2 tbsp | sugar"
  expect reading("1 T oil") == "1 tbsp | oil"
  expect reading("2 large eggs") == "2 | large eggs"
  expect reading("1 cup plus 2 tbsp flour") == "1 1/8 cups | flour"
  expect reading("1 lb 4 oz beef") == "1 1/4 lb | beef"
}

test "a range of quantities has both ends" {
  expect reading(each("2-3 tbsp oil", "2 to 3 tbsp oil", "2tbsp – 3tbsp oil"))
    == "2 to 3 tbsp | oil"
  expect reading("1/2-1 tsp salt") == "1/2 to 1 tsp | salt"
}

test "a second measure supplies an equivalence" {
  expect reading("1 cup (120 g) flour") == "1 cup [1 cup = 120 g] | flour"
  expect reading("120g/1 cup flour") == "120 g [120 g = 1 cup] | flour"
  expect reading(each("2 x 400g tins beans", "2 (400 g) cans beans", "2 cans (400 g each) beans"))
    == "2 cans [1 can = 400 g] | beans"
  expect reading("400g can beans") == "1 can [1 can = 400 g] | beans"
  expect reading("2 cans (400 g) beans") == "2 cans | beans"
  expect reading("100 g (2 cups cooked) rice") == "100 g | (2 cups cooked) rice"
}

test "a quantity isn't cut short" {
  expect reading("thirty-five grams sugar") == "35 g | sugar"
  expect reading("a cup and a half of milk") == "1 1/2 cups | of milk"
  expect reading("2 tbsp plus 1 cup sugar") == "18 tbsp | sugar"
}

type Count = Int where 1 <= it <= 999

fn in_words(number: Int, hyphen: Str, joiner: Str) -> Text {
  small = (
    "- one two three four five six seven eight nine ten eleven twelve thirteen fourteen"
      + " fifteen sixteen seventeen eighteen nineteen"
  ).words().map(word => "{word}")
  tens = "- - twenty thirty forty fifty sixty seventy eighty ninety".words().list()
  (front, rest, between): (Text, Int, Str) = if number >= 100 {
    ("{small[number / 100]} hundred", number % 100, joiner)
  } else if number >= 20 {
    (tens[number / 10], number % 10, hyphen)
  } else {
    return small[number]
  }

  if rest == 0 { front } else { front + between + in_words(rest, hyphen, joiner) }
}

test "a number in words is the same as in digits" (number: Count) {
  spelled = in_words(number, each("-", " "), each(" and ", " "))
  after = each(" grams of sugar", " eggs", " cups and a half of milk", " and a half cups")
  expect (spelled, reading(spelled + after)) == (spelled, reading("{number}{after}"))
}

test "two measures add up in either order" (cups: Count, spoons: Count) {
  plus = each("plus", "+")
  for text in ["{cups} cups {plus} {spoons} tbsp", "{spoons} tbsp {plus} {cups} cups"] {
    measure = read_quantity(words, tokenize(text), 0)?.measure else panic("it's a quantity")
    expect measure.amount.times(measure.unit.size) == Fraction.of(cups * 240 + spoons * 15)
  }
}

test "one measure less another is their difference, and never under 0" (
  cups: Count,
  spoons: Count,
) {
  text = "{cups} cups {each("minus", "less")} {spoons} {each("tbsp", "level tablespoons")} flour"
  quantity = read_quantity(words, tokenize(text), 0) else panic("it's a quantity")
  millilitres = quantity.measure.amount.times(quantity.measure.unit.size)
  if spoons * 15 > cups * 240 {
    expect millilitres == Fraction.of(cups * 240) and quantity.end == 2
  } else {
    expect millilitres == Fraction.of(cups * 240 - spoons * 15)
    expect reading(text)?.ends_with("| flour") == true
  }
}

test "a volume isn't taken from a weight, and a density is for the difference" {
  expect reading("200 g minus 2 tbsp flour") == "200 g | minus 2 tbsp flour"
  expect reading("1 cup minus 2 tbsp (105 g) flour") == "7/8 cup [7/8 cup = 105 g] | flour"
}

test "thousands of grams or millilitres are the same however they're marked" (
  thousands: Count,
  more: Count,
) {
  (marked, plain): (Text, Text) = each(
    ("{thousands}.{more.zero_pad(3)}", "{thousands}{more.zero_pad(3)}"),
    ("{thousands}.000.000", "{thousands}000000"),
    ("{thousands} 000", "{thousands}000"),
    ("{thousands}\u{202f}000\u{a0}000", "{thousands}000000"),
  )
  form = each(
    "N g flour",
    "Nml milk",
    "about N grams",
    "750-N g",
    "N to 2.000.000.000 ml",
    "2 x N g bags",
    "4 cups (N ml) milk",
  )
  expect (marked, reading(form.replace("N", marked))) == (marked, reading(form.replace("N", plain)))
}

test "a dot or a space marks thousands only in a whole number of grams or millilitres" {
  expect reading("1.500 kg ham") == "1 1/2 kg | ham"
  expect reading("1.250-1.500 l milk") == "1 1/4 to 1 1/2 l | milk"
  expect reading(each("0.500 g saffron", ".500 g saffron", "0,500 g saffron")) == "1/2 g | saffron"
  expect reading(each("1.5 g yeast", "1.50 g yeast", "1.5000 g yeast")) == "1 1/2 g | yeast"
  expect reading("1.250 to 2 g yeast") == "1 1/4 to 2 g | yeast"
  expect reading("2 400 g tins beans") == "2 cans [1 can = 400 g] | beans"
}
