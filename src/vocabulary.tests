fn loaded(text: Str) -> Vocabulary {
  var vocabulary = Vocabulary.built_in()
  vocabulary.add(text)
  vocabulary
}

fn Vocabulary.food(self, name: Str) -> Food? { @foods[try @food_names.get(tokenize(name))] }

test "no density is built in" {
  for food in Vocabulary.built_in().foods {
    expect food.conversions.all(conversion => {
      pair = conversion.equivalence
      pair.one.unit.dimension is :count(_) or pair.other.unit.dimension is :count(_)
    })
  }
}

test "later entries add to earlier ones, and win" {
  vocabulary = loaded("[volumes]\npint = 568 # British\n[synonyms]\nscallion = syboe,\n  cibol,")
  expect vocabulary.units.get(tokenize("Pints"))?.size == Fraction.of(568)
  expect vocabulary.food(each("syboes", "cibol", "green onion"))?.name == "spring onion"
}

test "a mistake is reported with its line" {
  expect loaded("g = 1") fails BadLine { line_number: 1, message: "expected a [section] first" }
  expect loaded("\n[weight]") fails BadLine { line_number: 2, .. }
  bad_entry = each(
    "[weights]\ng",
    "[weights]\ng = 0",
    "[weights]\n= 1",
    "[times]\nmoment = soon",
    "[foods]\nkale = green",
    "[words]\nnoun = cat",
    "[conversions]\nrice = 180 g",
    "[conversions]\nrice = 180 g per mug",
    "[conversions]\nrice = 0 g per cup",
    "[conversions]\nrice = 180 g per kg",
  )

  expect loaded(bad_entry) fails BadLine { line_number: 2, .. }
}

test "a new size is for every spelling of the unit" {
  unit = loaded("[volumes]\ntbsp = 20").units.get(tokenize("tablespoons"))
  expect unit?.size == Fraction.of(20)
}

test "resizing a unit by any name keeps its spellings together, and leaves the others" {
  names: [Str] = [
    "tsp", "teaspoon", "tbsp", "T", "tablespoon", "cup", "c", "pint", "pt", "fl oz", "oz",
  ]
  changed = names[each(0..names.size - 1)]
  before = Vocabulary.built_in()
  after = loaded("[volumes]\n{changed} = 7")
  for name in names {
    was = before.units.get(tokenize(name))
    if was == before.units.get(tokenize(changed)) {
      expect after.units.get(tokenize(name)) == after.units.get(tokenize(changed))
      expect after.units.get(tokenize(name))?.size == Fraction.of(7)
    } else {
      expect after.units.get(tokenize(name)) == was
    }
  }
}

test "a name that moves to another dimension takes no others with it" {
  expect loaded("[volumes]\noz = 30").units.get(tokenize("ounce"))?.dimension == :weight
}
