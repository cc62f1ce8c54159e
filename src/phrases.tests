import ./tokens { tokenize }

test "the longest phrase wins" {
  var foods = Phrases<Int>.new()
  foods.put(tokenize("cream"), 1)
  foods.put(tokenize("cream of tartar"), 2)
  expect foods.find(tokenize("add cream of tartar"), 1) == Found { meaning: 2, end: 4 }
  expect foods.find(tokenize("add cream of mushroom"), 1) == Found { meaning: 1, end: 2 }
  expect foods.find(tokenize("add cream"), each(0, 2, 3)) is none
  expect foods.get(tokenize("cream of")) is none
}
