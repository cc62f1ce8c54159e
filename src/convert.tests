import ./tests/helpers { amounts, guided, recipe_from, shown, words_with }

test "a spoonful of what was weighed needs a density" {
  method = "Melt 2 tbsp butter. Add the remaining butter."
  expect guided("227 g butter", method)
    == "{method} [no_density: 2 tbsp butter] [unclear: the remaining butter]"

  vocabulary = words_with("[conversions]\nbutter = 227 g per cup")
  converted = "Melt 2 tbsp butter. Add the remaining butter (198 5/8 g)."
  expect shown(recipe_from("227 g butter", method, vocabulary: vocabulary)) == converted
  expect guided("227 g (1 cup) butter", method) == converted
}

test "each section has its own butter" {
  list = "For the cake:; 9 g butter; 1 cup flour; For the icing:; 5 g butter; 7 g icing sugar"
  icing = each(
    "For the icing, soften the butter and icing sugar.",
    "\nIcing\nSoften the butter with the sugar.",
    "Soften the butter with the icing sugar.",
  )

  expect amounts(list, "Mix the butter and dry ingredients. {icing}")
    == "9 g butter, 1 cup flour | 5 g butter, 7 g icing sugar"
  expect amounts(list, "Mix all the ingredients. Beat the butter and icing sugar.")
    == "9 g butter, 1 cup flour | 5 g butter, 7 g icing sugar"
  expect amounts(
    list,
    "Rub the butter and flour. Beat the butter. Add the rest of the ingredients.",
  ) == "9 g butter, 1 cup flour | 5 g butter | 7 g icing sugar"
  expect amounts(
    list,
    "Melt the butter. Mix the butter and flour. Beat the butter and icing sugar.",
  ) == "9 g butter | 1 cup flour | 5 g butter, 7 g icing sugar"
}
