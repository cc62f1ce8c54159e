// Mentioning what is already in the pan, and when that is flagged as using it twice.
import ./drawn { marinating }
import ./helpers { amounts, expect_apart, outcomes, pick, recipe_from, sentences_of, shown }

test "the first mention gets the amount, and later ones add nothing" {
  recipe = recipe_from(
    "1 onion; 2-3 cloves garlic; salt",
    "Fry the onion, garlic cloves and salt. Stir the onions.",
  )
  expect shown(recipe)
    == "Fry the onion (1), garlic cloves (2 to 3 cloves) and salt. Stir the onions."
  expect recipe.steps[0].ingredients.map(added => added.display).join(", ")
    == "1 onion, 2 to 3 cloves garlic, salt"
  expect recipe.steps[1].ingredients.is_empty() and recipe.steps[1].already_added == [1]
}

test "what's in the pan isn't added again" {
  again = each(
    "Let the butter foam.",
    "Wait until half the butter has browned.",
    "Swirl the 30 g of butter.",
  )
  expect amounts("60 g butter", "Melt 30 g butter. {again} Add the remaining butter.")
    == "30 g butter |  | 30 g butter"
  expect amounts("60 g butter", "Melt half the butter. Add the butter.")
    == "30 g butter |  [unclear] [left_over]"
}

test "\"as well as\" adds, though \"as\" only watches" {
  expect amounts("2 eggs; 8 g ham", "Fry 1 egg. Add the ham as well as the remaining egg.")
    == "1 egg | 8 g ham, 1 egg"
}

test "adding all of something a second time is flagged" {
  expect amounts("9 g sugar", "Add the sugar. Stir in the sugar.") == "9 g sugar |  [used_twice]"
  expect amounts("9 g sugar; 1 egg", "Beat the egg and sugar. Top with sugar.")
    == "1 egg, 9 g sugar |  [used_twice]"
}

test "putting something back isn't using it twice" {
  expect amounts("1 onion", "Chop the onion. Add the onion.") == "1 onion | "
  expect amounts("9 g pasta", "Add the pasta to boiling water. Drain. Add the pasta.")
    == "9 g pasta |  | "
  expect amounts("1 lemon", "Add the lemon zest. Add the lemon juice.") == "1 lemon | "
  expect amounts("2 eggs", "Whisk the eggs. Pour in the eggs.") == "2 eggs | "
}

test "only the first adding of what's been prepared is free" {
  expect amounts("2 onions", "Chop the onions. Add the onions. Add the onions.")
    == "2 onions |  |  [used_twice]"
  expect amounts("9 g butter", "Melt the butter. Add the butter. Add the butter. Add the butter.")
    == "9 g butter |  |  |  [used_twice] [used_twice]"
  expect amounts(
    "9 g chicken; 1 tbsp soy sauce",
    "Marinate the chicken in the soy sauce. Add the chicken. Add the chicken.",
  ) == "9 g chicken, 1 tbsp soy sauce |  |  [used_twice]"
}

test "the flag for adding again names the step where it went in" {
  recipe = recipe_from("2 onions", "Chop the onions. Add the onions. Add the onions.")
  expect recipe.flags.map(flag => flag.message)
    == ["Step 3: \"the onions\" is added again, but the last of it went into step 2."]
}

test "each part of an ingredient is added once, and mixing it in counts" {
  part = each("zest", "juice")
  expect amounts("1 lemon", "Add the lemon zest. Add the lemon juice. Add the lemon {part}.")
    == "1 lemon |  |  [used_twice]"
  expect amounts("9 g butter; 1 egg", "Melt the butter. Beat the egg and butter. Add the butter.")
    == "9 g butter | 1 egg |  [used_twice]"
  expect amounts("9 g butter; 1 egg", "Melt the butter. Beat the butter and egg. Add the butter.")
    == "9 g butter | 1 egg | "
  expect amounts(
    "2 onions",
    "Fry the onions. Remove the onions. Add the reserved onions. Add the remaining onions.",
  ) == "2 onions |  |  | "
}

test "the rest isn't another part if none of it was taken out" {
  expect amounts(
    "8 g ham; 2 eggs",
    "Add the ham, reserving 2 g. Add the reserved ham. Add the remaining eggs and ham.",
  ) == "6 g ham | 2 g ham | 2 eggs [used_twice]"
}

test "taking something out only excuses an adding if it comes between the two" {
  twice = each(
    "Remove the lid and add the sugar. Add the sugar.",
    "Add the sugar. Add the sugar and let it cool.",
  )
  expect amounts("9 g sugar", twice) == "9 g sugar |  [used_twice]"

  once =
    each("Add the pasta, then drain. Add the pasta.", "Add the pasta. Drain and add the pasta.")
  expect amounts("9 g pasta", once) == "9 g pasta | "

  back = each("Return the ham.", "Put the ham back.")
  expect amounts("9 g ham", "Fry the ham. Remove the ham. {back} Add the ham.")
    == "9 g ham |  |  |  [used_twice]"
}

test "another name, or draining something else, doesn't excuse adding it again" {
  expect amounts("9 g cheddar", "Add the cheddar. Add the cheese.") == "9 g cheddar |  [used_twice]"
  expect amounts("9 g sugar; 9 g pasta", "Add the sugar. Drain the pasta. Add the sugar.")
    == "9 g sugar | 9 g pasta |  [used_twice]"
}

test "another part of a food, or another of what its line lists, isn't added again" {
  expect amounts("2 eggs", "Add the egg yolks. Add the egg whites.") == "2 eggs | "
  expect amounts("9 g cheese", "Add the cheddar. Add the feta.") == "9 g cheese |  [never_listed]"
  expect amounts("9 g nuts and raisins", "Add the nuts. Add the raisins.")
    == "9 g nuts and raisins | "
}

test "salt to taste can be added again, and water needs no listing" {
  expect amounts("salt", "Add salt to the water. Let the salt dissolve. Season it with salt.")
    == "salt |  | salt"
  expect amounts("salt", "Add salt and 1 l water.") == "salt [never_listed]"
}

// Each uses all of the chicken, and leaves it to be added.
fn getting_ready(draws: [u8; 3]) -> List<Text> {
  if draws[2] % 3 == 0 { return marinating([draws[0], draws[1]]) }
  sentences_of(
    pick(
      "Chop the chicken.|Fry the chicken.|Beat the chicken.|Marinate the chicken in the soy sauce."
        + "|Add the chicken.;Drain.|Add the chicken.;Remove the chicken."
        + "|Fry the chicken.;Scoop out half the chicken.|Fry the chicken.;Save half the chicken."
        + "|Chop the chicken.;Add the chicken.;Scoop out the chicken."
        + "|Chop the chicken.;Add the chicken.;Leave to marinate.",
      draws[0],
    )
  )
}

test "however a food was got ready, every adding but the first is flagged" (
  draws: [u8; 3],
  ways: [u8; 3],
) {
  adding = "Add the chicken.|Stir in the chicken.|Top with chicken.|Add the chicken and fry."
  list = "400 g chicken; 2 tbsp soy sauce; 1 tbsp oil"
  var method = getting_ready(draws)
  for at, way in ways {
    expect_apart(
      list,
      method,
      method.size,
      pick(adding, way),
      if at == 0 { "" } else { "[used_twice]" },
    )
    method.push(pick(adding, way))
  }
}

test "adding a food again is flagged by any of its names" (draws: [u8; 2]) {
  (list, names): (Str, Str) = each(
    ("9 g mature cheddar", "cheddar|mature cheddar|cheese|cheddar cheese"),
    ("9 g brown sugar", "sugar|brown sugar"),
    ("2 cloves garlic", "garlic|garlic cloves"),
    ("4 chicken thighs", "chicken|chicken thighs|thighs|meat"),
    ("2 spring onions", "spring onions|scallions|onions"),
  )
  method = [draws[0], draws[1]].map(draw => "Add the {pick(names, draw)}.")
  expect (method, outcomes(recipe_from(list, method.join(" ")))[1]) == (method, "[used_twice]")
}

test "taking one thing out excuses adding that, and nothing else" (draws: [u8; 2]) {
  out = pick(
    "Drain the pasta.|Remove half the pasta.|Take out the pasta.|Set the pasta aside."
      + "|Strain the pasta well.|Transfer the pasta to a bowl.|Cool the pasta.",
    draws[0],
  )
  first = pick("Add the sugar.|Stir in all the sugar.|Mix the egg and sugar.", draws[1])
  method = [first, "Add the pasta.", out, "Add the sugar.", "Add the pasta."]
  expect (method, outcomes(recipe_from("9 g sugar; 9 g pasta; 1 egg", method.join(" ")))[3..])
    == (method, ["[used_twice]", ""])
}
