import ./tests/helpers { paste_of, pick, words }

fn shown(passages: [Passage]) -> Text {
  passages
    .map(passage => "{passage.heading.map(name => "[{name}] ") else ""}{passage.text}")
    .join("; ")
}

// Shows each recipe as title / list / method / notes.
fn sorted(text: Str) -> List<Text> {
  split_recipes(words, text).map(draft => {
    "{draft.title else ""} / {shown(draft.list)} / {shown(draft.method)} / {draft.notes.join("; ")}"
  })
}

test "headings, bullets and numbers sort a paste into its parts" {
  text = """
    # Toast
    Quick and cheap.
    Serves 1

    ## Ingredients
    - 1 slice bread
    **For the topping**
    • 1.5 tbsp jam

    Method:
    1. Toast the bread.
    Tip: watch it.
    Step 2
    Spread the jam.
    3 Serve 1 each.

    Notes
    Honey works too.
    """
  expect sorted(text) == [
    "Toast / 1 slice bread; [For the topping] 1.5 tbsp jam"
      + " / Toast the bread.; Spread the jam.; Serve 1 each."
      + " / Quick and cheap.; Serves 1; Tip: watch it.; Honey works too.",
  ]
}

test "without headings, the method begins at the first instruction" {
  expect sorted(
    "3 bean chilli\r\n\r\n1 onion\r\nBrown sugar\r\nSalt, to taste.\r\nfry the onion\r\n"
  ) == ["3 bean chilli / 1 onion; Brown sugar; Salt, to taste. / fry the onion / "]
  expect sorted("50 g butter\nButter, for greasing\nCream butter and sugar.")
    == [" / 50 g butter; Butter, for greasing / Cream butter and sugar. / "]
  expect sorted(
    "Eggs\nMy gran used to make these.\n2 eggs\nSauce\n1 tsp mayo\nIn a pan, boil the eggs"
  ) == ["Eggs / 2 eggs; [Sauce] 1 tsp mayo / In a pan, boil the eggs / My gran used to make these."]
}

test "a line that could be an ingredient or a step goes by what's around it" {
  expect sorted("2 eggs\nOil spray\n9 g ham\nButter a tin.")
    == [" / 2 eggs; Oil spray; 9 g ham / Butter a tin. / "]
  expect sorted("2 eggs\n\nA big pan of water is best for this.")
    == [" / 2 eggs / A big pan of water is best for this. / "]
}

test "wrapped lines are joined, and separate ones aren't" {
  expect sorted("2 eggs\n\nWhisk half the\nParmesan with 2\neggs.\nfry them\nserve")
    == [" / 2 eggs / Whisk half the Parmesan with 2 eggs.; fry them; serve / "]
}

test "a wrapped line keeps what looks like a marker or a heading" {
  for method in [
    "Heat the oven to\n180. Then wait.",
    "Set it to gas mk.\n6. Then wait.",
    "Leave it on the top shelf of the fridge, covered, for about 2\n- 3 hours.",
    "Cut it into wedges with the sharpest of your knives, so that it\n"
      + "serves 4 people. Leave it on the top shelf of the fridge for 2\n- 3 hours.",
    "Bake at\n180\nfor an hour.",
    "Freeze it at\n-18C overnight.",
    "Whisk the\ningredients for the sauce.",
    "Cut it into wedges with the sharpest of your knives, so that it\nserves 4 people.",
    "Preparation for this is quick.",
  ] {
    expect sorted(paste_of("2 eggs", method)) == [" / 2 eggs / {method.replace("\n", " ")} / "]
  }
}

test "the next step's number or bullet is dropped, even after a line that seems wrapped" {
  expect sorted(
    "Ingredients for 4 people.\n-2 eggs\nMethod\n1. Stir them in\n2. Turn it off\n- 5 min later, eat"
  ) == [" / for 4 people.; 2 eggs / Stir them in; Turn it off; 5 min later, eat / "]
}

test "a long line about the recipe doesn't run into the list" {
  facts = "Prep time 10 min, cook time 20 min, total time 30 min, serves 4"
  expect sorted("{facts}\n- 6 eggs\nBoil them.") == [" / 6 eggs / Boil them. / {facts}"]
}

test "a second list of ingredients begins another recipe" {
  expect sorted(
    "Tea\nIngredients: 1 tea bag\nMethod: Brew it.\n\nEggs\nServes 2\nIngredients\n2 eggs\nBoil them."
  ) == ["Tea / 1 tea bag / Brew it. / ", "Eggs / 2 eggs / Boil them. / Serves 2"]
}

test "a blank paste or a title alone has no recipe" {
  expect sorted(each("", " \n---\n", "Just a title")).is_empty()
}

test "a number that begins a line is kept if it isn't a step's" {
  for method in [
    "Whisk the eggs well, and while they rest, set the oven to gas mark\n1. Bake them.",
    "Step 1 can be done ahead.",
    "10:30 is the time to start.",
  ] {
    expect sorted(paste_of("2 eggs", method)) == [" / 2 eggs / {method.replace("\n", " ")} / "]
  }

  expect sorted("2 eggs\n\n1. Divide them into\n2. Chill them.\n2. Serve.")
    == [" / 2 eggs / Divide them into 2. Chill them.; Serve. / "]
}

test "steps and what's around them aren't mixed up" {
  expect sorted("2 eggs\nMethod\n1. Beat them.\nTip:\nGo gently.\n2. Bake for 9 minutes.")
    == [" / 2 eggs / Beat them.; Bake for 9 minutes. / Go gently."]
  expect sorted("2 eggs\n\n2 hours before serving, beat them.\nBake.")
    == [" / 2 eggs / 2 hours before serving, beat them.; Bake. / "]
  expect sorted("Flan\nPreparation: 10 minutes\nIngredients\n2 eggs\nMethod\nBake.")
    == ["Flan / 2 eggs / Bake. / Preparation: 10 minutes"]

  title = "Grandma's Very Best Sunday Night Egg and Leek Pie"
  expect sorted("Ingredients\n1 egg\nBoil it.\n\n{title}\n\nIngredients\n2 eggs\nBake.")
    == [" / 1 egg / Boil it. / ", "{title} / 2 eggs / Bake. / "]
}

test "numbered tips are still tips" {
  expect sorted("2 eggs\nMethod\n1. Beat them.\nTips\n1. Go gently.\n2. Use a fork.")
    == [" / 2 eggs / Beat them. / Go gently.; Use a fork."]
}

test "whatever is written around them, each recipe has its own list and steps" (
  recipes: List<[u8; 6]>,
) {
  var paste = "", expected = List<Text>()
  for draws in recipes.first_items(4) {
    title = pick("Flan|# Flan|The Best Flan That We Ever Made in Our First Kitchen", draws[0])
    facts = pick(
      "|Serves 4|Preparation: 10 minutes|Prep: 5-10 mins\nCook: 1 hr 30|Total: about 1 hour",
      draws[1],
    )
    first =
      pick("Beat them.|2 hours before serving, beat them.|10 minutes ahead, beat them.", draws[2])
    tip = pick("|Tip: go gently.\n|Tip:\nGo gently.\n|\nNotes\nGo gently.\n\n", draws[3])
    heading = pick("|Method\n", draws[4])
    method = if draws[5] % 2 == 0 { "1. {first}\n{tip}2. Bake." } else { "{first}\nBake.\n{tip}" }
    paste.add("{title}\n\n{facts}\nIngredients\n2 eggs\n{heading}{method}\n\n")
    expected.push("{title.trim_prefix("# ")} / 2 eggs / {first}; Bake.")
  }

  found = split_recipes(words, paste)
    .map(draft => "{draft.title else ""} / {shown(draft.list)} / {shown(draft.method)}")
  expect (paste, found) == (paste, expected)
}

test "a wrapped 1 is a step's number after the list, and not after prose that names a food" {
  prose = "Melt the\nbutter (or some oil) and stir it well. Turn it down to gas mark\n1."
  expect sorted("2 eggs\n\n{prose}") == [" / 2 eggs / {prose.replace("\n", " ")} / "]

  listed = "2 large eggs, at room temperature and very lightly beaten"
  expect sorted("{listed}\n1. Fry them.") == [" / {listed} / Fry them. / "]
}

test "a name, a note and a number are a title only above the list's heading" {
  expect sorted("Ham, baked - 2 ways\nIngredients\n9 g ham\nBake.")
    == ["Ham, baked - 2 ways / 9 g ham / Bake. / "]
  expect sorted("Ham, diced - 9 g\n\nFry the ham.") == [" / Ham, diced - 9 g / Fry the ham. / "]
}

test "a lone amount isn't for a line that has its own, a heading or a step" {
  expect sorted("Ingredients\n1\n200 g flour\n2\n3 eggs\n4 cloves\nsalt\n1.\nham\nMethod\n1\nMix.")
    == [" / 200 g flour; 3 eggs; 4 cloves; salt; ham / Mix. / "]
  expect sorted("2 eggs\n20 g\nFor the icing:\nsugar\n1\nSauce\n2 Brown the eggs.")
    == [" / 2 eggs; 20 g; [For the icing] sugar / [Sauce] Brown the eggs. / "]
  expect sorted("1\nPancakes\n\n2 eggs\nFry them.") == ["Pancakes / 2 eggs / Fry them. / "]
}

test "a time with a colon above the list is a note" {
  timing = each("Preparation: 1:30 hours", "Prep 1:30 hours")
  expect sorted("Flan\n{timing}\n2 eggs\nBake.") == ["Flan / 2 eggs / Bake. / {timing}"]
}
