const words = Vocabulary.built_in()

fn split(paragraph: Str) -> Text { split_sentences(words, paragraph).join("|") }

test "a step for each sentence" {
  expect split("Fry it. stir!  Is it done? Serve") == "Fry it.|stir!|Is it done?|Serve"
  expect split("boil for 9 min. drain") == "boil for 9 min.|drain"
  expect split("Save 2 g. Butter a tin.") == "Save 2 g.|Butter a tin."
  expect split("Mix. **12.** Bake.") == "Mix.|Bake."
  expect split("Mix. 2. Bake.Cool...  Eat.") == "Mix.|Bake.|Cool...|Eat."
  expect split("Cook until \"set.\" Rest for 5 min. Serve.")
    == "Cook until \"set.\"|Rest for 5 min.|Serve."
}

test "not every full stop ends one" {
  sentence = each(
    "Add 1.5 tbsp. oil and 2 tbsp. Parmesan.",
    "Wait approx. 5 min. or so, e.g. while you wash up.",
    "Fry it (really. Don't boil it) well.",
  )

  expect split(sentence) == sentence
}

test "brackets" {
  expect split("Fry. (Stand back.) Serve.") == "Fry.|(Stand back.)|Serve."
  expect split("Fry (gently. Serve.") == "Fry (gently.|Serve."
}

test "a number that ends a sentence isn't taken for the next one's" {
  expect split("Heat it to gas no. 4. Bake.") == "Heat it to gas no. 4.|Bake."
  expect split("How hot? 180. Bake.") == "How hot?|180.|Bake."
}
