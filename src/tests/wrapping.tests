// Bullets and wrapped lines in the method, which lose none of its words.
import ../convert { convert }
import ./helpers { pick, pick_from, recipe_from, words }

test "a bullet is no part of a step" (draw: u8) {
  bullet = pick("●|◦|▪|■|□|‣|⁃|➤|→|✓|✔\u{fe0f}|- [ ]|\u{f0b7}", draw)
  recipe = convert(words, "{bullet} 2 eggs\n{bullet} Boil the eggs\n{bullet} Serve")[0]
  expect (bullet, recipe.steps.map(step => step.text)) == (bullet, ["Boil the eggs (2)", "Serve"])
}

const prose: List<Text> = [
  "Heat the oven to 180.",
  "Divide the dough into 12.",
  "Freeze it at -18C for 2 - 3 hours.",
  "Whisk the ingredients for the sauce.",
  "Repeat step 7.",
  "Turn it down to gas mark 1.",
  "Cut it so that it serves 4 people.",
  "Use the same method (but cooler) for the rest.",
  "Keep the tips for the sauce.",
  "Stir!",
  "Set it to gas mk. 6.",
  "Add 1.5 tbsp. of the butter (or 3/4 oz), and “don't” stop.",
  "Sauté the jalapeños.",
]

type Width = Int where 75 <= it <= 100

fn wrapped(paragraph: Str, width: Width) -> Text {
  var text = "", line_size = 0
  for word in paragraph.words() {
    is_full = line_size + 1 + word.size > width
    if line_size > 0 {
      text.add(if is_full { "\n" } else { " " })
    }

    line_size = if is_full or line_size == 0 { word.size } else { line_size + 1 + word.size }
    text.add(word)
  }

  text
}

test "wrapping a paragraph loses none of its words" (draws: List<u8>, width: Width) {
  paragraph = (["Begin."] + draws.map(draw => pick_from(prose, draw))).join(" ")
  recipe = recipe_from("50 g butter", wrapped(paragraph, width))
  expect recipe.steps.map(step => step.original).join(" ") == paragraph
}

test "wrapping numbered steps loses none of their words, if another step follows" (
  draws: List<[u8; 4]>,
  width: Width,
) {
  paragraphs = draws.first_items(8).map(([first, second, third, number]) => {
    sentences = [first, second, third].map(draw => pick_from(prose, draw))
    "Begin. {sentences[0]} {sentences[1]} Cut it into {number % 10}. {sentences[2]}"
  }) + ["Serve."]

  var method = ""
  for at, paragraph in paragraphs { method.add(wrapped("{at + 1}. {paragraph}", width) + "\n") }
  recipe = recipe_from("50 g butter", method)
  expect recipe.steps.map(step => step.original).join(" ") == paragraphs.join(" ")
}
