import ./tests/helpers { words }

fn line(text: Str) -> Line { read_lines(words, text)[0] }

test "markers are stripped, and quantities aren't" {
  marker =
    each("1. ", "1) ", "1.", "Step 1: ", "**Step 1** ", "## Step 1\n", "1\n", "1 ", "- ", "• ")
  expect line("{marker}Heat the oil.").text == "Heat the oil."
  listed = each("1.5 tbsp jam", "1 Pepper", "1 butter bean.")
  expect line(listed).text == listed
}

test "kinds of line" {
  expect line(each("Serves 4", "(makes 12)", "Prep time: short")).is_fact(words)
  expect not line("Make 12 balls.").is_fact(words)
  expect line(each("Icing", "For the icing", "**Cake**", "Dry ingredients")).is_subheading(words)
  expect not line(each("Soy sauce", "Mix", "Add these:", "for a minute")).is_subheading(words)
  expect line(each("Cream the butter", "In a pan, fry it", "1. Eggs go last."))
    .is_instruction(words)
  expect not line(each("Brown sugar", "Oil, to fry.", "A pinch of salt.")).is_instruction(words)
}
