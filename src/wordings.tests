// Draws the many ways to word one thing, and expects each to mean what a cook would take it to.
import ./convert { convert }
import ./tests/helpers { pick, words }

test "a bullet is no part of a step" (draw: u8) {
  bullet = pick("●|◦|▪|■|□|‣|⁃|➤|→|✓|✔\u{fe0f}|- [ ]|\u{f0b7}", draw)
  recipe = convert(words, "{bullet} 2 eggs\n{bullet} Boil the eggs\n{bullet} Serve")[0]
  expect (bullet, recipe.steps.map(step => step.text)) == (bullet, ["Boil the eggs (2)", "Serve"])
}
