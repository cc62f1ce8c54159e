// Amounts with no name, such as "another third" or "50 ml more".
import server/scenarios
import ../main { expect_output }
import ./helpers { amounts, amounts_of, doubled_card, expect_apart, paste_of, pick }

test "a portion with no name is of what was just named" {
  expect amounts("9 g sugar", "Add 1/3 of the sugar, then another third, then the rest.")
    == "3 g sugar, 3 g sugar, 3 g sugar"
  expect amounts(
    "8 g cheese",
    "Grate the cheese. Stir half into the sauce. Scatter the rest on top.",
  ) == " | 4 g cheese | 4 g cheese"
  expect amounts("8 g butter", "Melt the butter and add half of it. Use the rest of the butter.")
    == "4 g butter | 4 g butter"
  expect amounts("8 g ham; 1 egg", "Mix the ham and egg. Fry half, then the rest.")
    == "8 g ham, 1 egg | "
  expect amounts("1 l milk", "Add half the milk. Stir in 50 ml. Add the remaining milk.")
    == "1/2 l milk |  |  [unclear] [unclear]"
}

test "a weight or a volume with \"more\" gets what \"another\" does" (
  draws: [u8; 6],
  is_scaled: Bool,
) {
  number = pick("2|50|400|1/2|1 1/2|two|2-3", draws[0])
  unit = pick("ml|g|tbsp|Tbsp.|heaped tsp|fl oz|cups|oz", draws[1])
  before = pick(
    "Add 100 ml milk.|Add half the flour.|Add the milk.|Grate the cheese.|Add 1 tbsp oil.|Stir."
      + "|Add some of the milk.|Add 100 ml milk. Stir. Wait.|Pour in half the sauce."
      + "|Add 100 ml milk and 50 g flour.|Fry the cheese. Remove 10 g.|Add 100 ml water.",
    draws[2],
  )
  sentence = pick(
    "Add @.|Stir in @ of it.|Stir, then @.|Add 20 g flour, then @ if it's dry.|Use up to @."
      + "|Add @ and the cheese.|Thin it with @.|Reserve @.|Remove @.|Take @ out.|Don't add @."
      + "|Add the cheese, reserving @.|Add 1 egg (@ if needed).|Add @ (30 g).|Add @ gradually."
      + "|Put @ on each plate.|Reserve @ for each plate.|Add @ at a time."
      + "|Reduce it by @, stirring every minute.",
    draws[3],
  )
  after = pick("Add the rest.|Add the remaining milk and flour.|Add another 10 g.", draws[4])
  more = pick("{number} {unit} more|{number} more {unit}", draws[5])

  list = "300 ml milk\n400 g flour\n80 g cheese\n2 eggs\noil"
  [worded, another] = [more, "another {number} {unit}"].map(amount => {
    method = "{before} {sentence.replace("@", amount)} {after}"
    amounts_of(paste_of(list, method), is_scaled)
  }) else panic("there are two")

  expect (before, sentence, more, worded) == (before, sentence, more, another)
}

test "an amount with \"more\" is counted and given again, however its number is put" {
  (amount, scaled) = each(
    ("a tablespoon more", "a tablespoon (now 2 tbsp) more"),
    ("one more tbsp", "one more tbsp (now 2 tbsp)"),
    ("about 15ml more", "about 15ml (now 30 ml) more"),
    ("another 15 ml more", "another 15 ml (now 30 ml) more"),
    ("a tin of milk (15 ml more if it's dry)", "(15 ml (now 30 ml) more if"),
  )
  shown = doubled_card("300 ml milk", "Add 100 ml milk. Add {amount}.")
  expect shown.contains(scaled) and shown.contains("+ 30 ml milk")
}

test "more for each time isn't scaled, and says so" {
  shown = doubled_card("300 ml milk", "Add 100 ml milk. Add 50 ml more each time.")
  expect shown.contains("2. Add 50 ml more each time.") and shown.contains("so it isn't scaled")
}

test "more of a time, a temperature, a count or an unknown amount takes nothing" {
  sentence = each(
    "Simmer for 5 minutes more.",
    "Simmer 5 more minutes.",
    "Turn it up 25C more.",
    "Add 1 more.",
    "Add half more.",
    "Add 2 more slices.",
    "Add a pinch more.",
    "Add a little more.",
    "Add a few more tbsp.",
  )
  expect_apart("300 ml milk", ["Add 100 ml milk.", "Add the rest."], 1, sentence, "")
}

test "\"50 ml more\" is counted, and the rest is what it leaves" with scenarios {
  paste = """
    Sauce

    Ingredients
    300 ml milk

    Method
    Add 100 ml milk. Add 50 ml more. Stir in 2 more tbsp. Simmer for 5 minutes more. Add the rest.
    """
  output = """
    Sauce

    1. Add 100 ml milk.
       + 100 ml milk
    2. Add 50 ml more.
       + 50 ml milk
    3. Stir in 2 more tbsp.
       + 30 ml milk
    4. Simmer for 5 minutes more.
       timer 5:00
    5. Add the rest (120 ml milk).
       + 120 ml milk

    """
  expect_output("--format text", paste, output)
}

test "\"50 g more\" is given again before its \"more\" when it's scaled" with scenarios {
  paste = """
    Dough

    Ingredients
    400 g flour

    Method
    Add 300 g flour, then 50 g more. Dust with the remaining flour.
    """
  output = """
    Dough
    Scaled by 2. Times and pan sizes are as written.

    You need:
    - 800 g flour

    1. Add 300 g (now 600 g) flour, then 50 g (now 100 g) more.
       + 600 g flour
       + 100 g flour
    2. Dust with the remaining flour (100 g).
       + 100 g flour

    """
  expect_output("--format text --scale 2", paste, output)
}
