// Timers on the card. ../timers.tests has the many ways to write a time.
import server/scenarios
import ../main { expect_output }
import ./helpers { doubled_card }

test "timers keep the whole time" with scenarios {
  paste = """
    Stew
    Ingredients
    1 kg beef
    Method
    Fry the beef for between 5 and 7 minutes. Simmer for 1 hr 30. Bake for 2h15 until tender. Leave for 1 hour 6 inches from the heat.
    """
  output = """
    Stew

    1. Fry the beef (1 kg) for between 5 and 7 minutes.
       + 1 kg beef
       timer 5:00 to 7:00
    2. Simmer for 1 hr 30.
       timer 1:30:00
    3. Bake for 2h15 until tender.
       timer 2:15:00
    4. Leave for 1 hour 6 inches from the heat.
       timer 1:00:00

    """
  expect_output("--format text", paste, output)
}

test "a time with a colon is timed whole" with scenarios {
  paste = """
    Rice pudding

    Ingredients
    100 g rice

    Method
    Microwave the rice for 2:30 minutes. Bake for 1:30 hours. Grill for 1:30-2 mins. Stir for 1:15 seconds. Stage 1: 30 minutes. Serve at 6:30.
    """
  output = """
    Rice pudding

    1. Microwave the rice (100 g) for 2:30 minutes.
       + 100 g rice
       timer 2:30
    2. Bake for 1:30 hours.
       timer 1:30:00
    3. Grill for 1:30-2 mins.
       timer 1:30 to 2:00
    4. Stir for 1:15 seconds.
       timer 1:15
    5. Stage 1: 30 minutes.
       timer 30:00
    6. Serve at 6:30.

    """
  expect_output("--format text", paste, output)
}

test "no part of a time with a colon is an amount of food" {
  start = each("Grate the cheese.", "Add 50 g cheese.", "Slice the cheese and")
  verb = each("Microwave", "fry", "Add")
  card_for =
    doubled_card("200 g cheese", "{start} {verb} 2:30 minutes. Set half aside. Add the rest.")
  expect card_for.replace("2:30 minutes", "150 seconds")
    == doubled_card("200 g cheese", "{start} {verb} 150 seconds. Set half aside. Add the rest.")
}
