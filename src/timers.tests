import ./tokens { tokenize }

const words = Vocabulary.built_in()

fn timers(text: Str) -> List<Timer> { find_timers(words, text, tokenize(text)) }

test "ways to write an hour and a half" {
  time = each(
    "90 minutes",
    "90mins",
    "1½ hours",
    "1.5 hrs",
    "1 hour 30 minutes",
    "1h30min",
    "an hour and a half",
    "one and a half hours",
    "ninety more minutes",
  )

  expect timers("Bake for {time}, then cool.") == [Timer { seconds: 5400, wording: time }]
}

test "ranges" {
  time = each("45-60 minutes", "45 to 60 min", "45 minutes to 1 hour")
  expect timers("Bake {time}.") == [Timer { seconds: 2700, max_seconds: 3600, wording: time }]
}

test "a step can have several" {
  expect timers("Fry 3 minutes per side, rest for half an hour, and baste every 30 seconds.") == [
    Timer { seconds: 180, wording: "3 minutes per side" },
    Timer { seconds: 1800, wording: "half an hour" },
    Timer { seconds: 30, wording: "every 30 seconds" },
  ]
  expect timers("Stir for another minute.") == [Timer { seconds: 60, wording: "another minute" }]
}

test "what isn't a length of time" {
  text =
    each("Use a second bowl.", "Wait a few minutes.", "Bake at 180 C.", "99999999999999999999 days")
  expect timers(text).is_empty()
}
