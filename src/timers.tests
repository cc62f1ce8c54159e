import ./tokens { tokenize }

const words = Vocabulary.built_in()

fn timers(text: Str) -> List<Timer> { find_timers(words, text, tokenize(text)) }

test "ways to write an hour and a half" {
  time = each(
    "90 minutes",
    "90mins",
    "1½ hours",
    "1.5 hrs",
    "1 hour 30 minutes",
    "1h30min",
    "an hour and a half",
    "one and a half hours",
    "ninety more minutes",
  )

  expect timers("Bake for {time}, then cool.") == [Timer { seconds: 5400, wording: time }]
}

test "ranges" {
  time = each("45-60 minutes", "45 to 60 min", "45 minutes to 1 hour")
  expect timers("Bake {time}.") == [Timer { seconds: 2700, max_seconds: 3600, wording: time }]
}

test "a step can have several" {
  expect timers("Fry 3 minutes per side, rest for half an hour, and baste every 30 seconds.") == [
    Timer { seconds: 180, wording: "3 minutes per side" },
    Timer { seconds: 1800, wording: "half an hour" },
    Timer { seconds: 30, wording: "every 30 seconds" },
  ]
  expect timers("Stir for another minute.") == [Timer { seconds: 60, wording: "another minute" }]
}

test "what isn't a length of time" {
  text =
    each("Use a second bowl.", "Wait a few minutes.", "Bake at 180 C.", "99999999999999999999 days")
  expect timers(text).is_empty()
}

type Hours = Int where 1 <= it <= 12
type Minutes = Int where 1 <= it <= 59

fn spelled(hours: Hours, minutes: Minutes, form: u8) -> Text {
  hour: [Str; 5] = ["h", "h ", " hr ", " hrs ", " hours "]
  minute: [Str; 4] = ["", "m", " min", " minutes"]
  "{hours}{hour[form % 5]}{minutes.zero_pad(1 + form / 5 % 2)}{minute[form / 10 % 4]}"
}

test "any way to write hours and minutes gives all of the time" (
  hours: Hours,
  minutes: Minutes,
  form: u8,
) {
  time = spelled(hours, minutes, form)
  after = each(".", ", then cool.", " until soft.", " in the oven.", " at 180 C.")
  expect timers("Bake for {time}{after}")
    == [Timer { seconds: hours * 3600 + minutes * 60, wording: time }]
}

test "any way to write a range gives both ends" (hours: Hours, minutes: Minutes, form: u8) {
  long = spelled(hours, minutes, form)
  (low, high, seconds, max_seconds): (Text, Text, Int, Int) = each(
    ("{minutes}", "{minutes + hours} minutes", minutes * 60, (minutes + hours) * 60),
    ("{minutes} minutes", long, minutes * 60, hours * 3600 + minutes * 60),
    (long, "{hours + 1} hours", hours * 3600 + minutes * 60, (hours + 1) * 3600),
  )

  time = each("between {low} and {high}", "{low} to {high}", "{low} - {high}")
  expect timers("Bake for {time}.") == [Timer { seconds, max_seconds, wording: time }]
}
