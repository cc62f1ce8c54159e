import ./tests/helpers { words }

fn timers(text: Str) -> List<Timer> { find_timers(words, text) }

test "ways to write an hour and a half" {
  time = each(
    "90 minutes",
    "90mins",
    "1½ hours",
    "1.5 hrs",
    "1 hour 30 minutes",
    "1h30min",
    "1 hr 30",
    "1 hour 30",
    "1h30",
    "1h30m",
    "one hour thirty",
    "an hour and a half",
    "one and a half hours",
    "ninety more minutes",
  )

  expect timers("Bake for {time}, then cool.") == [Timer { seconds: 5400, wording: time }]
}

test "a range of time has both ends" {
  time = each("45-60 minutes", "45 to 60 min", "45 minutes to 1 hour")
  expect timers("Bake {time}.") == [Timer { seconds: 2700, max_seconds: 3600, wording: time }]
}

test "ranges of hours and minutes" {
  time = each("1 hour 30-45 minutes", "1h30-45", "1h30-1h45", "between 1½ and 1¾ hours")
  expect timers("Bake {time}.") == [Timer { seconds: 5400, max_seconds: 6300, wording: time }]
}

test "a number after hours that isn't minutes" {
  after = each(
    "6 inches from the heat",
    "6-8 cm from the heat",
    "3 times",
    "2 or 3 more times",
    "20 degrees cooler",
    "50°C",
    "60",
    "2.5",
    "a day",
    "a crust will form",
  )
  expect timers("Leave 1 hour {after}.")[0] == Timer { seconds: 3600, wording: "1 hour" }
  expect timers("Leave 5 minutes 30.") == [Timer { seconds: 300, wording: "5 minutes" }]
  expect timers("Leave 1 hour 30 seconds.")[0].seconds == 3630
}

test "\"between\" needn't begin a range" {
  expect timers("Divide between 2 tins and bake 9 minutes.")
    == [Timer { seconds: 540, wording: "9 minutes" }]
}

test "a step can have several timers" {
  expect timers("Fry 3 minutes per side, rest for half an hour, and baste every 30 seconds.") == [
    Timer { seconds: 180, wording: "3 minutes per side" },
    Timer { seconds: 1800, wording: "half an hour" },
    Timer { seconds: 30, wording: "every 30 seconds" },
  ]
  expect timers("Stir for another minute.") == [Timer { seconds: 60, wording: "another minute" }]
}

test "what isn't a length of time" {
  text =
    each("Use a second bowl.", "Wait a few minutes.", "Bake at 180 C.", "99999999999999999999 days")
  expect timers(text).is_empty()
}

type Hours = Int where 1 <= it <= 12
type Minutes = Int where 1 <= it <= 59

fn spelled(hours: Hours, minutes: Minutes, form: u8) -> Text {
  if form >= 200 {
    return "{hours} hr. {if form % 2 == 0 { "and " } else { "" }}{minutes} min"
  }

  hour_units: [Str; 5] = ["h", "h ", " hr ", " hrs ", " hours "]
  minute_units: [Str; 4] = ["", "m", " min", " minutes"]
  "{hours}{hour_units[form % 5]}{minutes.zero_pad(1 + form / 5 % 2)}{minute_units[form / 10 % 4]}"
}

test "any way to write hours and minutes gives all of the time" (
  hours: Hours,
  minutes: Minutes,
  form: u8,
) {
  time = spelled(hours, minutes, form)
  after = each(".", ", then cool.", " until soft.", " in the oven.", " at 180 C.")
  expect timers("Bake for {time}{after}")
    == [Timer { seconds: hours * 3600 + minutes * 60, wording: time }]
}

test "any way to write a range gives both ends" (hours: Hours, minutes: Minutes, form: u8) {
  long = spelled(hours, minutes, form)
  (low, high, seconds, max_seconds): (Text, Text, Int, Int) = each(
    ("{minutes}", "{minutes + hours} minutes", minutes * 60, (minutes + hours) * 60),
    ("{minutes} minutes", long, minutes * 60, hours * 3600 + minutes * 60),
    (long, "{hours + 1} hours", hours * 3600 + minutes * 60, (hours + 1) * 3600),
  )

  time = each("between {low} and {high}", "{low} to {high}", "{low} - {high}")
  expect timers("Bake for {time}.") == [Timer { seconds, max_seconds, wording: time }]
}

test "a time isn't cut short" {
  expect timers("Bake for thirty-five minutes.").map(timer => timer.seconds) == [2100]
  expect timers("Bake for 1 hr. 30 min. more.").map(timer => timer.seconds) == [5400]
  expect timers("Bake for 1 hr. 10 min. before the end, stir.").map(timer => timer.seconds)
    == [3600, 600]
  expect timers("Tear up 2 day-old rolls.").is_empty()
}

test "a pair with a slash is a range of minutes" (low: Minutes, gap: Hours) {
  high = low + gap
  if (low, high) == (1, 2) { return }  // See the next test.
  time = each(
    "{low}/{high} minutes",
    "{low}/{high}min",
    "{low}/{high} more mins",
    "{high}/{low} minutes",
  )
  expect timers("Bake for {time}.")
    == [Timer { seconds: low * 60, max_seconds: high * 60, wording: time }]
  if high < 60 {
    expect timers("Bake 1 hr {low}/{high} min.").map(timer => (timer.seconds, timer.max_seconds))
      == [(3600 + low * 60, some(3600 + high * 60))]
  }
}

test "a pair with a slash is no range if it's a half, follows a whole number or is plainly a fraction" {
  (time, seconds) = each(
    ("1/2 minute", 30),
    ("1 3/4 minutes", 105),
    ("1-3/4 minutes", 105),
    ("two and 1/4 minutes", 135),
    ("¾ minute", 45),
    ("⅓ minute", 20),
    ("3\u{2044}4 minute", 45),
    ("3/4 of a minute", 45),
    ("3/4 hour", 2700),
  )
  expect timers("Stir for {time}.") == [Timer { seconds, wording: time }]
}

type Sixtieths = Int where 0 <= it <= 59

fn lengths(text: Str) -> List<(Int, Int?)> {
  timers(text).map(timer => (timer.seconds, timer.max_seconds))
}

test "a time with a colon is all of that time, even at either end of a range" (
  whole: Hours,
  part: Sixtieths,
  form: u8,
) {
  units: [(Str, Int)] = [
    (" hours", 60),
    (" hr", 60),
    ("h", 60),
    (" minutes", 1),
    ("min", 1),
    (" more mins", 1),
  ]
  (unit, size) = units[Int(form) % units.size]
  clock = "{whole}:{part.zero_pad(2)}"
  seconds = (whole * 60 + part) * size
  expect timers("Bake for {clock}{unit}.") == [Timer { seconds, wording: "{clock}{unit}" }]
  expect lengths("Stir for {clock} {each("seconds", "sec")}.") == [(whole * 60 + part, none)]

  (low, high, expected): (Text, Text, (Int, Int?)) = each(
    (clock, "13", (seconds, 13 * 60 * size)),
    (clock, "13:05", (seconds, (13 * 60 + 5) * size)),
    ("1/2", clock, (30 * size, seconds)),
    ("{clock}{unit}", "13", (seconds, 13 * 60 * size)),
    ("20 seconds", clock, (20, seconds)),
  )
  range = each("{low}-{high}", "{low} to {high}", "between {low} and {high}")
  expect (range, lengths("Bake {range}{unit}.")) == (range, [expected])
}

test "no timer comes from a part of a time with a colon that can't be read" (
  whole: Hours,
  part: Minutes,
) {
  two = part.zero_pad(2)
  time = each(
    "{whole}:{two}:00 hours",
    "0:{whole}:{two} minutes",
    "{whole}:{part + 59} minutes",
    "{whole}:{part % 10} minutes",
    "{whole}:{two}0 seconds",
    "{whole}:{two}.5 minutes",
    "{whole}.5:{two} minutes",
    "{whole}:{two}½ minutes",
    "{whole}:{two} days",
    "{whole}h:{two}min",
    "1h{two}:{two}",
    "{whole}:{two}",
  )
  expect (time, lengths("Bake for {each("", "1-", "between 1 and ")}{time}.")) == (time, [])
  expect lengths("Bake for 1 hour {whole}:{two} at the latest.") == [(3600, none)]
}

test "a colon with a space after it, or a word before it, is only a colon" {
  expect lengths(each("Stage 1: 30 minutes.", "Bake:30 minutes.")) == [(1800, none)]
}
