// Writes a recipe as plain text, for a person to check or to cook from.
import printf
import ./fraction { Fraction }
import ./recipe { Recipe, Step }
import ./timers { Timer }

pub fn card(recipe: Recipe) -> Text {
  var lines: List<Text> = [recipe.title else "Untitled recipe"]
  lines.extend(recipe.notes)
  lines.append(scale_lines(recipe))

  var section: Text? = none
  lines.push("")
  for step in recipe.steps {
    if step.section != section and step.section is some(heading) { lines.push("{heading}:") }
    section = step.section
    lines.append(step_lines(step))
  }

  if not recipe.flags.is_empty() { lines.extend(["", "Check:"]) }
  for flag in recipe.flags { lines.push("- {flag.message}") }

  // A paste could hold escapes that a terminal would obey.
  lines.map(line => printf.replace_control_chars(line.replace("\t", " ")) + "\n").join("")
}

fn scale_lines(recipe: Recipe) -> List<Text> {
  factor = Fraction.from_improper(recipe.scale else return [])
  purpose = recipe.serves.map(people => ", to serve {people}") else ""
  heading: List<Text> = [
    "Scaled by {factor.mixed()}{purpose}. Times and pan sizes are as written.",
    "",
    "You need:",
  ]

  heading + recipe.needs.map(need => "- {need}")
}

fn step_lines(step: Step) -> List<Text> {
  number = "{step.number}. "
  indent = " ".repeat(number.size)
  var lines: List<Text> = [number + step.text]
  for added in step.ingredients { lines.push("{indent}+ {added.display}") }
  for timer in step.timers { lines.push("{indent}timer {timer_text(timer)}") }
  lines
}

fn timer_text(timer: Timer) -> Text {
  clock(timer.seconds) + (timer.max_seconds.map(seconds => " to {clock(seconds)}") else "")
}

fn clock(seconds: Int) -> Text {
  minutes = seconds / 60
  front = if minutes < 60 { "{minutes}" } else { "{minutes / 60}:{(minutes % 60).zero_pad(2)}" }
  "{front}:{(seconds % 60).zero_pad(2)}"
}

expect clock(45) == "0:45" and clock(750) == "12:30" and clock(3900) == "1:05:00"
