// The command: it reads the vocabulary and the pastes, and prints the converted recipes.
import cli
import io
import json
import system
import ./card { card }
import ./convert { convert }
import ./recipe { Book, Recipe, adds_up, keeps_words }
import ./scaling { Factor, People, Scaling }
import ./vocabulary { Vocabulary, built_in_text }

// Turns pasted recipes into steps, each with its own amounts and timers. Reads standard input if
// there's no FILE.
data Options {
  files: List<cli.FileOrDash>,
  format: Format = :json,     // json for the app, or text to read
  serves: People?,            // scale each recipe to serve N
  scale: Factor?,             // multiply the amounts by F, such as 2, 1.5 or 2/3
  round: Bool,                // round the scaled amounts to whole g and ml
  strict: Bool,               // exit with 1 if anything is flagged
  vocabulary: cli.File?,      // use this vocabulary in place of the built-in one
  additions: List<cli.File>,  // add this file's entries to the vocabulary
  print_vocabulary: Bool,     // print the built-in vocabulary, to copy and edit
}
  where serves is none or scale is none, "--serves and --scale can't be used together",
    not round or serves is not none or scale is not none, "--round needs --scale or --serves"

type Format = json | text

Options is cli.Cli {
  files as "FILE",
  format as "--format",
  serves as "--serves N",
  scale as "--scale F",
  additions as "--add"
}

fn Options.scaling(self) -> Scaling {
  if @serves is some(people) { return :to_serve(people) }
  if @scale is some(factor) { :by(factor) } else { :as_written }
}

// Each one holds the message for the user.
type Failure = flagged(Text) | bad_input(Text) | lost_output(Text)

fn read_text(path: Path?, name: Str) -> Text {
  bytes = io.reader_or_stdin(path).read_all() catch e { fail Failure.bad_input("{e}") }
  text = bytes.utf8() else fail Failure.bad_input("{name}: the text isn't UTF-8")
  text.trim_prefix("\u{feff}")
}

fn load_vocabulary(options: Options) -> Vocabulary {
  var loaded = if options.vocabulary is none { Vocabulary.built_in() } else { Vocabulary.empty() }
  if options.vocabulary is some(file) { add_file(edit loaded, file) }
  for file in options.additions { add_file(edit loaded, file) }
  loaded
}

fn add_file(edit words: Vocabulary, file: cli.File) {
  text = read_text(file.path(), file.text())
  words.add(text) catch e {
    fail Failure.bad_input("{file.text()}:{e.line_number}: {e.message}")
  }
}

fn convert_file(words: Vocabulary, options: Options, path: Path?, name: Str) -> List<Recipe> {
  recipes = convert(words, read_text(path, name), options.scaling(), options.round)
  if recipes.is_empty() {
    fail Failure.bad_input("{name}: found no ingredients or instructions")
  }

  recipes
}

fn print(text: Str) {
  io.with_stdout(add => add(text)) catch e {
    fail Failure.lost_output("the output is incomplete: {e.text()}")
  }
}

fn render(take recipes: List<Recipe>, format: Format) -> Text {
  // Whatever is printed, each ingredient's step amounts and remainder add up to its listed amount.
  proved require every recipe in recipes { adds_up(recipe) }

  // And each step's text is its original, with only brackets put in.
  proved require every recipe in recipes { keeps_words(recipe) }

  match format {
    :json => json.pretty(json.encode(Book { recipes })) + "\n"
    :text => recipes.map(card).join("\n")
  }
}

fn run(options: Options) {
  if options.print_vocabulary { return print(built_in_text) }

  words = load_vocabulary(options)
  var recipes = List<Recipe>()
  if options.files.is_empty() {
    recipes = convert_file(words, options, none, "standard input")
  }

  for file in options.files {
    recipes.append(convert_file(words, options, file.path(), file.text()))
  }

  flag_count = recipes.sum(recipe => recipe.flags.size)
  print(render(recipes, options.format))
  if options.strict and flag_count > 0 {
    fail Failure.flagged("{flag_count.with_noun("thing", "things")} to check")
  }
}

// Prints the message on standard error, with any control characters escaped, and returns the code.
fn report_error(exit_code: u8, message: Str) -> u8 {
  io.report(exit_code, "recipe-steps: {system.unquoted_line(message)}")
}

fn main() -> u8 {
  options = cli.read<Options>("recipe-steps") catch e { return cli.report(e) }
  run(options) catch failure {
    return match failure {
      :flagged(message) => report_error(1, message)
      :bad_input(message) => report_error(2, message)
      :lost_output(message) => report_error(3, message)
    }
  }

  0
}
