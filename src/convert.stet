// Turns a paste into structured recipes.
import ./catalog { Catalog, IngredientId }
import ./choice { name_bare_moves, name_bare_portions, narrow }
import ./ingredient { Ingredient, parse_line }
import ./kitchen { allocate }
import ./layout { Draft, Passage, split_recipes }
import ./ledger { Addition, Reading }
import ./mentions { Mention, find_mentions }
import ./recipe { Listed, Recipe, Step, Use }
import ./sections { assign_sections }
import ./sentences { split_sentences }
import ./stock { Stock }
import ./timers { find_timers }
import ./tokens { tokenize }
import ./vocabulary { Vocabulary }

pub fn convert(vocabulary: Vocabulary, paste: Str) -> List<Recipe> {
  split_recipes(vocabulary, paste).map(draft => convert_draft(vocabulary, draft))
}

fn convert_draft(vocabulary: Vocabulary, draft: Draft) -> Recipe {
  catalog = Catalog.new(vocabulary, draft.title, draft.list.flat_map(line => {
    parse_line(vocabulary, line.text).map(parsed => Ingredient { ..parsed, section: line.heading })
  }))

  sentences = draft.method.flat_map(paragraph => {
    split_sentences(vocabulary, paragraph.text)
      .map(text => Passage { heading: paragraph.heading, text })
  })

  var mentions = find_mentions(vocabulary, catalog, sentences)
  name_bare_portions(edit mentions)
  assign_sections(vocabulary, catalog, sentences, edit mentions)
  for edit mention in mentions { mention.target = narrow(catalog, mention) }
  name_bare_moves(edit mentions)
  allocation = allocate(vocabulary, catalog, mentions)

  readings = allocation.ledger.readings
  var steps = List<Step>()
  for step, sentence in sentences {
    first = readings.partition_point(reading => reading.mention.step < step)
    end = readings.partition_point(reading => reading.mention.step <= step)
    steps.push(build_step(vocabulary, catalog, step + 1, sentence, readings[first..end]))
  }

  var ingredients = List<Listed>()
  for at, ingredient in catalog.ingredients {
    ingredients.push(listed(at + 1, ingredient, allocation.ledger.stocks[at]))
  }

  Recipe { title: draft.title, notes: draft.notes, ingredients, steps, flags: allocation.flags }
}

fn build_step(
  vocabulary: Vocabulary,
  catalog: Catalog,
  number: Int,
  sentence: Passage,
  readings: [Reading],
) -> Step {
  var ingredients = List<Use>(), already_added = List<Int>()
  for reading in readings {
    for addition in reading.added { ingredients.push(use_of(catalog, addition, reading.mention)) }
    for id in reading.in_pan { _ = already_added.push_unique(Int(id) + 1) }
  }

  Step {
    number,
    section: sentence.heading,
    text: annotate(catalog, sentence.text, readings),
    original: sentence.text,
    ingredients,
    already_added,
    timers: find_timers(vocabulary, sentence.text, tokenize(sentence.text)),
  }
}

// Puts each amount in brackets after its mention. It only ever inserts, so every word is kept.
fn annotate(catalog: Catalog, original: Str, readings: [Reading]) -> Text {
  var text = "", copied = 0
  for reading in readings {
    note = amounts_note(catalog, reading) else continue
    text.add("{original[copied..reading.mention.end]} ({note})")
    copied = reading.mention.end
  }

  text + original[copied..]
}

fn amounts_note(catalog: Catalog, reading: Reading) -> Text? {
  if reading.is_unclear { return none }
  addition = try reading.added.first()
  if reading.mention.target is not :listed(_) | :pieces(_) {
    return reading.added
      .map(member => catalog.ingredients[member.id].describe_with_name(member.amount))
      .join(", ")
  }

  ingredient = catalog.ingredients[addition.id]
  amount = try addition.amount
  if addition.is_short { return "only {ingredient.describe(amount)} left" }

  lead = reading.mention.lead
  if lead.portion is :measured(_) and not lead.is_inherited { return none }
  if lead.portion is :one and ingredient.is_counted() { return none }

  // A bare count would mislead in "the lemon zest (1)".
  noun = reading.mention.name.last()?.key
  is_same_noun = ingredient.names.any(name => name.tokens.last()?.key == noun)
  if ingredient.is_counted() and not is_same_noun {
    ingredient.describe_with_name(amount)
  } else {
    ingredient.describe(amount)
  }
}

fn use_of(catalog: Catalog, addition: Addition, mention: Mention) -> Use {
  ingredient = catalog.ingredients[addition.id]
  Use {
    id: Int(addition.id) + 1,
    name: ingredient.label,
    amount: addition.amount?.improper(),
    unit: if addition.amount is none { none } else { unit_name(ingredient) },
    display: ingredient.describe_with_name(addition.amount),
    wording: mention.wording,
  }
}

fn listed(id: Int, ingredient: Ingredient, stock: Stock?) -> Listed {
  Listed {
    id,
    name: ingredient.label,
    line: ingredient.line,
    section: ingredient.section,
    note: unless_empty(ingredient.note),
    amount: stock?.listed.improper(),
    min_amount: ingredient.quantity?.low?.improper(),
    unit: unit_name(ingredient),
    unused: stock?.left.improper(),
    is_uncertain: stock?.is_uncertain == true,
  }
}

fn unit_name(ingredient: Ingredient) -> Text? {
  unless_empty(try ingredient.quantity?.measure.unit.name)
}

fn unless_empty(text: Str) -> Text? {
  if text.is_empty() { none } else { text }
}
