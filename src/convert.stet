// Turns a paste into structured recipes.
part convert_rounded, convert_scaled

import ./brackets { Note, insert_notes, is_annotated }
import ./catalog { Catalog, IngredientId }
import ./findings { Finding, flag_for }
import ./fraction { Fraction, Ratio, value_of }
import ./ingredient { Ingredient }
import ./kitchen { Allocation, allocate }
import ./layout { Draft, Passage, split_recipes }
import ./ledger {
  Addition, Ledger, Reading, amount_added, amounts_added, amounts_read, amounts_taken, is_for,
}
import ./mentions { Mention }
import ./multiples {
  are_scaled_steps, is_multiple, is_scaled, is_scaled_listed, is_scaled_step, is_scaled_use,
  still_adds_up,
}
import ./recipe {
  Flag, Listed, Recipe, Step, Use, accounts_for, adds_up, amount_used, amounts_used, are_same_steps,
  are_same_uses, differs_only_in_amounts, is_same_listed, is_same_step, is_same_use, keeps_words,
  step_amounts,
}
import ./resolve { resolve_mentions }
import ./rounding { Rounded }
import ./scaler { Additions, Scaler }
import ./scaling { Scaling }
import ./sentences { split_sentences }
import ./stated { Stated, find_stated }
import ./stock { Stock }
import ./timers { find_timers }
import ./vocabulary { Vocabulary }

pub fn convert(
  vocabulary: Vocabulary,
  paste: Str,
  scaling: Scaling = :as_written,
  is_rounded: Bool = false,
) -> List<Recipe> {
  claim every recipe in result { adds_up(recipe) and keeps_words(recipe) }

  split_recipes(vocabulary, paste)
    .map(draft => convert_draft(vocabulary, draft, scaling, is_rounded))
}

fn convert_draft(
  vocabulary: Vocabulary,
  draft: Draft,
  scaling: Scaling,
  is_rounded: Bool,
) -> Recipe {
  claim adds_up(result) and keeps_words(result)

  catalog = draft.catalog(vocabulary)
  sentences = draft.method.flat_map(paragraph => {
    texts = split_sentences(vocabulary, catalog, paragraph.text)
    List.filled_by(texts.size, at => {
      Passage {
        heading: paragraph.heading,
        text: texts[at],
        is_first: paragraph.is_first and at == 0,
      }
    })
  })

  mentions = resolve_mentions(vocabulary, catalog, sentences)
  allocation = allocate(vocabulary, catalog, mentions)
  readings = allocation.ledger.readings
  scaler = Scaler.as_written(catalog)

  recipe = Recipe {
    title: draft.title,
    notes: draft.notes,
    ingredients: list_ingredients(catalog, allocation.ledger),
    steps: build_steps(vocabulary, catalog, sentences, readings),
    flags: allocation.findings.map(finding => flag_for(catalog, readings, finding, scaler)),
  }

  factor = scaling.factor_for(vocabulary, draft)
  apply_factor(vocabulary, catalog, allocation, recipe, factor, scaling.people(), is_rounded)
}

fn list_ingredients(catalog: Catalog, ledger: Ledger) -> List<Listed> {
  proved require is_for(ledger.stocks, catalog.ingredients)
  claim result.size == catalog.ingredients.size
  claim every at, entry in result { lists(entry, at, catalog.ingredients[at], ledger.stocks[at]) }

  List.filled_by(
    catalog.ingredients.size,
    at => listed(at, catalog.ingredients[at], ledger.stocks[at]),
  )
}

// The entry has the amount on the ingredient's line, and accounts for what was taken of it.
spec fn lists(entry: Listed, at: Int, ingredient: Ingredient, stock: Stock?) -> Bool {
  entry.id == at + 1
    and entry.unit == unit_name(ingredient)
    and entry.amount.map(text => value_of(text)) == ingredient.quantity?.measure.amount.ratio()
    and accounts_for(entry, amounts_taken(stock))
}

spec fn has_unit(added: Use, catalog: Catalog) -> Bool {
  1 <= added.id <= catalog.ingredients.size
    and (added.amount is none or added.unit == unit_name(catalog.ingredients[added.id - 1]))
}

spec fn have_units(uses: [Use], catalog: Catalog) -> Bool {
  every added in uses { has_unit(added, catalog) }
}

fn build_steps(
  vocabulary: Vocabulary,
  catalog: Catalog,
  sentences: [Passage],
  readings: [Reading],
) -> List<Step> {
  claim every at in 0..catalog.ingredients.size {
    step_amounts(result, at + 1) == amounts_read(readings, at)
  }

  claim every step in result { have_units(step.ingredients, catalog) }

  // Each sentence is one step, word for word.
  claim result.size == sentences.size
  claim every at, step in result {
    step.original == sentences[at].text and is_annotated(step.text, step.original)
  }

  var steps = List<Step>(), first = 0
  for step, sentence in sentences {
    invariant 0 <= first <= readings.size
    invariant every at in 0..catalog.ingredients.size {
      step_amounts(steps, at + 1) == amounts_read(readings[..first], at)
    }

    end = readings.partition_point(reading => reading.mention.step <= step)
    steps.push(build_step(vocabulary, catalog, step + 1, sentence, readings[first..end]))
    first = end
  }

  if first < readings.size { panic("every mention is in a step") }
  steps
}

fn uses_of(catalog: Catalog, reading: Reading) -> List<Use> {
  claim every at in 0..catalog.ingredients.size {
    amounts_used(result, at + 1) == amounts_added(reading.added, at)
  }

  claim have_units(result, catalog)

  var uses = List<Use>()
  for done, addition in reading.added {
    invariant every at in 0..catalog.ingredients.size {
      amounts_used(uses, at + 1) == amounts_added(reading.added[..done], at)
    }

    uses.push(use_of(catalog, addition, reading.mention))
  }

  uses
}

fn build_step(
  vocabulary: Vocabulary,
  catalog: Catalog,
  number: Int,
  sentence: Passage,
  readings: [Reading],
) -> Step {
  claim every at in 0..catalog.ingredients.size {
    amounts_used(result.ingredients, at + 1) == amounts_read(readings, at)
  }

  claim have_units(result.ingredients, catalog)
  claim result.original == sentence.text and is_annotated(result.text, result.original)

  var ingredients = List<Use>(), already_added = List<Int>()
  for done, reading in readings {
    invariant every at in 0..catalog.ingredients.size {
      amounts_used(ingredients, at + 1) == amounts_read(readings[..done], at)
    }

    ingredients.append(uses_of(catalog, reading))
    for id in reading.in_pan { _ = already_added.push_unique(Int(id) + 1) }
  }

  Step {
    number,
    section: sentence.heading,
    text: annotate(catalog, sentence.text, readings),
    original: sentence.text,
    ingredients,
    already_added,
    timers: find_timers(vocabulary, sentence.text),
  }
}

fn annotate(catalog: Catalog, original: Str, readings: [Reading]) -> Text {
  claim is_annotated(result, original)

  insert_notes(original, amounts_notes(catalog, readings, Scaler.as_written(catalog)))
}

// Each amount goes in brackets after its mention.
fn amounts_notes(catalog: Catalog, readings: [Reading], scaler: Scaler) -> List<Note> {
  readings.filter_map(reading => {
    Note { at: reading.mention.end, text: try amounts_note(catalog, reading, scaler) }
  })
}

fn amounts_note(catalog: Catalog, reading: Reading, scaler: Scaler) -> Text? {
  // An unclear mention keeps its wording.
  claim if reading.is_unclear { result is none }

  if reading.is_unclear { return none }
  addition = try reading.added.first()
  if reading.mention.leaves_food_unsaid() {
    return reading.added.map(member => scaler.describe_with_name(member)).join(", ")
  }

  ingredient = catalog.ingredients[addition.id]
  if addition.amount is none { return none }
  if addition.is_short { return "only {scaler.describe(addition)} left" }

  lead = reading.mention.lead
  if lead.portion is :measured(_) and not lead.is_inherited and lead.turn is none { return none }
  if lead.portion is :one and ingredient.is_counted() { return none }

  // A bare count would mislead in "the lemon zest (1)".
  noun = reading.mention.name.last()?.key
  is_same_noun = ingredient.names.any(name => name.tokens.last()?.key == noun)
  if ingredient.is_counted() and not is_same_noun {
    scaler.describe_with_name(addition)
  } else {
    scaler.describe(addition)
  }
}

fn use_of(catalog: Catalog, addition: Addition, mention: Mention) -> Use {
  claim every at in 0..catalog.ingredients.size {
    amount_used(result, at + 1) == amount_added(addition, at)
  }

  claim has_unit(result, catalog)

  ingredient = catalog.ingredients[addition.id]
  Use {
    id: Int(addition.id) + 1,
    name: ingredient.label,
    amount: addition.amount?.improper(),
    unit: if addition.amount is none { none } else { unit_name(ingredient) },
    display: Scaler.as_written(catalog).describe_with_name(addition),
    wording: mention.wording,
  }
}

fn listed(at: Size, ingredient: Ingredient, stock: Stock?) -> Listed {
  proved require stock?.listed == ingredient.quantity?.measure.amount
  claim lists(result, at, ingredient, stock)

  Listed {
    id: at + 1,
    name: ingredient.label,
    line: ingredient.line,
    section: ingredient.section,
    note: unless_empty(ingredient.note),
    amount: stock?.listed.improper(),
    min_amount: ingredient.quantity?.low?.improper(),
    unit: unit_name(ingredient),
    unused: stock?.left.improper(),
    is_uncertain: stock?.is_uncertain == true,
  }
}

fn unit_name(ingredient: Ingredient) -> Text? {
  unless_empty(try ingredient.quantity?.measure.unit.name)
}

fn unless_empty(text: Str) -> Text? {
  if text.is_empty() { none } else { text }
}
