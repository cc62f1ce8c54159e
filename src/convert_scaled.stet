// Scales a recipe once it's been converted, so the factor has no say in how its words are read.
part of convert

// `recipe` was built from `allocation`. `factor` is none if it doesn't say how many it serves.
fn apply_factor(
  vocabulary: Vocabulary,
  catalog: Catalog,
  allocation: Allocation,
  take recipe: Recipe,
  factor: Fraction?,
  people: Int?,
  is_rounded: Bool,
) -> Recipe {
  proved require adds_up(recipe) and keeps_words(recipe)
  claim adds_up(result) and keeps_words(result)

  // Scaling changes only amounts, and a factor of 1 changes nothing.
  claim match factor {
    none => result == Recipe { ..old recipe, flags: result.flags }
    some(known) if known == Fraction.of(1) => result == old recipe
    some(_) if is_rounded => differs_only_in_amounts(result, old recipe)
    some(known) => is_scaled(result, old recipe, known.ratio())
  }

  multiple = factor else {
    message = "The recipe doesn't say how many it serves, so it isn't scaled."
    recipe.flags.insert(0, Flag { kind: :not_scaled, message })
    return recipe
  }

  if multiple == Fraction.of(1) { return recipe }
  scaler = if is_rounded {
    Scaler.rounding(catalog, multiple, allocation.ledger.stocks)
  } else {
    Scaler.exact(catalog, multiple)
  }

  var scaled = scale_recipe(vocabulary, catalog, allocation, recipe, multiple, scaler)
  scaled.serves = people
  proof still_adds_up(scaled, recipe, multiple.ratio())
  if scaler.rounded is some(rounded) { round_recipe(scaled, rounded) } else { scaled }
}

fn scale_recipe(
  vocabulary: Vocabulary,
  catalog: Catalog,
  allocation: Allocation,
  recipe: Recipe,
  factor: Fraction,
  scaler: Scaler,
) -> Recipe {
  claim is_scaled(result, recipe, factor.ratio()) and keeps_words(result)

  readings = allocation.ledger.readings

  // `stating` has the positions of the mentions that state an amount.
  var steps = List<Step>(), stating = Set<Int>(), unscaled = List<Flag>()
  for at, step in recipe.steps {
    invariant are_scaled_steps(steps, recipe.steps[..at], factor.ratio())

    first = readings.partition_point(reading => reading.mention.step < at)
    own = readings[first..readings.partition_point(reading => reading.mention.step <= at)]
    stated = find_stated(vocabulary, catalog, step.original, own)
    stating.extend(stated.filter_map(amount => first + try amount.owner))
    unscaled.append(for_each_flags(step.number, stated))
    steps.push(scale_step(catalog, own, stated, step, factor, scaler))
  }

  flags =
    allocation.findings.map(finding => scale_flag(catalog, readings, stating, finding, scaler))

  Recipe {
    title: recipe.title,
    notes: recipe.notes,
    scale: factor.improper(),
    ingredients: recipe.ingredients.map(entry => scale_listed(entry, factor)),
    steps,
    flags: (flags + unscaled).sorted_by(flag => flag.step else Int.max_value()),
    needs: scaler.needs(),
  }
}

fn scale_flag(
  catalog: Catalog,
  readings: [Reading],
  stating: Set<Int>,
  finding: Finding,
  scaler: Scaler,
) -> Flag {
  var flag = flag_for(catalog, readings, finding, scaler)
  if finding.kind is :unclear | :no_density and finding.at is some(at) {
    // It may have an amount that wouldn't be restated, such as a depth or the name before's.
    lead = readings[at].mention.lead
    if stating.has(at) or (lead.quantity() is not none and lead.turn is none) {
      flag.message.add(" It isn't scaled.")
    }
  }

  flag
}

// A mention is flagged once, even if it's "1 tsp salt (5 g)".
fn for_each_flags(step: Int, stated: [Stated]) -> List<Flag> {
  var flags = List<Flag>(), owners = Set<Size>()
  for amount in stated {
    wording = amount.for_each else continue
    if amount.owner is some(owner) and not owners.add(owner) { continue }
    message = "Step {step}: \"{wording}\" seems to be repeated, so it isn't scaled."
    flags.push(Flag { kind: :not_scaled, step, wording, message })
  }

  flags
}

fn scale_listed(entry: Listed, factor: Fraction) -> Listed {
  claim is_scaled_listed(result, entry, factor.ratio())

  Listed {
    ..entry,
    amount: multiplied(entry.amount, factor),
    min_amount: multiplied(entry.min_amount, factor),
    unused: multiplied(entry.unused, factor),
  }
}

// `readings` and `stated` are this step's.
fn scale_step(
  catalog: Catalog,
  readings: [Reading],
  stated: [Stated],
  step: Step,
  factor: Fraction,
  scaler: Scaler,
) -> Step {
  claim is_scaled_step(result, step, factor.ratio()) and is_annotated(result.text, result.original)

  additions = scaler.additions(readings)
  notes = stated.filter_map(amount => now_note(readings, additions, amount, scaler))
    + amounts_notes(catalog, readings, scaler)

  // The step has one use for each of these, in order.
  added = readings.flat_map(reading => reading.added)
  Step {
    ..step,
    text: insert_notes(step.original, notes.sorted_by(note => note.at)),
    ingredients: List.filled_by(
      step.ingredients.size,
      at => scale_use(step.ingredients[at], added[at], factor, scaler),
    ),
  }
}

fn now_note(readings: [Reading], additions: Additions, stated: Stated, scaler: Scaler) -> Note? {
  // An unclear mention is given no amount.
  claim if stated.owner is some(owner) and readings.get(owner)?.is_unclear == true {
    result is none
  }

  if stated.for_each is not none { return none }
  if stated.owner is some(owner) and readings[owner].is_unclear { return none }
  Note { at: stated.end, text: "now {scaler.restate(stated, readings, additions)}" }
}

fn scale_use(added: Use, addition: Addition, factor: Fraction, scaler: Scaler) -> Use {
  claim is_scaled_use(result, added, factor.ratio())

  Use {
    ..added,
    amount: multiplied(added.amount, factor),
    display: scaler.describe_with_name(addition),
  }
}

fn multiplied(amount: Text?, factor: Fraction) -> Text? {
  claim is_multiple(result, amount, factor.ratio())

  Fraction.from_improper(try amount).times(factor).improper()
}
