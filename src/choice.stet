// Narrows a name down to the ingredients that it most likely means, before any amounts are counted.
import ./catalog { Candidate, Catalog, IngredientId, Target }
import ./mentions { Mention }

// Keeps the candidates that a mention most likely means, and any spares.
pub fn narrow(catalog: Catalog, mention: Mention) -> Target {
  match mention.target {
    :listed(candidates) => narrow_name(catalog, mention, candidates)
    :group(members) => :group(prefer(members, id => is_local(catalog, mention, id)))
    :everything(_) | :pieces(_) | :unlisted(_) | :rest(_) | :unnamed | :something_else =>
      mention.target
  }
}

fn is_local(catalog: Catalog, mention: Mention, id: IngredientId) -> Bool {
  catalog.ingredients[id].section == mention.section
}

// Returns the items that pass the test, or all of them if none does.
pub fn prefer<T: Copy + Owned>(items: [T], is_better: fn(T) -> Bool) -> List<T> {
  better = items.filter(is_better)
  if better.is_empty() { copy items } else { better }
}

fn narrow_name(catalog: Catalog, mention: Mention, candidates: [Candidate]) -> Target {
  // "Flaky salt" is the flaky sea salt.
  qualified =
    prefer(candidates, candidate => catalog.ingredients[candidate.id].has_word(mention.qualifier))
  local = prefer(qualified, candidate => is_local(catalog, mention, candidate.id))
  if means_several(catalog, mention, local) {
    // "The peppers" are the red one and the green one, and not the black pepper.
    return :group(
      prefer(local.map(candidate => candidate.id), id => catalog.ingredients[id].is_counted())
    )
  }

  // The same name in another section stays in reserve, in case the section was misjudged.
  best = prefer(local, candidate => candidate.is_exact)
  others = qualified.filter(candidate => candidate.is_exact and not local.has(candidate))
  :listed(best + others.map(candidate => Candidate { ..candidate, is_spare: true }))
}

// Returns true for "the sugars" or "the berries", unless the list has that very plural.
fn means_several(catalog: Catalog, mention: Mention, candidates: [Candidate]) -> Bool {
  is_plural = mention.name.last()?.is_plural == true
  is_plural
    and candidates.size > 1
    and mention.lead.portion is not :measured(_)
    and not candidates.any(
      candidate => candidate.is_exact and catalog.ingredients[candidate.id].is_plural()
    )
}
