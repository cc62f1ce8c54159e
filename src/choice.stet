// Narrows a name down to the ingredients that it most likely means, before any amounts are counted.
import ./catalog { Candidate, Catalog, IngredientId, Target }
import ./mentions { Mention }

// Gives "half" or "another third" the name that the mention just before it has. A bare "the rest",
// or a portion of it, is left alone, since it depends on what's unused.
pub fn name_bare_portions(edit mentions: [Mention]) {
  for at in 0..mentions.size {
    is_rest = mentions[at].lead.portion is :share_of_rest(_) or mentions[at].is_portion_of_rest()
    if mentions[at].target is not :unnamed or is_rest { continue }

    // "Remove a third of the onions, then another third."
    if at > 0 and mentions[at].lead.is_further and mentions[at].cue is :neutral {
      mentions[at].motion = mentions[at].motion else mentions[at - 1].motion
      if mentions[at - 1].is_set_aside { mentions[at].is_set_aside = true }
    }

    if is_bare_move(mentions[at]) { continue }
    if at == 0 {
      mentions[at].target = :something_else
    } else {
      name_after(mentions[at - 1], edit mentions[at])
    }
  }
}

fn name_after(before: Mention, edit bare: Mention) {
  is_near = before.target is :listed(_) and bare.step <= before.step + 1
  was_portion = before.lead.portion is not :plain
  was_prepared =
    not was_portion and before.context.is_alone and before.cue is :preparing | :combining

  if is_near and (was_prepared or (was_portion and bare.lead.is_further)) {
    // "Grate the cheese. Add half." or "Add a third of the sugar, then another third."
    bare.target = before.target
  } else if is_near and was_portion and bare.cue is :adding | :reserving {
    // "Add half the milk. Stir in 50 ml." may be more milk, or may not.
    bare.target = before.target
    bare.lead.portion = :vague
  } else if bare.is_set_aside and before.adds_or_cooks() and before.target is not :something_else {
    bare.motion = :out  // "Fry the onions and ham. Set aside half."
  } else {
    bare.target = :something_else
  }
}

fn is_bare_move(mention: Mention) -> Bool {
  mention.target is :unnamed
    and mention.motion is some(:out | :back)
    and not mention.is_portion_of_rest()
}

// "Remove half" is half of all that the last step with any ingredients named, so this comes after
// they're narrowed.
pub fn name_bare_moves(edit mentions: [Mention]) {
  var named = List<IngredientId>(), step = 0
  for edit mention in mentions {
    if is_bare_move(mention) {
      is_known = not named.is_empty() and mention.lead.portion is not :share_of_rest(_)
      mention.target = if is_known { :group(named) } else { :something_else }
    } else if mention.is_of_list() and mention.is_in_food() {
      if mention.step > step { named.clear() }
      step = mention.step
      for id in mention.likeliest() { _ = named.push_unique(id) }
    }
  }
}

// Keeps the candidates that a mention most likely means, and any spares.
pub fn narrow(catalog: Catalog, mention: Mention) -> Target {
  match mention.target {
    :listed(candidates) => narrow_name(catalog, mention, candidates)
    :group(members) => :group(prefer(members, id => is_local(catalog, mention, id)))
    :everything(_) | :pieces(_) | :unlisted(_) | :unnamed | :something_else => mention.target
  }
}

fn is_local(catalog: Catalog, mention: Mention, id: IngredientId) -> Bool {
  catalog.ingredients[id].section == mention.section
}

// Returns the items that pass the test, or all of them if none does.
pub fn prefer<T: Copy + Owned>(items: [T], is_better: fn(T) -> Bool) -> List<T> {
  better = items.filter(is_better)
  if better.is_empty() { copy items } else { better }
}

fn narrow_name(catalog: Catalog, mention: Mention, candidates: [Candidate]) -> Target {
  // "Flaky salt" is the flaky sea salt.
  qualified =
    prefer(candidates, candidate => catalog.ingredients[candidate.id].has_word(mention.qualifier))
  local = prefer(qualified, candidate => is_local(catalog, mention, candidate.id))
  if means_several(catalog, mention, local) {
    // "The peppers" are the red one and the green one, and not the black pepper.
    return :group(
      prefer(local.map(candidate => candidate.id), id => catalog.ingredients[id].is_counted())
    )
  }

  // The same name in another section stays in reserve, in case the section was misjudged.
  best = prefer(local, candidate => candidate.is_exact)
  others = qualified.filter(candidate => candidate.is_exact and not local.has(candidate))
  :listed(best + others.map(candidate => Candidate { ..candidate, is_spare: true }))
}

// Returns true for "the sugars" or "the berries", unless the list has that very plural.
fn means_several(catalog: Catalog, mention: Mention, candidates: [Candidate]) -> Bool {
  is_plural = mention.name.last()?.is_plural == true
  is_plural
    and candidates.size > 1
    and mention.lead.portion is not :measured(_)
    and not candidates.any(
      candidate => candidate.is_exact and catalog.ingredients[candidate.id].is_plural()
    )
}
