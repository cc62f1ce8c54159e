// Amounts with no name, such as "half" or "another 50 ml": telling that no name follows, and
// finding the one that's meant. rest.stet and more.stet read "the rest" and "50 ml more".
import ./adverbs { has_adverb_ending }
import ./catalog { IngredientId }
import ./mentions { Mention }
import ./tokens { Token, key_at }
import ./vocabulary { Role, Vocabulary }

// Skips any "of it", and returns none if a name might follow. What this lets through is taken
// from a listed amount, so it has to be sure.
pub fn bare_end(vocabulary: Vocabulary, tokens: [Token], at: Size) -> Size? {
  if key_at(tokens, at) == "of" {
    // "Its" has the same key as "it", but "a cup of its cooking water" isn't a cup of it.
    is_of_product = tokens.get(at + 1)?.is_plural == true
      and [at + 2, at + 3].any(next => vocabulary.has(:product, tokens, next))
    is_pronoun = key_at(tokens, at + 1) is "it" | "them" and not is_of_product
    return if is_pronoun { at + 2 } else { none }
  }

  next = tokens.get(at) else return at
  if next.kind is :symbol or vocabulary.has(:connector, tokens, at) { at } else { none }
}

// This ends more phrases than `bare_end` does, as in "50 ml gradually". It only decides what's
// scaled, and an amount that isn't counted still has to be.
pub fn ends_phrase(vocabulary: Vocabulary, tokens: [Token], at: Size) -> Bool {
  token = tokens.get(at) else return true
  token.kind is :symbol
    or (has_adverb_ending(token.key) and not vocabulary.has(:descriptor, tokens, at + 1))
    or [Role.connector, :extra, :repeat].any(role => vocabulary.has(role, tokens, at))
    or token.key is "back" | "aside"
}

// Gives "half" or "another third" the name that the mention just before it has.
pub fn name_bare_portions(edit mentions: [Mention]) {
  for at in 0..mentions.size {
    if mentions[at].target is not :unnamed { continue }

    // "Remove a third of the onions, then another third."
    if at > 0 and mentions[at].lead.is_further and mentions[at].cue is :neutral {
      mentions[at].motion = mentions[at].motion else mentions[at - 1].motion
      if mentions[at - 1].is_set_aside { mentions[at].is_set_aside = true }
    }

    if is_bare_move(mentions[at]) { continue }
    if at == 0 {
      mentions[at].target = :something_else
    } else {
      name_after(mentions[at - 1], edit mentions[at])
    }
  }
}

fn name_after(before: Mention, edit bare: Mention) {
  is_near = before.target is :listed(_) and bare.step <= before.step + 1
  was_portion = before.lead.portion is not :plain
  was_prepared =
    not was_portion and before.context.is_alone and before.cue is :preparing | :combining

  if is_near and (was_prepared or (was_portion and bare.lead.is_further)) {
    // "Grate the cheese. Add half." or "Add a third of the sugar, then another third."
    bare.target = before.target
  } else if is_near and was_portion and bare.cue is :adding | :reserving {
    // "Add half the milk. Stir in 50 ml." may be more milk, or may not.
    bare.target = before.target
    bare.lead.portion = :vague
  } else if bare.is_set_aside and before.adds_or_cooks() and before.target is not :something_else {
    bare.motion = :out  // "Fry the onions and ham. Set aside half."
  } else {
    bare.target = :something_else
  }
}

fn is_bare_move(mention: Mention) -> Bool { mention.target is :unnamed and is_out_or_back(mention) }

fn is_out_or_back(mention: Mention) -> Bool { mention.motion is some(:out | :back) }

// "Remove half" is half of all that the last step with any ingredients named, so this comes after
// they're narrowed.
pub fn name_bare_moves(edit mentions: [Mention]) {
  var named = List<IngredientId>(), step = 0
  for edit mention in mentions {
    if is_bare_move(mention) {
      mention.target = if named.is_empty() { :something_else } else { :group(named) }
    } else if mention.target is :rest(rest) and not rest.can_move and is_out_or_back(mention) {
      mention.target = :something_else
    } else if mention.is_of_list() and mention.goes_into_food() {
      if mention.step > step { named.clear() }
      step = mention.step
      for id in mention.likeliest() { _ = named.push_unique(id) }
    }
  }
}
