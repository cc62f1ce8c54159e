// A recipe's ingredients, and all the names that its instructions might call them by.
import ./ingredient { Ingredient, Name }
import ./measure { Unit }
import ./phrases { Found, Phrases }
import ./rest { Rest }
import ./tokens { Token, key_at, skip_any, tokenize }
import ./vocabulary { FoodId, Vocabulary }

// A long name is shortened to at most this many of its last words.
const longest_short_name = 4

pub type IngredientId = index of Catalog.ingredients

pub data Candidate {
  id: IngredientId,
  is_exact: Bool,  // "Sugar" is exactly the listed sugar, and only loosely the listed brown sugar.

  // Narrowing has found a likelier one, and only kept this in case that runs out.
  is_spare: Bool = false,
}

pub type Target =
  | listed(List<Candidate>)         // one of these
  | group(List<IngredientId>)       // all of these, as in "the dry ingredients"
  | everything(List<IngredientId>)  // the whole list
  | pieces(List<IngredientId>)      // the unfinished one of these, as in "the remaining slices"
  | unlisted(Text)                  // a food's name
  | rest(Rest)                      // "the rest" or "half of the rest", by itself
  | unnamed                         // "another third", until resolving finds what it's of
  | something_else                  // "half the batter"

pub type Catalog {
  pub readonly ingredients: List<Ingredient>,
  dish: Text?,  // the last word of the title
  by_name: Phrases<List<Candidate>> = Phrases.new(),
  by_word: Map<Text, List<Candidate>> = Map(),
  by_food: Map<FoodId, List<Candidate>> = Map(),
  pub readonly sections: Phrases<Text> = Phrases.new(),
}

pub fn Catalog.new(vocabulary: Vocabulary, title: Text?, ingredients: [Ingredient]) -> Catalog {
  var catalog = Catalog { ingredients: copy ingredients, dish: tokenize(title else "").last()?.key }
  for at, ingredient in ingredients {
    id = IngredientId.at(catalog.ingredients, at)
    if ingredient.section is some(heading) {
      name = section_name(vocabulary, tokenize(heading))
      catalog.sections.put(first_words(name), heading)
      catalog.sections.put(name, heading)
    }

    for name in ingredient.names {
      catalog.add_spellings(vocabulary, id, name)
      catalog.add_foods(vocabulary, id, name)
      for token in name.tokens {
        _ = catalog.by_word.get_or_insert(token.key, [])
          .push_unique(Candidate { id, is_exact: false })
      }
    }
  }

  catalog
}

// Finds the ingredients with this word in their names, as soy sauce has "soy".
pub fn Catalog.with_word(self, key: Str) -> List<Candidate>? { @by_word.get(key) }

pub fn Catalog.listed_in(self, unit: Unit) -> List<IngredientId> {
  @ids_where(ingredient => ingredient.quantity?.measure.unit == unit)
}

// Returns true for "the bread" in Banana Bread, or for "the pesto" if that's a section of the list.
pub fn Catalog.is_made_here(self, name: [Token]) -> Bool {
  name.last()?.key == @dish or @sections.get(name) is not none
}

// Finds the list's heading for the same thing as a heading in the method.
pub fn Catalog.section_like(self, vocabulary: Vocabulary, heading: Str) -> Text? {
  name = section_name(vocabulary, tokenize(heading))
  @sections.get(name) else @sections.get(first_words(name))
}

// Finds the list's heading that these words name, if that's all they do.
pub fn Catalog.section_called(self, vocabulary: Vocabulary, label: [Token]) -> Text? {
  @sections.get(section_name(vocabulary, label))
}

// Returns the "icing" of "For the icing", "Prepare the icing" or "Icing ingredients".
fn section_name(vocabulary: Vocabulary, heading: [Token]) -> List<Token> {
  var start = 0
  while key_at(heading, start) is "for" | "to" | "make" | "the"
      or (key_at(heading, start) == "prepare" and key_at(heading, start + 1) == "the") {
    start += 1
  }

  var end = start
  while end < heading.size and not vocabulary.has(:everything, heading, end) { end += 1 }
  copy heading[start..end]
}

// Returns the "icing" of "icing (optional)".
fn first_words(name: [Token]) -> [Token] {
  name[..name.find_where(token => token.kind is not :word) else name.size]
}

// "Large chicken thighs" can be "chicken thighs", "chicken" or "thighs". A food that the vocabulary
// knows isn't cut, so "peanut butter" can't be "butter".
fn Catalog.add_spellings(edit self, vocabulary: Vocabulary, id: IngredientId, name: Name) {
  size = name.tokens.size
  for start in 0..size {
    is_exact = start == 0 or (start == name.core and not name.has_own_density(vocabulary))
    if not is_exact
        and (size - start > longest_short_name or name.food_start < start < name.food_end) {
      continue
    }

    // "The sauce" is what's being made, and not the oyster sauce.
    if not is_exact and start == size - 1 and vocabulary.has(:product, name.tokens, start) {
      continue
    }

    @add_spelling(name.tokens[start..], Candidate { id, is_exact })
    if start < name.food_end < size {
      @add_spelling(name.tokens[start..name.food_end], Candidate { id, is_exact: false })
    }
  }
}

fn Catalog.add_spelling(edit self, spelling: [Token], candidate: Candidate) {
  @by_name.put(spelling, (@by_name.get(spelling) else []) + [candidate])
}

// Cheddar can be "the cheese", and plain "cheese" can be "the cheddar".
fn Catalog.add_foods(edit self, vocabulary: Vocabulary, id: IngredientId, name: Name) {
  food = name.food else return
  is_exact = name.is_just_food() and not name.has_own_density(vocabulary)
  @by_food.get_or_insert(food, []).push(Candidate { id, is_exact })
  for other_id: FoodId, other in vocabulary.foods {
    is_variety = name.is_just_food() and other.kinds.has(food)
    if is_variety or vocabulary.foods[food].kinds.has(other_id) {
      @by_food.get_or_insert(other_id, []).push(Candidate { id, is_exact: false })
    }
  }
}

// Finds the longest name of an ingredient, a food or a group that begins at `at`.
pub fn Catalog.find(self, vocabulary: Vocabulary, tokens: [Token], at: Size) -> Found<Target>? {
  group = @find_group(vocabulary, tokens, at)
  single = @find_single(vocabulary, tokens, at) else return group
  if group is some(longer) and longer.end > single.end { group } else { single }
}

fn Catalog.ids_where(self, is_wanted: fn(Ingredient) -> Bool) -> List<IngredientId> {
  var ids = List<IngredientId>()
  for id: IngredientId, ingredient in @ingredients {
    if is_wanted(ingredient) { ids.push(id) }
  }

  ids
}

// The recipe's own headings come before the vocabulary's idea of what's dry or wet.
fn Catalog.find_group(self, vocabulary: Vocabulary, tokens: [Token], at: Size) -> Found<Target>? {
  if @sections.find(tokens, at) is some(section)
      and vocabulary.skip(:everything, tokens, section.end) is some(end) {
    return Found { meaning: @section_group(section.meaning), end }
  }

  if vocabulary.groups.find(tokens, at) is some(group) {
    members = @ids_where(ingredient => ingredient.is_in_group(vocabulary, group.meaning))
    return Found { meaning: :group(members), end: group.end }
  }

  end = try vocabulary.skip(:everything, tokens, at)
  if key_at(tokens, end) == "for"
      and @sections.find(tokens, skip_any(tokens, end + 1, ["the"])) is some(section) {
    return Found { meaning: @section_group(section.meaning), end: section.end }
  }

  Found { meaning: :everything(@ids_where(_ => true)), end }
}

fn Catalog.section_group(self, heading: Text) -> Target {
  :group(@ids_where(ingredient => ingredient.section == heading))
}

fn Catalog.find_single(self, vocabulary: Vocabulary, tokens: [Token], at: Size) -> Found<Target>? {
  spelled = @by_name.find(tokens, at)
  var food = vocabulary.food_names.find(tokens, at)

  // A density for "chopped onion" doesn't make that a food of its own.
  if food is some(found)
      and vocabulary.foods[found.meaning].is_only_weighed
      and vocabulary.has(:descriptor, tokens, at) {
    food = none
  }

  end = max(spelled?.end else at, food?.end else at)

  var candidates = List<Candidate>()
  if spelled is some(found) and found.end == end { candidates.extend(found.meaning) }
  if food is some(found) and found.end == end {
    // If the list has this very name, a synonym of it is only a loose match.
    is_spelled = candidates.any(candidate => candidate.is_exact)
    for related in @by_food.get(found.meaning) else [] {
      candidates.push(Candidate { ..related, is_exact: related.is_exact and not is_spelled })
    }

    if candidates.is_empty() {
      return Found { meaning: :unlisted(vocabulary.foods[found.meaning].name), end }
    }
  }

  // "2 fat cloves" aren't the listed duck fat.
  if candidates.is_empty() or vocabulary.skip(:unit_size, tokens, at) == end { return none }
  candidates.sort_by(candidate => (Int(candidate.id), not candidate.is_exact))
  candidates.dedup_by(candidate => Int(candidate.id))
  Found { meaning: :listed(candidates), end }
}
