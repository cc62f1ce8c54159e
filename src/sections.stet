// Works out which part of the list each step is about, so that the icing's butter isn't taken for
// the cake's.
import ./catalog { Catalog, IngredientId }
import ./layout { Passage }
import ./mentions { Mention }
import ./tokens { Token, key_at, tokenize }
import ./vocabulary { Vocabulary }

// Sets each mention's `section`. The method begins with the first section of the list, and moves on
// when it names another, or begins on ingredients that only another has.
pub fn assign_sections(
  vocabulary: Vocabulary,
  catalog: Catalog,
  sentences: [Passage],
  edit mentions: [Mention],
) {
  var current: Text? = catalog.ingredients.first()?.section, seen = Set<IngredientId>(), first = 0
  var headed: Text? = none  // the section that the method's heading names, until a sentence chooses
  for step, sentence in sentences {
    end = mentions.partition_point(mention => mention.step <= step)
    implied = new_sections(catalog, mentions[first..end], edit seen)
    tokens = tokenize(sentence.text)
    if sentence.is_first {
      headed = catalog.section_like(vocabulary, sentence.heading else "")
    }

    if opening_section(vocabulary, catalog, tokens) is some(chosen) {
      current = chosen
      headed = none
    } else if (named_section(catalog, tokens) else headed) is some(named) {
      current = named
    } else if implied is [only] {
      current = only
    }

    for edit mention in mentions[first..end] { mention.section = current }
    first = end
  }
}

// Reads the start of "Icing: beat the butter" or "Prepare the icing by beating the butter".
fn opening_section(vocabulary: Vocabulary, catalog: Catalog, tokens: [Token]) -> Text? {
  if key_at(tokens, 0) == "prepare" and key_at(tokens, 1) == "the" {
    return catalog.sections.find(tokens, 2)?.meaning
  }

  catalog.section_called(vocabulary, tokens[..try tokens.find_where(token => token.key == ":")])
}

// Finds "for the icing" or "make the icing" anywhere in a sentence.
fn named_section(catalog: Catalog, tokens: [Token]) -> Text? {
  for at, token in tokens {
    if token.key is "for" | "make" and key_at(tokens, at + 1) == "the" {
      if catalog.sections.find(tokens, at + 2) is some(section) { return section.meaning }
    }
  }

  none
}

// Returns the sections of the ingredients that these mentions plainly name for the first time.
fn new_sections(
  catalog: Catalog,
  mentions: [Mention],
  edit seen: Set<IngredientId>,
) -> List<Text?> {
  var sections = List<Text?>()
  for mention in mentions {
    if mention.target is :listed([only]) and seen.add(only.id) {
      _ = sections.push_unique(catalog.ingredients[only.id].section)
    }
  }

  sections
}
