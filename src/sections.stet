// Works out which part of the list each step is about, so that the icing's butter isn't taken for
// the cake's.
import ./catalog { Catalog, IngredientId }
import ./layout { Passage }
import ./mentions { Mention }
import ./tokens { key_at, tokenize }
import ./vocabulary { Vocabulary }

// Sets each mention's `section`. The method begins with the first section of the list, and moves on
// when it names another, or begins on ingredients that only another has.
pub fn assign_sections(
  vocabulary: Vocabulary,
  catalog: Catalog,
  sentences: [Passage],
  edit mentions: [Mention],
) {
  var current: Text? = catalog.ingredients.first()?.section, seen = Set<IngredientId>(), first = 0
  for step, sentence in sentences {
    end = mentions.partition_point(mention => mention.step <= step)
    implied = new_sections(catalog, mentions[first..end], edit seen)
    if named_section(vocabulary, catalog, sentence) is some(named) {
      current = named
    } else if implied is [only] {
      current = only
    }

    for edit mention in mentions[first..end] { mention.section = current }
    first = end
  }
}

// Finds "for the icing" or "make the icing" in the sentence, or else goes by its heading.
fn named_section(vocabulary: Vocabulary, catalog: Catalog, sentence: Passage) -> Text? {
  tokens = tokenize(sentence.text)
  for at, token in tokens {
    if token.key is "for" | "make" and key_at(tokens, at + 1) == "the" {
      if catalog.sections.find(tokens, at + 2) is some(section) { return section.meaning }
    }
  }

  catalog.section_like(vocabulary, try sentence.heading)
}

// Returns the sections of the ingredients that these mentions plainly name for the first time.
fn new_sections(
  catalog: Catalog,
  mentions: [Mention],
  edit seen: Set<IngredientId>,
) -> List<Text?> {
  var sections = List<Text?>()
  for mention in mentions {
    if mention.target is :listed([only]) and seen.add(only.id) {
      _ = sections.push_unique(catalog.ingredients[only.id].section)
    }
  }

  sections
}
