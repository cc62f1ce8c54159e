// Turns a paste into structured recipes.
import ./ingredient { Ingredient, parse_line }
import ./layout { Draft, split_recipes }
import ./recipe { Listed, Recipe, Step }
import ./sentences { split_sentences }
import ./timers { find_timers }
import ./tokens { tokenize }
import ./vocabulary { Vocabulary }

pub fn convert(vocabulary: Vocabulary, paste: Str) -> List<Recipe> {
  split_recipes(vocabulary, paste).map(draft => convert_draft(vocabulary, draft))
}

fn convert_draft(vocabulary: Vocabulary, draft: Draft) -> Recipe {
  var ingredients = List<Listed>(), steps = List<Step>()
  for line in draft.list {
    for ingredient in parse_line(vocabulary, line.text) {
      ingredients.push(listed(ingredients.size + 1, ingredient, line.heading))
    }
  }

  for paragraph in draft.method {
    for text in split_sentences(vocabulary, paragraph.text) {
      timers = find_timers(vocabulary, text, tokenize(text))
      steps.push(Step { number: steps.size + 1, section: paragraph.heading, text, timers })
    }
  }

  Recipe { title: draft.title, notes: draft.notes, ingredients, steps }
}

fn listed(id: Int, ingredient: Ingredient, section: Text?) -> Listed {
  Listed {
    id,
    name: ingredient.label,
    line: ingredient.line,
    section,
    note: unless_empty(ingredient.note),
    amount: ingredient.quantity?.measure.amount.improper(),
    min_amount: ingredient.quantity?.low?.improper(),
    unit: unless_empty(ingredient.quantity?.measure.unit.name else ""),
  }
}

fn unless_empty(text: Str) -> Text? {
  if text.is_empty() { none } else { text }
}
