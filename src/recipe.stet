// A converted recipe, just as the cooking app receives it. Every amount is an exact fraction such
// as "3/2", in the unit that its ingredient was listed in.
import json { Json }
import ./brackets { is_annotated }
import ./fraction { Ratio, equals, sum_of, total, value_of }
import ./timers { Timer }

pub data Book is Json { recipes: List<Recipe> }

pub data Recipe {
  title: Text?,
  notes: List<Text>,
  scale: Text? = none,  // the factor, unless it's 1
  serves: Int? = none,  // how many it's been scaled to serve
  ingredients: List<Listed>,
  steps: List<Step>,
  flags: List<Flag>,
  needs: List<Text> = [],  // all of each ingredient, for the text format of a scaled recipe
}

pub Recipe is Json { skip needs }

pub data Listed is Json {
  id: Int,  // its place in the list, from 1
  name: Text,
  line: Text,
  section: Text?,
  note: Text?,
  amount: Text?,
  min_amount: Text?,  // the lower end of a range
  unit: Text?,
  unused: Text?,
  is_uncertain: Bool,  // An unclear mention takes some of what `unused` counts.
}

pub data Step is Json {
  number: Int,
  section: Text?,
  text: Text,  // the original, with amounts in brackets
  original: Text,
  ingredients: List<Use>,
  already_added: List<Int>,  // the ids of those that it only refers to
  timers: List<Timer>,
}

// Something to add in a step.
pub data Use is Json {
  id: Int,
  name: Text,
  amount: Text?,
  unit: Text?,
  display: Text,
  wording: Text,
}

pub type FlagKind =
  | never_used
  | left_over
  | used_twice
  | never_listed
  | unclear
  | no_density
  | not_scaled

pub data Flag is Json {
  kind: FlagKind,
  step: Int? = none,
  ingredient: Int? = none,
  wording: Text? = none,
  message: Text,
}

pub spec fn amount_used(added: Use, id: Int) -> [Ratio] {
  if added.id == id and added.amount is some(text) { [value_of(text)] } else { [] }
}

pub spec fn amounts_used(uses: [Use], id: Int) -> [Ratio] {
  uses.flat_map(added => amount_used(added, id))
}

// The amounts of one ingredient that the app reads in the steps.
pub spec fn step_amounts(steps: [Step], id: Int) -> [Ratio] {
  steps.flat_map(step => amounts_used(step.ingredients, id))
}

// These amounts and `unused` add up exactly to the listed amount. If there's none, no step has one.
pub spec fn accounts_for(listed: Listed, amounts: [Ratio]) -> Bool {
  whole = listed.amount else return listed.unused is none and amounts.size == 0
  unused = listed.unused else return false
  (every amount in amounts { amount.bottom > 0 })
    and value_of(whole).bottom > 0
    and value_of(unused).bottom > 0
    and equals(sum_of(total(amounts), value_of(unused)), value_of(whole))
}

// It's of an ingredient on the list, and any amount is in the unit that's listed there.
pub spec fn is_in_listed_unit(added: Use, ingredients: [Listed]) -> Bool {
  1 <= added.id <= ingredients.size
    and (added.amount is none or added.unit == ingredients[added.id - 1].unit)
}

// Rule 1 of NOTES.md, for the text that the app gets.
pub spec fn adds_up(recipe: Recipe) -> Bool {
  (every index, listed in recipe.ingredients {
    listed.id == index + 1 and accounts_for(listed, step_amounts(recipe.steps, index + 1))
  })
    and every step in recipe.steps {
      every added in step.ingredients { is_in_listed_unit(added, recipe.ingredients) }
    }
}

pub spec fn keeps_words(recipe: Recipe) -> Bool {
  every step in recipe.steps { is_annotated(step.text, step.original) }
}

pub spec fn is_same_listed(one: Listed, other: Listed) -> Bool {
  one == Listed { ..other, amount: one.amount, min_amount: one.min_amount, unused: one.unused }
}

pub spec fn is_same_use(one: Use, other: Use) -> Bool {
  (one.amount is none) == (other.amount is none)
    and one == Use { ..other, amount: one.amount, display: one.display }
}

pub spec fn are_same_uses(one: [Use], other: [Use]) -> Bool {
  one.size == other.size and every at, added in one { is_same_use(added, other[at]) }
}

pub spec fn is_same_step(one: Step, other: Step) -> Bool {
  are_same_uses(one.ingredients, other.ingredients)
    and one == Step { ..other, text: one.text, ingredients: one.ingredients }
}

pub spec fn are_same_steps(one: [Step], other: [Step]) -> Bool {
  one.size == other.size and every at, step in one { is_same_step(step, other[at]) }
}

// Rule 9 of NOTES.md with --round, apart from the flags and the text that has amounts in it.
pub spec fn differs_only_in_amounts(one: Recipe, other: Recipe) -> Bool {
  one.title == other.title
    and one.notes == other.notes
    and one.ingredients.size == other.ingredients.size
    and (every at, listed in one.ingredients { is_same_listed(listed, other.ingredients[at]) })
    and are_same_steps(one.steps, other.steps)
}
