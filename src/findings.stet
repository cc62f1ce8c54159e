// What the kitchen finds wrong with a recipe, and the words that the cook is told it in.
import ./catalog { Catalog, IngredientId }
import ./fraction { Fraction }
import ./ledger { Addition, Reading }
import ./recipe { Flag, FlagKind }
import ./scaler { Scaler }

// An amount here is unscaled, and in its ingredient's listed unit.
pub type Problem =
  | worded(Text)  // It goes on from the mention's wording, and has no amount in it.
  | short(Addition)
  | ambiguous(List<IngredientId>)
  | never_used(IngredientId)
  | left_over(IngredientId, Fraction)

pub data Finding {
  kind: FlagKind,
  ingredient: Int?,  // its place in the list, from 1
  at: Size? = none,  // the position of the mention, if it's about one
  problem: Problem,
}

pub fn flag_for(catalog: Catalog, readings: [Reading], finding: Finding, scaler: Scaler) -> Flag {
  claim result.kind == finding.kind and result.ingredient == finding.ingredient

  problem = describe_problem(catalog, finding.problem, scaler)
  flag = Flag { kind: finding.kind, ingredient: finding.ingredient, message: "{problem}." }
  mention = readings[finding.at else return flag].mention
  Flag {
    ..flag,
    step: mention.step + 1,
    wording: mention.wording,
    message: "Step {mention.step + 1}: \"{mention.wording}\" {problem}.",
  }
}

fn describe_problem(catalog: Catalog, problem: Problem, scaler: Scaler) -> Text {
  match problem {
    :worded(words) => words
    :short(addition) => "asks for more than the {scaler.describe(addition)} that's left"
    :ambiguous(ids) => "could mean {ids.map(id => scaler.describe_line(id)).join(" or ")}"
    :never_used(id) => "No step uses the {catalog.ingredients[id].label}"
    :left_over(id, left) => "No step uses the last {scaler.describe_unused(id, left)}"
  }
}
