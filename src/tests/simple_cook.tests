// Plainly worded recipes, against a model that counts whole grams.
import ../recipe { FlagKind }
import ./helpers { recipe_from }

table Food {
  butter
  sugar
  flour
}

type Action = add_half | add_third | add_grams(Grams) | add_rest | add_spoonful | add_some | watch

type Grams = Int where 1 <= it <= 400

const listed_grams = 600

data Jar { left: Int = listed_grams, is_opened: Bool = false, is_unknown: Bool = false }

fn sentence(food: Food, action: Action) -> Text {
  match action {
    :add_half => "Add half the {food.name}."
    :add_third => "Stir in a third of the {food.name}."
    :add_grams(grams) => "Whisk in {grams} g {food.name}."
    :add_rest => "Add the remaining {food.name}."
    :add_spoonful => "Add 1 tbsp {food.name}."
    :add_some => "Add some of the {food.name}."
    :watch => "Wait until the {food.name} is warm."
  }
}

// Returns the grams that a step gets, and its flag.
fn Jar.act(edit self, action: Action) -> (Int, FlagKind?) {
  if action is :watch { return (0, none) }
  @is_opened = true
  if action is :add_spoonful | :add_some or (action is :add_rest and @is_unknown) {
    @is_unknown = true
    return (0, if action is :add_spoonful { :no_density } else { :unclear })
  }

  wanted = match action {
    :add_half => listed_grams / 2
    :add_third => listed_grams / 3
    :add_grams(grams) => grams
    else => @left
  }

  given = min(wanted, @left)
  @left -= given
  (given, if given < wanted or given == 0 { :used_twice } else { none })
}

test "amounts and flags match a simple model" (actions: List<(Food, Action)>) {
  // A cook can only watch what has gone in.
  var jars = List.filled(Food.all.size, Jar {}), sentences = List<Text>()
  var expected = List<(Food, Int, FlagKind?)>()
  for (food, action) in actions {
    if action is :watch and not jars[Int(food)].is_opened { continue }
    (grams, flag) = jars[Int(food)].act(action)
    sentences.push(sentence(food, action))
    expected.push((food, grams, flag))
  }

  recipe = recipe_from(
    Food.all.map(food => "{listed_grams} g {food.name}").join("\n"),
    sentences.join(" "),
  )
  expect recipe.steps.size == expected.size
  for at, (food, grams, flag) in expected {
    added = recipe.steps[at].ingredients.map(added => added.display).join(", ")
    expect added == if grams > 0 { "{grams} g {food.name}" } else { "" }
    expect recipe.flags.first_where(raised => raised.step == at + 1)?.kind == flag
  }

  for at, jar in jars {
    expect recipe.ingredients[at].unused == "{jar.left}"
    is_left_over = jar.left > 0 and not jar.is_unknown
    flag: FlagKind? = if not jar.is_opened {
      :never_used
    } else if is_left_over {
      :left_over
    } else {
      none
    }

    expect recipe.flags.first_where(
      raised => raised.step is none and raised.ingredient == at + 1
    )?.kind == flag
  }
}
