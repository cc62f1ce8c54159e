// A model cook does drawn things in a kitchen, and writes each one down as a step. The converted
// recipe has to give every step just what the cook used. This is where the rules meet: groups,
// headings, units, densities, greasing, reserving, taking out and marinades.
import ../fraction { Fraction }
import ../recipe { FlagKind, Recipe }
import ./helpers { pick_from, recipe_from, words_with }

const with_densities = words_with("[conversions]\nbutter = 8 oz per cup\nflour = 100 g per cup")

type Group = dry | wet | sauce

table Food     | word: Str   | quantity: Str    | listed: Str | group: Group? {
  flour        | "flour"     | "2 cups (240 g)" | "2"         | :dry
  rye          | "rye flour" | "300 g"          | "300"       | :dry
  sugar        | "sugar"     | "1/2 kg"         | "1/2"       | :dry
  butter       | "butter"    | "8 oz"           | "8"         | :wet
  milk         | "milk"      | "600 ml"         | "600"       | :wet
  chicken      | "chicken"   | "1 lb"           | "1"         | none
  sauce_butter | "butter"    | "60 g"           | "60"        | :sauce
  soy          | "soy sauce" | "6 tbsp"         | "6"         | :sauce
}

// Each gives a measure, and how much that is in the listed unit, as worked out by hand.
table like_measure(food: Food) -> (Str, Str?) {
  :flour        => ("3 tbsp", "3/16")
  :rye          => ("1/10 kg", "100")
  :sugar        => ("75 g", "3/40")
  :butter       => ("1/8 lb", "2")
  :milk         => ("1/2 cup", "120")
  :chicken      => ("4 oz", "1/4")
  :sauce_butter => ("1 oz", "28.349523125")
  :soy          => ("2 tsp", "2/3")
}

// The flour's own line overrules the vocabulary, and neither is for rye flour.
table unlike_measure(food: Food) -> (Str, Str?) {
  :flour                     => ("50 g", "5/12")
  :butter                    => ("1 tbsp", "1/2")
  :sauce_butter              => ("1 tbsp", "14.1747615625")
  :rye or :sugar or :chicken => ("1 cup", none)
  :milk or :soy              => ("10 g", none)
}

type Portion = whole | half | third_of_rest | rest | like | unlike

table GroupPortion | lead: Str            | share: Str | is_of_rest: Bool {
  half             | "half the"           | "1/2"      | false
  quarter          | "a quarter of the"   | "1/4"      | false
  half_of_rest     | "half the remaining" | "1/2"      | true
  rest             | "the remaining"      | "1"        | true
}

type Action =
  | add(Food, Portion)
  | add_rests(Food, Food)
  | add_group(Group, GroupPortion)
  | watch_group(Group)
  | keep_back(Food)
  | add_reserved(Food)
  | add_again(Food)
  | marinate(Food)
  | take_out(Food)
  | set_aside(Food)
  | put_back(Food)
  | watch(Food)
  | grease

data Jar {
  left: Fraction,
  is_opened: Bool = false,
  is_unknown: Bool = false,       // An amount that was taken couldn't be worked out.
  is_grouped: Bool = false,       // It's been in a group, so adding it by name would be ambiguous.
  had_group_share: Bool = false,  // So a portion that's set aside could be one that the group left.
  is_kept_back: Bool = false,
  is_out: Bool = false,
  is_in_marinade: Bool = false,
  was_just_added: Bool = false,  // None has been taken out since, and nothing marinated.
}

data Step { text: Text, added: List<(Food, Fraction)> = [], flags: List<FlagKind> = [] }

type Cook {
  has_extra: Bool,
  jars: List<Jar> = Food.all.map(food => Jar { left: number(food.listed) }),
  steps: List<Step> = [],
  is_on_sauce: Bool = false,
  greasings: List<Size> = [],  // the steps that greased a tin since butter was last asked for
}

fn number(text: Str) -> Fraction { Fraction.parse(text) else panic("not a number") }
fn Cook.jar(self, food: Food) -> edit Jar { @jars[Int(food)] }
fn Cook.step(self) -> edit Step { @steps[@steps.size - 1] }
fn Cook.say(edit self, text: Text) { @steps.push(Step { text }) }

// "The butter" is the one under the heading that the cook has reached.
fn Cook.can_name(self, food: Food) -> Bool {
  if @is_on_sauce { food is not :butter } else { food.group != :sauce }
}

fn Cook.can_add(self, food: Food) -> Bool {
  jar = @jar(food)
  @can_name(food) and not jar.left.is_zero() and not jar.is_grouped
}

fn Cook.is_used(self, food: Food) -> Bool { @can_name(food) and @jar(food).is_opened }

fn Cook.is_used_up(self, food: Food) -> Bool {
  @can_name(food) and @jar(food).left.is_zero() and not @jar(food).is_in_marinade
}

// Greasing is flagged if a later step needs the butter, and the list has no extra.
fn Cook.ask_for(edit self, food: Food) {
  if food is not :butter or @has_extra { return }
  for at in replace(edit @greasings, []) { @steps[at].flags.push(:unclear) }
}

fn Cook.use(edit self, food: Food, wanted: Fraction) {
  @ask_for(food)
  left = @jar(food).left
  given = if wanted.exceeds(left) { left } else { wanted }
  if given != wanted { @step().flags.push(:used_twice) }
  @step().added.push((food, given))
  @jar(food).left = left.minus(given) else panic("no more is given than is left")
  @jar(food).is_opened = true
  @jar(food).is_in_marinade = false
  @jar(food).was_just_added = not @jar(food).is_out
}

fn Cook.use_measure(edit self, food: Food, amount: Str?) {
  if amount is some(known) { return @use(food, number(known)) }
  @ask_for(food)
  @step().flags.push(:no_density)
  @jar(food).is_opened = true
  @jar(food).is_unknown = true
}

fn Cook.use_rest(edit self, food: Food, share: Str) {
  @ask_for(food)
  if @jar(food).is_unknown { return @step().flags.push(:unclear) }
  @use(food, @jar(food).left.times(number(share)))
}

fn Cook.add(edit self, food: Food, portion: Portion) {
  if not @can_add(food) or (portion is :whole and @jar(food).is_opened) { return }
  (measure, amount) = if portion is :like { like_measure(food) } else { unlike_measure(food) }
  lead = match portion {
    :whole => "the"
    :half => "half the"
    :third_of_rest => "a third of the remaining"
    :rest => "the rest of the"
    :like | :unlike => measure
  }

  @say("Add {lead} {food.word}.")
  match portion {
    :whole | :rest => @use_rest(food, "1")
    :half => @use(food, number(food.listed).times(number("1/2")))
    :third_of_rest => @use_rest(food, "1/3")
    :like | :unlike => @use_measure(food, amount)
  }
}

fn Cook.add_group(edit self, group: Group, portion: GroupPortion) {
  members = Food.all.filter(food => food.group == group)
  if @is_on_sauce != (group is :sauce) or members.any(food => @jar(food).is_unknown) { return }

  // After something has been taken out, "the remaining" may put that back.
  if members.any(food => @jar(food).is_out) { return }
  @say("Stir in {portion.lead} {group.name} ingredients.")
  for food in members {
    @jar(food).is_grouped = true
    if @jar(food).left.is_zero() { continue }
    whole = if portion.is_of_rest { @jar(food).left } else { number(food.listed) }
    @use(food, whole.times(number(portion.share)))
    @jar(food).had_group_share = portion is not :rest
  }
}

fn Cook.watch_group(edit self, group: Group) {
  is_started = Food.all.any(food => food.group == group and @jar(food).is_opened)
  if is_started and @is_on_sauce == (group is :sauce) {
    @say("Stir until the {group.name} ingredients are combined.")
  }
}

fn Cook.excuse_all(edit self) {
  for edit jar in @jars { jar.was_just_added = false }
}

fn Cook.take_out(edit self, food: Food, text: Text) {
  @say(text)
  @jar(food).is_out = true
  @jar(food).was_just_added = false
}

// The cook skips what makes no sense just now.
fn Cook.act(edit self, action: Action) {
  match action {
    :add(food, portion) => @add(food, portion)
    :add_rests(one, other) if one != other and @can_add(one) and @can_add(other) => {
      @say("Add the remaining {one.word}, filling and {other.word}.")
      for food in [one, other] { @use_rest(food, "1") }
    }
    :add_group(group, portion) => @add_group(group, portion)
    :watch_group(group) => @watch_group(group)
    :keep_back(food) if @can_add(food) and not @jar(food).is_opened => {
      (measure, amount) = like_measure(food)
      @say("Add the {food.word}, reserving {measure}.")
      @use(food, @jar(food).left.minus(number(amount else "0")) else panic("it's a small measure"))
      @jar(food).is_kept_back = true
    }
    :add_reserved(food) if @can_add(food) and @jar(food).is_kept_back => {
      @say("Top with the reserved {food.word}.")
      @use_rest(food, "1")
    }
    :add_again(food) if @can_name(food) and @jar(food).left.is_zero() => {
      // It would mean the other section's butter, or that the group had left this out.
      if food.word == "butter" or @jar(food).is_grouped { return }
      @say("Add the {food.word}.")
      if @jar(food).was_just_added { @step().flags.push(:used_twice) }
      @jar(food).was_just_added = true
      @jar(food).is_in_marinade = false
    }
    :marinate(food) if @can_add(food) and not @jar(food).is_opened => {
      @say("Marinate the {food.word}.")
      @use_rest(food, "1")
      @jar(food).is_in_marinade = true
      @excuse_all()
    }
    :take_out(food) if @is_used(food) => @take_out(food, "Remove half the {food.word}.")
    :set_aside(food) if @is_used_up(food) and not @jar(food).had_group_share =>
      @take_out(food, "Set aside {unlike_measure(food).0} of the {food.word}.")
    :put_back(food) if @can_name(food) and @jar(food).is_out => {
      @say("Return half the {food.word} to the pan.")
      @jar(food).was_just_added = false
    }
    :watch(food) if @is_used(food) => @say("Wait until the {food.word} is warm.")
    :grease if not @is_on_sauce => {
      @say("Grease a tin with butter.")
      @greasings.push(@steps.size - 1)
    }
    else => {}
  }
}

// Returns the steps as a paragraph.
fn Cook.follow(edit self, actions: [Action]) -> Text {
  first = @steps.size
  @say("Heat a pan.")
  for action in actions { @act(action) }

  // Greasing takes all of the butter if no other step needs it.
  if not @greasings.is_empty() { @add(:butter, :whole) }
  @steps[first..].map(step => step.text).join(" ")
}

fn list_of(foods: [Food], has_extra: Bool) -> Text {
  extra = if has_extra { ", plus extra" } else { "" }
  foods
    .map(food => "{food.quantity} {food.word}{if food is :butter { extra } else { "" }}")
    .join("\n")
}

fn steps_of(recipe: Recipe) -> List<Step> {
  recipe.steps.map(step => Step {
    text: step.original,
    added: step.ingredients.filter_map(added => (Food.all[added.id - 1], number(try added.amount))),
    flags: recipe.flags.filter(flag => flag.step == step.number).map(flag => flag.kind),
  })
}

fn shown(step: Step) -> Text {
  added = step.added.map(((food, amount)) => "{amount.improper()} {food.name}")
  "{step.text} {added.join(", ")} {step.flags}"
}

fn check_cooking(base: [Action], sauce: [Action], has_extra: Bool) {
  var cook = Cook { has_extra }
  base_method = cook.follow(base)
  cook.is_on_sauce = true
  sauce_method = cook.follow(sauce)
  list = """
    For the base:
    {list_of(Food.all.filter(food => food.group != :sauce), has_extra)}
    For the sauce:
    {list_of(Food.all.filter(food => food.group == :sauce), has_extra)}
    """
  method = "For the base:\n{base_method}\nFor the sauce:\n{sauce_method}"

  recipe = recipe_from(list, method, vocabulary: with_densities)
  expect recipe.steps.size == cook.steps.size
  for at, step in steps_of(recipe) { expect shown(step) == shown(cook.steps[at]) }
  for at, jar in cook.jars {
    listed = recipe.ingredients[at]
    expect listed.unused == jar.left.improper() and listed.is_uncertain == jar.is_unknown

    flags = recipe.flags.filter(flag => flag.step is none and flag.ingredient == listed.id)
    expected: List<FlagKind> = if not jar.is_opened {
      [:never_used]
    } else if jar.left.is_zero() or jar.is_unknown {
      []
    } else {
      [:left_over]
    }

    expect flags.map(flag => flag.kind) == expected
  }

  check_scaled(cook, recipe_from(list, method, "5/3", vocabulary: with_densities))
}

// Cooking for five in place of three, the cook uses just that much more, and each measure that a
// step states is given again unless the step is unclear.
fn check_scaled(cook: Cook, recipe: Recipe) {
  factor = number("5/3")
  for at, step in steps_of(recipe) {
    unscaled = cook.steps[at]
    added = unscaled.added.map(((food, amount)) => (food, amount.times(factor)))
    expect shown(step) == shown(Step { ..unscaled, added })

    text = recipe.steps[at].text
    measures = Food.all.flat_map(food => [like_measure(food).0, unlike_measure(food).0])
    measure = measures.first_where(known => step.text.contains(" {known}"))
    is_unscaled = measure is not none and step.flags.has(:no_density)
    flags = recipe.flags.filter(flag => flag.step == at + 1)
    expect flags.any(flag => flag.message.ends_with("It isn't scaled.")) == is_unscaled
    if measure is some(stated) and not is_unscaled {
      (amount, unit) = stated.cut(' ')
      expect text.contains("{stated} (now {number(amount).times(factor).mixed()} {unit else ""}")
      expect text.count("(now ") == 1
    } else {
      expect not text.contains("(now ")
    }
  }

  for at, jar in cook.jars {
    expect recipe.ingredients[at].unused == jar.left.times(factor).improper()
  }
}

test "each step gets what the cook used" (
  base: List<Action>,
  sauce: List<Action>,
  has_extra: Bool,
) {
  check_cooking(base, sauce, has_extra)
}

// Drawn actions seldom stay with one food for long.
fn actions_on(food: Food) -> List<Action> {
  group = food.group else :dry
  portions = Portion.all.map(portion => Action.add(food, portion))
  portions + GroupPortion.all.map(portion => Action.add_group(group, portion)) + [
    :add_rests(:milk, food),
    :watch_group(group),
    :keep_back(food),
    :add_reserved(food),
    :add_again(food),
    :marinate(food),
    :take_out(food),
    :set_aside(food),
    :put_back(food),
    :watch(food),
    :grease,
  ]
}

test "each step gets what the cook used, when all the steps are about one food" (
  food: Food,
  draws: List<u8>,
  has_extra: Bool,
) {
  choices = actions_on(food)
  actions = draws.map(draw => pick_from(choices, draw))
  check_cooking(actions, actions, has_extra)
}
