// A more exact name, such as "icing sugar", means the listed sugar until other names have had it
// all.
part of kitchen

// Returns the food that a mention names, if nothing on the list can stand in for it any longer.
fn Kitchen.missing_variety(self, mention: Mention) -> FoodId? {
  if mention.target is not :listed(_) or mention.cue is :holding { return none }
  food = try @food_named_by(mention)
  if not mention.likeliest().all(id => @has_none_as(id, food, mention)) { return none }

  // "The spaghetti" may be the dish, but white chocolate isn't the Hot Chocolate.
  if mention.name.size == 1 and @catalog.is_made_here(mention.name) { return none }

  // Another section may have some.
  :listed(candidates) = try @catalog.find(@vocabulary, mention.name, 0)?.meaning else return none
  if candidates.all(candidate => @has_none_as(candidate.id, food, mention)) { food } else { none }
}

fn Kitchen.food_named_by(self, mention: Mention) -> FoodId? {
  @vocabulary.food_names.find(mention.name, 0)?.meaning
}

// What's listed with no amount never runs out, and nor does "plus extra".
fn Kitchen.has_none_as(self, id: IngredientId, variety: FoodId, mention: Mention) -> Bool {
  ingredient = @catalog.ingredients[id]
  may_be_extra = mention.cue is :coating | :greasing or mention.lead.portion is :vague
  @stock(id) is some(stock)
    and stock.is_started()
    and stock.left.is_zero()
    and not (ingredient.has_extra and may_be_extra)
    and not @account(id).used_as.has(variety)
    and ingredient.is_plainer_than(@vocabulary, variety)
}

// A name has a part in it if it drew some, or got it ready for later steps to share out.
fn Kitchen.note_name(edit self, id: IngredientId, mention: Mention) {
  has_part = match @account(id).last_draw {
    some(draw) => draw == @position()
    none => mention.goes_into_food() and mention.cue is not :coating
  }

  if has_part and @food_named_by(mention) is some(food) {
    _ = @account(id).used_as.push_unique(food)
  }
}
