// Draws the ways to word one thing, for the tests of more than one subject.
import ./helpers { pick, sentences_of }

// Each adds or cooks all of four onions.
pub fn cooking(draws: [u8; 2]) -> List<Text> {
  cook = pick("fry|brown|sauté|boil|simmer|steam|roast|bake|grill|cook|stir-fry", draws[0])
  sentences_of(
    pick(
      "Now {cook} the onions in the oil.|Gently {cook} the oil and onions."
        + "|Add the onions and {cook}.|Stir in the onions.|Now {cook} the vegetables."
        + "|Chop the onions.;Now {cook} the onions.|Chop the onions and {cook} until soft."
        + "|Put the onions in a pan.;Now {cook} for 5 minutes.|Peel and {cook} the onions."
        + "|Now {cook} and drain the onions.|Now {cook} 4 onions."
        + "|Now {cook} 1 onion.;Add 3 onions.|Now {cook} half the onions, then the rest."
        + "|Now {cook} 1 onion.;Add the remaining ingredients.",
      draws[1],
    )
  )
}

// Each uses all of the chicken, and marinates it.
pub fn marinating(draws: [u8; 2]) -> List<Text> {
  mix = pick(
    "Mix the chicken with the soy sauce|Add the chicken to the soy sauce"
      + "|Combine the soy sauce and chicken|Add 400 g chicken and 2 tbsp soy sauce",
    draws[0],
  )
  sentences_of(
    mix + pick(
      ".;Marinate for 30 minutes.| and marinate overnight.|.;Cover.;Leave to marinate."
        + "|.;Let it marinate.;Heat the oil.|.;While it's marinating, heat the oil.",
      draws[1],
    )
  )
}

// Puts the names in a drawn order, as "a, b and c".
pub fn run_of(names: [Text], order: [u8; 6]) -> Text {
  var left = copy names, run = List<Text>()
  for draw in order.first_items(names.size) { run.push(left.remove(Int(draw) % left.size)) }
  "{run[..run.size - 1].join(", ")} and {run[run.size - 1]}"
}

pub fn unlisted_name(draw: u8) -> Text {
  pick(
    "sauce|white sauce|tomato sauce|cheese sauce|béchamel|egg mixture|filling|spice mix|ham"
      + "|slices|pasta water|zest|jelly",
    draw,
  )
}

pub fn helping(draw: u8) -> Text {
  pick(
    "a little|a spoonful|a ladleful|a few tablespoons|a bit|a little bit|a ladle|one ladleful"
      + "|2 spoonfuls|a heaped spoonful|a tiny spoonful|a couple of spoonfuls|a small amount"
      + "|a splash|a tablespoon|half a cupful|a few spoons|a dollop|just a little",
    draw,
  )
}
