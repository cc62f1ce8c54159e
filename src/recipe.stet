// A converted recipe, just as the cooking app receives it. Every amount is an exact fraction such
// as "3/2", in the unit that its ingredient was listed in.
import json { Json }
import ./timers { Timer }

pub data Book is Json { recipes: List<Recipe> }

pub data Recipe is Json {
  title: Text?,
  notes: List<Text>,
  ingredients: List<Listed>,
  steps: List<Step>,
  flags: List<Flag>,
}

pub data Listed is Json {
  id: Int,  // its place in the list, from 1
  name: Text,
  line: Text,
  section: Text?,
  note: Text?,
  amount: Text?,
  min_amount: Text?,  // the lower end of a range
  unit: Text?,
  unused: Text?,
  is_uncertain: Bool,  // An unclear mention takes some of what `unused` counts.
}

pub data Step is Json {
  number: Int,
  section: Text?,
  text: Text,  // the original, with amounts in brackets
  original: Text,
  ingredients: List<Use>,
  already_added: List<Int>,  // the ids of those that it only refers to
  timers: List<Timer>,
}

// Something to add in a step.
pub data Use is Json {
  id: Int,
  name: Text,
  amount: Text?,
  unit: Text?,
  display: Text,
  wording: Text,
}

pub type FlagKind = never_used | left_over | used_twice | never_listed | unclear | no_density

pub data Flag is Json {
  kind: FlagKind,
  step: Int? = none,
  ingredient: Int? = none,
  wording: Text? = none,
  message: Text,
}
