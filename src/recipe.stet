// A converted recipe, just as the cooking app receives it. Every amount is an exact fraction such
// as "3/2", in the unit that its ingredient was listed in.
import json { Json }
import ./timers { Timer }

pub data Book is Json { recipes: List<Recipe> }

pub data Recipe is Json {
  title: Text?,
  notes: List<Text>,
  ingredients: List<Listed>,
  steps: List<Step>,
}

pub data Listed is Json {
  id: Int,  // its place in the list, from 1
  name: Text,
  line: Text,
  section: Text?,
  note: Text?,
  amount: Text?,
  min_amount: Text?,  // the lower end of a range
  unit: Text?,
}

pub data Step is Json { number: Int, section: Text?, text: Text, timers: List<Timer> }
