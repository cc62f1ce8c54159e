// How much bigger or smaller the cook wants a recipe.
import ./fraction { Fraction }

// It's above 0.
pub type Factor { pub readonly value: Fraction }

pub Factor is Shown {
  fn text(self) -> Text { @value.improper() }
}

pub Factor is FromText {
  misfit = "must be a factor above 0, such as 2, 1.5 or 2/3"

  fn read(text: Str) -> Factor? {
    value = try Fraction.parse(text)
    if value.is_zero() { none } else { Factor { value } }
  }
}

pub type Scaling = as_written | by(Factor)
