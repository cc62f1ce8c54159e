// The account of one measured ingredient: what was listed, what the steps took, and what's left.
// Every amount here is in the unit that the ingredient was listed in.
import ./fraction { Fraction, Ratio, at_most, equal_in_turn, equals, product_of, sum_of, total }

// How much a mention asks for.
pub type Request =
  | plain                    // "the butter"
  | share(Fraction)          // "half the butter", which is half of what was listed
  | share_of_rest(Fraction)  // "half the remaining butter", or with 1, "the rest of the butter"
  | exactly(Fraction)        // "50 g butter"
  | all_but(Fraction)        // "all but 50 g of the butter"
  | unknown                  // "some of the butter"

pub type Outcome =
  | given(Fraction)  // all that was asked for
  | short(Fraction)  // less than was asked for, and maybe 0, since too little is left
  | in_pan
  | unclear

pub type Stock {
  pub readonly listed: Fraction,
  pub readonly taken: List<Fraction> = [],
  pub readonly left: Fraction,
  // A step took an unknown amount, so there's really less than `left`.
  pub readonly is_uncertain: Bool = false,
}
  // A Fraction is never negative, so this also says that the steps never get more than was listed.
  claim equals(sum_of(total(ratios(@taken)), @left.ratio()), @listed.ratio())

pub spec fn ratios(amounts: [Fraction]) -> [Ratio] {
  claim every amount in result { amount.bottom > 0 }

  amounts.map(amount => amount.ratio())
}

pub fn Stock.new(listed: Fraction) -> Stock {
  claim result.listed == listed and result.left == listed and not result.is_started()

  Stock { listed, left: listed }
}

// Returns true if any of it has gone into a step.
pub fn Stock.is_started(self) -> Bool { not @taken.is_empty() or @is_uncertain }

// Returns the amount that an outcome puts into its step.
pub fn Outcome.amount(self) -> Fraction? {
  match self {
    :given(amount) => amount
    :short(amount) => if amount.is_zero() { none } else { amount }
    :in_pan | :unclear => none
  }
}

pub fn Stock.serve(edit self, request: Request) -> Outcome {
  // The account records just what the step is told to add.
  claim @listed == old @listed
  claim match result.amount() {
    some(amount) => @taken == old @taken + [amount]
    none => @taken == old @taken and @left == old @left
  }

  // Naming what's already in the pan adds nothing, and naming anything else adds all of it.
  claim if request is :plain {
    if (old self).is_started() { result is :in_pan } else { result == :given(old @left) }
  }

  claim if result is not :short(_) or (old self).is_started() { @is_started() }

  // An amount is never guessed.
  claim if request is :unknown { result is :unclear and @is_uncertain }
  claim if old @is_uncertain {
    @is_uncertain and if request is :share_of_rest(_) | :all_but(_) { result is :unclear }
  }

  // A step gets what it asks for, unless there isn't that much.
  claim if request is :exactly(wanted) {
    result == if wanted.exceeds(old @left) { :short(old @left) } else { :given(wanted) }
  }

  claim if request is :share(share) and result is :given(amount) {
    equals(amount.ratio(), product_of(@listed.ratio(), share.ratio()))
  }

  claim if request is :share_of_rest(share) and result is :given(amount) {
    equals(amount.ratio(), product_of(old @left.ratio(), share.ratio()))
  }

  // "All but 50 g" leaves just 50 g, and gives nothing if there isn't that much.
  claim if request is :all_but(kept) and not old @is_uncertain {
    if at_most(kept.ratio(), old @left.ratio()) {
      result is :given(amount)
        and equals(sum_of(amount.ratio(), kept.ratio()), old @left.ratio())
        and equals(@left.ratio(), kept.ratio())
    } else {
      result is :short(amount) and amount.is_zero()
    }
  }

  // A share is only refused if there's too little, and then the step gets all that there is.
  claim if request is :share(share) {
    if at_most(product_of(@listed.ratio(), share.ratio()), old @left.ratio()) {
      result is :given(_)
    } else {
      result == :short(old @left)
    }
  }

  claim if request is :share_of_rest(share) and not old @is_uncertain {
    is_enough = not (old @left).is_zero() and share.ratio().top <= share.ratio().bottom
    if is_enough { result is :given(_) } else { result == :short(old @left) }
  }

  // Only an unknown amount makes the rest unknown.
  claim @is_uncertain == (old @is_uncertain or request is :unknown)

  match request {
    :plain => if @is_started() { :in_pan } else { @give(@left) }
    :share(share) => @give(@listed.times(share))
    :exactly(amount) => @give(amount)
    :share_of_rest(_) | :all_but(_) if @is_uncertain => :unclear
    :share_of_rest(_) if @left.is_zero() => :short(@left)
    :share_of_rest(share) => {
      wanted = @left.times(share)
      proof share_fits(@left.ratio(), share.ratio(), wanted.ratio())
      @give(wanted)
    }
    :all_but(kept) => {
      wanted = @left.minus(kept) else return :short(Fraction.of(0))
      outcome = @give(wanted)
      proof same_remainder(wanted.ratio(), kept.ratio(), @left.ratio(), old @left.ratio())
      outcome
    }
    :unknown => {
      @is_uncertain = true
      :unclear
    }
  }
}

fn Stock.give(edit self, wanted: Fraction) -> Outcome {
  if not wanted.exceeds(@left) {
    @record(wanted)
    return :given(wanted)
  }

  last = @left
  if not last.is_zero() { @record(last) }
  :short(last)
}

fn Stock.record(edit self, amount: Fraction) {
  proved require at_most(amount.ratio(), @left.ratio())
  claim @taken == old @taken + [amount]
  claim @listed == old @listed and @is_uncertain == old @is_uncertain
  claim equals(sum_of(@left.ratio(), amount.ratio()), old @left.ratio())

  rest = @left.minus(amount) else panic("the caller checked that there's enough")
  proof moving_keeps_the_sum(
    total(ratios(@taken)),
    amount.ratio(),
    rest.ratio(),
    @left.ratio(),
    @listed.ratio(),
  )
  prove ratios(@taken + [amount]) == ratios(@taken) + [amount.ratio()]
  @taken.push(amount)
  @left = rest
}

proof fn moving_keeps_the_sum(used: Ratio, amount: Ratio, rest: Ratio, left: Ratio, listed: Ratio) {
  require left.bottom > 0
  require equals(sum_of(used, left), listed), equals(sum_of(rest, amount), left)
  claim equals(sum_of(sum_of(used, amount), rest), listed)
}

proof fn share_fits(whole: Ratio, share: Ratio, part: Ratio) {
  require whole.top > 0, whole.bottom > 0, share.bottom > 0, part.bottom > 0
  require equals(part, product_of(whole, share))
  claim at_most(part, whole) == (share.top <= share.bottom)
}

proof fn same_remainder(part: Ratio, one: Ratio, other: Ratio, whole: Ratio) {
  require part.bottom > 0, whole.bottom > 0
  require equals(sum_of(part, one), whole), equals(sum_of(other, part), whole)
  claim equals(other, one)

  prove part.bottom * part.bottom * (other.top * one.bottom - one.top * other.bottom) == 0
}
