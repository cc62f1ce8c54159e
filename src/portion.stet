// Reads the words before an ingredient's name that say how much of it is meant.
import ./cue { is_resting, may_precede_verb }
import ./fraction { Fraction }
import ./measure { Unit }
import ./quantity { Quantity, is_proper, read_quantity }
import ./temperatures { may_be_celsius }
import ./tokens { Token, is_word_at, key_at, skip_any }
import ./vocabulary { Role, Vocabulary }

// In tokens. It's enough for "about two 400 g (14 oz) tins of the finely chopped".
const longest_lead = 20

// How many words that the vocabulary lacks may come between a portion and its name. After "half
// the", they can't be anything but a description, so there can be more.
const most_unknown_words = 2
const most_describing_words = 5

// In tokens. It's enough for "the white and pale green" before "parts of".
const longest_part_name = 5

pub type Portion =
  | plain                    // "the butter"
  | one                      // "an egg"
  | share(Fraction)          // "half the butter"
  | share_of_rest(Fraction)  // "half the remaining butter", or with 1, "the rest of the butter"
  | measured(Quantity)       // "50 g butter"
  | all_but(Quantity)        // "all but 50 g of the butter"
  | vague                    // "a little butter" or "more butter"

// Both are offsets in a step's text.
pub data Stretch { start: Size, end: Size }

// What says that some is kept back.
pub type Keeping =
  | in_lead              // "all but 20 g of", or the name that it inherits its portion from
  | after_name(Stretch)  // ", reserving 20 g", straight after the name or later in the sentence

// How much of a name is meant. It's read from the words from `start` up to the name, though a
// bracket or a "reserving" after the name can give the portion too.
pub data Lead {
  start: Size,
  portion: Portion = :plain,
  is_definite: Bool = false,   // It begins with "the".
  is_partitive: Bool = false,  // "50 g of the butter"
  is_shared: Bool = false,     // "1 tsp each of"
  is_rest: Bool = false,       // "the remaining", "the other half of" or "the reserved"
  is_reserved: Bool = false,   // "the reserved"
  is_described: Bool = false,  // "the fried"
  is_further: Bool = false,    // "the remaining 2", "the extra 2" or "the second"
  turn: Int? = none,           // 2 for "the second"
  keeping: Keeping? = none,    // `portion` is then the part that goes in.

  // It's the previous name's, as for the milk in "half the eggs and milk".
  is_inherited: Bool = false,
}

// Returns true for "butter" or "a little butter", and false for "a little of the butter".
pub fn Lead.claims_no_part(self) -> Bool {
  @portion is :plain or (@portion is :vague and not @has_the())
}

// Returns true for "the butter" or "half the butter".
pub fn Lead.has_the(self) -> Bool { @is_definite or @is_partitive }

// Returns true for "the butter" or "the rest of the butter".
pub fn Lead.asks_for_all(self) -> Bool {
  @portion is :plain or (@portion is :share_of_rest(share) and share == Fraction.of(1))
}

pub fn Lead.keeps_back(self) -> Bool { @keeping is not none }

// Returns true for "half the butter" or "half the remaining butter".
pub fn Lead.is_share(self) -> Bool {
  @portion is :share(_) | :share_of_rest(_) and not @asks_for_all() and not @keeps_back()
}

// Returns the "50 g" of "50 g butter" or "all but 50 g of the butter".
pub fn Lead.quantity(self) -> Quantity? {
  if @portion is :measured(quantity) | :all_but(quantity) { quantity } else { none }
}

// Returns the portion that a bare name after this one has, if it runs on.
pub fn Lead.portion_for_next(self) -> Portion? {
  if @is_shared or @portion is :share_of_rest(_) | :share(_) { return @portion }

  // In "the remaining 6 sheets and mozzarella", the number is only for the sheets.
  is_counted_rest = @portion is :measured(_) and @is_rest and not @is_reserved and not @is_partitive
  if is_counted_rest { :share_of_rest(Fraction.of(1)) } else { none }
}

// Reads the longest lead that ends where `tokens` does, and begins no earlier than `floor`. After
// another share, "quarter the" is one too.
pub fn read_lead(
  vocabulary: Vocabulary,
  tokens: [Token],
  floor: Size,
  follows_share: Bool = false,
) -> Lead {
  for start in max(floor, tokens.size - longest_lead)..tokens.size {
    if read_words(vocabulary, tokens, start, follows_share)?.lead(start) is some(lead) {
      return lead
    }
  }

  Lead { start: tokens.size }
}

// What a lead has said so far.
type Words {
  follows_share: Bool,
  quantity: Quantity? = none,
  is_just_a: Bool = false,  // The quantity is only the word "a".
  is_count: Bool = false,   // "half an onion" or "1/2 onion", and not "half of the onion"
  unit: Unit? = none,       // one with no number before it, as in "another cup of"
  before: List<Role> = [],  // the roles of the words before any quantity
  after: List<Role> = [],
  has_another: Bool = false,
  has_each: Bool = false,
  unknown_count: Size = 0,
  has_unknown_unit: Bool = false,  // "two ladles of"
}

// Returns none unless every token from `start` on fits in a lead.
fn read_words(vocabulary: Vocabulary, tokens: [Token], start: Size, follows_share: Bool) -> Words? {
  var words = Words { follows_share }, at = start
  while at < tokens.size {
    if is_resting(vocabulary, tokens, at) { return none }
    at = try (words.read_role(vocabulary, tokens, at)
      else words.read_amount(vocabulary, tokens, at)
      else if at > start { words.read_filler(vocabulary, tokens, at) } else { none })
  }

  words
}

fn Words.read_role(edit self, vocabulary: Vocabulary, tokens: [Token], at: Size) -> Size? {
  if key_at(tokens, at) == "another" {
    @has_another = true
    return at + 1
  }

  // The order matters: "extra virgin" is a descriptor before "extra" is anything.
  for role in [Role.all_but, :vague, :descriptor, :article, :rest, :reserved, :extra] {
    end = vocabulary.skip(role, tokens, at) else continue
    if role is :vague and names_a_part(vocabulary, tokens, at) { continue }
    edit roles = if @quantity is none { @before } else { @after }
    roles.push(role)
    if role is :reserved { roles.push(:rest) }
    is_between_descriptors = role is :descriptor and vocabulary.has(:descriptor, tokens, end + 1)
    return if is_between_descriptors { skip_any(tokens, end, [",", "and"]) } else { end }
  }

  none
}

// Returns true for "the white part of", and false for "add part of".
fn names_a_part(vocabulary: Vocabulary, tokens: [Token], at: Size) -> Bool {
  tokens[at].key == "part"
    and vocabulary.appears(:article, tokens[max(at - longest_part_name, 0)..at])
    and not [Role.action, :connector].any(role => vocabulary.has(role, tokens, at - 1))
}

// Reads the "200 g" of "half of the 200 g", which says what the portion is a part of.
fn Words.read_whole(edit self, vocabulary: Vocabulary, tokens: [Token], at: Size) -> Size? {
  part = try @quantity
  if not @after.has(:article) or @unit is not none or @unknown_count > 0 { return none }
  var whole = try read_quantity(vocabulary, tokens, at)
  end = whole.end
  if part.measure.unit.is_item() and is_proper(part.measure.amount) and part.low is none {
    whole.measure.amount = whole.measure.amount.times(part.measure.amount)
    whole.low = whole.low.map(low => low.times(part.measure.amount))
    @quantity = whole
  } else if key_at(tokens, part.end) != "of" {
    return none
  } else if part.measure.unit.is_item() and whole.measure.unit.dimension is :count(_) {
    @unit = whole.measure.unit  // "1 of the 2 tins"
  }

  end
}

fn Words.read_amount(edit self, vocabulary: Vocabulary, tokens: [Token], at: Size) -> Size? {
  // "The 70% chocolate" is a kind of chocolate.
  if key_at(tokens, at + 1) == "%" and not is_share_of(vocabulary, tokens, at + 2) {
    if @quantity is not none or @has(:article) or @has(:rest) or @has(:vague) { return at + 2 }
  }

  if @read_whole(vocabulary, tokens, at) is some(end) { return end }
  if (@quantity is none or @is_just_a) and read_quantity(vocabulary, tokens, at) is some(quantity) {
    is_share = @follows_share and vocabulary.has(:article, tokens, at + 1)
    if not is_share and is_verb_and_no_number(vocabulary, tokens, at, quantity) { return none }
    @is_just_a = quantity.end == at + 1 and key_at(tokens, at) is "a" | "an"
    @is_count = key_at(tokens, quantity.end - 1) is "a" | "an"
      or (tokens[quantity.end - 1].kind is :numeral and key_at(tokens, quantity.end) != "of")
    @quantity = quantity
    return quantity.end
  }

  unit = try vocabulary.units.find(tokens, at)
  if @unit is not none or @quantity?.measure.unit.is_item() == false { return none }

  // In "slice the onions", it's a verb.
  has_number = @quantity is not none or @has_another or @has(:vague) or @has(:rest)
  if not has_number and key_at(tokens, unit.end) != "of" { return none }

  // "The remaining slices of ham" are just the remaining ham.
  is_uncounted =
    @quantity.map(quantity => @after.has(:rest) and is_proper(quantity.measure.amount)) else true
  if tokens[at].is_plural and @has(:rest) and is_uncounted { return unit.end }
  if tokens[at].is_plural and @quantity is none { @has_unknown_unit = true }  // "handfuls of"
  @unit = unit.meaning
  unit.end
}

// Returns true for "peel and quarter the onions", and false for "add quarter the onions", "quarter
// of the onions" and "quarter cup".
fn is_verb_and_no_number(
  vocabulary: Vocabulary,
  tokens: [Token],
  at: Size,
  quantity: Quantity,
) -> Bool {
  vocabulary.has(:prepare, tokens, at)
    and quantity.measure.unit.is_item()
    and key_at(tokens, at + 1) != "of"
    and may_precede_verb(key_at(tokens, at - 1))
}

fn is_share_of(vocabulary: Vocabulary, tokens: [Token], at: Size) -> Bool {
  key_at(tokens, at) == "of" or vocabulary.has(:article, tokens, at)
}

fn Words.read_filler(edit self, vocabulary: Vocabulary, tokens: [Token], at: Size) -> Size? {
  key = key_at(tokens, at)
  if key == "of" {
    // "The edges of the" is no portion, but "a few spoonfuls of the" is.
    if @unknown_count > 0 and @quantity is none and not @has(:vague) { return none }
    if @unknown_count > 0 and @amount()?.measure.unit.is_item() == true { @has_unknown_unit = true }
  } else if key == "each" and @quantity is not none {
    @has_each = true
  } else {
    is_part = @after.has(:article) or (@has(:vague) and @has(:article))
    if @unknown_count >= if is_part { most_describing_words } else { most_unknown_words } {
      return none
    }

    if not may_qualify(vocabulary, tokens, at) and not @is_adjective(vocabulary, tokens, at) {
      return none
    }

    @unknown_count += 1
  }

  at + 1
}

// Returns true for a word that could be a unit, as in "ladles of", or an adjective.
fn may_qualify(vocabulary: Vocabulary, tokens: [Token], at: Size) -> Bool {
  if not is_word_at(tokens, at) or vocabulary.seconds.find(tokens, at) is not none { return false }
  if key_at(tokens, at + 1) == "of" { return true }
  not vocabulary.has(:article, tokens, at + 1)
    and not [Role.connector, :action, :product].any(role => vocabulary.has(role, tokens, at))
}

// Returns true for a verb's word where no verb can be, as in "the brown rice" or "50 g cut-up ham".
fn Words.is_adjective(self, vocabulary: Vocabulary, tokens: [Token], at: Size) -> Bool {
  if tokens[at].key == "up" { return at + 1 == tokens.size }
  if @unknown_count > 0 or vocabulary.has(:article, tokens, at + 1) { return false }
  if not [Role.cook, :prepare].any(role => vocabulary.has(role, tokens, at)) { return false }

  is_measured = @amount()?.measure.unit.is_item() == false and not may_be_celsius(tokens, at - 1)
  is_measured or vocabulary.has(:article, tokens, at - 1)
}

fn Words.has(self, role: Role) -> Bool { @before.has(role) or @after.has(role) }

// Puts the number and the unit together, as in "2 more tbsp" or "the remaining tablespoon of".
fn Words.amount(self) -> Quantity? {
  unit = @unit else return @quantity

  // "The can of tomatoes" is just the tomatoes.
  if @quantity is none and @before.has(:article) and not @has(:rest) { return none }
  var quantity = @quantity else Quantity.one_of(unit, 0)
  quantity.measure.unit = unit
  quantity
}

fn Words.lead(self, start: Size) -> Lead? {
  // In "in a skillet warm oil", the "a" isn't the oil's.
  if @is_just_a and @unknown_count > 0 and not @has_unknown_unit and @unit is none { return none }
  Lead {
    start,
    portion: @portion(),
    is_definite: @before.has(:article),
    is_partitive: @after.has(:article),
    is_shared: @has_each,
    is_further: @has(:rest) or @has(:extra),
    is_rest: @has(:rest),
    is_reserved: @has(:reserved),
    keeping: if @has(:all_but) { :in_lead } else { none },
    is_described: @has(:descriptor) or @unknown_count > 0,
  }
}

fn Words.portion(self) -> Portion {
  if @has(:vague) or @has_unknown_unit { return :vague }
  quantity = @amount() else {
    if @has(:rest) { return :share_of_rest(Fraction.of(1)) }
    return if @has_another { :one } else if @has(:extra) { :vague } else { :plain }
  }

  amount = quantity.measure.amount
  is_bare_number = quantity.measure.unit.is_item() and quantity.low is none
  is_share = is_bare_number and is_proper(amount) and (not @is_count or @after.has(:article))
  if @has(:all_but) {
    return if is_share { :vague } else { :all_but(quantity) }
  }

  if is_share {
    return if @after.has(:rest) { :share_of_rest(amount) } else { :share(amount) }
  }

  if @is_just_a and is_bare_number { :one } else { :measured(quantity) }
}
