// Finds where a step mentions ingredients. What those mentions take is decided in kitchen.stet.
part mentions_cooking
part mentions_kept
part mentions_pepper
part mentions_runs
part mentions_turns
part mentions_unlisted

import ./adverbs { has_adverb_ending, is_adverb, is_manner }
import ./catalog { Candidate, Catalog, IngredientId, Target }
import ./cookware { is_smeared_on_cookware, skip_cookware, skip_joined_verbs }
import ./cue { Cue, is_resting, is_verb, read_cue }
import ./fraction { Fraction }
import ./layout { Passage }
import ./measure { Unit }
import ./motion { Motion, read_motion, sets_aside }
import ./phrases { Found }
import ./portion { Lead, Portion, read_lead }
import ./quantity {
  Quantity, is_proper, read_more, read_number, read_quantity, read_range, read_unit,
}
import ./sentences { tokenize_step }
import ./temperatures { is_celsius, may_be_celsius }
import ./tokens {
  Token, is_word_at, key_at, skip_any, skip_separator, skip_separator_back, tokenize, wording,
}
import ./vocabulary { Role, Vocabulary }

pub data Mention {
  step: Size,  // from 0
  wording: Text,
  end: Size,  // an offset in the step's text
  name: List<Token>,
  qualifier: Text,  // the key of the token before the name
  target: Target,
  lead: Lead,
  cue: Cue,
  motion: Motion?,
  is_cooked: Bool,           // "fry the onions", or "slice the onions and fry"
  is_set_aside: Bool,        // It's set aside, reserved or transferred.
  names_mixture: Bool,       // It's the eggs of "beat the eggs with the milk".
  section: Text? = none,     // the part of the list that its step is about
  is_alone: Bool = false,    // Its step names no other ingredient.
  is_repeated: Bool,         // Its sentence says "on each" or "at a time".
  lifts: Size = 0,           // how many words before it take something out, but don't say what
  is_lifted: Bool = false,   // Its sentence takes out what it names, as in "drain the pasta".
  keeping: Keeping? = none,  // only for the first ingredient in its step
  kept_end: Size = 0,        // the offset after any ", reserving 20 g" that follows its name
  last_marinade: Size?,      // the latest step that says to marinate, before this mention
}

pub fn Mention.is_of_list(self) -> Bool { @target is :listed(_) | :group(_) | :everything(_) }

// Returns the ingredients that a name or a group most likely means, once it's been narrowed.
pub fn Mention.likeliest(self) -> List<IngredientId> {
  match @target {
    :listed(candidates) =>
      candidates.filter(candidate => candidate.is_exact).map(candidate => candidate.id)
    :group(members) | :everything(members) => members
    :pieces(_) | :unlisted(_) | :unnamed | :something_else => []
  }
}

// Returns false for a mention that leaves an ingredient out, or only greases with it.
pub fn Mention.is_in_food(self) -> Bool { @cue is not :holding | :greasing }

// Returns false for a mention that never takes anything out or puts it back.
pub fn Mention.can_move(self) -> Bool {
  @is_in_food()
    and (@target is :listed(_) or (@target is :group(members) and not members.is_empty()))
}

pub fn Mention.adds_or_cooks(self) -> Bool {
  match @cue {
    :adding => true
    :combining | :preparing | :watching | :neutral => @is_cooked and not @is_set_aside
    :coating | :greasing | :holding | :reserving => false
  }
}

// Mixing it with something else adds it too.
pub fn Mention.puts_in(self) -> Bool {
  @adds_or_cooks() or (@cue is :combining and @target is :listed(_) and not @is_alone)
}

// Returns true for "save the remaining ham".
pub fn Mention.saves_rest(self) -> Bool {
  @cue is :reserving and @lead.portion is :share_of_rest(_)
}

pub fn Mention.asks_for_rest(self) -> Bool {
  (@lead.is_rest or @lead.portion is :share_of_rest(_)) and @cue is not :watching | :holding
}

// Returns true for "half of the rest" or "20 g of the rest", with no name.
pub fn Mention.is_portion_of_rest(self) -> Bool { @target is :unnamed and @lead.is_rest }

pub fn Mention.sets_portion_aside(self) -> Bool { @is_set_aside and @lead.portion is not :plain }

// "Put everything in a pot" begins a recipe, but "stir everything" is about what's in it.
pub fn Mention.takes_from_group(self, is_first: Bool) -> Bool {
  @target is :group(_) or is_first or @cue is :adding or @lead.portion is :share_of_rest(_)
}

pub fn find_mentions(
  vocabulary: Vocabulary,
  catalog: Catalog,
  sentences: [Passage],
) -> List<Mention> {
  var mentions = List<Mention>(), lifts = 0, is_pan_empty = true
  var last_marinade: Size? = none
  peppers = find_peppers(vocabulary, catalog)
  for step, sentence in sentences {
    tokens = tokenize_step(vocabulary, sentence.text)
    is_repeated = repeats(vocabulary, tokens)

    var scanner = Scanner {
      vocabulary,
      catalog,
      peppers,
      step,
      text: sentence.text,
      tokens,
      is_repeated,
      last_marinade,
      follows_greasing: mentions.last() is some(last)
        and last.cue is :greasing
        and last.step + 1 == step,
      follows_cooking: mentions.last()?.adds_or_cooks() == true,
    }

    var at = 0
    while at < scanner.tokens.size { at = scanner.read_at(at) }
    scanner.note_keeping()
    last_marinade = scanner.last_marinade
    if scanner.cooks_last_step is some(reference) {
      cook_last_step(edit mentions, step, reference, is_pan_empty)
    }

    if scanner.follows_cooking or scanner.mentions.any(mention => mention.adds_or_cooks()) {
      is_pan_empty = false
    }

    lifts = scanner.count_lifts(lifts)
    is_alone = scanner.mentions.count(mention => mention.target is :listed(_) | :group(_)) == 1
    for mention in take scanner.mentions { mentions.push(Mention { ..mention, is_alone }) }
  }

  mentions
}

// "1 tsp each of", "per side" and "a few tablespoons at a time" don't repeat an amount.
pub fn repeats(vocabulary: Vocabulary, tokens: [Token]) -> Bool {
  for at in 0..tokens.size {
    end = vocabulary.skip(:repeat, tokens, at) else continue
    follows_unit = at > 0 and vocabulary.units.find(tokens, at - 1) is not none
    is_pace = tokens[at].key == "at"
      and ((at > 0 and is_amount_word(vocabulary, tokens, at - 1))
        or (follows_unit and at > 1 and is_amount_word(vocabulary, tokens, at - 2)))
    if key_at(tokens, end) != "side"
        and not (follows_unit and tokens[at].key == "each")
        and not is_pace {
      return true
    }
  }

  false
}

type Scanner {
  vocabulary: read Vocabulary,
  catalog: read Catalog,
  peppers: Peppers?,
  step: Size,
  text: Str,
  tokens: List<Token>,
  is_repeated: Bool,
  last_marinade: Size?,
  follows_greasing: Bool,  // The last mention, in this step or the one before, greased something.
  follows_cooking: Bool,   // What was last mentioned, in any step, was added or cooked.
  verb: Size? = none,      // the position of the latest
  mentions: List<Mention> = [],
  floor: Size = 0,           // the position after the last mention
  searched: Size = 0,        // where the last search for a portion that runs on began
  cooks_from: Size? = none,  // the position after a verb such as "fry", until it's done with
  cooks_last_step: Reference? = none,
  last_with: Size = 0,  // the position of the latest "with"
  follows_share: Bool = false,  // The sentence has had a "half the" or the like.
  follows_the: Bool = false,  // The last mention's run has had a "the". It's only kept for peppers.
}

// Returns where to look next.
fn Scanner.read_at(edit self, at: Size) -> Size {
  name = @name_at(at) else {
    if @read_pieces(at) is some(end) { return end }
    if @says_to_marinate(at) { @last_marinade = @step }
    if @tokens[at].key == "with" { @last_with = at }
    if is_verb(@vocabulary, @tokens, at) {
      @verb = at
      @read_cooking_verb(at)
    }

    return @read_unnamed(at) else @read_unknown_food(at) else at + 1
  }

  if @vocabulary.skip(:product, @tokens, at) is some(end) and end > name.end { return end }
  if @is_unit(at, name.end) or @is_source(name) { return name.end }
  is_greasing = @is_greasing_verb(at, name.end)
  if is_greasing or @is_verb(at, name.end) {
    // "Butter the bread" takes butter, but "cream the sugar" takes no cream.
    if is_greasing or @vocabulary.has(:coat, @tokens, at) {
      @add(
        Lead { start: at },
        if is_greasing { :greasing } else { :coating },
        at,
        name.end,
        name.meaning,
      )
    }

    @verb = at
    return name.end
  }

  var lead = @read_turn(at, name) else @lead_before(at)
  var end = @read_part(name.end, edit lead.portion)
  if @vocabulary.skip(:product, @tokens, end) is some(product_end) {
    @inherit(edit lead)
    if @is_before_product(lead, end) { return @pass_over(lead, at, product_end) else end }
  }

  end = @read_bracketed_amount(end, edit lead.portion)
  next = @read_kept_back(end, name.meaning, edit lead)
  if next > end { lead.keeps_back = true }
  @inherit(edit lead)
  target = if name.meaning is :everything(all) {
    @read_everything(edit lead, at, end, all)
  } else {
    @which_pepper(lead, at, end) else name.meaning
  }

  @add(lead, @cue_for(lead, end), at, end, target)
  if next > end {
    @mentions[@mentions.size - 1].kept_end = @tokens[next - 1].end
  }

  @floor = next
  next
}

// Sets each mention's `is_lifted` and `lifts`, counting on from `earlier`, and returns the count
// after this step.
fn Scanner.count_lifts(edit self, earlier: Size) -> Size {
  named = @mentions.filter(mention => mention.is_of_list())
  lead_starts = Set.of(named.map(mention => mention.lead.start))
  name_ends = Set.of(named.map(mention => mention.end))

  var starts = List<Size>(), has_object = false
  for at, token in @tokens {
    next = @vocabulary.skip(:lift, @tokens, at) else continue

    // "Set the ham aside", or "remove the ham and set aside".
    ends_verb = token.key is "aside" | "back"
      and (has_object or (at > 0 and name_ends.has(@tokens[at - 1].end)))
    if ends_verb or lead_starts.has(skip_any(@tokens, next, ["out", "off"])) {
      has_object = true
    } else {
      starts.push(token.start)
    }
  }

  for edit mention in @mentions {
    mention.is_lifted = has_object and mention.cue is not :adding
    mention.lifts = earlier + starts.partition_point(start => start <= mention.end)
  }

  earlier + starts.size
}

// "Without marinating" doesn't.
fn Scanner.says_to_marinate(self, at: Size) -> Bool {
  @vocabulary.has(:marinate, @tokens, at)
    and (at == 0 or not @vocabulary.has(:hold, @tokens, at - 1))
}

// Sorts out "everything else", "all the ingredients" and "the secret ingredients".
fn Scanner.read_everything(
  self,
  edit lead: Lead,
  at: Size,
  end: Size,
  all: [IngredientId],
) -> Target {
  is_after_product = lead.start == at
    and at > @floor
    and @verb != at - 1
    and @vocabulary.has(:product, @tokens, at - 1)
  if is_after_product { lead.start -= 1 }
  if is_after_product or lead.is_described { return :group([]) }

  is_explicit = @tokens[lead.start..end].any(token => token.key is "all" | "else")
    or key_at(@tokens, lead.start - 1) == "all"
  if is_explicit and lead.portion is :plain { lead.portion = :share_of_rest(Fraction.of(1)) }
  :everything(copy all)
}

// The name is at `at`, and the whole mention goes on to `end`.
fn Scanner.add(edit self, lead: Lead, cue: Cue, at: Size, end: Size, target: Target) {
  // What follows "the rest slowly" is read as if it came straight after "the rest".
  next = if target is :unnamed and lead.asks_for_all() { @skip_manner(end) } else { end }
  motion = @motion_for(lead, next)
  mention = Mention {
    step: @step,
    wording: wording(@text, @tokens[lead.start..end]),
    end: @tokens[end - 1].end,
    name: copy @tokens[at..end],
    qualifier: key_at(@tokens, at - 1),
    target,
    lead,
    cue,
    motion,
    is_cooked: @is_cooked(lead, cue),
    is_set_aside: motion is none and @is_set_aside(lead, next),
    names_mixture: cue is :combining
      and target is not :group(_) | :everything(_)
      and @begins_mixture(),
    is_repeated: @is_repeated,
    last_marinade: @last_marinade,
  }

  if @peppers is not none { @follows_the = lead.has_the() or @is_in_run_with_the(lead) }
  if lead.is_share() { @follows_share = true }
  @floor = next
  @follows_greasing = cue is :greasing
  @follows_cooking = mention.adds_or_cooks()
  if not mention.is_cooked { @cooks_from = none }
  @mentions.push(mention)
}

// Returns true if the latest verb mixes, and no ingredient has been named since.
fn Scanner.begins_mixture(self) -> Bool {
  verb = @verb else return false
  last = @mentions.last_where(mention => mention.target is not :something_else)
  if not @vocabulary.has(:combine, @tokens, verb)
      or (last is some(named) and named.lead.start > verb) {
    return false
  }

  // "Fold in gently" adds, though "mix in a bowl" doesn't.
  is_adding = @vocabulary.skip(:add, @tokens, verb) is some(end)
    and skip_cookware(@vocabulary, @tokens, end) is none
  is_noun = not @begins_action(verb) and key_at(@tokens, verb + 1) is "," | "and" | "with"
  not is_adding and not is_noun
}

// The mention goes on to `end`.
fn Scanner.cue_for(self, lead: Lead, end: Size) -> Cue {
  if @is_in_list(lead) {
    cue = @mentions[@mentions.size - 1].cue
    return if cue is :greasing and not lead.claims_no_part() { :coating } else { cue }
  }

  if lead.claims_no_part()
      and is_smeared_on_cookware(@vocabulary, @tokens, lead.start, end, @follows_greasing) {
    return :greasing
  }

  read_cue(@vocabulary, @tokens[..lead.start], @verb)
}

fn Scanner.motion_for(self, lead: Lead, end: Size) -> Motion? {
  if @is_in_list(lead) {
    motion = @mentions[@mentions.size - 1].motion
    return if motion == :back and lead.portion is not :plain { :beside } else { motion }
  }

  // "Rest 2 of the steaks" takes out what's cooked, and asks for no more.
  if lead.portion is not :plain and is_resting(@vocabulary, @tokens, lead.start - 1) { return :out }
  read_motion(@vocabulary, @tokens, lead.start, @list_end(end))
}

// In "take the ham and the peas out", the "out" comes after the whole list.
fn Scanner.list_end(self, end: Size) -> Size {
  var last = end
  loop {
    next = skip_separator(@tokens, last)
    if next == last { break }
    last = @name_at(@vocabulary.skip_all(:article, @tokens, next))?.end else break
  }

  last
}

// Returns true if this lead has the last mention's portion, or only a comma or "and" is between
// them.
fn Scanner.is_in_list(self, lead: Lead) -> Bool {
  if lead.is_inherited { return true }
  not @mentions.is_empty() and lead.start > @floor and skip_separator(@tokens, @floor) == lead.start
}

fn Scanner.lead_before(self, at: Size) -> Lead {
  read_lead(@vocabulary, @tokens[..at], @floor, @follows_share)
}

fn Scanner.name_at(self, at: Size) -> Found<Target>? { @catalog.find(@vocabulary, @tokens, at) }

fn Scanner.begins_clause(self, at: Size) -> Bool {
  key_at(@tokens, at - 1) is "" | "," | ";" | ":" | "and" | "then" | "lightly"
}

// Returns true for "butter two tins" or "then butter and line a tin".
fn Scanner.is_greasing_verb(self, at: Size, end: Size) -> Bool {
  if end > at + 1 or not @vocabulary.has(:smear, @tokens, at) { return false }
  if skip_cookware(@vocabulary, @tokens, skip_joined_verbs(@vocabulary, @tokens, end)) is none {
    return false
  }

  lead = @lead_before(at)
  if lead.is_definite or lead.portion is not :plain { return false }
  has_determiner =
    @vocabulary.has(:article, @tokens, end) or read_quantity(@vocabulary, @tokens, end) is not none
  if has_determiner or key_at(@tokens, end) == "each" { return true }

  // In "melt the chocolate and butter and line a tin", it's still the butter.
  (@begins_clause(at) or is_adverb(key_at(@tokens, at - 1)))
    and (@follows_greasing or not @is_in_list(lead))
}

// Returns true for the first word of "Cream the butter" or "then flour a board".
fn Scanner.is_verb(self, at: Size, end: Size) -> Bool {
  before = key_at(@tokens, at - 1)
  is_action = @vocabulary.has(:action, @tokens, at)
  follows_adverb = before == "now" or has_adverb_ending(before)
  if end > at + 1 or not (@begins_clause(at) or (is_action and follows_adverb)) { return false }

  next = key_at(@tokens, end)
  if next == "the" or (next == "a" and not @is_pace(end)) { return true }

  // "Mince 2 onions", or "peel them, then mince".
  has_count = read_number(@vocabulary, @tokens, end) is some(count)
    and @name_at(@vocabulary.skip_all(:descriptor, @tokens, count.end)) is not none
  is_preparing = @vocabulary.has(:prepare, @tokens, at)
    and (has_count or (before == "then" and not @follows_cooking))
  is_mixing = @vocabulary.has(:combine, @tokens, at) and @is_portion_next(end)
  is_action
    and (at == 0 or next == "together" or @name_at(end) is not none or is_preparing or is_mixing)
}

// Returns true for "100 g butter" or "half of the soft butter".
fn Scanner.is_portion_next(self, at: Size) -> Bool {
  amount_end = read_quantity(@vocabulary, @tokens, at)?.end else at
  start = @vocabulary.skip_all(:article, @tokens, skip_any(@tokens, amount_end, ["of"]))
  key_at(@tokens, at) != "of"
    and @name_at(@vocabulary.skip_all(:descriptor, @tokens, start)) is not none
}

// Returns true for what follows the name in "and eggs a little" or "and sugar a spoonful at a
// time".
fn Scanner.is_pace(self, at: Size) -> Bool {
  if @vocabulary.has(:vague, @tokens, at) { return true }
  var end = at + 1
  while end < at + longest_unknown_name and not @vocabulary.has(:connector, @tokens, end) {
    end += 1
  }

  key_at(@tokens, end) == "at" and @vocabulary.has(:repeat, @tokens, end)
}

// Returns true for "cloves" in "2 cloves of garlic", even if the spice is listed too.
fn Scanner.is_unit(self, at: Size, end: Size) -> Bool {
  @vocabulary.units.find(@tokens, at)?.end == end
    and @name_at(skip_any(@tokens, end, ["of"])) is not none
}

// Returns true for the listed apple of "apple cider vinegar". One that isn't listed is left to be
// flagged, since "chilli oil" may not be the oil that's on the list.
fn Scanner.is_source(self, name: Found<Target>) -> Bool {
  if name.meaning is :unlisted(_) or @tokens[name.end - 1].is_plural { return false }
  next = if @is_unknown(name.end) { name.end + 1 } else { name.end }
  end = @vocabulary.skip(:derived, @tokens, next) else return false
  @name_at(end - 1) is not none
}

// Reads the rest of "lemon juice" or "2 garlic cloves", where it's the unit.
fn Scanner.read_part(self, at: Size, edit portion: Portion) -> Size {
  unit =
    @vocabulary.units.find(@tokens, at) else return @vocabulary.skip(:part, @tokens, at) else at
  if unit.meaning.dimension is not :count(_) { return at }
  if portion is :one { portion = :measured(Quantity.one_of(Unit.item(), at)) }

  if edit portion is :measured(quantity) and quantity.measure.unit.is_item() {
    quantity.measure.unit = unit.meaning
  }

  unit.end
}

// Reads the end of "the butter (50 g)".
fn Scanner.read_bracketed_amount(self, at: Size, edit portion: Portion) -> Size {
  if portion is not :plain or key_at(@tokens, at) != "(" { return at }
  quantity = read_quantity(@vocabulary, @tokens, at + 1) else return at
  if key_at(@tokens, quantity.end) != ")" { return at }
  portion = :measured(quantity)
  quantity.end + 1
}

// A product's word is at `end`. Returns true for "the flour mix", and false for "add flour mix
// well".
fn Scanner.is_before_product(self, lead: Lead, end: Size) -> Bool {
  lead.has_the() or not @vocabulary.has(:action, @tokens, end)
}
