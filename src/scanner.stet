// Reads each step from left to right, and finds where it mentions ingredients.
part scanner_cooking
part scanner_kept
part scanner_names
part scanner_pepper
part scanner_runs
part scanner_turns
part scanner_unlisted
part scanner_verbs

import ./adverbs { has_adverb_ending, is_adverb }
import ./catalog { Candidate, Catalog, IngredientId, Target }
import ./cookware { is_smeared_on_cookware, skip_cookware, skip_joined_verbs }
import ./cue { Cue, is_resting, is_verb, read_cue }
import ./fraction { Fraction }
import ./keeping { LateKeeping }
import ./layout { Passage }
import ./measure { Unit }
import ./mentions { Context, Mention }
import ./more { read_bare_more }
import ./motion { Motion, read_motion, sets_aside }
import ./phrases { Found }
import ./portion { Keeping, Lead, Portion, Stretch, read_lead }
import ./quantity { Quantity, read_number, read_quantity, read_range, read_unit }
import ./rest { RestReader, target_without_name }
import ./step_tokens { tokenize_step }
import ./temperatures { may_be_celsius }
import ./tokens {
  Token, is_word_at, key_at, skip_any, skip_separator, skip_separator_back, tokenize, wording,
}
import ./unknown_words { is_amount_word, is_unknown_word }
import ./unnamed { bare_end }
import ./vocabulary { Role, Vocabulary }

pub data Scan {
  mentions: List<Mention>,
  late_keepings: Map<Size, LateKeeping>,  // by step
}

pub fn scan(vocabulary: Vocabulary, catalog: Catalog, sentences: [Passage]) -> Scan {
  var mentions = List<Mention>(), lifts = 0, is_pan_empty = true
  var last_marinade: Size? = none, late_keepings = Map<Size, LateKeeping>()
  peppers = find_peppers(vocabulary, catalog)
  for step, sentence in sentences {
    tokens = tokenize_step(vocabulary, sentence.text)
    is_repeated = says_to_repeat(vocabulary, tokens)

    var scanner = Scanner {
      vocabulary,
      catalog,
      peppers,
      step,
      text: sentence.text,
      tokens,
      is_repeated,
      last_marinade,
      follows_greasing: mentions.last() is some(last)
        and last.cue is :greasing
        and last.step + 1 == step,
      follows_cooking: mentions.last()?.adds_or_cooks() == true,
    }

    var at = 0
    while at < scanner.tokens.size { at = scanner.read_at(at) }
    if scanner.find_late_keeping() is some(late) { late_keepings[step] = late }
    last_marinade = scanner.last_marinade
    if scanner.cooks_last_step is some(reference) {
      cook_last_step(edit mentions, step, reference, is_pan_empty)
    }

    if scanner.follows_cooking or scanner.mentions.any(mention => mention.adds_or_cooks()) {
      is_pan_empty = false
    }

    lifts = scanner.count_lifts(lifts)
    is_alone = scanner.mentions.count(mention => mention.target is :listed(_) | :group(_)) == 1
    for edit mention in scanner.mentions { mention.context.is_alone = is_alone }
    mentions.append(take scanner.mentions)
  }

  Scan { mentions, late_keepings }
}

// "1 tsp each of", "per side" and "a few tablespoons at a time" don't repeat an amount.
pub fn says_to_repeat(vocabulary: Vocabulary, tokens: [Token]) -> Bool {
  for at in 0..tokens.size {
    end = vocabulary.skip(:repeat, tokens, at) else continue
    follows_unit = at > 0 and vocabulary.units.find(tokens, at - 1) is not none
    is_pace = tokens[at].key == "at"
      and ((at > 0 and is_amount_word(vocabulary, tokens, at - 1))
        or (follows_unit and at > 1 and is_amount_word(vocabulary, tokens, at - 2)))
    if key_at(tokens, end) != "side"
        and not (follows_unit and tokens[at].key == "each")
        and not is_pace {
      return true
    }
  }

  false
}

type Scanner {
  vocabulary: read Vocabulary,
  catalog: read Catalog,
  peppers: Peppers?,
  step: Size,
  text: Str,
  tokens: List<Token>,
  is_repeated: Bool,
  last_marinade: Size?,
  follows_greasing: Bool,  // The last mention, in this step or the one before, greased something.
  follows_cooking: Bool,   // What was last mentioned, in any step, was added or cooked.
  verb: Size? = none,      // the position of the latest
  mentions: List<Mention> = [],
  floor: Size = 0,           // the position after the last mention
  searched: Size = 0,        // where the last search for a portion that runs on began
  cooks_from: Size? = none,  // the position after a verb such as "fry", until it's done with
  cooks_last_step: Reference? = none,
  last_with: Size = 0,  // the position of the latest "with"
  follows_share: Bool = false,  // The sentence has had a "half the" or the like.
  follows_the: Bool = false,  // The last mention's run has had a "the". It's only kept for peppers.
}

// Returns where to look next.
fn Scanner.read_at(edit self, at: Size) -> Size {
  name = @name_at(at) else return @read_other_word(at)
  @skip_other_sense(at, name) else @read_name_as_verb(at, name) else @read_name(at, name)
}

// No food's name begins here, but a mention still may.
fn Scanner.read_other_word(edit self, at: Size) -> Size {
  if @read_pieces(at) is some(end) { return end }
  @note_verb(at)
  @read_unnamed(at) else @read_product(at) else @read_unknown_food(at) else at + 1
}

// The name is at `at`, and the whole mention goes on to `end`. The words after it begin there too,
// or at `after` if some are passed over.
fn Scanner.add(
  edit self,
  lead: Lead,
  cue: Cue,
  at: Size,
  end: Size,
  target: Target,
  after: Size? = none,
) {
  next = after else end
  motion = @motion_for(lead, next)
  mention = Mention {
    step: @step,
    wording: wording(@text, @tokens[lead.start..end]),
    end: @tokens[end - 1].end,
    name: copy @tokens[at..end],
    qualifier: key_at(@tokens, at - 1),
    target,
    lead,
    cue,
    motion,
    is_cooked: @is_cooked(lead, cue),
    is_set_aside: motion is none and @is_set_aside(lead, next),
    names_mixture: cue is :combining
      and target is not :group(_) | :everything(_)
      and @begins_mixture(),
    context: Context { is_repeated: @is_repeated, last_marinade: @last_marinade },
  }

  if @peppers is not none { @follows_the = lead.has_the() or @is_in_run_with_the(lead) }
  if lead.is_share() { @follows_share = true }
  @floor = next
  @follows_greasing = cue is :greasing
  @follows_cooking = mention.adds_or_cooks()
  if not mention.is_cooked { @cooks_from = none }
  @mentions.push(mention)
}

// The mention goes on to `end`.
fn Scanner.cue_for(self, lead: Lead, end: Size) -> Cue {
  if @is_in_list(lead) {
    cue = @mentions[@mentions.size - 1].cue
    return if cue is :greasing and not lead.claims_no_part() { :coating } else { cue }
  }

  if lead.claims_no_part()
      and is_smeared_on_cookware(@vocabulary, @tokens, lead.start, end, @follows_greasing) {
    return :greasing
  }

  read_cue(@vocabulary, @tokens[..lead.start], @verb)
}

fn Scanner.motion_for(self, lead: Lead, end: Size) -> Motion? {
  if @is_in_list(lead) {
    motion = @mentions[@mentions.size - 1].motion
    return if motion == :back and lead.portion is not :plain { :beside } else { motion }
  }

  // "Rest 2 of the steaks" takes out what's cooked, and asks for no more.
  if lead.portion is not :plain and is_resting(@vocabulary, @tokens, lead.start - 1) { return :out }
  read_motion(@vocabulary, @tokens, lead.start, @list_end(end))
}

// In "take the ham and the peas out", the "out" comes after the whole list.
fn Scanner.list_end(self, end: Size) -> Size {
  var last = end
  loop {
    next = skip_separator(@tokens, last)
    if next == last { break }
    last = @name_at(@vocabulary.skip_all(:article, @tokens, next))?.end else break
  }

  last
}

// Returns true if this lead has the last mention's portion, or only a comma or "and" is between
// them.
fn Scanner.is_in_list(self, lead: Lead) -> Bool {
  if lead.is_inherited { return true }
  not @mentions.is_empty() and lead.start > @floor and skip_separator(@tokens, @floor) == lead.start
}

fn Scanner.lead_before(self, at: Size) -> Lead {
  read_lead(@vocabulary, @tokens[..at], @floor, @follows_share)
}

fn Scanner.name_at(self, at: Size) -> Found<Target>? { @catalog.find(@vocabulary, @tokens, at) }
