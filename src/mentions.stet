// A phrase in a step that names food, such as "half the butter". scanner.stet finds them,
// resolve.stet works out what they mean, and kitchen.stet decides what they take.
import ./catalog { IngredientId, Target }
import ./cue { Cue }
import ./motion { Motion }
import ./portion { Lead }
import ./tokens { Token }

pub data Mention {
  // Its words, which never change.
  step: Size,  // from 0
  wording: Text,
  end: Size,  // an offset in the step's text
  name: List<Token>,
  qualifier: Text,  // the key of the token before the name

  // What it's of, and how much. resolve.stet refines these by the other mentions.
  target: Target,
  section: Text? = none,  // the part of the list that its step is about
  lead: Lead,

  // What's being done with it.
  cue: Cue,
  motion: Motion?,
  is_cooked: Bool,      // "fry the onions", or "slice the onions and fry"
  is_set_aside: Bool,   // It's set aside, reserved or transferred.
  names_mixture: Bool,  // It's the eggs of "beat the eggs with the milk".

  context: Context,
}

// What the rest of a mention's sentence says, and the steps before it.
pub data Context {
  is_alone: Bool = false,   // Its step names no other ingredient.
  is_repeated: Bool,        // Its sentence says "on each" or "at a time".
  is_lifted: Bool = false,  // Its sentence takes out what it names, as in "drain the pasta".
  lifts: Size = 0,          // how many words before it take something out, but don't say what
  last_marinade: Size?,     // the latest step that says to marinate, before this mention
}

pub fn Mention.is_of_list(self) -> Bool { @target is :listed(_) | :group(_) | :everything(_) }

// Returns the ingredients that a name or a group most likely means.
pub fn Mention.likeliest(self) -> List<IngredientId> {
  match @target {
    :listed(candidates) =>
      candidates.filter(candidate => not candidate.is_spare).map(candidate => candidate.id)
    :group(members) | :everything(members) => members
    :pieces(_) | :unlisted(_) | :rest(_) | :unnamed | :something_else => []
  }
}

// Returns false for a mention that leaves an ingredient out, or only greases with it.
pub fn Mention.goes_into_food(self) -> Bool { @cue is not :holding | :greasing }

// Returns false for a mention that never takes anything out or puts it back.
pub fn Mention.can_move(self) -> Bool {
  @goes_into_food()
    and (@target is :listed(_) or (@target is :group(members) and not members.is_empty()))
}

pub fn Mention.adds_or_cooks(self) -> Bool {
  match @cue {
    :adding => true
    :combining | :preparing | :watching | :neutral => @is_cooked and not @is_set_aside
    :coating | :greasing | :holding | :reserving => false
  }
}

// Mixing it with something else adds it too.
pub fn Mention.puts_in(self) -> Bool {
  @adds_or_cooks() or (@cue is :combining and @target is :listed(_) and not @context.is_alone)
}

// Returns true for "save the remaining ham".
pub fn Mention.saves_rest(self) -> Bool {
  @cue is :reserving and @lead.portion is :share_of_rest(_)
}

pub fn Mention.asks_for_rest(self) -> Bool {
  (@lead.is_rest or @lead.portion is :share_of_rest(_)) and @cue is not :watching | :holding
}

pub fn Mention.sets_portion_aside(self) -> Bool { @is_set_aside and @lead.portion is not :plain }

// "Put everything in a pot" begins a recipe, but "stir everything" is about what's in it.
pub fn Mention.takes_from_group(self, is_first: Bool) -> Bool {
  @target is :group(_) or is_first or @cue is :adding or @lead.portion is :share_of_rest(_)
}

// Returns true if a bracket after it has to name the food, as after "the dry ingredients" or "half
// of the rest". A stated amount has a bracket only if it's short, and that's just "only 5 g left".
pub fn Mention.leaves_food_unsaid(self) -> Bool {
  match @target {
    :listed(_) | :pieces(_) => false
    :rest(_) => @lead.portion is not :measured(_)
    :group(_) | :everything(_) | :unlisted(_) | :unnamed | :something_else => true
  }
}
