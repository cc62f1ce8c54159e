// Tells the vegetable from the seasoning, by one simple rule that README.md gives.
part of scanner

data Peppers { vegetable: Candidate, seasonings: List<Candidate> }

// Returns none unless the list has one counted pepper, and seasoning pepper with no amount.
fn find_peppers(vocabulary: Vocabulary, catalog: Catalog) -> Peppers? {
  :listed(candidates) =
    try catalog.find(vocabulary, tokenize("pepper"), 0)?.meaning else return none
  [vegetable] =
    candidates.filter(candidate => catalog.ingredients[candidate.id].is_counted()) else return none
  seasonings = candidates.filter(candidate => {
    ingredient = catalog.ingredients[candidate.id]
    ingredient.quantity is none and not ingredient.is_in_group(vocabulary, "vegetables")
  })

  if seasonings.is_empty() { none } else { Peppers { vegetable, seasonings } }
}

// The name is from `at` to `end`. Returns none for any wording that the rule doesn't cover.
fn Scanner.which_pepper(self, lead: Lead, at: Size, end: Size) -> Target? {
  peppers = try @peppers
  if end > at + 1 or @tokens[at].key != "pepper" or @tokens[at].is_plural { return none }
  if @follows_salt(lead) or @precedes_salt(end) or @follows_season_with(lead) {
    return :listed(peppers.seasonings)
  }

  // "The sliced pepper" is the pepper, but "the ground pepper" and "the cracked pepper" aren't.
  is_qualified = key_at(@tokens, at - 1) == "ground" or (lead.start < at and @is_unknown(at - 1))
  is_the_pepper = lead.has_the() or (lead.portion is :plain and @is_in_run_with_the(lead))
  if is_the_pepper and not is_qualified { :listed([peppers.vegetable]) } else { none }
}

fn Scanner.is_in_run_with_the(self, lead: Lead) -> Bool {
  match @run_before(lead.start, 0) {
    some(:last_mention) => @follows_the
    some(:unlisted(name)) => name.lead.has_the()
    none => false
  }
}

fn is_salt(name: [Token]) -> Bool { name.any(token => token.key == "salt") }

fn Scanner.follows_salt(self, lead: Lead) -> Bool {
  (lead.portion is :plain or lead.is_inherited)
    and skip_separator_back(@tokens, lead.start) == @floor
    and @mentions.last() is some(last)
    and is_salt(last.name)
}

fn Scanner.precedes_salt(self, end: Size) -> Bool {
  next = skip_separator(@tokens, end)
  if next == end { return false }
  var at = @vocabulary.skip_all(:descriptor, @tokens, @vocabulary.skip_all(:article, @tokens, next))
  while @is_unknown(at) { at += 1 }  // "flaky sea salt"
  name = @name_at(at) else return false
  is_salt(@tokens[at..name.end]) and not @is_name_a_verb(at, name.end)
}

// It can't go by the vocabulary's words for seasoning, since "top with" is one of them.
fn Scanner.follows_season_with(self, lead: Lead) -> Bool {
  verb = @verb else return false
  @tokens[verb].key is "season" | "seasoning"
    and @last_with > verb
    and key_at(@tokens, lead.start - 1) is "with" | "," | "and"
}
