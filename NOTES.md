# Notes

## Rules that must always hold
1. An ingredient's step amounts and its unused remainder add up exactly to what the list says, times
   the factor if it's scaled. If `--round` rounds that, they add up exactly to the rounded quantity.
2. What's already in the pan is never added again: not by mentioning it, taking it out, putting it
   back, resting it or setting some aside, nor by adding a mixture under its name. Setting aside
   what's been cooked never changes what the cooking step gets.
3. Weight never becomes volume, or volume weight, unless somebody supplied the density for that very
   food.
4. An unclear mention keeps its wording, and is given no amount, scaled or not.
5. No word of the instructions is lost or changed, except a number that's taken for a step's: one
   that's wrapped to the start of a line, or is a sentence by itself.
6. The cook is told of each ingredient that's never used, used twice over or never listed, except
   that:
   - marinating, or a word for taking out that names no ingredient, excuses one more adding of
     everything
   - only "add", "stir in" and the like count as a second use, and naming a group again never does
   - a mixture goes in once by its first ingredient's name
   - a more exact name means the listed food until other names have had all of that.
7. Greasing a tin with no stated amount never takes what another step needs.
8. "The remaining" gives each listed ingredient in its run the same amount, whatever the order of
   the names. The exception is pepper, whose place beside salt decides which pepper is meant.
9. Scaling and rounding change only amounts. Each step keeps its words, ingredients and timers.
   - Without `--round`, each amount is exactly the unscaled one times the factor.
   - `--round` changes no kind of flag, and makes no amount 0. Where a step's bracket and its "+"
     line give the same number and unit without it, they do with it.
10. Scaling never multiplies an amount that's read as being for each one, and always says so.
11. These ways to word one thing give the same amounts, scaled or not. README.md gives the words
    that each covers, and the limits.
    - A shortened unit inside a sentence can have a full stop or none. That changes no timer or kind
      of flag either.
    - A sentence that begins with a capital can follow a temperature in C or in F. It gets the same
      steps and flags too.
    - A line's amount can come first, or after its name and note.
    - With no name, "50 ml more" or "2 more tbsp" can stand for "another 50 ml" or "another 2 tbsp".
    - A portion of "the rest" can name the one unfinished ingredient or not.
    - "The rest" can say how or when to add it or not.
12. A timer never comes from just part of a time written with a colon.

## Other rules
### Lines and sentences
- If any file can't be read or has no recipe in it, nothing is printed.
- Bullets and step numbers are dropped. Introductions, tips and lines such as "Serves 4" become
  notes, and so does "Prep: 10 minutes" above the list. The steps go on after a tip at their next
  number.
- After a line that seems to be wrapped in mid-sentence, a number is a step's only if it begins a
  list or is the next in turn, and the steps don't go on without it. Inside a paragraph, it's any
  whole number under 100 that's a sentence by itself.
- README.md's rule for a unit's full stop holds across a wrapped line too, and one word of a listed
  name will do, as in "1 Tbsp. Dijon". It isn't for a time, so "5 min. Rice should be soft" is two
  steps. In "1 hr. 10 min before the end" and "1 hr. 2 loaves will fit", the stop ends the time,
  though not the step.
- After a `short_unit` or at the end of a line, a unit's stop doesn't end the sentence if the amount
  plainly goes on: with more of it, as in "2 dl. (200 g)", or with a lower-case word that's no verb,
  as in "2 dl. of milk", in a paragraph that begins with a capital.
- A line of the list can hold several ingredients, each with its own note. One that the vocabulary
  lacks needs a weight or a volume. "2 eggs plus 1 yolk" is two. A label such as "Topping:" before
  a quantity is a note, and makes no group.
- If a line has a number in its note too, as in "Flour (120 g): 1 cup" or "Steaks, 200 g each: 2",
  the later amount is the line's. It isn't if words follow it, as in "Eggs (3) - 1 for glazing", if
  it's after "plus", or if both are weights or volumes with no bracket, as in "Flour 200 g - 7 oz".

### Quantities and densities
- Before g or ml, a dot before three digits marks thousands, unless it's after 0, and so does a
  space before "000". That goes for both ends of a range. In the vocabulary, a dot is always a
  decimal point.
- "1 cup minus 2 tbsp", or "less 2 tbsp", is 7/8 cup.
- Cups and spoons are US ones, of 240, 15 and 5 ml, and a pint is 480 ml.
- A range such as "2-3 tbsp" is counted at its upper end. Using just the lower end isn't flagged.
- "Thick", "thin", "fat" and "plump" describe a unit that's straight after them, as "large" does,
  even one that the vocabulary lacks, as in "2 thick strips of ham". In "add the fat piece by
  piece", it's the food.
- "1 cup (120 g) flour" supplies a density, for that ingredient alone. The vocabulary's is for that
  food and its synonyms, so flour's isn't used for "rye flour". Conversions aren't chained, as from
  sticks to spoons to grams.
- With "cooked" or "dried" on its line, an ingredient needs a density under that name. If the word
  is in a note such as "about 3 cups cooked" or "or dried", the vocabulary's aren't used at all.
  Either word rules out the vocabulary's counts too, such as grams per egg.
- A density under a longer name, such as "cooked rice" or "rye flour", leaves that its shorter names
  and its groups. If plain rice is listed too, "the rice" then means the plain one.

### Timers
- A timer needs a number, so "overnight" and "a few minutes" stay as words. Times are rounded to
  whole seconds. "3 minutes per side" is one timer of 3 minutes.
- A whole number under 60 straight after hours is minutes, as in "1 hr 30" or "1h30m", unless
  another unit or "times" follows it. The words "a" and "one" aren't.
- "Between 5 and 7 minutes" is a range, and so is "10/15 minutes", either way round. A pair is a
  fraction if it's 1/2, follows a whole number, is one character such as ¾, or isn't before minutes.

### Portions
- "Half the butter" is half of what was listed, and "half the remaining butter" is half of what's
  left. "Half of the 200 g butter" is 100 g, and "the 70% chocolate" is all of it.
- The first plain mention takes all of an ingredient, unless it only prepares what later steps share
  out, as in "Grate the cheese. Add half the cheese", or "all but 20 g". A later "1 cup stock"
  shares it out just as "1 cup of the stock" does, if the rest is asked for after that.
- "A little of the butter" and "some of the butter" are unknown amounts. After an unclear amount,
  "the rest" of that ingredient is unclear too, and no leftover is flagged.
- An ingredient with no amount is attached without one, and again for each "season with salt".
- "Quarter the onions" cuts them all, but "add quarter the onions" is a share.
- "A further" is "another", so "a further egg" is one egg, and "a further minute" is a timer.
- "The first egg", clove or tin is that same one if it's named again. After "fry 2 eggs", "turn the
  second egg" is one of those. "The third of the eggs" is a share.
- Words that only give an amount, as in "a little at a time" or "a spoonful", name no food and
  aren't flagged. Nor do they repeat a portion, so "half the milk, a little at a time" is half. With
  an exact amount, as in "2 tbsp at a time", a portion's total is unknown.
- "The remaining", "the rest of the", "half the" and "1 tsp each" run on through bare names, even
  past one that isn't listed. A name with its own "the" or its own amount begins a new run. "Half
  the flour and sugar" halves the sugar only if a later step asks for more of it. In "the remaining
  6 sheets and mozzarella", it's the rest of the mozzarella.
- After "the remaining", "sheets", "slices" or "rashers" alone is the ingredient that's listed in
  them, if just one was started and not finished before that run. Otherwise it keeps its wording.
- If several ingredients are unfinished, a bare "the rest" is the one that its own sentence used. A
  portion of it, such as "half the rest" or "20 g of the rest", is then unclear and takes nothing. A
  share's bracket names the food, and a stated amount has none but its "(now …)". "What's left in
  the pan" is no ingredient.
- "50 ml more" has the kinds of flag that "another 50 ml" would, but "50 ml more each time" is read
  as repeated (rule 10). Its "(now …)" follows the unit. "25C more" is a temperature.

### Keeping back and leaving out
- After "drain", a measure that's reserved and doesn't say what it's of is the liquid.
- Where README.md keeps back a sentence's first ingredient, a name straight before the "reserving"
  wins only if it's asked for later too. If the step only gets it ready, and later ones ask for both
  parts, it sets the reserved part aside.
- "Other than", "excluding", "aside from" and "with the exception of" leave things out just as
  "apart from" does. But "set the ham aside from the rest" and "aside from the heat", or from a pan,
  set something aside.
- "Everything except half the sugar" is flagged, and leaves the sugar's amounts unknown.

### Names and groups
- A more exact name, such as "icing sugar", is flagged as never listed once other names have had all
  of the sugar. It isn't if the line names it, if "plus extra" covers it, or if it's a part such as
  "egg white".
- Garlic salt, almond butter and the like are foods of their own, so "the salt" never means one.
  Rice flour and coconut cream are kinds of flour and cream. Garlic butter is made in the recipe.
- A listed food before "vinegar", "stock", "oil" or another `derived` word isn't a mention of it,
  even in a list with no commas. If two synonyms are both listed, each means its own line.
- In README.md's rule for pepper, "half the pepper" and "the sliced pepper" count as "the pepper".
  "The ground pepper", "the cracked pepper" and "the peppers" don't.
- "Pasta water", "cooking water" and "cooking liquid", with any food's name before them, add
  nothing, aren't flagged and change no other step, unless the list has them by that name.
- Water and ice are flagged as never listed only if a step measures them. Any food is flagged once.
- A group takes what's unused of its members, apart from those that a later step adds by name, and
  those listed for a purpose, such as "for frying". An unclear group still attaches its members that
  have no amount, such as salt, with no brackets.
- A heading in the list, such as "For the sauce", makes a group. How a sentence opens, as in
  "Topping:", wins over a "for the cake" in it, and over the heading of the method that it's under,
  until the next heading.

### Adding again and taking out
- "Add the sugar" a second time, by any name for all of it, is flagged as used twice, unless it may
  have been taken out between the two. "Drain the pasta" takes out only what its sentence names. If
  some sugar is still unused, it's flagged as unclear.
- What's been prepared, cooked or taken out can be added once with no flag, and so can another part
  of it, such as a lemon's juice or "the reserved ham". Each adding after that is flagged. Mixing it
  with something new, or putting it all back, counts as the first. For the ingredient that a mixture
  is named after, mixing is only preparing. "Whisk in" is adding, and makes no mixture.
- If the step that used an ingredient, or one since, says to marinate, the next adding of it adds
  nothing. If that was of a portion, the rest can follow it. A portion still comes from what's
  unused if there is any, and "season with salt" is still more salt.
- Removing, taking out, lifting out or returning what an earlier step used isn't flagged, and leaves
  that step its amount. "The reserved" adds none afterwards, unless some was kept back unused. "The
  remaining" is what's unused if there is any, and otherwise puts it back. Taking something out is
  its first use if no step has named it, or if it's unused and comes from a store such as the
  fridge.
- Once steps have added or cooked all of an ingredient, setting aside, reserving or transferring a
  portion of it is taking it out. Mixing it with another counts as adding it. What was only
  prepared is still shared out, and after "fry half the onions" it's the unused ones.
- Cooking is any of the vocabulary's `cook` words. One with no object, as in "and fry until soft",
  cooks what its sentence has named since it last added something, or else what the step before
  named. If that step only prepared it and something else is in the pan already, it takes "fry it"
  or "fry them".
- "Rest the steaks" is a plain mention, and so is "rest steaks" where a verb can stand. Resting a
  portion, as in "rest 2 steaks", is taking it out.

### Greasing
- Buttering, oiling, flouring or brushing a tin, tray, pan or dish is greasing, and so is doing it
  with "a little butter". Greasing with "the butter" after a step has used some means that butter.
- "Plus extra" isn't counted, even with an amount. It covers greasing, dusting and "a little".
  Without it, greasing with an ingredient that a later step needs, by name or in a group, is
  flagged.

### Scaling and rounding
- "Serves: 4", "Serves four", "Serves about 4" and "1 serving" say how many it serves too.
  "Serve 4", "Serves a crowd" and a number under 1 don't. A `not_scaled` flag counts for `--strict`.
- In a scaled recipe, `display` and the flags make a counted name agree with its number. A flag that
  says which lines a mention could mean gives their scaled amounts.
- Where the list gives no amount, any stated one in a sentence that repeats is for each one: a
  range, "2 ladles", "2 tbsp of the sauce" and a bare "2 tbsp" too. These aren't: "all but", "the
  reserved", what's kept back or left out, what's watched or taken out after it's gone in, and the
  bare amount of "reduce to 200 ml". "1 tsp each salt and pepper" is one amount, so it gets at most
  one flag.
- "(now …)" has the vocabulary's first name for the step's unit, so "2 tins" doubled is "4 cans". It
  follows the whole of "1 cup (120 g)" or "2 x 400 g tins", and goes inside "the butter (50 g)".
- "Half an onion", "another egg", "a pinch of salt" and "2 ladles of stock" state amounts. "The
  first egg" doesn't, nor does "an onion" if onions are listed by weight. In "half of the 200 g
  butter", it's the 200 g that's restated.
- A weight or a volume is of food even with no name, as in "reduce to 200 ml". A length is only of
  food if it's "a 2 cm piece", or the food is listed by length. "20 C" is cups only before a food,
  and any more is a temperature.
- With `--round`, as few amounts as possible give way. Those that were rounded the wrong way go
  first, then the largest, then the latest, with what's unused as the last.
- A "(now …)" that restates what a step adds, or what's unused, has that same number, even under 10,
  as in "reserving 5 g (now 3 g)". One with no name goes by its own step's "+" lines. One that's of
  an ingredient in g or ml that stays exact is never rounded.
- Both ends of a rounded range are shown, even if they're the same, as in "33 to 33 g". Any unit
  that the vocabulary makes 1 g or 1 ml is rounded as those are.
