# Reviews

## 2027-01-09, of 1e474c6
I tried five whole recipes, about 200 short ones (shares, groups, timers, two units on a line,
`--serves` and `--round`), odd layouts, bad options and files, the same file twice, a full disk, the
program's own output as input, 18,000 jumbled recipes and a 2 MB cookbook. Nothing panicked, and the
cookbook took 3 seconds. The bugs are misreadings, which the proofs don't cover.

Each input is a list, with ";" between its lines, and then a method. They were run under
"Ingredients" and "Method" headings, with `--format text --strict`. "No flag" means exit 0.

### Bugs, worst first
1. **"Half of the rest" takes all of the rest.**
   - Input: `200 g sugar` and `Add 50 g sugar. Add half of the rest. Add the rest.`
   - Right: 50 g, 75 g and 75 g, as "half of the rest of the sugar" gives. NOTES.md says that a bare
     "the rest" is the one unfinished ingredient.
   - Got: "Add half of the rest (150 g sugar)", nothing for step 3, and no flag. "Half the rest",
     "half of the remainder", "20 g of the rest" and "some of the rest" take all 150 g too. "Add half
     the sugar, then half of what's left. Add the rest" gives that second half nothing and the last
     step 100 g, with no flag, where each should get 50 g.
2. **A time with a colon is timed by its last number.**
   - Input: `100 g rice` and `Microwave the rice for 2:30 minutes. Bake for 1:30 hours.`
   - Right: 2:30 and 1:30:00, or at worst no timer.
   - Got: timers of 30 minutes and 30 hours, and no flag.
3. **What a step leaves out is added.**
   - Input: `200 g flour; 50 g walnuts` and `Mix all the ingredients other than the walnuts. Bake.
     Press the walnuts on top.`
   - Right: the walnuts go in step 3, as they do with "apart from".
   - Got: "+ 50 g walnuts" in step 1, none in step 3, and no flag. "Excluding" and "aside from" do
     the same.
4. **A line's own second measure doesn't match it, if both are weights or both volumes.**
   - Input: `1 lb (450 g) beef; 225 g/8 oz butter; 1 cup (250 ml) milk` and `Brown 450 g beef. Add
     8 oz butter. Add 250 ml milk.`
   - Right: all of each, and no flag, since each step asks for just what its line says. That's how
     "1 cup (125 g) flour" and "Add 125 g flour" work.
   - Got: "+ 45000000/45359237 lb beef" and "No step uses the last 359237/45359237 lb beef". The
     butter and the milk are each flagged as asking for more than is left.
5. **"The next two ingredients" is passed over, and a later step gets them.**
   - Input: `200 g flour; 100 g sugar; 100 g butter; 2 eggs` and `Sift the flour. Add the next two
     ingredients. Bake. Beat the remaining ingredients.`
   - Right: the sugar and butter in step 2 and just the eggs in step 4, or else a flag that it's
     unclear, as "the first three ingredients" gets.
   - Got: nothing in step 2, the sugar, butter and eggs in step 4, and no flag.
6. **Ground and fresh coriander are swapped.**
   - Input: `1 tsp ground coriander; 1 bunch fresh coriander` and `Fry the coriander. Top with the
     coriander leaves.`
   - Right: the leaves are the bunch, so step 1 has the ground coriander, or is flagged as unclear.
   - Got: the bunch is fried, then "Top with the coriander leaves (1 tsp ground coriander)", and no
     flag.
7. **The "extra" for greasing comes out of the listed amount, and the main step gets none.**
   - Input: `100 g butter, plus 20 g extra for greasing` and `Grease the tin with 20 g butter. Melt
     the butter.`
   - Right: 100 g in step 2, and no flag. NOTES.md says that "plus extra" covers greasing, even with
     an amount.
   - Got: no butter in step 2, and "No step uses the last 80 g butter". With "the extra 20 g butter"
     and "Melt 100 g butter", step 2 gets 80 g and is flagged.
8. **The yolks and the whites of the same eggs are counted as different eggs.**
   - Input: `4 eggs; 100 g sugar` and `Beat 4 egg yolks with the sugar. Whisk 4 egg whites.`
   - Right: no flag, since four eggs have both. NOTES.md lets another part of an ingredient be added
     once.
   - Got: "4 egg whites" is flagged as asking for more than is left. With 2 yolks and 2 whites, each
     step takes 2 eggs, and "Fry the remaining eggs" then gets none of the 2 that are left.
9. **"The other half of the onion" is a whole onion.**
   - Input: `2 onions` and `Fry half an onion. Add the other half of the onion. Roast the last
     onion.`
   - Right: 1/2, 1/2 and 1.
   - Got: 1/2, 1 and 1/2, and no flag.
10. **"1 hour, 15 minutes" is two timers.**
    - Input: `1 kg beef` and `Roast the beef for 1 hour, 15 minutes.`
    - Right: one timer of 1:15:00, as with no comma.
    - Got: timers of 1:00:00 and 15:00, and no flag.
11. **With `--round`, one reserved amount has two numbers.**
    - Input: `250 g flour` and `Add the flour, reserving 125 g. Add the reserved flour.`, with
      `--scale 2/3 --round`.
    - Right: "reserving 125 g (now 84 g)". NOTES.md says that a "(now …)" that restates what a step
      adds has that same number.
    - Got: 83 g added and "(now 83 g)" reserved, of 167 g, and then "the reserved flour (84 g)". In
      `Set aside 125 g flour. Add the remaining flour. Dust with the reserved 125 g flour.`, 83 g is
      set aside, and comes back as "(now 84 g)".

### For the owner to decide
These follow from a limit that README.md or NOTES.md gives, or could be meant, but could hurt a cook.
Only the first has a flag.

- With `--scale 2/3 --round`, `454 g butter` and `Add 1 lb butter` gives "+ 302 109237/150000 g
  butter", because the unused crumb is under 1/2 and stays exact. That's the kind of number that
  `--round` is meant to remove, and it comes from an everyday pair of units.
- "Roast the chicken for 20 minutes per 500 g, plus 20 minutes" gives a 2 kg chicken two timers of
  20 minutes, where it needs 100.
- Doubled, "balls of 50 g" and "balls weighing 40 g" get "(now 100 g)" and "(now 80 g)", so they'd be
  twice the size for the same baking time. "50 g balls" is left alone. "Add a mug of water" isn't
  scaled.
- "Whip the cream and fold half into the custard. Spread the rest on top" gives step 1 all of the
  cream and step 2 none. With "grate the cheese", it's shared out.
- Unnumbered steps after a line with just "Tip:" become notes, so "Bake for 20 minutes" loses its
  step and its timer. "Heat to gas mark" with "4. Bake" on the next line loses the 4.
- "Mix the flour and sugar. Beat the eggs with the sugar" isn't flagged as used twice, and nor is
  "Mix the sugar and flour. Add the sugar".
- "Add the cumin and pepper" adds the listed red pepper, and "pistachio butter" takes all of the
  listed butter. "Dust with icing sugar" takes all of the listed sugar.
- "Add first egg" takes all three, and "3/4 minute" is timed as 3 to 4 minutes.

## 2027-01-09, second review, of 0b1d542
I looked where the first review didn't: ways of writing a line of the list, lists with headings,
several recipes in one paste, "Serves" lines, added vocabulary, "do not", odd characters and huge
numbers. That was about 300 short recipes. I also compared 3,000 generated recipes, at four factors,
with and without `--round`: the kinds of flag were the same, and the brackets, the "+" lines and the
JSON agreed. Nothing panicked or took a second, even a paste with a 500 KB picture in it.

The inputs are written as above, and " / " is a line break elsewhere. None of these bugs is in the
first review.

### Bugs, worst first
1. **Two parts of a recipe get each other's amounts.**
   - Input: `For the cake:; 200 g flour; 100 g butter; For the topping:; 80 g flour; 50 g butter`
     and `Topping: rub the butter into the flour. / Cake: melt the butter and add the flour.`
   - Right: 50 g and 80 g in step 1, and 100 g and 200 g in step 2, as when "Topping:" and "Cake:"
     have lines of their own. NOTES.md says that a heading settles which butter is meant.
   - Got: the topping has 100 g and 200 g, the cake 50 g and 80 g, and no flag. So does `Prepare the
     topping by rubbing the butter into the flour. For the cake, melt the butter and add the flour.`
2. **A line loses its amount, so scaling leaves it out.**
   - Input: `200 g flour; Milk (whole): 200 ml; Butter, softened: 100 g` and `Mix the flour, milk
     and butter.`, with `--scale 2`.
   - Right: 400 g, 400 ml and 200 g, as with `Milk: 200 ml; Butter: 100 g`, or else a flag.
   - Got: "You need" has "400 g flour", "Milk" and "Butter", the step has the same, and no flag. A
     table's `| Flour | 500 g |` does that too. With `2 Brown onions.`, or with `2` and `eggs` on
     two lines as a web page may paste them, the 2 is dropped as if it were a step's number.
3. **A count and a size are added together.**
   - Input: `two 1/2-lb steaks` and `Fry the steaks.`
   - Right: 2 steaks, as with `two 8-oz steaks`. That's 1 lb.
   - Got: "+ 2 1/2 lb steaks", and no flag. `four 1/4-lb burgers` is 4 1/4 lb, and `four 1/2-inch
     slices bread` is "4 1/2 inches slices bread".
4. **What a step says not to add is added.**
   - Input: `200 g flour; 100 g walnuts` and `Sift the flour. Do not stir in the walnuts yet. Bake.
     Press the walnuts on top.`
   - Right: the walnuts go in step 4, as they do with "Do not add".
   - Got: "+ 100 g walnuts" in step 2, none in step 4, and no flag. "Don't put the walnuts in yet"
     and "without adding the salt" do the same. "Do not add the sugar or egg yet" and "everything
     except the sugar or egg" add the egg, though "sugar and egg" doesn't.
5. **A recipe is scaled by the next recipe's "Serves".**
   - Input, the whole paste, with `--serves 4`: `Soup / Ingredients / 1 onion / Method / Fry the
     onion.`, then `Cake`, `Serves 8` and `Prep 10 mins`, each between blank lines, and then
     `Ingredients / 200 g flour / Method / Sift the flour.`
   - Right: the cake is halved, as it is when pasted alone. The soup doesn't say how many it serves,
     so it's left as written and flagged.
   - Got: the soup is halved to 1/2 onion, with no flag, and has "Serves 8" and "Cake" as its notes.
     The cake is titled "Prep 10 mins", isn't scaled, and is flagged as not saying how many it
     serves. A line such as "A family favourite" in place of "Prep 10 mins" does the same.
6. **A step that begins like a note is taken out of the steps, with its timer.**
   - Input: `200 g flour; 100 g butter` and `1. Rub the butter into the flour. / 2. Makes 12
     biscuits. Bake them for 15 minutes. / 3. Cool.`
   - Right: "Bake them for 15 minutes" is a step with a timer, before "Cool".
   - Got: two steps, "Rub" and "Cool", no timer and no flag. The baking is a note under the title.
     So is "2. Ready in 10 minutes, so drain it then." A step "2. You will need: a rolling pin."
     cuts the recipe in two, and the later steps lose their amounts, though that's flagged.
7. **An amount after the name isn't added to the line's.**
   - Input: `1 cup sugar plus 2 tbsp` and `Add the sugar.`
   - Right: 1 1/8 cups, as with `1 cup plus 2 tbsp sugar`, or else a flag. It doesn't say "extra".
   - Got: 1 cup, and no flag. With `Add 1 cup sugar. Sprinkle with the remaining 2 tbsp sugar.`,
     step 2 gets none, and is flagged as asking for more than is left.
8. **Wedges and halves are counted as whole ones.**
   - Input: `2 onions` and `Roast 2 onion halves. Chop the remaining onion.`
   - Right: 1 and 1, or a flag that step 1 is unclear, as "4 tomato slices" gets.
   - Got: 2 onions in step 1, and step 2 is flagged as asking for more than is left. With `4
     lemons`, "Serve with 4 lemon wedges" takes all four, with no flag. With `1 lemon`, it's "4
     lemon wedges (only 1 left)", and is flagged.
9. **Flour's density is used for rye flour.**
   - Input: `200 g flour (rye)` and `Add 1 cup rye flour.`, with `flour = 120 g per cup` added under
     `[conversions]`.
   - Right: a flag that it needs a density, as `200 g rye flour` gets. Rule 3 of NOTES.md asks for
     "that very food", and NOTES.md gives rye flour as its example.
   - Got: "+ 120 g flour", and a flag only for the 80 g left. `200 g sugar (icing)` takes sugar's
     density, with no flag.
10. **A scaled step still states the old amount.**
    - Input: `100 g butter` and `Melt half (50 g) of the butter. Add the rest of the butter.`, with
      `--scale 3`.
    - Right: "half (50 g (now 150 g))". README.md says that a stated amount is followed by the
      scaled one, as it is in "half the butter (about 50 g)".
    - Got: "Melt half (50 g) of the butter (150 g)", which reads as 50 g out of 150 g, and no flag.
      The "+" line has the right 150 g.
11. **An oven setting is read as a part of the time.**
    - Input: `1 kg beef` and `Bake the beef at gas 4 - 20 minutes. Bake at 350 1/2 hour.`
    - Right: timers of 20:00 and 30:00.
    - Got: "4:00 to 20:00" and "350:30:00", and no flag.
12. **A synonym takes a food out of its group.**
    - Input: `100 g flour; 100 g sugar` and `Mix the dry ingredients.`, with `maida = flour` added
      under `[synonyms]`.
    - Right: both, as with `flour = maida`. The section is for "other names for the same food", and
      later lines add to earlier ones.
    - Got: only the sugar, and "No step uses the flour".
13. **"The final" is flagged as a food.**
    - Input: `300 ml milk` and `Add a third of the milk. Add another third. Add the final third of
      the milk.`
    - Right: no flag, as with "the last third".
    - Got: the right amounts, but `"the final" isn't in the ingredient list`, and exit 1.

### For the owner to decide
These follow from a rule in README.md or NOTES.md, or could be meant, but could hurt a cook. Only
the last has a flag.

- `--serves` goes by the first number of servings that it finds. "One serving has 350 calories"
  above "Serves 4" makes `--serves 2` double the recipe, where it should halve it. "Prep time: 10
  Servings 4" is read as serving 10.
- "Ladle 60 ml of batter into the pan. Repeat with the remaining batter", doubled, gets "(now 120
  ml)", so each pancake is twice the size. So does "Drop 1 tbsp of dough onto the tray and repeat",
  with 2 tbsp.
- "The dry ingredients" leaves out ground almonds, and "the wet ingredients" orange juice. A later
  "the remaining ingredients" then gets them, even after baking.
- The density of almonds is used for "ground almonds", and rice's for "1 cup boiled rice". With a
  weight per egg, "100 g egg whites" is 2 eggs.
- "11/2 cups", which is how "1½" often pastes, is 5 1/2 cups, and "11/2 hours" is timed as 5:30:00.
  "1,500 kg" is 1500 kg. "1 min 30" is timed as 1:00.
- "Grease the tin with 10 g of the butter. Rub the butter into the flour" gives the rubbing no
  butter. The only flag says that no step uses the last 90 g.
