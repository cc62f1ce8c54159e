# Reviews

## 2027-01-09, of 1e474c6
I tried five whole recipes, about 200 short ones (shares, groups, timers, two units on a line,
`--serves` and `--round`), odd layouts, bad options and files, the same file twice, a full disk, the
program's own output as input, 18,000 jumbled recipes and a 2 MB cookbook. Nothing panicked, and the
cookbook took 3 seconds. The bugs are misreadings, which the proofs don't cover.

Each input is a list, with ";" between its lines, and then a method. They were run under
"Ingredients" and "Method" headings, with `--format text --strict`. "No flag" means exit 0.

### Bugs, worst first
1. **"Half of the rest" takes all of the rest.**
   - Input: `200 g sugar` and `Add 50 g sugar. Add half of the rest. Add the rest.`
   - Right: 50 g, 75 g and 75 g, as "half of the rest of the sugar" gives. NOTES.md says that a bare
     "the rest" is the one unfinished ingredient.
   - Got: "Add half of the rest (150 g sugar)", nothing for step 3, and no flag. "Half the rest",
     "half of the remainder", "20 g of the rest" and "some of the rest" take all 150 g too. "Add half
     the sugar, then half of what's left. Add the rest" gives that second half nothing and the last
     step 100 g, with no flag, where each should get 50 g.
2. **A time with a colon is timed by its last number.**
   - Input: `100 g rice` and `Microwave the rice for 2:30 minutes. Bake for 1:30 hours.`
   - Right: 2:30 and 1:30:00, or at worst no timer.
   - Got: timers of 30 minutes and 30 hours, and no flag.
3. **What a step leaves out is added.**
   - Input: `200 g flour; 50 g walnuts` and `Mix all the ingredients other than the walnuts. Bake.
     Press the walnuts on top.`
   - Right: the walnuts go in step 3, as they do with "apart from".
   - Got: "+ 50 g walnuts" in step 1, none in step 3, and no flag. "Excluding" and "aside from" do
     the same.
4. **A line's own second measure doesn't match it, if both are weights or both volumes.**
   - Input: `1 lb (450 g) beef; 225 g/8 oz butter; 1 cup (250 ml) milk` and `Brown 450 g beef. Add
     8 oz butter. Add 250 ml milk.`
   - Right: all of each, and no flag, since each step asks for just what its line says. That's how
     "1 cup (125 g) flour" and "Add 125 g flour" work.
   - Got: "+ 45000000/45359237 lb beef" and "No step uses the last 359237/45359237 lb beef". The
     butter and the milk are each flagged as asking for more than is left.
5. **"The next two ingredients" is passed over, and a later step gets them.**
   - Input: `200 g flour; 100 g sugar; 100 g butter; 2 eggs` and `Sift the flour. Add the next two
     ingredients. Bake. Beat the remaining ingredients.`
   - Right: the sugar and butter in step 2 and just the eggs in step 4, or else a flag that it's
     unclear, as "the first three ingredients" gets.
   - Got: nothing in step 2, the sugar, butter and eggs in step 4, and no flag.
6. **Ground and fresh coriander are swapped.**
   - Input: `1 tsp ground coriander; 1 bunch fresh coriander` and `Fry the coriander. Top with the
     coriander leaves.`
   - Right: the leaves are the bunch, so step 1 has the ground coriander, or is flagged as unclear.
   - Got: the bunch is fried, then "Top with the coriander leaves (1 tsp ground coriander)", and no
     flag.
7. **The "extra" for greasing comes out of the listed amount, and the main step gets none.**
   - Input: `100 g butter, plus 20 g extra for greasing` and `Grease the tin with 20 g butter. Melt
     the butter.`
   - Right: 100 g in step 2, and no flag. NOTES.md says that "plus extra" covers greasing, even with
     an amount.
   - Got: no butter in step 2, and "No step uses the last 80 g butter". With "the extra 20 g butter"
     and "Melt 100 g butter", step 2 gets 80 g and is flagged.
8. **The yolks and the whites of the same eggs are counted as different eggs.**
   - Input: `4 eggs; 100 g sugar` and `Beat 4 egg yolks with the sugar. Whisk 4 egg whites.`
   - Right: no flag, since four eggs have both. NOTES.md lets another part of an ingredient be added
     once.
   - Got: "4 egg whites" is flagged as asking for more than is left. With 2 yolks and 2 whites, each
     step takes 2 eggs, and "Fry the remaining eggs" then gets none of the 2 that are left.
9. **"The other half of the onion" is a whole onion.**
   - Input: `2 onions` and `Fry half an onion. Add the other half of the onion. Roast the last
     onion.`
   - Right: 1/2, 1/2 and 1.
   - Got: 1/2, 1 and 1/2, and no flag.
10. **"1 hour, 15 minutes" is two timers.**
    - Input: `1 kg beef` and `Roast the beef for 1 hour, 15 minutes.`
    - Right: one timer of 1:15:00, as with no comma.
    - Got: timers of 1:00:00 and 15:00, and no flag.
11. **With `--round`, one reserved amount has two numbers.**
    - Input: `250 g flour` and `Add the flour, reserving 125 g. Add the reserved flour.`, with
      `--scale 2/3 --round`.
    - Right: "reserving 125 g (now 84 g)". NOTES.md says that a "(now …)" that restates what a step
      adds has that same number.
    - Got: 83 g added and "(now 83 g)" reserved, of 167 g, and then "the reserved flour (84 g)". In
      `Set aside 125 g flour. Add the remaining flour. Dust with the reserved 125 g flour.`, 83 g is
      set aside, and comes back as "(now 84 g)".

### For the owner to decide
These follow from a limit that README.md or NOTES.md gives, or could be meant, but could hurt a cook.
Only the first has a flag.

- With `--scale 2/3 --round`, `454 g butter` and `Add 1 lb butter` gives "+ 302 109237/150000 g
  butter", because the unused crumb is under 1/2 and stays exact. That's the kind of number that
  `--round` is meant to remove, and it comes from an everyday pair of units.
- "Roast the chicken for 20 minutes per 500 g, plus 20 minutes" gives a 2 kg chicken two timers of
  20 minutes, where it needs 100.
- Doubled, "balls of 50 g" and "balls weighing 40 g" get "(now 100 g)" and "(now 80 g)", so they'd be
  twice the size for the same baking time. "50 g balls" is left alone. "Add a mug of water" isn't
  scaled.
- "Whip the cream and fold half into the custard. Spread the rest on top" gives step 1 all of the
  cream and step 2 none. With "grate the cheese", it's shared out.
- Unnumbered steps after a line with just "Tip:" become notes, so "Bake for 20 minutes" loses its
  step and its timer. "Heat to gas mark" with "4. Bake" on the next line loses the 4.
- "Mix the flour and sugar. Beat the eggs with the sugar" isn't flagged as used twice, and nor is
  "Mix the sugar and flour. Add the sugar".
- "Add the cumin and pepper" adds the listed red pepper, and "pistachio butter" takes all of the
  listed butter. "Dust with icing sugar" takes all of the listed sugar.
- "Add first egg" takes all three, and "3/4 minute" is timed as 3 to 4 minutes.
