#!/bin/sh
# Runs pastes far larger than any real one through the built program, $PROGRAM.
set -eu

repeat() { awk -v count="$1" -v text="$2" 'BEGIN { while (count-- > 0) printf "%s", text }'; }

# A whole cookbook.
repeat 5000 '\nToast\nIngredients\n9 g jam\nMethod\nAdd half the jam. Add the rest.\n' > book
"$PROGRAM" --strict --format text book > out
[ "$(grep -c '+ 4 1/2 g jam' out)" = 10000 ]

# Fractions that outgrow any machine number still leave nothing over.
{ echo '1 g butter'; repeat 2000 'Add half the remaining butter. '; echo 'Add the rest.'; } > halves
"$PROGRAM" --strict halves > out
grep -q '"unused": "0"' out

# One endless sentence once took memory in proportion to the square of its length.
{ printf '1 g butter\n\nFry '; repeat 40000 'the butter and some stuff, '; } > sentence
"$PROGRAM" --strict --format text sentence > out
[ "$(grep -c '+ 1 g butter' out)" = 1 ]

# Greasing and taking out look at the words around them, but never at the whole sentence.
{ printf '1 g butter\n\nFry the butter, '; repeat 20000 'remove half, take the butter out, '; } > moves
"$PROGRAM" --strict --format text moves > out
[ "$(grep -c '+ 1 g butter' out)" = 1 ]

{ printf '1 g butter, plus extra\n\nNow '; repeat 20000 'butter two tins and '; echo 'melt the butter.'; } > tins
"$PROGRAM" --strict --format text tins > out
[ "$(grep -c '+ 1 g butter' out)" = 1 ]

# Nor do cooking and setting aside, or a run of names, however long it is.
{ printf '1 g butter\n\nAdd '; repeat 20000 'the butter and fry, set half aside, stir '; } > asides
"$PROGRAM" --strict --format text asides > out
[ "$(grep -c '+ 1 g butter' out)" = 1 ]

for lead in 'the' 'the remaining'; do
  {
    printf '4 slices ham\n1 red pepper\npepper\n\nAdd 1 slice ham. Use %s ' "$lead"
    repeat 20000 'sauce, slices, egg mixture, '
    echo 'ham and pepper.'
  } > run
  "$PROGRAM" --format text run > out
  grep -q '+ 1 red pepper' out
done
grep -q '+ 3 slices ham' out

# Each adding is compared with the earlier ones, but only with one of each wording.
{ printf '1 onion\n\nChop the onion. '; repeat 20000 'Add the onion. Drain. '; echo 'Add the onion, add the onion.'; } > addings
"$PROGRAM" --format text addings > out
[ "$(grep -c 'is added again' out)" = 1 ]

# A list on one line is read once, notes and all, and a step's number looks only a little way ahead.
{ printf 'Ingredients: '; repeat 5000 '1 egg, beaten, 2 g sumac, '; printf '9 g ham\nMethod: Fry the ham.\n'; } > line
"$PROGRAM" --format text line > out
grep -q '+ 9 g ham' out

{ printf '1 egg\n\n'; repeat 20000 '1. Boil the egg in\n'; } > numbers
"$PROGRAM" --format text numbers > out
[ "$(grep -c '+ 1 egg' out)" = 1 ]

# What's reserved is looked for once in a sentence, and a turn, a variety or a mixture costs the same
# however many came before.
{ printf '100 g cheese\n\nStir the cheese '; repeat 20000 'into the sauce, '; echo 'reserving 20 g. Add the reserved cheese.'; } > kept
"$PROGRAM" --strict --format text kept > out
grep -q '+ 80 g cheese' out

{ printf '3 eggs\n9 g sugar\n\n'; repeat 10000 'Beat the first egg with the sugar, reserving a little. Add the remaining icing sugar. '; } > turns
"$PROGRAM" --format text turns > out
[ "$(grep -c '+ 1 egg' out)" = 1 ]

{ printf '1 egg\n\nFry the egg with 1 '; repeat 20000 '000 '; echo 'g.'; } > zeros
"$PROGRAM" --format text zeros > out
grep -q '+ 1 egg' out

# Scaling costs the same for each amount, however many a book, a sentence or a list has.
"$PROGRAM" --strict --format text --scale 2 book > out
[ "$(grep -c '+ 9 g jam' out)" = 10000 ]

"$PROGRAM" --strict --scale 2/3 halves > out
grep -q '"amount": "1/3"' out

"$PROGRAM" --format text --scale 2 line > out
[ "$(grep -c '^- 2 eggs' out)" = 5000 ]

{ printf 'Soup\nServes 2\n\n9 g ham\n\nAdd '; repeat 10000 '1 cup of the sauce, 1 tsp salt (5 g), 1 tbsp ham, '; } > stated
"$PROGRAM" --format text --serves 4 stated > out
[ "$(grep -o '(now ' out | wc -l)" -eq 30000 ]
[ "$(grep -c "It isn't scaled" out)" = 10000 ]

# A unit's full stop looks only a little way ahead, even if every line is wrapped at one.
{ printf '10000 tsp. Dijon mustard\n\nAdd 1 tsp.\n'; repeat 9999 'Dijon mustard and 1 tsp.\n'; echo 'Dijon mustard.'; } > stops
"$PROGRAM" --strict --format text --scale 2 stops > out
[ "$(grep -c '+ 2 tsp Dijon mustard' out)" = 10000 ]

{ printf '2 steaks\nsalt\n\nFry the steaks. '; repeat 10000 'Rest the steaks, and rub each with a further 1 fat pinch of salt. '; } > rubs
"$PROGRAM" --format text --scale 2 rubs > out
[ "$(grep -c "so it isn't scaled" out)" = 10000 ]

# So does rounding, however many parts have to give way, and however small or long they are.
"$PROGRAM" --strict --format text --scale 5/3 --round book > out
[ "$(grep -c '+ 8 g jam' out)" = 5000 ]
[ "$(grep -c '+ 7 g jam' out)" = 5000 ]

"$PROGRAM" --strict --scale 1000/3 --round halves > out
grep -q '"amount": "333"' out

{ printf '100000 g flour\n\nAdd '; repeat 20000 '5 g flour, about 5 g, '; echo 'and stir.'; } > parts
"$PROGRAM" --strict --format text --scale 1/2 --round parts > out
[ "$(grep -c '+ 2 g flour' out)" = 10000 ]
[ "$(grep -o '(now 2 g)' out | wc -l)" -eq 20000 ]

# A late amount is looked for only as far as the next ingredient, and a lone one only a line up.
{ printf 'Ingredients: '; repeat 5000 'Milk (whole): 2 ml, Ham, diced - 1 g, salt, '; printf '9 g jam\nMethod: Mix everything.\n'; } > late
"$PROGRAM" --strict --format text --scale 2 late > out
[ "$(grep -c '^- 4 ml Milk' out)" = 5000 ]

{ echo 'Ingredients'; repeat 20000 '1\n'; echo '2 large'; repeat 20000 'ripe\n'; printf '9\ng\njam\nMethod\nAdd the jam.\n'; } > lone
"$PROGRAM" --format text lone > out
grep -q '+ 9 g jam' out

# Each portion of the rest, time with a colon and leaving out costs the same, however many there are.
{ printf '20001 g jam\n1 egg\n\nAdd 1 g jam, '; repeat 20000 'then 1 g of the rest for 2:30 min, other than the egg, '; repeat 20000 '1:'; echo '30 min.'; } > rests
"$PROGRAM" --format text rests > out
[ "$(grep -c '+ 1 g jam' out)" = 20001 ]
[ "$(grep -c 'timer' out)" = 20000 ]

# So does each temperature's stop, amount with "more" and word for how the rest is added.
{ printf '20002 g jam\n\nAdd 1 g jam. '; repeat 10000 'Add 1 g more at 180C. Jam sets with 1 g jam. '; printf 'Add the rest '; repeat 20000 'slowly '; repeat 20000 'and the rest evenly across it, '; echo 'and stir.'; } > more
"$PROGRAM" --strict --format text --scale 2 more > out
[ "$(grep -c '+ 2 g jam' out)" = 20002 ]
