# The vocabulary of recipe-steps.
#
# Each line is "names = value", with commas between names. A line that ends with a comma goes on
# below. Case, accents, hyphens and regular plurals don't matter. Later lines add to earlier ones,
# and win where they disagree. If a unit's first name is already known, the line is for all of that
# unit's names.

[weights]  # In grams. The first name is the one that's printed.
g, gram, gramme, gr = 1
kg, kilogram, kilo = 1000
mg, milligram = 1/1000
oz, ounce = 28.349523125
lb, pound = 453.59237

[volumes]  # In millilitres. Cups and spoons are as on US food labels.
ml, millilitre, milliliter = 1
cl, centilitre = 10
dl, decilitre = 100
l, litre, liter = 1000
tsp, teaspoon, t = 5
tbsp, tablespoon, tbs, tbl, tblsp, T = 15
fl oz, fl. oz, fluid ounce = 30
cup, cups, c = 240
pint, pints, pt = 480  # A British pint is 568.
quart, quarts, qt = 960

[counts]  # One unit to a line.
bag, bags
block, blocks
bottle, bottles
bunch, bunches
can, cans, tin
clove, cloves
cm, cm piece
dash, dashes
drop, drops
handful, handfuls
head, heads
inch, inches, inch piece
jar, jars
knob, knobs
packet, packets, pack, package, sachet
piece, pieces
pinch, pinches
rasher, rashers
sheet, sheets
slice, slices
splash, splashes
sprig, sprigs
stalk, stalks
stick, sticks

[times]  # In seconds.
second, sec = 1
minute, min = 60
hour, hr, h = 3600
day = 86400

[numbers]  # Tens and ones go together, as in "thirty-five".
a, an, one = 1
two = 2
three = 3
four = 4
five = 5
six = 6
seven = 7
eight = 8
nine = 9
ten = 10
eleven = 11
twelve = 12
thirteen = 13
fourteen = 14
fifteen = 15
sixteen = 16
seventeen = 17
eighteen = 18
nineteen = 19
twenty = 20
thirty = 30
forty = 40
fifty = 50
sixty = 60
seventy = 70
eighty = 80
ninety = 90

[multipliers]  # These can follow a number, as in "two thirds".
half = 1/2
third = 1/3
quarter, fourth = 1/4
fifth = 1/5
sixth = 1/6
eighth = 1/8
%, percent = 1/100
dozen = 12
hundred = 100

[synonyms]  # Other names for the same food.
aubergine = eggplant
baking soda = bicarbonate of soda, bicarb
bay leaf = bay leaves
bell pepper = red pepper, green pepper, yellow pepper, capsicum
breadcrumbs = bread crumbs, panko
caster sugar = superfine sugar
cayenne = cayenne pepper
cheddar = cheddar cheese
chickpea = garbanzo bean
chilli = chili, chile, chilli pepper, chili pepper
chilli flakes = chili flakes, red pepper flakes
chilli powder = chili powder
cocoa = cocoa powder
coriander = cilantro
cornflour = cornstarch
courgette = zucchini
double cream = heavy cream, whipping cream
egg yolk = yolk
feta = feta cheese
flour = plain flour, all-purpose flour
half-and-half = half cream
icing sugar = powdered sugar, confectioners' sugar
mayonnaise = mayo
mince = ground beef, minced beef, beef mince
mozzarella = mozzarella cheese
parmesan = parmesan cheese
prawn = shrimp
spring onion = scallion, green onion
stock = broth
tomato paste = tomato puree
white sugar = granulated sugar
yogurt = yoghurt

[kinds]  # "The cheese" can mean the listed cheddar. "The butter" can't mean peanut butter.
bean = black bean, kidney bean, butter bean, green bean
beef = mince, steak
berry = blueberry, raspberry, strawberry, blackberry
cheese = cheddar, parmesan, mozzarella, feta, gruyere, ricotta, halloumi, cream cheese
chocolate = dark chocolate, milk chocolate, white chocolate
coriander = ground coriander
cream = double cream, single cream, sour cream, coconut cream
egg = egg yolk, egg white
fish = salmon, cod, haddock, tuna
flour = self-raising flour, bread flour, wholemeal flour, almond flour, chickpea flour,
  coconut flour, oat flour, rice flour
ginger = ground ginger
meat = beef, mince, steak, chicken, pork, lamb, turkey
milk = coconut milk, oat milk, soy milk, almond milk, cashew milk, rice milk, condensed milk
nut = almond, walnut, pecan, peanut, cashew, hazelnut, pine nut
oil = olive oil, vegetable oil, sunflower oil, sesame oil, coconut oil
onion = red onion, spring onion
pasta = spaghetti, penne, fusilli, macaroni, linguine, tagliatelle, rigatoni
pepper = black pepper, white pepper, bell pepper
potato = sweet potato
stock = chicken stock, vegetable stock, beef stock
sugar = white sugar, brown sugar, caster sugar, icing sugar, coconut sugar
syrup = maple syrup, golden syrup
wine = red wine, white wine

[groups]  # A group takes in the kinds of its foods too, unless they're in a group of their own.
dry ingredients, dry stuff = flour, sugar, salt, baking powder, baking soda, cream of tartar, cocoa,
  cornflour, oat, yeast, cinnamon, nutmeg, allspice, mixed spice, ground ginger, cornmeal, semolina,
  milk powder, celery salt, garlic salt, onion salt
wet ingredients, liquid ingredients, wet stuff = egg, milk, buttermilk, cream, yogurt, butter,
  margarine, oil, water, vanilla, honey, syrup, almond butter, apple butter, cashew butter,
  cocoa butter, hazelnut butter, nut butter, coconut water
vegetables, veg, veggies = aubergine, bell pepper, broccoli, cabbage, carrot, cauliflower, celery,
  courgette, cucumber, green bean, kale, leek, mushroom, onion, parsnip, pea, potato, shallot,
  spinach, squash, sweetcorn
spices = allspice, black pepper, cardamom, cayenne, chilli flakes, chilli powder, cinnamon, cumin,
  curry powder, garam masala, garlic powder, ground coriander, ground ginger, mixed spice, nutmeg,
  onion powder, paprika, turmeric
herbs = basil, bay leaf, chive, coriander, dill, mint, oregano, parsley, rosemary, sage, thyme
fruit = apple, banana, berry, mango, orange, peach, pear, raisin

[foods]  # Any others. A food that's named anywhere in this file is known.
anchovy, avocado, bacon, bread, caper, chorizo, coconut, coffee, couscous, curry paste,
  fish sauce, garlic, ham, hot sauce, ice, ice cream, jam, ketchup, lemon, lemon pepper, lentil,
  lettuce, lime, mustard, noodle, olive, passata, peanut butter, pesto, rice, salsa, sausage,
  sesame seed, soy sauce, tahini, tofu, tomato, tortilla, vinegar, worcestershire sauce

[conversions]
# No densities are built in, so weight and volume aren't converted until you supply one, like this:
#   butter = 227 g per cup
#   egg = 50 g per item
# What's listed as cooked or dried needs one under that name:
#   cooked rice = 160 g per cup
butter = 8 tbsp per stick

[words]
article = the, your, that, this, these, those, both, both the, all the, all of the, all your

# These end a name.
connector = a, an, and, or, of, in, into, on, onto, over, to, with, for, from, at, by, as, if, so,
  then, until, till, plus, but, it, them, is, are, has, have, off, out, up, down, through, around,
  under, between, together, such, well, when, while, before, after, along, again

# These can be left out of a name.
descriptor = large, medium, small, big, extra large, extra virgin, extra firm, fresh, freshly, ripe,
  frozen, dried, tinned, canned, raw, cooked, cold, chilled, warm, lukewarm, hot, boiling, soft,
  softened, melted, beaten, sifted, chopped, diced, sliced, minced, grated, crushed, ground, peeled,
  drained, rinsed, toasted, roasted, fried, browned, mashed, shredded, cubed, halved, torn, finely,
  roughly, thinly, lightly, boneless, skinless, salted, unsalted, whole, heaped, heaping, level,
  packed, generous, good, leftover, prepared, room temperature, divided, optional, thumb-sized,
  free range, bone in, skin on

# So can these, straight before a unit, as in "4 thick slices". "Thick cream" keeps its name.
unit_size = thick, thin, fat, plump

# With "chicken breasts" on the list, "the chicken" means them.
part = breast, thigh, drumstick, wing, fillet, chop, leaf, leaves, floret, seed, juice, zest, wedge,
  extract, essence, cube, chip, chunk, flake, shell, strip, halves

# These can come before a number.
hedge = about, around, approx, approx., approximately, roughly, scant, just, ~

# These give no amount that can be worked out.
vague = some, a little, a bit, a few, a couple, a lot, several, most, enough, plenty, lots, much,
  nearly all, almost all, up to, twice, a little bit, a tiny bit, part of, the majority, the bulk

# These are amounts, and not foods. So is any word that ends in "ful".
helping = spoon, ladle, scoop, dollop, glug, trickle, amount, batch, portion, little by little,
  bit by bit

# As in "plus extra for dusting".
extra = extra, more, additional

# Headings, and the lines about a recipe that are kept as notes.
list_heading = ingredients, ingredient list, you need, you will need, you'll need, what you need
method_heading = method, instructions, directions, steps, preparation, what to do, how to make it
notes_heading = notes, tips, nutrition, storage
fact = serves, servings, makes, yield, prep time, cook time, cooking time, total time, ready in,
  source

# These begin an instruction.
action = add, arrange, bake, beat, blend, blitz, boil, bring, brown, brush, butter, chill, chop,
  combine, cook, cover, crack, cream, cut, dice, dissolve, divide, drain, finally, first, flour,
  fold, fry, grate, grease, grill, halve, heat, juice, knead, leave, let, line, make, marinate,
  mash, meanwhile, melt, microwave, mince, mix, next, now, oil, peel, pepper, place, pour, preheat,
  put, quarter, rinse, roast, roll, rub, salt, saute, season, serve, set, sift, simmer, slice, soak,
  spread, sprinkle, start, steam, stir, take, then, tip, toast, toss, turn, wash, whip, whisk, zest

# Things that are made or used along the way. "The egg mixture" is no mention of eggs.
product = mixture, mix, batter, dough, sauce, paste, filling, topping, icing, frosting, glaze,
  dressing, marinade, crust, base, crumble, liquid, soup, stew, salad, cake, wash, layer, ball,
  patty, pasta water, cooking water, cooking liquid, pan, pot, bowl, dish, casserole, skillet,
  saucepan, jug, tray, tin, oven, fan, heat, lid, top, surface, side, cooker, knife, press, paper,
  foil

# A food before one of these only says what it's made from. "Rice vinegar" is no mention of rice.
derived = vinegar, wine vinegar, stock, broth, oil, ketchup, noodle, jam, syrup

# A full stop after one of these needn't end the sentence.
abbreviation = tsp, tbsp, tbs, tbl, T, t, c, oz, fl, lb, pt, qt, g, kg, ml, min, sec, hr, approx,
  deg, e, i, no, mk, temp, max

# After these it does, unless the amount plainly goes on, as in "2 dl. of milk".
short_unit = tblsp, gr, mg, cl, dl, l, cm, h

# These repeat an amount or a time, so its total is unknown.
repeat = each, per, every, at a time, apiece

# These ask for what's still unused.
rest = rest, remaining, remainder, other, last, what's left, what is left, whatever is left,
  any remaining

# After those, one of these units alone can mean the ingredient that's listed in it.
piece = sheet, slice, rasher

all_but = all but, all except

# What comes straight after these goes into the pan.
add = add, add in, adding, stir in, stir through, mix in, whisk in, beat in, fold in, pour in,
  pour over, tip in, sift in, throw in, toss in, drop in, crack in, put in, sprinkle in,
  sprinkle over, scatter over, followed by,
  as well as

# So does what comes after one of these and "with".
season = season, seasoning, sprinkle, top, garnish, drizzle, dot, finish, serve

# These mix what they name. The first name then stands for the mixture, and the others are in it.
combine = mix, combine, cream, beat, whisk, blend, sift, rub, fold, melt, dissolve, stir together

# These may use only a smear, as in "butter the tin" or "dust with flour".
coat = grease, dust, butter, oil, flour, salt, pepper

# These use only a smear if it goes on cookware, as in "brush a tray with oil".
smear = grease, dust, brush, rub, coat, wipe, spray, smear, butter, oil, flour
cookware = tin, tray, pan, dish, baking sheet, cookie sheet, mould, mold, ramekin,
  casserole, skillet, griddle, saucepan, wok, pot, bowl, pie plate, springform, bundt

# What comes straight after these is being watched.
watch = until, till, when, once, while, as, if, so, so that

# What comes straight after these stays out for now.
hold = except, except for, apart from, but, but not, without, omit, leave out, do not add,
  don't add, no, not

# These are read as "apart from" is.
apart_from = other than, excluding, aside from, with the exception of

# These put something by, and these fetch it again.
reserve = reserve, reserving, save, saving, keep, keeping, keep back, keeping back, hold back,
  holding back, set aside, setting aside, leaving
reserved = reserved, saved

# Once all of something has been added or cooked, to reserve or transfer some is to take it out.
cook = fry, brown, saute, boil, simmer, steam, roast, bake, grill, cook
transfer = transfer, transferring

# After one of these, something may go back in the pan without being used twice.
lift = remove, drain, aside, transfer, take, lift, strain, return, back, reserve, cool

# These move what an earlier step used, and add none. They can be split, as in "take the ham out".
take_out = remove, removing, take out, taking out, lift out, lifting out, scoop out, scooping out,
  remove and discard
put_back = return, put back, add back, stir back, tip back, pour back

# What's taken out of these may still be unused.
store = fridge, refrigerator, freezer, cupboard, packet, pack, package, box, carton, bag, jar, can,
  marinade

# After one of these, what's been used can be added once more without being used twice.
marinate = marinate, marinating

# These come from the tap, and are only missed from the list if a step measures them.
staple = water, ice

# A name for the whole list, as in "the remaining ingredients" or "the sauce ingredients".
everything = ingredients, everything, everything else, wet and dry ingredients,
  dry and wet ingredients

# These get something ready, and later steps may then share it out.
prepare = chop, dice, slice, cut, halve, quarter, grate, peel, mince, crush, mash, zest, juice,
  wash, rinse, drain, toast
