#!/bin/sh
# Runs the built program, $PROGRAM, at the limits of servings, batches and nesting.
set -eu

examples=$(dirname "$0")/../examples

"$PROGRAM" "$examples/lasagne.recipe" --servings 1000 --kitchen "$examples/bedsit.kitchen" > out
grep -qxF -- '- 100 kg minced beef, divided' out

# 19,999 batches and the serving are the most operations that a method can have.
echo 'saucepan, 1 l' > one.kitchen
printf 'title: Water\nserves: 1\nboil for 5 min: 19.999 l water\n' > most.recipe
"$PROGRAM" most.recipe --servings 1000 --kitchen one.kitchen > out
grep -qxF -- '- 19999 l water, divided' out
grep -qxF '3. Repeat step 2 for batches 3 to 19999.' out
grep -qxF '4. Serve all the boiled water.' out

# In two pans they take turns, so every one is printed.
echo '2 saucepans, 1 l' > two.kitchen
"$PROGRAM" most.recipe --servings 1000 --kitchen two.kitchen > out
grep -qxF '39999. Serve all the boiled water.' out

printf 'title: Water\nserves: 1\nboil for 5 min: 21 l water\n' > more.recipe
code=0
"$PROGRAM" more.recipe --servings 1000 --kitchen one.kitchen > out 2> err || code=$?
[ "$code" = 3 ]
[ ! -s out ]
grep -qF 'too much to plan' err

# Every one of these is in the kitchen at once, and only its step tells it from the others.
{
  printf 'title: Onions\nserves: 1\nserve\n'
  yes '  chop: 1 onion' | head -n 19999
} > wide.recipe
"$PROGRAM" wide.recipe > out
grep -qF 'and the chopped onion (from step 19999).' out

{
  printf 'title: Egg\nserves: 1\n'
  yes 'stir: ' | head -n 500 | tr -d '\n'
  echo '1 egg'
} > deep.recipe
"$PROGRAM" deep.recipe > out
grep -qxF '501. Serve the egg.' out

# Each joint is too big for a tray, and the squash can't have the dish, which the cod is in.
printf '2 baking trays, 1.5 l\nbaking dish, 2.5 l\n' > oven.kitchen
{
  printf 'title: Roasts\nserves: 1\nserve\n'
  yes '  roast at 200 C for 1 h: 2 kg lamb' | head -n 9000
  printf '  pour\n    roast at 200 C for 1 h: 2 kg squash\n'
  printf '    over bake at 200 C for 1 h in baking dish: 500 g cod\n'
} > roasts.recipe
"$PROGRAM" roasts.recipe --kitchen oven.kitchen > out
[ "$(grep -cF 'roast 2 kg lamb' out)" = 9000 ]
[ "$(grep -cF 'roast 1 kg squash' out)" = 2 ]

# The two are told apart only by their steps, and each has 9,000 batches.
printf 'title: Twins\nserves: 1\nserve\n  boil for 5 min: 9 l water\n  boil for 5 min: 9 l water\n' \
  > twins.recipe
"$PROGRAM" twins.recipe --servings 1000 --kitchen one.kitchen > out
[ "$(wc -c < out)" -lt 5000000 ]

# The one dish is in the fridge for two hours between each batch and the next.
echo 'baking dish, 1 l' > dish.kitchen
printf 'title: Custard\nserves: 1\nchill for 2 h: bake at 180 C for 5 min: 9.999 l custard\n' \
  > custard.recipe
"$PROGRAM" custard.recipe --servings 1000 --kitchen dish.kitchen > out
[ "$(grep -cF 'Turn the oven off.' out)" = 9998 ]
[ "$(grep -cF 'eat the oven to 180' out)" = 9999 ]

# Each leek has a size of its own, which is in the list and in its step.
{
  printf 'title: Leeks\nserves: 1\nserve\n'
  seq 19999 | sed 's/.*/  chop: 1 leek (& g each)/'
} > leeks.recipe
"$PROGRAM" leeks.recipe > out
[ "$(grep -cF '1 leek (' out)" = 39998 ]

# The pan holds two steaks, so the last of 19,501 batches has a single steak. The butter comes to
# 4,995 lots of 5.5 g, 14,505 of 5 g and one of 2.5 g.
printf 'title: Steaks\nserves: 1\nwhole: steak\nfry for 1 min\n  peel: 39001 steaks (600 g each)\n' \
  > steaks.recipe
echo '  in 100 kg butter' >> steaks.recipe
"$PROGRAM" steaks.recipe > out
[ "$(grep -cF 'fry 2 of the peeled steaks in 5.5 g butter' out)" = 2 ]
grep -qxF '4. Repeat step 3 for batches 3 to 4995.' out
[ "$(grep -cF 'fry 2 of the peeled steaks in 5 g butter' out)" = 2 ]
grep -qxF '7. Repeat step 6 for batches 4998 to 19500.' out
grep -qF 'fry the rest of the peeled steaks in 2.5 g butter for 1 minute (batch 19501 of' out

# The most portions that one amount can make, at the most servings.
printf 'title: Seeds\nserves: 1\nwhole: seed\ntoast for 1 min: 100000 seeds (0.15 g each)\n' \
  > seeds.recipe
"$PROGRAM" seeds.recipe --servings 1000 > out
[ "$(grep -cF 'toast 10000 seeds for' out)" = 2 ]
grep -qxF '3. Repeat step 2 for batches 3 to 10000.' out

# All but the last three batches are needed over an hour after their time is up.
echo 'bowl, 1 l' > bowl.kitchen
printf 'title: Prawns\nserves: 1\nchill for 25 min: 19.999 kg prawns\n' > prawns.recipe
"$PROGRAM" prawns.recipe --servings 1000 --kitchen bowl.kitchen > out
grep -qxF '3. Repeat step 2 for batches 3 to 19996.' out
[ "$(grep -cF 'out of the fridge' out)" = 3 ]
