# recipe-steps

This command is for recipe editors who store a dish as nested operations on ingredients. It turns such a recipe into numbered steps for a given number of servings and set of cookware, with lists of ingredients and equipment. It scales the amounts, splits overfull pans into batches, moves chopping into waiting time, reuses bowls and pans, and finds a clear phrase for each mixture.

## Running it
The file examples/mousse.recipe holds this recipe:

```
title: Chocolate mousse
serves: 4

whip as cream until it holds soft peaks
  200 ml double cream

top
  chill for 2 h
    gently fold as mousse
      3/4 of the cream
      into stir
        melt: chop: 150 g dark chocolate
        into whisk for 4 min until pale
          3 eggs
          40 g sugar
  with the rest of the cream
  with grate: 20 g dark chocolate
```

These commands build the program, and make the mousse for eight:

    stet build
    tmp/main examples/mousse.recipe --servings 8

The second prints this page:

```
Chocolate mousse
Serves 8. Takes about 2 hours 20 minutes.

Ingredients
- 340 g dark chocolate, divided
- 400 ml double cream
- 6 eggs
- 80 g sugar

Equipment
- small bowl (1 l)
- small saucepan (1.5 l)
- large bowl (3 l)
- knife and board
- whisk
- spatula
- grater

Method
1. Chop 300 g dark chocolate.
2. In the small bowl, whip 400 ml double cream until it holds soft peaks.
3. In the small saucepan, melt the chopped dark chocolate.
4. In the large bowl, whisk 6 eggs and 80 g sugar for 4 minutes, until pale.
5. Stir the melted dark chocolate into the egg mixture.
6. Gently fold three quarters of the cream (reserve the rest) into the egg mixture, to make the mousse.
7. Chill the mousse for 2 hours.
8. Meanwhile, grate 40 g dark chocolate.
9. When the time in step 7 is up, take the large bowl out of the fridge.
10. Top the chilled mousse with the rest of the whipped cream and the grated dark chocolate.
11. Serve the chilled mousse.
```

Without `--servings`, the recipe is made as written. It's made with the cookware in examples/home.kitchen unless you name another file, as in `--kitchen examples/bedsit.kitchen`. A recipe named `-` is read from standard input.

The exit code is 1 for a mistake in a file, 2 for a bad option or a file that can't be read, 3 if the dish can't be made in that kitchen, and 4 if output was lost.

## Writing a recipe
A recipe begins with a `title:` line and a `serves:` line. A third line such as `whole: chicken, egg yolks` may name items that mustn't be split, each of which the recipe has to count in whole numbers. The rest is an outline of operations. An operation's inputs are indented under it with spaces, or a single input follows a colon. `#` starts a comment.

**An operation** is a verb, which may have an adverb before it, and any of these after it:

| Clause | Meaning |
|-|-|
| `for 5 min` | How long, in `s`, `min` or `h`. Frying and waiting need it. |
| `at 180 C` | The oven's temperature, for `bake` and `roast`. |
| `in frying pan` | A kind of cookware. Otherwise the food stays where it is if it can. |
| `in batches of 150 ml` | The most to do at once. |
| `as white sauce` | A name for the result. |
| `until golden` | Any words. This clause comes last. |

| Where | Verbs |
|-|-|
| On the worktop | chop, slice, dice, crush, grate, peel, measure, roll, shape, serve |
| In a bowl, or where the food is | add, mix, stir, toss, season, pour, spread, sprinkle, top, drain, fold, whisk, beat, whip, mash, blend, rub, knead |
| In ovenware | layer |
| On the hob, with the cook | fry, brown, toast, melt, heat |
| Left alone while the cook does other things | simmer, poach, boil, bake, roast, chill, marinate, rest, cool, soak |

**An input** is another operation, an ingredient, or a share of something made earlier.
- An ingredient has an amount in `g`, `kg`, `ml`, `l`, `tsp`, `tbsp` or `pinch`, or a count, as in `1 1/2 tsp salt`, `0.5 kg flour` or `3 egg yolks`. Other units are refused. Except for a few common items, a count needs a size, as in `2 leeks (200 g each)`.
- A line has just one amount, so `2 to 3 eggs`, `1 kg 200 g flour` and `200 ml milk and 2 eggs` are refused.
- To divide or reserve something, make it in a tree of its own with `as cream`. Later trees then use `the cream`, `half of the cream`, `3/4 of the cream` or `the rest of the cream`, and have to use all of it. The last tree is the dish.
- `into`, `onto`, `over` or `to` before an input marks a target, which the others go into. `in` marks oil or water to cook in, which `drain` removes from its unmarked inputs, and `with` marks a seasoning or a topping.

## Writing a kitchen
A kitchen has a line such as `2 large bowls, 3 l` for each kind of piece. Each name ends with bowl, saucepan, frying pan, baking dish, baking tray or cake tin. A number that's followed by a unit is part of the name, so `20 cm cake tin, 2 l` is one tin.

## How a dish is planned
These are the main rules, and NOTES.md has the finer ones.

**Scaling.** Scaling by a whole number, as in doubling, rounds nothing. Otherwise a weight or a volume is kept within 5%, and a count or a number of spoonfuls within 12.5%. Pinches, and amounts too small for that, go to the nearest 0.01 g, 0.01 ml, 1/8 tsp, quarter of an item or whole pinch, but never to zero. A whole item goes to the nearest whole number, halves up, and at least 1. Its line in the list says "rounded up" or "rounded down" if that leaves it more than an eighth away from the exactly scaled total.

**Batches and rounds.** Food that overfills its pan is done in batches. A fraction in a step is always of the whole mixture, as in "a third", "another third" and "the rest", though the page doesn't say so. If the batches have nowhere to go, the whole dish is made and served in several rounds. Each round is scaled on its own, so 1 pinch for four becomes 4 pinches in four rounds of one.

**Repeated batches.** A streak is steps in a row that do successive batches of one operation in the same place. If it has four or more, the first two are printed, and a step such as "Repeat step 3 for batches 3 to 9" stands for the others. A batch that needs other amounts, or other moving, washing or keeping cold, is printed in full, as is every other step.

**Whole items.** Batches keep whole items whole, and everything else follows in proportion, so 7 steaks in 35 g butter may become 3 in 15 g, 2 in 10 g and 2 in 10 g. Once items are broken up, as by chopping or whisking, they're shared like anything else.

**Ovenware.** Cookware that the recipe names is obeyed, even if that means batches. Otherwise food for the oven goes in the first kind that has a piece big enough for all of it. For `roast` the order is baking tray and baking dish, and for `bake` it's baking dish, cake tin and baking tray.

**The oven.** Food goes in only if the oven was set to its temperature at least ten minutes before, and the setting doesn't change until the food is out. The oven is turned off between two dishes of a round just when it would stand empty for more than an hour. Turning it off after a round's last dish is left to the cook.

**Putting work off.** Work in cookware that would be finished long before it's needed is put off, so rice for a long roast is boiled "About 12 minutes before the time in step 2 is up".

**The fridge.** A chilled or marinated batch stays in the fridge just when the last step that uses it begins more than an hour after its time is up. The page says so, and says it again wherever the batch is moved to.

## Known limits
Some recipes are misread or misprinted, with no warning:
- An operation that's indented with no-break spaces, as pasted text can be, can go to the wrong parent.
- A time after `until` is printed, but isn't planned for. Write `knead for 20 min until smooth`.
- `1 of the eggs` in a recipe means all of them, and not one egg.
- A number in a pan's name can be taken for a count, so `5 ply saucepan` is five pans. A count in words, as in `two large bowls`, is taken for part of the name.
- Cherry tomatoes beside whole tomatoes can be counted as if they were the whole ones, as in "fry 1 of the seasoned cherry tomatoes".
- Thirds of a spoon can be split into amounts such as 11/24 tsp.
- Some plurals are misspelt, such as "geeses", and so are some singulars.

Some methods follow every rule, but aren't what a cook would do:
- Cut food, even raw meat, can stand for hours, and nothing says to chill it.
- Work that's put off can still be early, so oil may be heated 40 minutes before it's used. No step takes it off the heat.
- A side dish isn't put off for a dish that's queued for the oven at another temperature. Beside four hours at 150°C and then three at 220°C, rice is boiled at the end of the four.
- Food that's marinated and then roasted in batches is marinated in batches too, one after another, however long that takes.
- Stock can't be strained, since `drain` keeps the solids.
- Food that's crushed or cut is taken to be on the worktop, even if it's a sauce.

## What's proved and what's only tested
The program reads a recipe, makes a plan, and words the plan as a page. The proofs are about the plan and its amounts, so a line can be misread, or a sentence can mislead, with everything below still true. It isn't proved that the program never crashes, or that it finds the quickest method, or any method when one exists.

**These things are proved:**
- The amounts in the steps add up exactly to the ingredient list, and are those of the plan that was checked. A "Repeat" step counts once for each batch that it replaces. The list has one line for each item, measure and given size.
- Choosing units, such as kg or tbsp, never changes an amount. That two decimal places will do is checked as each amount is worked out.
- Each amount in each round is scaled as described above, and the list is marked for rounding as described. The servings of the rounds add up to the number asked for.
- "Repeat" replaces only batches that make the same food as the repeated one, from the same amounts and shares.
- When an ingredient is measured out for each batch, the parts add up to exactly its amount, and none is over a quarter more than another, for the size of its batch. For batches of different sizes, that quarter is checked on each split.
- If a dish can be planned with everything in its usual cookware, choosing ovenware by size never gets it refused.
- The batches that are picked to stay in the fridge are the ones described above, by the plan's times.
- The phrase that's chosen for a mixture fits it, and no other that's in the kitchen at that moment. A phrase fits if all of its words are true of the mixture, and so is any step that it names.

**Every plan is checked before it's printed,** and each check is proved to pass only if the plan follows its rule. A plan that failed would be a bug, and would stop the program with exit code 101.
- The steps use the recipe's scaled total of each ingredient in each size, and exactly all of each mixture.
- Each piece of work is done once, and nothing is used before all of its batches are made.
- Nothing goes into an occupied bowl or pan, unless the step uses up what's there or stores batches of one mixture together. Nothing is moved while it's still cooking or waiting. Food in a bowl or pan still needs one after something is grated or sliced onto it.
- No bowl or pan is overfilled, and no batch is larger than `in batches of` allows.
- Each pan can take the heat, and is of any kind that the recipe names. Nothing is blended, whisked, beaten or whipped in ovenware unless the recipe asks for that.
- No step takes part of a whole item, unless the recipe has broken it up or itself asks for that share.
- The cook does one thing at a time, and no wait is cut short. What's on the hob or in the oven comes off just when its time is up, and no other work is under way then.
- The oven is heated as described above, and is turned off between dishes as described.

The checks rely on the plan's own sizes and times. It's proved that an operation is given room for all of its inputs, or twice that if they're whipped, and that draining frees no room in a target or a topping. But a gram counts as a millilitre, and nothing swells or boils down, so a real pan may be fuller. A hands-on time that the recipe gives is proved to be allowed in full, and any other is an estimate.

**Everything else is only tested.** That includes:
- reading the files, and that the plan has the recipe's operations, each with its own inputs, shares, times and temperatures
- that plans do pass the checks, and the size of an egg, a spoonful or drained food
- which cookware is chosen and when it's washed, that food isn't split needlessly, and that each batch gets the right part or a fair fraction
- which work is put off, and that turning the oven off delays nothing and isn't done after the last dish
- that every streak is found, and that its batches need the same moving, washing and keeping cold
- following a cold batch through its moves, and working out which mixtures are in the kitchen and which words are true of them
- the equipment list and all of the wording, down to digits, times, step numbers and which pan a step names

In the widest of the tests, a literal-minded cook follows the printed pages of random recipes, adding up the amounts, tracking each pan, the oven and the fridge, and resolving each phrase. To run the proofs and all of the tests, use `stet prove --thorough` and `stet test --thorough --scripts`.
