# recipe-steps

Compiles a recipe that's stored as nested operations into numbered steps, for a given number of servings and set of cookware. It scales the amounts, splits overfull pans into batches, moves chopping into waiting time, reuses bowls and pans, and finds a clear phrase for each mixture.

    stet build    # writes tmp/main
    tmp/main examples/mousse.recipe --servings 8
    tmp/main examples/lasagne.recipe --servings 6 --kitchen examples/bedsit.kitchen

The mousse is stored as:

```
title: Chocolate mousse
serves: 4

whip as cream until it holds soft peaks
  200 ml double cream

top
  chill for 2 h
    gently fold as mousse
      3/4 of the cream
      into stir
        melt: chop: 150 g dark chocolate
        into whisk for 4 min until pale
          3 eggs
          40 g sugar
  with the rest of the cream
  with grate: 20 g dark chocolate
```

For eight, that becomes:

```
Chocolate mousse
Serves 8. Takes about 2 hours 20 minutes.

Ingredients
- 340 g dark chocolate, divided
- 400 ml double cream
- 6 eggs
- 80 g sugar

Equipment
- small bowl (1 l)
- small saucepan (1.5 l)
- large bowl (3 l)
- knife and board
- whisk
- spatula
- grater

Method
1. Chop 300 g dark chocolate.
2. In the small bowl, whip 400 ml double cream until it holds soft peaks.
3. In the small saucepan, melt the chopped dark chocolate.
4. In the large bowl, whisk 6 eggs and 80 g sugar for 4 minutes, until pale.
5. Stir the melted dark chocolate into the egg mixture.
6. Gently fold three quarters of the cream (reserve the rest) into the egg mixture, to make the mousse.
7. Chill the mousse for 2 hours.
8. Meanwhile, grate 40 g dark chocolate.
9. When the time in step 7 is up, take the large bowl out of the fridge.
10. Top the chilled mousse with the rest of the whipped cream and the grated dark chocolate.
11. Serve the chilled mousse.
```

Without `--servings` the recipe is made as written, and without `--kitchen` it's made in examples/home.kitchen. A recipe named `-` is read from standard input. The exit code is 1 for a mistake in a file, 2 for a bad option or a file that can't be read, 3 if the dish can't be made in that kitchen, and 4 if output was lost.

## Writing a recipe
After `title:`, `serves:` and any `whole:` line comes an outline. An operation's inputs are indented under it with spaces, or a single input follows a colon. `#` starts a comment.

**An operation** is a verb, which may have an adverb before it, and any of these after it:

| Clause | Meaning |
|-|-|
| `for 5 min` | How long, in `s`, `min` or `h`. Frying and waiting need it. |
| `at 180 C` | The oven's temperature, for `bake` and `roast`. |
| `in frying pan` | A kind of cookware. Otherwise the food stays where it is if it can. |
| `in batches of 150 ml` | The most to do at once. |
| `as white sauce` | A name for the result. |
| `until golden` | Any words. This clause comes last. |

| Where | Verbs |
|-|-|
| On the worktop | chop, slice, dice, crush, grate, peel, measure, roll, shape, serve |
| In a bowl, or where the food is | add, mix, stir, toss, season, pour, spread, sprinkle, top, drain, fold, whisk, beat, whip, mash, blend, rub, knead |
| In ovenware | layer |
| On the hob, with the cook | fry, brown, toast, melt, heat |
| Left alone while the cook does other things | simmer, poach, boil, bake, roast, chill, marinate, rest, cool, soak |

**An input** is another operation, an ingredient, or a share of something made earlier.
- An ingredient is an amount in `g`, `kg`, `ml`, `l`, `tsp`, `tbsp` or `pinch`, or a count: `1 1/2 tsp salt`, `0.5 kg flour`, `3 egg yolks`. Except for a few common items, a count needs a size, as in `2 leeks (200 g each)`. A line has one amount, so `2 to 3 eggs` and `1 kg 200 g flour` are refused, as are other units, such as `2 lb potatoes`.
- A name is also refused if it has "and", "or", "plus", "in", "with", "&" or "+" followed by a number in figures, other than a percentage. That rules out `200 ml milk and 2 eggs` and `500 g potatoes in 2 cm cubes`, but not `200 g type 00 flour` or `100 g chocolate with 70% cocoa`. A second amount that's written another way, as in `200 ml milk and two eggs`, may pass as part of the name, and then isn't scaled.
- A size that's given follows the name in the ingredient list, as in "1 chicken (1.8 kg)" or "2 leeks (200 g each)", and is never scaled or rounded. Items of one name add up only if they're given the same size, or neither is given one. 0.2 kg is the same as 200 g, but not as 200 ml. If that puts a counted name on several lines, the steps show its given sizes too.
- In a counted name that has no "of", one is understood after the first clove, head, rasher, sheet, slice, sprig, stalk or stick, singular or plural, unless that's the last word. So `2 cloves garlic` is read and printed as `2 cloves of garlic`, and `2 celery sticks` is left as it is. Any other word needs its "of", as in `2 fillets of cod (150 g each)`.
- To divide or reserve something, make it in a tree of its own with `as cream`. Later trees then use `the cream`, `half of the cream`, `3/4 of the cream` or `the rest of the cream`, and have to use all of it. The last tree is the dish.
- `into`, `onto`, `over` or `to` before an input marks what the others go into. `in` marks oil or water to cook in, which `drain` removes from its unmarked inputs, and `with` marks a seasoning or a topping.

**A kitchen** has a line such as `2 large bowls, 3 l` for each kind of piece. Each name ends with bowl, saucepan, frying pan, baking dish, baking tray or cake tin. A number that's followed by a unit is part of the name, so `20 cm cake tin, 2 l` is one tin.

In the steps, a fraction is always of the whole mixture, as in "a third", "another third" and "the rest".

## Repeated batches
A streak is four or more steps in a row that do successive batches of one operation in the same piece of cookware. Its first two steps are printed, and one step stands for the others:

```
3. Move the pancakes from the frying pan to a serving dish. In the frying pan, fry another ninth of the batter in 5 g butter for 3 minutes (batch 2 of 9).
4. Repeat step 3 for batches 3 to 9.
5. Serve all the pancakes.
```

Steps are numbered as they're printed, and a mention of replaced steps gives their "Repeat" step, once. In the step that's repeated, a move that would cite a step says "(from the batch before)". A step is no part of a streak if it says to reserve something, or if a later step mentions its time.

A batch is replaced only if repeating does just what it needs. One that has other amounts or another share, or whose step moves, washes or keeps something cold differently, is printed in full, and may be in a further streak. So 17 steaks, three at a time, have "Repeat step 2 for batches 3 to 5", and then a step for the last two.

## Whole items
Straight after `serves:`, a recipe may have one line such as `whole: chicken, egg yolks`. Its names are compared as counted names are, and cover every size. Each has to be counted somewhere in the recipe, and always in whole numbers.

**Scaling.** Each amount of a whole item goes to the nearest whole number, halves up, and at least 1, in each round. If its line in the list is then more than an eighth away from the exactly scaled total, it ends with ", rounded up" or ", rounded down".

**What stays whole.** A mixture holds the whole items of all its inputs, until they're broken up. After that they're shared like anything else.
- Chop, slice, dice, crush, grate and melt break up every input but a target.
- Mix, stir, fold, whisk, beat, whip, mash, blend, knead, roll and shape break up every input.
- A share that the recipe writes is obeyed. Unless it comes to a whole number of each item, the items in that share count as broken up.

**Batches.** Work that has whole items going in is divided into the most equal portions that give each a whole number of every whole item from each input. So 7 steaks make seven portions, and 6 quails with 9 figs make three. The portions go into as few batches as fit, as evenly as possible, larger batches first. Everything else follows in proportion: 7 steaks in 35 g butter become 3 in 15 g, 2 in 10 g and 2 in 10 g.

**Cookware.** A kind suits such work only if it has a piece that holds one portion. So a chicken that's too big for the tray goes in the baking dish, and one that's too big for the frying pan goes in a saucepan. Named cookware and `in batches of` are still obeyed. If a portion fits nowhere, rounds are tried, even if they take more whole items, and failing that the dish is refused.

**Wording.** If a mixture holds whole items of just one name and size, and its phrase ends in their plural, a step that takes whole ones gives their number in place of a fraction, as in "2 of the marinated steaks".

## The oven
The oven is heated at least ten minutes before it's needed. If it would stand empty for more than an hour between two dishes, the step that takes the first out ends with "Turn the oven off.", and it's heated again for the second. That makes no dish take longer. Turning it off after a method's last dish is left to the cook.

Chopping, and work that the oven dish needs, fill the heating time. Other work in cookware is put off just as it would be if the oven were hot, so rice for a long roast is boiled "About 12 minutes before the time in step 2 is up". The exception is a kitchen so small that the work would then have no pan.

## The fridge
A batch that's chilled or marinated stays cold if the last step that uses it begins more than an hour after its time is up. The page then says "keep the mixing bowl in the fridge until it's needed" in place of taking it out, and follows each move of that batch with the same words for wherever it went, even a serving dish or the wire rack. That changes no order, time or cookware.

## Which ovenware is used
If the recipe names no cookware, food that's roasted or baked is done in one go, in the first kind that has a piece big enough:

| Verb | Order |
|-|-|
| `roast` | baking tray, baking dish |
| `bake` | baking dish, cake tin, baking tray |

The piece has to hold the fullest of the operations that share it, such as a topping that's added afterwards, at the servings being made. Exactly full is enough. If no piece holds it all, or `in batches of` splits it anyway, it's done in batches in its usual kind: the first that the kitchen has, that suits all of those operations, and that holds a portion of any whole items.

If those choices would leave the dish impossible, because something else needs the same piece, other ovenware that holds the food is tried, and then batches for as few foods as will do. In a very large recipe not every choice is tried. NOTES.md has the details.

If `blend`, `whisk`, `beat` or `whip` names no cookware, and would be done in a baking dish, cake tin or baking tray, it's done as if the recipe had said `in bowl`. So it doesn't count towards the ovenware's size, and the dish is refused if there's no bowl.

Cookware that the recipe names is obeyed, even if that means batches. Work that never goes into the oven stays in its usual cookware, so a lot of frying is done in batches in the frying pan.

## Known limits
Some recipes are misread or misprinted, with no warning:
- An operation that's indented with no-break spaces, as pasted text can be, can go to the wrong parent.
- A time after `until` is printed, but isn't planned for. Write `knead for 20 min until smooth`.
- `1 of the eggs` in a recipe means all of them, and not one egg.
- A number in a pan's name can be taken for a count, so `5 ply saucepan` is five pans. A count in words, as in `two large bowls`, is taken for part of the name.
- Cherry tomatoes beside whole tomatoes can be counted as if they were the whole ones, as in "fry 1 of the seasoned cherry tomatoes".
- Thirds of a spoon can be split into amounts such as 11/24 tsp.
- Some plurals are misspelt, such as "geeses", and so are some singulars.

Some methods follow every rule, but aren't what a cook would do:
- Cut food, even raw meat, can stand for hours, and nothing says to chill it.
- Work that's put off can still be early, so oil may be heated 40 minutes before it's used. No step takes it off the heat.
- A side dish isn't put off for a dish that's queued for the oven at another temperature. Beside four hours at 150°C and then three at 220°C, rice is boiled at the end of the four.
- A short dish can take the oven before a long one, and then stand for hours.
- Food that's marinated and then roasted in batches is marinated in batches too, one after another, however long that takes.
- Stock can't be strained, since `drain` keeps the solids.
- Food that's crushed or cut is taken to be on the worktop, even if it's a sauce.

## What's proved, checked and tested
The program reads a recipe, makes a plan, and words the plan as a page. The proofs and checks are about the plan and its amounts. Reading the files and wording the page are only tested, so a line can be misread, or a sentence can mislead, with every rule below still true. The known limits above have cases of both. Nor is it proved that the program never crashes.

**Proved:**
- The amounts in the steps add up exactly to the ingredient list, and are those of the plan that was checked. A "Repeat" step counts once for each batch that it replaces. The list has one line for each item, measure and given size.
- Choosing units, such as kg or tbsp, never changes an amount. That two decimal places will do for a weight or a volume is checked as each is worked out.
- "Repeat" replaces only batches that make the same food as the repeated one, from the same amounts and shares. That they need the same moving, washing and keeping cold, and that every streak is found, are only tested.
- Scaling an amount by a whole number, as in doubling, doesn't round it. Otherwise a weight or a volume is within 5%, and a count or a number of spoonfuls within 12.5%. Pinches, and amounts too small for that, go to the nearest 0.01 g, 0.01 ml, 1/8 tsp, quarter of an item or whole pinch, but never to zero. A whole item goes to the nearest whole number, halves up, and at least 1.
- If a dish is made in rounds, their servings add up to the number asked for. Each round is scaled on its own, so the limits above hold for a round and not for the list: 1 pinch for four becomes 4 pinches in four rounds of one.
- A line of the list is marked "rounded up" or "rounded down" just when it's a whole item that's more than an eighth above or below the exactly scaled total.
- When an ingredient is measured out for each batch, the parts add up to exactly its amount, and none is over a quarter more than another, portion for portion. For batches of different sizes, that quarter is checked on each split, and an ingredient that misses it is shared by fractions. That fractions are fair, and that each batch gets the right part, are only tested.
- If the program can plan a dish with everything in its usual cookware, choosing ovenware by size never gets it refused.
- A chilled or marinated batch is picked to stay cold just when, by the plan's times, some step that uses it begins more than an hour after its time is up. Following it through its moves, and saying so on the page, are only tested.
- The phrase that's chosen for a mixture fits it, and no other mixture that's in the kitchen at that moment. A phrase fits if all of its words are true of the mixture, and so is any step that it names. Working out which words are true, and which mixtures are there, is only tested.

**Checked on every run,** for every round, before anything is printed. Each check is proved to pass only if the plan follows its rule. That plans do pass is only tested: one that failed would be a bug, and would stop the program with exit code 101.
- The steps use the recipe's total of each ingredient in each size, scaled as above.
- Each piece of work in the plan is done once, and nothing is used before all of its batches are made.
- The shares of each mixture come to exactly all of it.
- Nothing goes into an occupied bowl or pan, unless the step uses up what's there or stores batches of one mixture together. Nothing is moved while it's still cooking or waiting. Food in a bowl or pan still needs one after something is grated or sliced onto it.
- No bowl or pan is overfilled, whether food is worked on or stored in it, and no batch is larger than `in batches of` allows.
- Each pan can take the heat, and is of the kind that the recipe names, if it names one. Nothing is blended, whisked, beaten or whipped in ovenware unless the recipe asks for that.
- No step takes part of a whole item, unless the recipe has broken it up or itself asks for that share.
- The cook does one thing at a time, and no wait is cut short. What's left on the hob or in the oven comes off just when its time is up, and no other work is under way then.
- Food goes into the oven only if it was set to that temperature at least ten minutes before, and hasn't been turned off since. It's never turned off, up or down with food inside. Between two dishes of a round, it's turned off just when it stands empty for more than an hour.

**The checks rely on the plan's own sizes and times.**
- An operation is proved to be given room for all of its inputs, or twice that if they're whipped, and draining is proved to free no room in a target or a topping. But a gram counts as a millilitre, and nothing swells, so a real pan may be fuller. The size of an egg or a spoonful, and of drained food, is only tested.
- A hands-on time that the recipe gives with `for` is proved to be allowed in full. Any other is an estimate.

**Only tested:**
- Reading the files, including which ingredients are whole.
- That the plan has the recipe's operations, each with its own inputs, shares, times and temperatures.
- Which cookware is chosen and when it's washed, that food isn't split needlessly, how many portions there are, and when a portion is too large or an amount too small.
- That turning the oven off delays nothing, and isn't done after the last dish.
- Which work is put off, and that waiting for the oven to heat brings none forward.
- The equipment list, and all of the wording: digits, names, sizes and marks, which pan a step tells the cook to use, fractions, numbers of whole items, times, and step and batch numbers.

One test follows the printed pages of random recipes as a cook would, adding up the amounts, tracking each pan, the oven and the fridge, and resolving each phrase. Those recipes use every verb and every way of marking an input, and their amounts, times and temperatures are compared with the page's. Some have whole items, which that cook counts and refuses to cut. That cook does a repeated step again for each batch, and each page is also compared with the full method as a slow model cuts it down and renumbers it. Other tests compare the ovenware for random roasts and bakes with what comes of naming each kind in the recipe, and the side dishes beside a roast with those beside a simmer. The planner isn't guaranteed to find the quickest method, or to find one whenever one exists.
