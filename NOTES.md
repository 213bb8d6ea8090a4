# Notes

## Rules that must always hold
1. The amounts in the steps add up exactly to the ingredient list, size by size. A "Repeat" step counts as the step that it points to, once for each of its batches.
2. A mixture that's divided, reserved or cooked in batches is all used, and no more than all.
3. Nothing is used before it's made.
4. No occupied bowl or pan is reused, and none is overfilled.
5. Each phrase identifies just one mixture at that moment.
6. Work that's moved into waiting time never keeps a pan on the heat past its time.
7. Food for the oven isn't split into batches when a piece of ovenware that it may use holds it all, unless the recipe asks for that, or the dish can't otherwise be made.
8. Choosing ovenware by size never loses a dish that could be made with everything in its usual kind.
9. Nothing goes into the oven unless the page has heated it to that temperature and not turned it off since, and it's never turned off with food inside.
10. No step takes part of a whole item, unless the recipe has broken it up or itself asks for that share.
11. Every step number that a page mentions leads to the right step, each time that a step is repeated.
12. Only a streak of batches is shortened, so a page that has none gives every step in full.
13. Waiting for the oven to heat never brings forward cooking that would otherwise be put off, unless putting it off would leave some step without a pan.
14. Food that comes straight from chilling or marinating never waits out of the fridge for more than an hour.

## Other rules
- A streak is four or more steps in a row that do successive batches of one operation, in the same piece of cookware or in none. A step such as "Drain the pasta (batch 2 of 4)" is in the pan that holds its batch, though it names none. A step that says to reserve something, or whose time a later step mentions, is no part of one. The steps after its second become one "Repeat" step, whose number stands for them all. The lists, the total time and the order of the work are those of the full method.
- Where batches differ, streaks are taken from the top of the page, each as long as it can be. A streak's first step may differ from the rest, since it's printed.
- If the oven is turned off after a streak's last batch, the "Repeat" step ends with "Turn the oven off."
- Scaled weights and volumes are rounded to within 5%, and spoons and counts to within 12.5%. An amount that's too small for that goes to the nearest 0.01 g, 0.01 ml, 1/8 tsp or quarter of an item, and pinches to the nearest whole one. Nothing is rounded to zero. Eggs can come out as halves, unless the recipe says that they're whole. The ingredient list is the sum of the rounded amounts.
- An amount that's too small to split fairly among batches, portion for portion, is measured out once, and shared by fractions.
- Among batches of different sizes, an amount is split in exact proportion if one portion's part can be measured. Otherwise it's rounded as finely as suits the smallest batch, and what's left over goes to the batches that lost most by that.
- Whether a batch of portions fits goes by its amounts as they're printed. If rounding them overfills it, the largest batches get one portion fewer, and if they have only one, that kind of cookware doesn't suit.
- Food doesn't leave its pan to keep a portion small enough. Operations share a pan as they do without a `whole:` line, and a portion is sized for the fullest of them. So a 1.8 kg chicken that's roasted and then topped with 1 kg of potatoes fits no 2.5 l dish. For four, it's made in two rounds with a chicken each, unless the recipe says "top in bowl".
- Draining doesn't remove whole items that are marked `in`, so the drained food still counts as holding them.
- If a mixture has both whole and chopped eggs, only the whole ones are counted, so "2 of the eggs" takes the same share of the chopped ones with them.
- Whole items of one name and size add up within a mixture, so half of 1 egg boiled with 3 eggs is two whole ones. Each size is an item of its own.
- A name in the `whole:` line covers only what's counted, so "200 g chicken" is scaled and split as usual beside a whole chicken. A name may be given twice.
- The exactly scaled total, which decides "rounded up" and "rounded down", is for all the servings, and is compared with the sum of all the rounds.
- A phrase ends in an item's name only if that's a word or words of its own, so "the beefsteaks" are shared by fractions.
- A refusal says what stops a round for one. If that's a portion that fits nowhere, the message lists all of its whole items.
- An ingredient that's used by weight and by the spoon has a line for each. A line that's used more than once is marked "divided". A name that's both weighed and counted, in one size, shows no size in the steps.
- A counted name is the same in the singular and the plural. Any other has to be written alike, so that pepper isn't added to peppers, and "100 g carrot" and "200 g carrots" get a line each.
- The page doesn't say that a fraction is of the whole mixture. Only the word "another" tells the cook so.
- A word such as "boiled" stays true of a mixture until it's cooked another way, so with cooled boiled eggs about, other boiled eggs are told apart by their step. Cutting, measuring, melting or draining something into a target doesn't make the target "grated" or "melted".
- A step with more than one target, as in "onto the puree over the custard", says which bowl or pan it's done in. The result takes any name from the target that's printed first.
- A step that's done in cookware says where if something made earlier is marked `in`, as in "In the large saucepan, simmer the meatballs in the sauce". That includes an ingredient that was measured out to be shared among batches.
- What's cut or measured into or onto food in cookware, as in "grate the cheese over the soup", is in cookware afterwards, as if it had been sprinkled.
- For filling pans, a gram counts as a millilitre, and whipping doubles a volume. Nothing swells or boils down.
- Liquids aren't told from solids, so stock may be stirred into food on a tray, and a custard that was baked in a tin may be moved to a rack. The recipe has to name other cookware.
- Food that's chilled, whisked and then baked is chilled and whisked in a bowl, and only then goes into ovenware.
- Operations that follow each other in one pan are split into batches together, and the pan is chosen for the fullest of them.
- Food that's both roasted and baked in one piece takes the order of whichever comes last, among the kinds that suit both. A roast that no piece holds, and that's then chilled or layered where it is, has its batches in a baking dish if there is one that holds a portion.
- If a dish is made in rounds, ovenware has to be big enough for each round's servings.
- If two foods need the same piece of ovenware, keeping both whole matters more than the order of kinds, so one may get its second choice.
- Rule 7 doesn't cover rounds. Batches are preferred to rounds, and where no food has outgrown the first kind of ovenware that the kitchen has for it, a second choice isn't tried just to avoid rounds or a refusal.
- When ovenware runs short, the choices with the fewest changes are tried, up to 20,000 operations' worth in all. That's every choice for five oven foods in a method of 80 operations. Beyond that, more may be split than has to be. If the method would be too long, everything goes back to its usual kind.
- A busy pan on the hob doesn't give way to another kind. With a saucepan, a frying pan and no bowl, melted butter can't be poured over simmered peas, unless the recipe says "in frying pan".
- If a pan is needed again, its finished contents move to a bowl, or failing that to a spare saucepan or baking dish. What's ready to serve moves to a serving dish, and what was baked in a tin or on a tray to a rack, unless it has since had more done to it than a wait or a topping. Serving dishes, racks, hob rings, and room on the worktop and in the fridge never run out.
- Cookware is washed between uses, but not between batches. Washing knives and boards is left to the cook.
- If batches have nowhere to go, the whole dish is made and served in rounds, each of which is scaled on its own. If the cookware still isn't enough, no method is printed, and the message says what's short.
- There's one cook and one oven. The oven takes ten minutes to reach a temperature, and holds any number of dishes at that temperature.
- The oven stands empty until the step that puts the next dish in begins. So a rest of 59 minutes, which takes a minute to start, is a gap of exactly an hour.
- Each round is a method of its own, so the oven is left on after a round's last dish, however long the wait, and the next round heats it afresh.
- No step is interrupted to heat the oven. If two hours of kneading fill a gap, the oven is turned off and then heated again before the kneading.
- Work in cookware that would be finished long before it's needed is put off, and the step says when to start it. While a dish waits for the oven to heat, that's judged as if it had gone straight in. Chopping, work that the dish or its other batches need, and work that would be put off by less than five minutes still fill the heating time.
- If putting work off for the oven would leave some step without a pan, nothing in that round is put off for a dish until it's in the oven. So rule 13 costs no dish.
- Any step that uses a chilled mixture may take its share from any batch, so each batch's hour is counted to the last of those steps. A bowl that has gathered several batches is kept cold when it's moved, if any of them is. Food that has had more done to it since it was chilled, even slicing or resting, isn't put back.
- Hands-on times that the recipe doesn't give are estimates, and the total time is rounded up to five minutes.
- Servings go up to 1,000, a written amount to 100,000 of its smallest unit, a time to 366 days, the oven to 500°C, identical pieces of cookware to 100, nesting to 500 levels, and a method to 20,000 operations. Beyond those, the program refuses.
- There's no limit on how many amounts a method has. 300 ingredients in each of 12,000 batches take 2.6 GB of memory, and 3,000 different whole items that are added one by one to a single mixture take 1.1 GB, which grows with their square. A page can also grow with the square of its batches, if a mixture that's named by its steps is both made and used in thousands of them.
- A dish is refused as too much to plan if the shares of one mixture have no common denominator below 2^56. That takes about a dozen uses of it, each in a different prime number of batches, or as few as two if they're in uneven batches of millions of portions.
- A counted name changes number at its last word, or the word before "of", which may be implied. "Garlic cloves" and "cloves of garlic" are different names, and get a line each.
- Other units and containers, such as "lb" and "tin", are known from a list. One that isn't on it is taken for part of the name, so "1 bushel apples" is one apple.
- A word that joins a second amount on to a name has to stand alone, so "stir-in 5 spice" is accepted, but "and/or" counts, and "&" and "+" need no spaces. A percentage may be a range, or be written "per cent".
- A fraction has to be a whole number of 1200ths, so sevenths and ninths are refused. Grams and millilitres go down to hundredths.
- Names are compared without regard to case, kinds of space, invisible characters or how an accent was typed. Only a reference such as "the sauce" has to match its name letter for letter.
- A kitchen can't list both "bowl" and "large bowl", since "the bowl" would fit either.
