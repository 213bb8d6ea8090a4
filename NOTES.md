# Notes

## Rules that must always hold
1. The amounts in the steps add up exactly to the ingredient list, size by size. A "Repeat" step counts as the step that it points to, once for each of its batches.
2. A mixture that's divided, reserved or cooked in batches is all used, and no more than all.
3. Nothing is used before it's made.
4. No occupied bowl or pan is reused, and none is overfilled.
5. Each phrase identifies just one mixture at that moment.
6. Work that's moved into waiting time never keeps a pan on the heat past its time.
7. Food for the oven isn't split into batches when a piece of ovenware that it may use holds all of its round, unless the recipe asks for that, or the dish can't otherwise be made in as few rounds. To keep two foods whole, one may get its second choice of kind. The choices with the fewest changes are tried first, up to 20,000 operations' worth in all, which is every choice for five oven foods in a method of 80 operations. Beyond that, more may be split than has to be. Where no food has outgrown the first kind that the kitchen has for it, a second choice isn't tried just to avoid rounds or a refusal.
8. Choosing ovenware by size never loses a dish that could be made with everything in its usual kind. If the method would be too long, everything goes back to that kind.
9. Nothing goes into the oven unless the page has heated it to that temperature and not turned it off since, and it's never turned off with food inside.
10. No step takes part of a whole item, unless the recipe has broken it up or itself asks for that share.
11. Every step number that a page mentions leads to the right step, each time that a step is repeated.
12. Waiting for the oven to heat never brings forward cooking that would be put off if the dish had gone straight in, unless putting it off would leave some step without a pan. In that case, nothing in that round is put off for a dish until it's in the oven, so no dish is lost.
13. Food that comes straight from chilling or marinating never waits out of the fridge for more than an hour.

## Other rules

### Reading the files
- A name is refused if it has "and", "or", "and/or", "plus", "in", "with", "&" or "+" followed by a number in figures, as `500 g potatoes in 2 cm cubes` does. Such a word has to stand alone, so "stir-in 5 spice" is accepted, but "&" and "+" need no spaces. A percentage is allowed, even as a range or with "per cent". A second amount that's written another way, as in `200 ml milk and two eggs`, may pass as part of the name, and then isn't scaled.
- Other units and containers, such as "lb" and "tin", are known from a list. One that isn't on it is taken for part of the name, so "1 bushel apples" is one apple.
- A fraction has to be a whole number of 1200ths, so sevenths and ninths are refused. Grams and millilitres go down to hundredths.
- In a counted name that has no "of", one is understood after the first clove, head, rasher, sheet, slice, sprig, stalk or stick, singular or plural, unless that's the last word. So `2 cloves garlic` is read and printed as `2 cloves of garlic`, and `2 celery sticks` is left as it is. Any other word needs its "of", as in `2 fillets of cod (150 g each)`.
- A counted name is the same in the singular and the plural, and changes number at its last word, or the word before "of". Any other name has to be written alike. So "100 g carrot" and "200 g carrots" get a line each, as do "garlic cloves" and "cloves of garlic".
- Names are compared without regard to case, kinds of space, invisible characters or how an accent was typed. Only a reference such as "the sauce" has to match its name letter for letter.
- A kitchen can't list both "bowl" and "large bowl", since "the bowl" would fit either.

### The ingredient list
- An ingredient that's used by weight and by the spoon has a line for each. A line that's used more than once is marked "divided".
- A size that's given follows the name, as in "1 chicken (1.8 kg)" or "2 leeks (200 g each)", and is never scaled or rounded. Items of one name add up only if they're given the same size, or neither is given one. 0.2 kg is the same as 200 g, but not as 200 ml. The steps show given sizes only for a name that's counted on several lines.
- The exactly scaled total, which decides "rounded up" and "rounded down", is for all the servings, and is compared with the sum of all the rounds.

### Cookware and batches
- Operations that follow each other in one pan are split into batches together, and the pan is chosen for the fullest of them.
- If no piece of ovenware holds all of a food, or `in batches of` splits it anyway, its batches are done in its usual kind. That's the first that the kitchen has, that suits all of the operations that share the piece, and that holds a portion of any whole items. Work that never goes into the oven always has its usual kind, so a lot of frying is done in batches in the frying pan. A piece that's exactly full is big enough.
- Food that's both roasted and baked in one piece takes the order of whichever comes last, among the kinds that suit both. A roast that no piece holds, and that's then chilled or layered where it is, has its batches in a baking dish if there is one that holds a portion.
- If `blend`, `whisk`, `beat` or `whip` names no cookware, and would be done in a baking dish, cake tin or baking tray, it's done as if the recipe had said `in bowl`. So it doesn't count towards the ovenware's size, and the dish is refused if there's no bowl. Food that's chilled, whisked and then baked is chilled in the bowl too.
- What's cut or measured into or onto food in cookware, as in "grate the cheese over the soup", is in cookware afterwards, as if it had been sprinkled.
- Liquids aren't told from solids, so stock may be stirred into food on a tray, and a custard that was baked in a tin may be moved to a rack. The recipe has to name other cookware.
- A busy pan on the hob doesn't give way to another kind. With a saucepan, a frying pan and no bowl, melted butter can't be poured over simmered peas, unless the recipe says "in frying pan".
- If a pan is needed again, its finished contents move to a bowl, or failing that to a spare saucepan or baking dish. What's ready to serve moves to a serving dish, and what was baked in a tin or on a tray to a rack, unless it has since had more done to it than a wait or a topping. Serving dishes, racks, hob rings, and room on the worktop and in the fridge never run out.
- Cookware is washed between uses, but not between batches. Washing knives and boards is left to the cook.
- An amount that's too small to split fairly among batches, portion for portion, is measured out once, and shared by fractions.
- Among batches of different sizes, an amount is split in exact proportion if one portion's part can be measured. Otherwise it's rounded as finely as suits the smallest batch, and what's left over goes to the batches that lost most by that.
- If the cookware isn't enough even in rounds, no method is printed, and the message says what stops a round for one. If that's a portion that fits nowhere, the message lists all of its whole items.

### Whole items
- A name in the `whole:` line is compared as counted names are, and may be given twice. It covers every size, but only what's counted, so "200 g chicken" is scaled and split as usual beside a whole chicken.
- A mixture holds the whole items of all its inputs, until they're broken up. Chop, slice, dice, crush, grate and melt break up every input but a target. Mix, stir, fold, whisk, beat, whip, mash, blend, knead, roll and shape break up every input. Draining doesn't remove whole items that are marked `in`.
- A share that the recipe writes is obeyed. Unless it comes to a whole number of each item, the items in that share count as broken up.
- Whole items of one name and size add up within a mixture, so half of 1 egg boiled with 3 eggs is two whole ones. Each size is an item of its own.
- Work that has whole items going in is divided into the most equal portions that give each a whole number of every whole item from each input. So 7 steaks make seven portions, and 6 quails with 9 figs make three. The portions go into as few batches as fit, as evenly as possible, larger batches first.
- A kind of cookware suits such work only if it has a piece that holds one portion. So a chicken that's too big for the tray goes in the baking dish, and one that's too big for the frying pan goes in a saucepan. Named cookware and `in batches of` are still obeyed. If a portion fits nowhere, rounds are tried, even if they take more whole items.
- Whether a batch of portions fits goes by its amounts as they're printed. If rounding them overfills it, the largest batches get one portion fewer, and if they have only one, that kind of cookware doesn't suit.
- Food doesn't leave its pan to keep a portion small enough. So a 1.8 kg chicken that's roasted and then topped with 1 kg of potatoes fits no 2.5 l dish. For four, it's made in two rounds with a chicken each, unless the recipe says "top in bowl".
- If a mixture holds whole items of just one name and size, and its phrase ends in their plural, a step that takes whole ones gives their number in place of a fraction, as in "2 of the marinated steaks". The plural has to be a word or words of its own, so "the beefsteaks" are shared by fractions. Any chopped ones in the mixture aren't counted, and go along in the same share.

### Timing
- There's one cook and one oven, which holds any number of dishes at one temperature. Each round heats it afresh.
- Work on the worktop, such as chopping, is never put off, and nor is work that would be put off by less than five minutes. While a dish waits for the oven to heat, the work that it or its other batches need fills that time too.
- The oven stands empty until the step that puts the next dish in begins. So a rest of 59 minutes, which takes a minute to start, is a gap of exactly an hour. After a longer gap, the step that took the last dish out ends with "Turn the oven off."
- No step is interrupted to heat the oven. If two hours of kneading fill a gap, the oven is turned off and then heated again before the kneading.
- Any step that uses a chilled mixture may take its share from any batch, so the last of those steps counts for every batch. A bowl that has gathered several batches is kept cold when it's moved, if any of them is. Food that has had more done to it since it was chilled, even slicing or resting, isn't put back.
- The total time is rounded up to five minutes.

### Repeated batches
- A streak is in one piece of cookware, or in none. A step such as "Drain the pasta (batch 2 of 4)" is in the pan that holds its batch, though it names none. A step that says to reserve something, or whose time a later step mentions, is no part of a streak.
- Where batches differ, streaks are taken from the top of the page, each as long as it can be, and a batch that ends one may begin another. A streak's first step may differ from the rest, since it's printed.
- Steps are numbered as they're printed, and a mention of replaced steps gives their "Repeat" step, once. In the step that's repeated, a move that would cite a step says "(from the batch before)".
- If the oven is turned off after a streak's last batch, the "Repeat" step ends with "Turn the oven off."

### Wording
- A word such as "boiled" stays true of a mixture until it's cooked another way, so with cooled boiled eggs about, other boiled eggs are told apart by their step. Cutting, measuring, melting or draining something into a target doesn't make the target "grated" or "melted".
- A step with more than one target, as in "onto the puree over the custard", says which bowl or pan it's done in. The result takes any name from the target that's printed first.
- A step that's done in cookware says where if something made earlier is marked `in`, as in "In the large saucepan, simmer the meatballs in the sauce". That includes an ingredient that was measured out to be shared among batches.

### Limits
- Servings go up to 1,000, a written amount to 100,000 of its smallest unit, a time to 366 days, the oven to 500°C, identical pieces of cookware to 100, nesting to 500 levels, and a method to 20,000 operations. Beyond those, the program refuses.
- There's no limit on how many amounts a method has. 300 ingredients in each of 12,000 batches take 2.6 GB of memory, and 3,000 different whole items that are added one by one to a single mixture take 1.1 GB, which grows with their square. A page can also grow with the square of its batches, if a mixture that's named by its steps is both made and used in thousands of them.
- A dish is refused as too much to plan if the shares of one mixture have no common denominator below 2^56. That takes about a dozen uses of it, each in a different prime number of batches, or as few as two if they're in uneven batches of millions of portions.
