# Reviews

Since fixed: bugs 1 and 3 of the first review, its point about a repeated step's number, and bugs 1 and 2 of the second. The rest is still open.

## 2027-01-09, after "Repeat" (308ec50)

### What was tried
- 30,000 random recipes in four kitchens gave no panic. Each "Repeat" was expanded and compared with the build from before that ticket, and no amount, move, wash or timing was lost. On 10,000 more, every renumbered mention was right, and pages without "Repeat" were unchanged.
- 20,000 recipes with odd text or numbers put in, most of which were refused, gave no panic. The slowest took 8 seconds to refuse 100,000 steaks.
- The examples and a roast with six oven dishes, for 100 and 1,000 in five kitchens, each took under a second.
- A recipe cut short, doubled, reached through a link or with Windows line endings, a page piped back in, an empty kitchen and a full disk were all handled well.
- By hand: lines that resemble amounts, names that resemble each other, and the gaps that NOTES.md names.

### Bugs, worst first
Each recipe begins with `title: T` and `serves: 4`, and is made in the home kitchen. Each run exits with 0 and gives no warning.

**1. A second amount on a line is accepted, and isn't scaled.** With `--servings 16`:

    whisk for 4 min: 200 ml milk and 2 eggs

- Right: a refusal, since README.md says that a line has one amount. `200 ml milk and 50 g sugar` is refused. Sixteen servings need 8 eggs.
- Seen: the list and step 1 both say "800 ml milk and 2 eggs". The eggs take no room either, so `900 ml milk and 6 eggs`, for four, is whisked in the 1 l bowl.
- A counted line that has a size lets any second amount through. For twelve, `chop: 2 leeks and 3 carrots (100 g each)` gives "6 leeks and 3 carrots", and `fry for 5 min: 4 steaks in 2 tbsp oil (250 g each)` lists "12 steaks in 2 tbsp oils" and then uses "2 tbsp oils" in each of two batches.

**2. A number of whole items is given for a different food, and the pan is overfilled.**

    whole: tomatoes
    fry for 5 min
      season
        2 kg cherry tomatoes
        with 2 tomatoes

- Right: the first batch is half of the mixture, which is 1 kg of cherry tomatoes and 1 tomato. No pan may be overfilled (rule 4 in NOTES.md).
- Seen: "fry 1 of the seasoned cherry tomatoes for 5 minutes (batch 1 of 2)", and then "the rest". That's one cherry tomato, and then 2.2 l in the 1.5 l frying pan.
- The same comes of `toss as tomatoes` over `4 tomatoes` and `100 cherry tomatoes` ("fry 2 of the tomatoes"), and of spring onions beside whole onions. It follows the letter of "Wording" in README.md, so that rule needs a look too.

**3. A step that cooks one pan's food "in" another's names no pan, and points to the wrong one.**

    serve
      simmer for 30 min
        brown for 8 min: 800 g meatballs
        in simmer for 20 min as sauce: 1 kg tomatoes
      with boil for 10 min
        200 g rice
        in 500 ml water

- Right: step 4 says that it's done in the large saucepan, where the meatballs are. The sauce is in the small one, and a cook who follows the page must never reuse an occupied pan (SPEC.md).
- Seen: "4. Simmer the browned meatballs in the sauce for 30 minutes. 5. About 12 minutes before the time in step 4 is up, wash the small saucepan. In the small saucepan, boil 200 g rice…" A cook who puts the meatballs in the sauce, as step 4 reads, has 1.8 l in the 1.5 l saucepan, and is then told to wash it while they simmer. Only step 6 shows that the large one was meant.

**4. Some counted names are misspelt.** With `--servings 2`, `mix` over `4 geese (200 g each)`, `2 red chilies (5 g each)` and `2 octopuses (100 g each)`:

- Right: 2 geese, 1 red chili and 1 octopus.
- Seen, in the list and the step: "2 geeses", "1 red chily" and "1 octopuse".

### For the owner to decide
These may be deliberate, but each was seen, and could hurt a cook.
- **Raw meat, then salad, on one board.** `serve` over `fry for 8 min: dice: 500 g chicken` and `with slice: 1 lettuce (400 ml each)` says "1. Dice 500 g chicken. 2. Slice 1 lettuce." The page says when to wash pans, but never the knife or board.
- **Raw meat is cut long before it's needed.** If beans soak for 12 hours and are then simmered with diced chicken, the chicken is diced as the soak begins, and nothing says to chill it.
- **The oven stays on through any wait after a round's last dish.** A roast that's then chilled for 8 hours, in two rounds, never says to turn it off, and round 2 says "Heat the oven" again.
- **Rounds multiply what's rounded up.** One whole 1.8 kg chicken for four, topped with 2 kg potatoes and 1 pinch of cayenne, becomes four rounds, with 4 chickens and 4 pinches. The chickens are marked "rounded up", and the cayenne isn't.
- **Nothing swells, and pans are filled to the limit.** 980 ml of yeast dough rises for 2 hours in the 1 l bowl, and 500 g pasta boils in 1 l water in the 1.5 l saucepan.
- **Liquids go on the rack.** If a custard is baked in the only cake tin before a cake is, the page says "Move the custard from the cake tin to a wire rack", and later pours it.
- **A time after `until` is only words.** `knead until smooth for 20 min` is printed as written but planned as 8 minutes, so it's put inside the 10 minutes that rice boils for.
- **A repeated step keeps its own step number.** "Move the fried beef (from step 2) from the frying pan" is repeated for batches 3 to 6, when the beef from step 2 has already gone. The pan is named, so the harm is small, but rule 11 is bent.
- **Fractions are of the whole, and the page doesn't say so.** After "a third of the dough", a cook may take "another half of the dough" to be half of what's left.
- **An unknown unit is a count.** `1 bushel apples` takes the room of one apple.

## 2027-01-09, a second look (72a57a2)
The program is the same as in the review above, whose findings aren't repeated here.

### What was tried
- By hand, mostly how long food stands between steps, and where: side dishes, hot oil, the fridge, and two oven temperatures. Also pasted indentation, odd kitchen lines, thirds split among batches, and worktop verbs on food in a pan.
- 20,000 random recipes, each in a random kitchen of its own, with whole items, shares, named cookware, times from 1 second to 366 days and amounts down to 0.01 g. 15,312 gave a page and the rest were refused as impossible to cook. None panicked or took over 0.2 seconds. Their pages weren't read.
- The examples and a three-part party dish, for 200 and 1,000, in kitchens of 9, 70 and 800 pieces. The slowest took 1.1 seconds.

### Bugs, worst first
Each recipe begins with `title: T` and `serves: 4`, and is made in the home kitchen unless another is named. Each run exits with 0 and gives no warning.

**1. If the method opens with the oven, work that's needed last is done first, hours early.**

    serve
      roast for 4 h at 150 C: 1400 g pork
      with boil for 10 min
        300 g rice
        in 600 ml water

- Right: the rice is started near the end of the roasting. NOTES.md says that "work in cookware that would be finished long before it's needed is put off". With `simmer for 4 h` in place of the roast, it is: "About 12 minutes before the time in step 1 is up".
- Seen: "1. Heat the oven to 150°C. 2. In the small saucepan, boil 300 g rice…" The rice then stands for four hours, and is served. Fried prawns and boiled peas go the same way.

The same happens to hot oil:

    fry for 4 min
      slice: roast for 3 h at 150 C: 800 g pork belly
      in heat for 5 min until smoking: 500 ml oil

- Right: the oil is heated just before the frying.
- Seen: "2. In the frying pan, heat 500 ml oil for 5 minutes, until smoking. 3. Once the oven is hot, on the baking tray, roast 800 g pork belly at 150°C for 3 hours… 5. In the frying pan, fry the sliced pork belly in the heated oil". No step takes the oil off the heat or heats it again, so it either smokes for three hours or is cold.

**2. Raw meat is taken out of the fridge, and left out while the next batch marinates.** With `--servings 8 --kitchen examples/bedsit.kitchen`:

    fry for 8 min
      marinate for 12 h: 1200 g chicken

- Right: the first batch stays in the fridge until it's needed, or both are marinated at once, since the baking dish is free and holds a batch. No owner would print a card that leaves raw chicken out for 12 hours.
- Seen: "1. In the mixing bowl, marinate 1.2 kg chicken for 12 hours (batch 1 of 2). Then take the mixing bowl out of the fridge. 2. Move the marinated chicken from the mixing bowl to the baking dish. In the mixing bowl, marinate 1.2 kg chicken for 12 hours (batch 2 of 2)." Nothing puts the dish in the fridge, and its chicken is fried after step 2.
- `chill for 12 h: 2400 g prawns`, for four in that kitchen, leaves half of them on a serving dish for 12 hours.

**3. A line that's indented with no-break spaces goes to the wrong operation.** Text that's pasted from a web page can have them. Here each `~` stands for U+00A0, so the last two lines look level:

    serve
      fry for 8 min
        200 g bacon
      ~~dice: 500 g chicken

- Right: the chicken is fried with the bacon, as it is with plain spaces, or else the line is refused, as a tab is. An ingredient line that's indented in this way is refused.
- Seen: "1. Dice 500 g chicken. 2. In the frying pan, fry 200 g bacon for 8 minutes. 3. Serve the fried bacon and the diced chicken." The chicken is served raw. U+2003, U+202F and U+3000 do the same.

**4. Thirds of a spoon are split into amounts that nobody can measure.** With `--servings 16`:

    fry for 5 min
      1 kg onions
      with 1/3 tsp salt

- Right: amounts that a set of spoons can give, or else the 1 1/3 tsp is "measured out once, and shared by fractions" (NOTES.md). Scaling itself rounds no finer than 1/8 tsp.
- Seen: "11/24 tsp salt" in batches 1 and 2, and "5/12 tsp salt" in batch 3. They do add up. `with 2/3 lemon` likewise gives "11/12 lemon".

### For the owner to decide
These may be deliberate, but each was seen, and could hurt a cook.
- **Putting off a hot pan leaves time for all the later work, not just what comes before its use.** `fry for 5 min` over `marinate for 2 h: 1 kg chicken` and `in heat for 5 min until smoking: 300 ml oil`, for sixteen, heats the first oil "about 40 minutes before" the marinating ends. As in bug 1, nothing takes it off the heat.
- **Marinating is batched with the roasting, however long it takes.** `roast for 40 min at 200 C` over `marinate for 12 h: 1 kg chicken`, for 24, marinates four batches in turn on the one tray, while every bowl is empty. That takes 51 hours, and the first roast stands on a serving dish for 38 of them.
- **A short dish can take the oven before a long one.** Serving `roast for 6 h at 140 C: 1400 g lamb` with 800 g chicken that's marinated for 30 minutes and roasted for 40 at 220 C cooks the chicken first, and it stands for six hours.
- **Stock can't be strained.** `drain as stock` over 900 g bones simmered `in 3 l water` says "Drain the simmered bones, to make the stock", but counts only the bones. The stock is then chilled in the 1 l bowl.
- **A sauce that's crushed is in no pan.** In the bedsit, `simmer` over `200 g pasta` and `into crush` of tomatoes simmered in 300 ml stock says "2. Crush the simmered tomatoes. 3. Wash the saucepan." They've been given nowhere else to go.
- **"1 of the eggs" means all of them,** when four were boiled `as eggs` and nothing else uses them. The pages themselves use those words for one whole egg.
- **A number in a pan's name can be taken for a count.** With only `5 ply saucepan, 2 l`, 6 l of water is boiled in "the first", "second" and "third ply saucepan" at once. `two large bowls, 2 l` is one "two large bowl".
