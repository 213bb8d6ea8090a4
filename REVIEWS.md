# Reviews

## 2027-01-09, after "Repeat" (308ec50)

### What was tried
- 30,000 random recipes in four kitchens gave no panic. Each "Repeat" was expanded and compared with the build from before that ticket, and no amount, move, wash or timing was lost. On 10,000 more, every renumbered mention was right, and pages without "Repeat" were unchanged.
- 20,000 recipes with odd text or numbers put in, most of which were refused, gave no panic. The slowest took 8 seconds to refuse 100,000 steaks.
- The examples and a roast with six oven dishes, for 100 and 1,000 in five kitchens, each took under a second.
- A recipe cut short, doubled, reached through a link or with Windows line endings, a page piped back in, an empty kitchen and a full disk were all handled well.
- By hand: lines that resemble amounts, names that resemble each other, and the gaps that NOTES.md names.

### Bugs, worst first
Each recipe begins with `title: T` and `serves: 4`, and is made in the home kitchen. Each run exits with 0 and gives no warning.

**1. A second amount on a line is accepted, and isn't scaled.** With `--servings 16`:

    whisk for 4 min: 200 ml milk and 2 eggs

- Right: a refusal, since README.md says that a line has one amount. `200 ml milk and 50 g sugar` is refused. Sixteen servings need 8 eggs.
- Seen: the list and step 1 both say "800 ml milk and 2 eggs". The eggs take no room either, so `900 ml milk and 6 eggs`, for four, is whisked in the 1 l bowl.
- A counted line that has a size lets any second amount through. For twelve, `chop: 2 leeks and 3 carrots (100 g each)` gives "6 leeks and 3 carrots", and `fry for 5 min: 4 steaks in 2 tbsp oil (250 g each)` lists "12 steaks in 2 tbsp oils" and then uses "2 tbsp oils" in each of two batches.

**2. A number of whole items is given for a different food, and the pan is overfilled.**

    whole: tomatoes
    fry for 5 min
      season
        2 kg cherry tomatoes
        with 2 tomatoes

- Right: the first batch is half of the mixture, which is 1 kg of cherry tomatoes and 1 tomato. No pan may be overfilled (rule 4 in NOTES.md).
- Seen: "fry 1 of the seasoned cherry tomatoes for 5 minutes (batch 1 of 2)", and then "the rest". That's one cherry tomato, and then 2.2 l in the 1.5 l frying pan.
- The same comes of `toss as tomatoes` over `4 tomatoes` and `100 cherry tomatoes` ("fry 2 of the tomatoes"), and of spring onions beside whole onions. It follows the letter of "Wording" in README.md, so that rule needs a look too.

**3. A step that cooks one pan's food "in" another's names no pan, and points to the wrong one.**

    serve
      simmer for 30 min
        brown for 8 min: 800 g meatballs
        in simmer for 20 min as sauce: 1 kg tomatoes
      with boil for 10 min
        200 g rice
        in 500 ml water

- Right: step 4 says that it's done in the large saucepan, where the meatballs are. The sauce is in the small one, and a cook who follows the page must never reuse an occupied pan (SPEC.md).
- Seen: "4. Simmer the browned meatballs in the sauce for 30 minutes. 5. About 12 minutes before the time in step 4 is up, wash the small saucepan. In the small saucepan, boil 200 g rice…" A cook who puts the meatballs in the sauce, as step 4 reads, has 1.8 l in the 1.5 l saucepan, and is then told to wash it while they simmer. Only step 6 shows that the large one was meant.

**4. Some counted names are misspelt.** With `--servings 2`, `mix` over `4 geese (200 g each)`, `2 red chilies (5 g each)` and `2 octopuses (100 g each)`:

- Right: 2 geese, 1 red chili and 1 octopus.
- Seen, in the list and the step: "2 geeses", "1 red chily" and "1 octopuse".

### For the owner to decide
These may be deliberate, but each was seen, and could hurt a cook.
- **Raw meat, then salad, on one board.** `serve` over `fry for 8 min: dice: 500 g chicken` and `with slice: 1 lettuce (400 ml each)` says "1. Dice 500 g chicken. 2. Slice 1 lettuce." The page says when to wash pans, but never the knife or board.
- **Raw meat is cut long before it's needed.** If beans soak for 12 hours and are then simmered with diced chicken, the chicken is diced as the soak begins, and nothing says to chill it.
- **The oven stays on through any wait after a round's last dish.** A roast that's then chilled for 8 hours, in two rounds, never says to turn it off, and round 2 says "Heat the oven" again.
- **Rounds multiply what's rounded up.** One whole 1.8 kg chicken for four, topped with 2 kg potatoes and 1 pinch of cayenne, becomes four rounds, with 4 chickens and 4 pinches. The chickens are marked "rounded up", and the cayenne isn't.
- **Nothing swells, and pans are filled to the limit.** 980 ml of yeast dough rises for 2 hours in the 1 l bowl, and 500 g pasta boils in 1 l water in the 1.5 l saucepan.
- **Liquids go on the rack.** If a custard is baked in the only cake tin before a cake is, the page says "Move the custard from the cake tin to a wire rack", and later pours it.
- **A time after `until` is only words.** `knead until smooth for 20 min` is printed as written but planned as 8 minutes, so it's put inside the 10 minutes that rice boils for.
- **A repeated step keeps its own step number.** "Move the fried beef (from step 2) from the frying pan" is repeated for batches 3 to 6, when the beef from step 2 has already gone. The pan is named, so the harm is small, but rule 11 is bent.
- **Fractions are of the whole, and the page doesn't say so.** After "a third of the dough", a cook may take "another half of the dough" to be half of what's left.
- **An unknown unit is a count.** `1 bushel apples` takes the room of one apple.
