import ./expansion
import ./samples { for_two, home }
import ./timelines { timeline }

test "chopping that isn't needed yet is moved into waiting time" {
  soup = "sprinkle\n  chop: 10 g parsley\n  over simmer for 4 min: dice: 1 carrot"
  expect timeline(soup) == "0 dice, 2 simmer, 3 chop, 7 end simmer, 7 sprinkle, 8 serve"
}

test "with no wait to move it into, chopping is done before the pan is hot" {
  expect timeline("stir\n  fry for 5 min: 1 onion\n  crush: 1 garlic clove")
    == "0 crush, 1 fry, 6 stir, 7 serve"
}

test "a long job may overrun a rest, but not a pan on the heat" {
  expect timeline("serve\n  chop for 6 min: 1 onion\n  boil for 5 min: 2 eggs")
    == "0 boil, 6 end boil, 6 chop, 12 serve"
  expect timeline("serve\n  chop for 5 min: 1 onion\n  boil for 5 min: 2 eggs")
    == "0 boil, 1 chop, 6 end boil, 6 serve"
  expect timeline("serve\n  chop for 6 min: 1 onion\n  rest for 5 min: 2 eggs")
    == "0 rest, 1 chop, 7 end rest, 7 serve"
}

test "batches cook side by side if there are pans for them" {
  expect timeline("boil for 9 min: 2 kg potatoes", "2 saucepans, 1 l")
    == "0 boil, 1 boil, 10 end boil, 11 end boil, 11 serve"
  expect timeline("boil for 9 min: 2 kg potatoes", "saucepan, 1 l")
    == "0 boil, 10 end boil, 10 boil, 20 end boil, 20 serve"
}

test "when starting early would tie up the only pan, the runs are done in order" {
  stew = "stir\n  fry for 2 min: 1 apple\n  into simmer for 9 min: 1 onion"
  expect timeline(stew, "saucepan, 1 l\nbowl, 1 l")
    == "0 fry, 2 simmer, 13 end simmer, 13 stir, 14 serve"
  expect timeline(stew, "saucepan, 1 l") fails Shortage { line: 5, .. }
}

test "the oven is heated ten minutes before it's needed" {
  expect timeline("bake at 200 C for 30 min: rest for 1 h: mix: 500 g dough")
    == "0 mix, 1 rest, 52 oven 200, 62 end rest, 62 bake, 93 end bake, 93 serve"
  expect timeline("bake at 200 C for 30 min: mix: 500 g dough")
    == "0 oven 200, 0 mix, 10 bake, 41 end bake, 41 serve"
}

test "dishes share the oven only at the same temperature" {
  dinner = "serve\n  bake at 180 C for 20 min: 1 apple\n  roast for 20 min at"
  expect timeline("{dinner} 180 C: 1 potato")
    == "0 oven 180, 10 bake, 11 roast, 31 end bake, 32 end roast, 32 serve"
  expect timeline("{dinner} 220 C: 1 potato")
    == "0 oven 180, 10 bake, 31 end bake, 31 oven 220, 41 roast, 62 end roast, 62 serve"
}

test "the oven is turned off for a gap of over an hour, and the dish takes no longer" {
  twice = "bake at 180 C for 9 min: rest for SECONDS s: bake at 180 C for 9 min: 1 apple"
  expect timeline(twice.replace("SECONDS", "3540"))
    == "0 oven 180, 10 bake, 20 end bake, 20 rest, 80 end rest, 80 bake, 90 end bake, 90 serve"
  expect timeline(twice.replace("SECONDS", "3541"))
    == "0 oven 180, 10 bake, 20 end bake, 20 oven off, 20 rest, 70 oven 180, 80 end rest, 80 bake, 90 end bake, 90 serve"
}

test "the oven is turned off only once it's empty, and not after the last dish" {
  body = """
    chill for 2 h
      bake at 180 C for 9 min
        chill for 2 h
          bake at 180 C for 3 h: 1 apple
          roast at 180 C for 178 min: 1 potato
    """
  expect timeline(body)
    == "0 oven 180, 10 bake, 11 roast, 190 end roast, 191 end bake, 191 oven off, 191 chill, 302 oven 180, 312 end chill, 312 bake, 322 end bake, 322 chill, 443 end chill, 443 serve"
}

test "work that ends a second before a pan is due doesn't take it off early" {
  work = expansion.expand(
    for_two("serve\n  chop for 299 s: 1 onion\n  boil for 5 min: 2 eggs"),
    home(),
    2,
  )
  expect plan(work, home()).map(step => step.start) == [0, 60, 360, 360]
}
