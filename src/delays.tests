import ./timelines { timeline }

test "a short job isn't started hours before it's needed, and doesn't hold up the dish" {
  expect timeline("serve\n  boil for 10 min: 200 g pasta\n  simmer for 2 h: 500 g beef")
    == "0 simmer, 109 boil, 120 end boil, 121 end simmer, 121 serve"
  expect timeline("serve\n  roast at 200 C for 30 min: 1 potato\n  simmer for 2 h: 500 g beef")
    == "0 simmer, 79 oven 200, 89 roast, 120 end roast, 121 end simmer, 121 serve"
}

test "chopping, and what the oven dish needs, still fill the heating time" {
  body = """
    serve
      roast at 150 C for 4 h: brown for 3 min: 500 g pork
      boil for 10 min: 200 g rice
      chop: 10 g parsley
    """
  expect timeline(body)
    == "0 oven 150, 0 brown, 3 chop, 10 roast, 239 boil, 250 end boil, 251 end roast, 251 serve"
  expect timeline("roast at 200 C for 1 h: layer: 3 kg potatoes", "2 baking trays, 1 l")
    .starts_with("0 oven 200, 0 layer, 4 layer, 10 roast, 11 roast,")
}

test "work that a hot oven wouldn't put off still fills the heating time" {
  dinner = "serve\n  boil for 10 min: 200 g rice\n  roast at 200 C for"
  expect timeline("{dinner} 1019 s: 1 potato").starts_with("0 oven 200, 0 boil, 10 roast,")
  expect timeline("{dinner} 1020 s: 1 potato").starts_with("0 oven 200, 10 roast, 16 boil,")

  pancakes = "fry in batches of 150 ml for 2 min: 500 ml batter"
  expect timeline("serve\n  bake at 220 C for 8 min: 1 apple\n  {pancakes}")
    == "0 oven 220, 0 fry, 2 fry, 4 fry, 7 fry, 10 bake, 19 end bake, 19 serve"
}

test "nothing is brought forward while the oven changes temperature" {
  pork = "roast at 150 C for 4 h: roast at 220 C for 20 min: 500 g pork"
  expect timeline("serve\n  {pork}\n  boil for 10 min: 200 g rice")
    == "0 oven 220, 10 roast, 31 end roast, 31 oven 150, 41 roast, 270 boil, 281 end boil, 282 end roast, 282 serve"
}

test "nothing is brought forward while a pan keeps a dish out of the hot oven" {
  body = """
    serve
      roast at 200 C for 16 min: 1 potato
      boil for 570 s: 200 g beans
      toast for 30 s: 20 g almonds
    """
  expect timeline(body)
    == "0 oven 200, 0 boil, 10 end boil, 10 roast, 26 toast, 27 end roast, 27 serve"
}

test "work isn't put off if the oven dish would then have its only pan" {
  body = """
    bake in saucepan at 180 C for 2 h
      400 g beans
      marinate for 30 min: 500 g pork
      with roast at 150 C for 4 h: 1 onion
    """
  expect timeline(body, "saucepan, 2.5 l\nbaking dish, 2 l").starts_with("0 marinate,")
}
