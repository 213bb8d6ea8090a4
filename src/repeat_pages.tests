// Pages that have streaks of batches.
import ./page_helpers { page_of, steps_of }

test "nine batches of pancakes take three steps" {
  file = """
    title: Pancakes
    serves: 2
    fry in batches of 150 ml for 3 min as pancakes until golden on both sides
      whisk as batter until smooth
        100 g flour
        2 eggs
        200 ml milk
      in 15 g butter
    """
  expect page_of(file, 6) == """
    Pancakes
    Serves 6. Takes about 35 minutes.

    Ingredients
    - 300 g flour
    - 6 eggs
    - 600 ml milk
    - 45 g butter, divided

    Equipment
    - large bowl (3 l)
    - frying pan (1.5 l)
    - whisk
    - serving dishes

    Method
    1. In the large bowl, whisk 300 g flour, 6 eggs and 600 ml milk until smooth, to make the batter.
    2. In the frying pan, fry a ninth of the batter in 5 g butter for 3 minutes, until golden on both sides, to make the pancakes (batch 1 of 9).
    3. Move the pancakes from the frying pan to a serving dish. In the frying pan, fry another ninth of the batter in 5 g butter for 3 minutes, until golden on both sides, to make the pancakes (batch 2 of 9).
    4. Repeat step 3 for batches 3 to 9.
    5. Serve all the pancakes.

    """
}

test "three batches are all printed" {
  file = """
    title: Pancakes
    serves: 2
    fry in batches of 150 ml for 3 min as pancakes until golden on both sides
      whisk as batter until smooth
        100 g flour
        2 eggs
        200 ml milk
      in 15 g butter
    """
  expect page_of(file, 2) == """
    Pancakes
    Serves 2. Takes about 15 minutes.

    Ingredients
    - 100 g flour
    - 2 eggs
    - 200 ml milk
    - 15 g butter, divided

    Equipment
    - small bowl (1 l)
    - frying pan (1.5 l)
    - whisk
    - serving dishes

    Method
    1. In the small bowl, whisk 100 g flour, 2 eggs and 200 ml milk until smooth, to make the batter.
    2. In the frying pan, fry a third of the batter in 5 g butter for 3 minutes, until golden on both sides, to make the pancakes (batch 1 of 3).
    3. Move the pancakes from the frying pan to a serving dish. In the frying pan, fry another third of the batter in 5 g butter for 3 minutes, until golden on both sides, to make the pancakes (batch 2 of 3).
    4. Move the pancakes from the frying pan to a serving dish. In the frying pan, fry the rest of the batter in 5 g butter for 3 minutes, until golden on both sides, to make the pancakes (batch 3 of 3).
    5. Serve all the pancakes.

    """
}

test "two batches are joined by \"and\", and a later time has its new number" {
  file = """
    title: Beef stew
    serves: 4
    top
      simmer for 2 h as stew
        brown in batches of 300 ml for 5 min
          dice: 1 kg beef
          in 4 tsp oil
        in 750 ml stock
      with chop: 20 g parsley
    """
  expect page_of(file, 4) == """
    Beef stew
    Serves 4. Takes about 2 hours 35 minutes.

    Ingredients
    - 1 kg beef
    - 4 tsp oil, divided
    - 750 ml stock
    - 20 g parsley

    Equipment
    - frying pan (1.5 l)
    - large bowl (3 l)
    - large saucepan (4 l)
    - knife and board

    Method
    1. Dice 1 kg beef.
    2. In the frying pan, brown a quarter of the diced beef in 1 tsp oil for 5 minutes (batch 1 of 4).
    3. Move the browned beef from the frying pan to the large bowl. In the frying pan, brown another quarter of the diced beef in 1 tsp oil for 5 minutes (batch 2 of 4).
    4. Repeat step 3 for batches 3 and 4.
    5. In the large saucepan, simmer all the browned beef in 750 ml stock for 2 hours, to make the stew.
    6. Meanwhile, chop 20 g parsley.
    7. When the time in step 5 is up, take the large saucepan off the heat.
    8. Top the stew with the chopped parsley.
    9. Serve the simmered stew.

    """
}

test "what comes out of the oven is repeated too" {
  file = """
    title: Chocolate biscuits
    serves: 4
    top
      bake in baking tray in batches of 300 ml at 180 C for 12 min as biscuits
        shape
          mix as dough
            500 g flour
            250 g butter
            250 g sugar
            4 eggs
      with grate: 50 g dark chocolate
    """
  expect page_of(file, 4) == """
    Chocolate biscuits
    Serves 4. Takes about 1 hour 20 minutes.

    Ingredients
    - 500 g flour
    - 250 g butter
    - 250 g sugar
    - 4 eggs
    - 50 g dark chocolate

    Equipment
    - large bowl (3 l)
    - baking tray (1.5 l)
    - grater
    - wire rack

    Method
    1. Heat the oven to 180°C.
    2. In the large bowl, mix 500 g flour, 250 g butter, 250 g sugar and 4 eggs, to make the dough.
    3. Shape the dough.
    4. Grate 50 g dark chocolate.
    5. Once the oven is hot, on the baking tray, bake a fifth of the shaped dough at 180°C for 12 minutes, to make the biscuits (batch 1 of 5). Then take the baking tray out of the oven.
    6. Move the biscuits from the baking tray to a wire rack. On the baking tray, bake another fifth of the shaped dough at 180°C for 12 minutes, to make the biscuits (batch 2 of 5). Then take the baking tray out of the oven.
    7. Repeat step 6 for batches 3 to 5.
    8. Wash the large bowl. In the large bowl, top all the biscuits with the grated dark chocolate.
    9. Serve the baked biscuits.

    """
}

test "whole steaks are repeated" {
  file = """
    title: Steaks
    serves: 3
    whole: steaks
    fry for 6 min
      3 steaks (400 g each)
      in 30 g butter
    """
  expect page_of(file, 15) == """
    Steaks
    Serves 15. Takes about 35 minutes.

    Ingredients
    - 15 steaks (400 g each), divided
    - 150 g butter, divided

    Equipment
    - frying pan (1.5 l)
    - serving dishes

    Method
    1. In the frying pan, fry 3 steaks in 30 g butter for 6 minutes (batch 1 of 5).
    2. Move the fried steaks from the frying pan to a serving dish. In the frying pan, fry 3 steaks in 30 g butter for 6 minutes (batch 2 of 5).
    3. Repeat step 2 for batches 3 to 5.
    4. Serve all the fried steaks.

    """
}

test "a mention of replaced steps gives their \"Repeat\" step once" {
  file = """
    title: Beef two ways
    serves: 4
    serve
      brown in batches of 250 ml for 5 min
        1 kg beef
      brown for 12 min
        300 g beef
    """
  expect page_of(file, 5) == """
    Beef two ways
    Serves 5. Takes about 45 minutes.

    Ingredients
    - 1625 g beef, divided

    Equipment
    - frying pan (1.5 l)
    - serving dishes

    Method
    1. In the frying pan, brown 250 g beef for 5 minutes (batch 1 of 5).
    2. Move the browned beef from the frying pan to a serving dish. In the frying pan, brown 250 g beef for 5 minutes (batch 2 of 5).
    3. Repeat step 2 for batches 3 to 5.
    4. Move the browned beef from the frying pan to a serving dish. Wash the frying pan. In the frying pan, brown 375 g beef for 12 minutes.
    5. Serve all the browned beef (from steps 1, 2 and 3) and the browned beef (from step 4).

    """
}

test "a streak needn't begin with the first batch" {
  file = """
    title: Poached fish with cucumber
    serves: 4
    serve
      poach in frying pan in batches of 300 ml for 6 min
        1 kg cod
        in 500 ml milk
      with slice: 200 g cucumber
    """
  expect page_of(file, 4) == """
    Poached fish with cucumber
    Serves 4. Takes about 40 minutes.

    Ingredients
    - 1 kg cod, divided
    - 500 ml milk, divided
    - 200 g cucumber

    Equipment
    - frying pan (1.5 l)
    - knife and board
    - serving dishes

    Method
    1. In the frying pan, poach 200 g cod in 100 ml milk for 6 minutes (batch 1 of 5).
    2. Meanwhile, slice 200 g cucumber.
    3. When the time in step 1 is up, take the frying pan off the heat.
    4. Move the poached cod from the frying pan to a serving dish. In the frying pan, poach 200 g cod in 100 ml milk for 6 minutes (batch 2 of 5). Then take the frying pan off the heat.
    5. Move the poached cod from the frying pan to a serving dish. In the frying pan, poach 200 g cod in 100 ml milk for 6 minutes (batch 3 of 5). Then take the frying pan off the heat.
    6. Repeat step 5 for batches 4 and 5.
    7. Serve all the poached cod with the sliced cucumber.

    """
}

test "batches that take turns in two pans are all printed" {
  file = """
    title: Dumplings
    serves: 4
    serve
      simmer in batches of 200 ml for 8 min as dumplings
        shape
          mix as dough
            700 g flour
            500 ml water
      with chop: 20 g chives
    """
  expect page_of(file, 4) == """
    Dumplings
    Serves 4. Takes about 40 minutes.

    Ingredients
    - 700 g flour
    - 500 ml water
    - 20 g chives

    Equipment
    - large bowl (3 l)
    - small saucepan (1.5 l)
    - large saucepan (4 l)
    - knife and board
    - serving dishes

    Method
    1. In the large bowl, mix 700 g flour and 500 ml water, to make the dough.
    2. Shape the dough.
    3. In the small saucepan, simmer a sixth of the shaped dough for 8 minutes, to make the dumplings (batch 1 of 6).
    4. Meanwhile, in the large saucepan, simmer another sixth of the shaped dough for 8 minutes, to make the dumplings (batch 2 of 6).
    5. Meanwhile, chop 20 g chives.
    6. When the time in step 3 is up, take the small saucepan off the heat.
    7. When the time in step 4 is up, take the large saucepan off the heat.
    8. Move the dumplings from the small saucepan to a serving dish. In the small saucepan, simmer another sixth of the shaped dough for 8 minutes, to make the dumplings (batch 3 of 6).
    9. Meanwhile, move the dumplings from the large saucepan to a serving dish. In the large saucepan, simmer another sixth of the shaped dough for 8 minutes, to make the dumplings (batch 4 of 6).
    10. When the time in step 8 is up, take the small saucepan off the heat.
    11. Move the dumplings from the small saucepan to a serving dish. In the small saucepan, simmer another sixth of the shaped dough for 8 minutes, to make the dumplings (batch 5 of 6).
    12. When the time in step 9 is up, take the large saucepan off the heat.
    13. Move the dumplings from the large saucepan to a serving dish. In the large saucepan, simmer the rest of the shaped dough for 8 minutes, to make the dumplings (batch 6 of 6).
    14. When the time in step 11 is up, take the small saucepan off the heat.
    15. When the time in step 13 is up, take the large saucepan off the heat.
    16. Serve all the dumplings with the chopped chives.

    """
}

test "a repeated step moves the batch before, and still cites where its food came from" {
  file = """
    title: Twice-fried onions
    serves: 4
    fry in batches of 150 ml for 4 min
      fry for 10 min
        slice: 5 onions
    """
  expect page_of(file, 4) == """
    Twice-fried onions
    Serves 4. Takes about 40 minutes.

    Ingredients
    - 5 onions

    Equipment
    - frying pan (1.5 l)
    - small bowl (1 l)
    - knife and board
    - serving dishes

    Method
    1. Slice 5 onions.
    2. In the frying pan, fry the sliced onions for 10 minutes.
    3. Move the fried onions from the frying pan to the small bowl. Wash the frying pan. In the frying pan, fry a fifth of the fried onions for 4 minutes (batch 1 of 5).
    4. Move the fried onions (from the batch before) from the frying pan to a serving dish. In the frying pan, fry another fifth of the fried onions (from step 2) for 4 minutes (batch 2 of 5).
    5. Repeat step 4 for batches 3 to 5.
    6. Serve all the fried onions.

    """
}

test "the numbers go on through the rounds" {
  body = "fry in batches of 50 ml for 3 min: whisk: 400 ml milk"
  steps = steps_of(body, "bowl, 200 ml\nfrying pan, 1 l")
  expect steps[3..6] == [
    "4. Repeat step 3 for batches 3 and 4.",
    "5. Serve all the fried milk.",
    "6. In the bowl, whisk 200 ml milk.",
  ]

  expect steps[8..] == ["9. Repeat step 8 for batches 3 and 4.", "10. Serve all the fried milk."]
}

test "the oven is still turned off after a streak's last batch" {
  body = """
    bake at 180 C for 5 min
      chill for 2 h
        bake in baking tray in batches of 200 ml at 180 C for 5 min: 1 kg dough
    """
  expect steps_of(body)[3..6] == [
    "4. Repeat step 3 for batches 3 to 5. Turn the oven off.",
    "5. In the baking dish, chill all the baked dough for 2 hours.",
    "6. About 10 minutes before the time in step 5 is up, heat the oven to 180°C.",
  ]
}

test "a step that names the batch that it moves is repeated" {
  body = "serve\n  brown for 2 min: 300 g beef\n  brown in batches of 200 ml for 5 min: 1 kg beef"
  steps = steps_of(body)
  expect steps[2].starts_with(
    "3. Move the browned beef (from the batch before) from the frying pan"
  )
  expect steps[3..] == [
    "4. Repeat step 3 for batches 3 to 5.",
    "5. Serve the browned beef (from step 1) and all the browned beef (from steps 2, 3 and 4).",
  ]
}

test "seventeen steaks don't become eighteen" {
  body = "whole: steak\nfry for 6 min: 17 steaks (400 g each)"
  expect steps_of(body, whole: ["steak"])[2..] == [
    "3. Repeat step 2 for batches 3 to 5.",
    "4. Move the fried steaks from the frying pan to a serving dish. In the frying pan, fry 2 steaks for 6 minutes (batch 6 of 6).",
    "5. Serve all the fried steaks.",
  ]
}

test "repeating doesn't overfill a bowl" {
  steps = steps_of("slice: brown in batches of 500 ml for 5 min: 6 kg beef")
  expect steps[1].contains("to the first large bowl")
    and steps[3].contains("to the second large bowl")
  expect steps[2] == "3. Repeat step 2 for batches 3 to 7."
  expect steps[5] == "6. Repeat step 5 for batches 10 to 12."
}

test "repeating doesn't wash a bowl with food in it" {
  steps = steps_of("slice: brown in batches of 200 ml for 5 min: shape: mix: 1200 g beef")
  expect steps[3].starts_with("4. Wash the large bowl. Move the browned beef")
  expect steps[4].starts_with("5. Move the browned beef")
  expect steps[5] == "6. Repeat step 5 for batches 4 to 6."
}
