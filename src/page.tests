import ./page_helpers { page_of }
import ./samples { for_two, home }

test "rounds share one pair of lists, and their steps are numbered straight through" {
  kitchen = cookware.parse("bowl, 250 ml\nfrying pan, 1 l")
  expect compile(for_two("fry for 3 min: whisk: 4 eggs"), kitchen, 3) == """
    Test
    Serves 3. Takes about 15 minutes.

    Ingredients
    - 6 eggs, divided

    Equipment
    - bowl (250 ml)
    - frying pan (1 l)
    - whisk

    Method, round 1 of 2: 2 servings
    1. In the bowl, whisk 4 eggs.
    2. In the frying pan, fry the whisked eggs for 3 minutes.
    3. Serve the fried eggs.

    Method, round 2 of 2: 1 serving (wash up first)
    4. In the bowl, whisk 2 eggs.
    5. In the frying pan, fry the whisked eggs for 3 minutes.
    6. Serve the fried eggs.

    """
}

test "the oven is turned off overnight, and heated again" {
  file = """
    title: Sticky ribs
    serves: 4
    roast at 180 C for 20 min
      chill for 12 h
        roast at 180 C for 90 min: 1200 g pork ribs
      with 100 ml barbecue sauce
    """
  expect page_of(file, 4) == """
    Sticky ribs
    Serves 4. Takes about 14 hours 5 minutes.

    Ingredients
    - 1.2 kg pork ribs
    - 100 ml barbecue sauce

    Equipment
    - baking tray (1.5 l)

    Method
    1. Heat the oven to 180°C.
    2. Once the oven is hot, on the baking tray, roast 1.2 kg pork ribs at 180°C for 1 hour 30 minutes. Then take the baking tray out of the oven. Turn the oven off.
    3. Chill the roasted pork ribs for 12 hours.
    4. About 10 minutes before the time in step 3 is up, heat the oven to 180°C.
    5. When the time in step 3 is up, take the baking tray out of the fridge.
    6. Roast the chilled pork ribs with 100 ml barbecue sauce at 180°C for 20 minutes. Then take the baking tray out of the oven.
    7. Serve the roasted pork ribs.

    """
}

test "the oven stays on through a short rest" {
  file = """
    title: Sticky ribs
    serves: 4
    roast at 180 C for 20 min
      rest for 45 min
        roast at 180 C for 90 min: 1200 g pork ribs
      with 100 ml barbecue sauce
    """
  expect page_of(file, 4) == """
    Sticky ribs
    Serves 4. Takes about 2 hours 50 minutes.

    Ingredients
    - 1.2 kg pork ribs
    - 100 ml barbecue sauce

    Equipment
    - baking tray (1.5 l)

    Method
    1. Heat the oven to 180°C.
    2. Once the oven is hot, on the baking tray, roast 1.2 kg pork ribs at 180°C for 1 hour 30 minutes. Then take the baking tray out of the oven.
    3. Rest the roasted pork ribs for 45 minutes.
    4. Roast the rested pork ribs with 100 ml barbecue sauce at 180°C for 20 minutes. Then take the baking tray out of the oven.
    5. Serve the roasted pork ribs.

    """
}

test "the oven is turned off before a long wait for another temperature too" {
  file = """
    title: Rusks
    serves: 4
    bake at 150 C for 20 min
      cool for 2 h
        bake at 180 C for 30 min: 600 g dough
    """
  expect page_of(file, 4) == """
    Rusks
    Serves 4. Takes about 3 hours 5 minutes.

    Ingredients
    - 600 g dough

    Equipment
    - baking dish (2.5 l)

    Method
    1. Heat the oven to 180°C.
    2. Once the oven is hot, in the baking dish, bake 600 g dough at 180°C for 30 minutes. Then take the baking dish out of the oven. Turn the oven off.
    3. Cool the baked dough for 2 hours.
    4. About 10 minutes before the time in step 3 is up, heat the oven to 150°C.
    5. Wait until the time in step 3 is up.
    6. Bake the cooled dough at 150°C for 20 minutes. Then take the baking dish out of the oven.
    7. Serve the baked dough.

    """
}

test "roast tomatoes are blended with stock in a bowl, and the tray is sized without it" {
  file = """
    title: Roast tomato soup
    serves: 2
    blend
      roast at 200 C for 30 min
        600 g tomatoes
        with 1 tbsp olive oil
      400 ml stock
    """
  expect page_of(file, 4) == """
    Roast tomato soup
    Serves 4. Takes about 45 minutes.

    Ingredients
    - 1.2 kg tomatoes
    - 2 tbsp olive oil
    - 800 ml stock

    Equipment
    - baking tray (1.5 l)
    - large bowl (3 l)
    - stick blender

    Method
    1. Heat the oven to 200°C.
    2. Once the oven is hot, on the baking tray, roast 1.2 kg tomatoes with 2 tbsp olive oil at 200°C for 30 minutes. Then take the baking tray out of the oven.
    3. In the large bowl, blend the roasted tomatoes and 800 ml stock.
    4. Serve the tomato mixture.

    """
}

test "gravy is whisked in the baking dish if the recipe says so" {
  file = """
    title: Onion gravy
    serves: 4
    whisk in baking dish
      300 ml stock
      into roast at 200 C for 30 min: slice: 2 onions
    """
  expect page_of(file, 4) == """
    Onion gravy
    Serves 4. Takes about 45 minutes.

    Ingredients
    - 2 onions
    - 300 ml stock

    Equipment
    - baking dish (2.5 l)
    - knife and board
    - whisk

    Method
    1. Heat the oven to 200°C.
    2. Slice 2 onions.
    3. Once the oven is hot, in the baking dish, roast the sliced onions at 200°C for 30 minutes. Then take the baking dish out of the oven.
    4. Whisk 300 ml stock into the roasted onions.
    5. Serve the onion mixture.

    """
}

test "cloves garlic are cloves of garlic" {
  file = """
    title: Garlic mushrooms
    serves: 2
    top
      fry for 6 min
        250 g mushrooms
        crush: 2 cloves garlic
        in 30 g butter
      with grate: 1 clove of garlic
    """
  expect page_of(file, 2) == """
    Garlic mushrooms
    Serves 2. Takes about 10 minutes.

    Ingredients
    - 3 cloves of garlic, divided
    - 250 g mushrooms
    - 30 g butter

    Equipment
    - frying pan (1.5 l)
    - knife and board
    - grater

    Method
    1. Crush 2 cloves of garlic.
    2. Grate 1 clove of garlic.
    3. In the frying pan, fry 250 g mushrooms and the crushed cloves of garlic in 30 g butter for 6 minutes.
    4. Top the mushroom mixture with the grated clove of garlic.
    5. Serve the mushroom mixture.

    """
}

test "the list gives each size as it was written, however many are needed" {
  file = """
    title: Steak and bacon
    serves: 2
    fry for 6 min
      2 fillet steaks (150 g each)
      4 thin rashers bacon (25 g each)
      1 stick celery (40 g each)
    """
  expect page_of(file, 4) == """
    Steak and bacon
    Serves 4. Takes about 10 minutes.

    Ingredients
    - 4 fillet steaks (150 g each)
    - 8 thin rashers of bacon (25 g each)
    - 2 sticks of celery (40 g each)

    Equipment
    - frying pan (1.5 l)

    Method
    1. In the frying pan, fry 4 fillet steaks, 8 thin rashers of bacon and 2 sticks of celery for 6 minutes.
    2. Serve the fillet steak mixture.

    """
}

test "tins of two sizes are listed apart, and the steps say which is which" {
  file = """
    title: Leeks in tomato
    serves: 4
    stir
      1 tin of tomatoes (200 g each)
      1 leek (200 g each)
      into simmer for 20 min
        1 leek (0.2 kg each)
        2 tins of tomatoes (400 g each)
    """
  expect page_of(file, 4) == """
    Leeks in tomato
    Serves 4. Takes about 25 minutes.

    Ingredients
    - 2 leeks (200 g each), divided
    - 2 tins of tomatoes (400 g each)
    - 1 tin of tomatoes (200 g)

    Equipment
    - small saucepan (1.5 l)

    Method
    1. In the small saucepan, simmer 1 leek and 2 tins of tomatoes (400 g each) for 20 minutes. Then take the small saucepan off the heat.
    2. Stir 1 tin of tomatoes (200 g) and 1 leek into the leek mixture.
    3. Serve the leek mixture.

    """
}

test "the steps give sizes only for a name that's counted on several lines" {
  body = """
    mix
      1 onion
      2 Onions (80 g each)
      90 g onion
      1 leek (200 g each)
      90 g leek
    """
  expect compile(for_two(body), home(), 2)
    .contains("mix 1 onion, 2 Onions (80 g each), 90 g onion, 1 leek and 90 g leek.")
}

test "rice isn't boiled while the oven heats for a long roast" {
  file = """
    title: Slow pork with rice
    serves: 4
    serve
      roast for 4 h at 150 C: 1400 g pork
      with boil for 10 min
        300 g rice
        in 600 ml water
    """
  expect page_of(file, 4) == """
    Slow pork with rice
    Serves 4. Takes about 4 hours 15 minutes.

    Ingredients
    - 1.4 kg pork
    - 300 g rice
    - 600 ml water

    Equipment
    - baking tray (1.5 l)
    - small saucepan (1.5 l)

    Method
    1. Heat the oven to 150°C.
    2. Once the oven is hot, on the baking tray, roast 1.4 kg pork at 150°C for 4 hours.
    3. About 12 minutes before the time in step 2 is up, in the small saucepan, boil 300 g rice in 600 ml water for 10 minutes. Then take the small saucepan off the heat.
    4. When the time in step 2 is up, take the baking tray out of the oven.
    5. Serve the roasted pork with the boiled rice.

    """
}

test "oil isn't heated while the oven heats for a long roast" {
  file = """
    title: Crisp pork belly
    serves: 4
    fry for 4 min
      slice: roast for 3 h at 150 C: 800 g pork belly
      in heat for 5 min until smoking: 500 ml oil
    """
  expect page_of(file, 4) == """
    Crisp pork belly
    Serves 4. Takes about 3 hours 20 minutes.

    Ingredients
    - 800 g pork belly
    - 500 ml oil

    Equipment
    - baking tray (1.5 l)
    - frying pan (1.5 l)
    - knife and board

    Method
    1. Heat the oven to 150°C.
    2. Once the oven is hot, on the baking tray, roast 800 g pork belly at 150°C for 3 hours.
    3. About 13 minutes before the time in step 2 is up, in the frying pan, heat 500 ml oil for 5 minutes, until smoking.
    4. When the time in step 2 is up, take the baking tray out of the oven.
    5. Slice the roasted pork belly.
    6. In the frying pan, fry the sliced pork belly in the heated oil for 4 minutes.
    7. Serve the fried pork belly.

    """
}

test "meatballs that are simmered in a sauce say which pan that's in" {
  file = """
    title: Meatballs with rice
    serves: 4
    serve
      simmer for 30 min
        brown for 8 min: 800 g meatballs
        in simmer for 20 min as sauce: 1 kg tomatoes
      with boil for 10 min
        200 g rice
        in 500 ml water
    """
  expect page_of(file, 4) == """
    Meatballs with rice
    Serves 4. Takes about 55 minutes.

    Ingredients
    - 1 kg tomatoes
    - 800 g meatballs
    - 200 g rice
    - 500 ml water

    Equipment
    - small saucepan (1.5 l)
    - large saucepan (4 l)

    Method
    1. In the small saucepan, simmer 1 kg tomatoes for 20 minutes, to make the sauce.
    2. About 11 minutes before the time in step 1 is up, in the large saucepan, brown 800 g meatballs for 8 minutes.
    3. When the time in step 1 is up, take the small saucepan off the heat.
    4. In the large saucepan, simmer the browned meatballs in the sauce for 30 minutes.
    5. About 12 minutes before the time in step 4 is up, wash the small saucepan. In the small saucepan, boil 200 g rice in 500 ml water for 10 minutes.
    6. When the time in step 4 is up, take the large saucepan off the heat.
    7. When the time in step 5 is up, take the small saucepan off the heat.
    8. Serve the simmered meatballs with the boiled rice.

    """
}
