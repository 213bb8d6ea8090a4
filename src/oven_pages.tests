// Pages on which the oven is turned off and heated again, or left on.
import ./page_helpers { page_of }

test "the oven is turned off overnight, and heated again" {
  file = """
    title: Sticky ribs
    serves: 4
    roast at 180 C for 20 min
      chill for 12 h
        roast at 180 C for 90 min: 1200 g pork ribs
      with 100 ml barbecue sauce
    """
  expect page_of(file, 4) == """
    Sticky ribs
    Serves 4. Takes about 14 hours 5 minutes.

    Ingredients
    - 1.2 kg pork ribs
    - 100 ml barbecue sauce

    Equipment
    - baking tray (1.5 l)

    Method
    1. Heat the oven to 180°C.
    2. Once the oven is hot, on the baking tray, roast 1.2 kg pork ribs at 180°C for 1 hour 30 minutes. Then take the baking tray out of the oven. Turn the oven off.
    3. Chill the roasted pork ribs for 12 hours.
    4. About 10 minutes before the time in step 3 is up, heat the oven to 180°C.
    5. When the time in step 3 is up, take the baking tray out of the fridge.
    6. Roast the chilled pork ribs with 100 ml barbecue sauce at 180°C for 20 minutes. Then take the baking tray out of the oven.
    7. Serve the roasted pork ribs.

    """
}

test "the oven stays on through a short rest" {
  file = """
    title: Sticky ribs
    serves: 4
    roast at 180 C for 20 min
      rest for 45 min
        roast at 180 C for 90 min: 1200 g pork ribs
      with 100 ml barbecue sauce
    """
  expect page_of(file, 4) == """
    Sticky ribs
    Serves 4. Takes about 2 hours 50 minutes.

    Ingredients
    - 1.2 kg pork ribs
    - 100 ml barbecue sauce

    Equipment
    - baking tray (1.5 l)

    Method
    1. Heat the oven to 180°C.
    2. Once the oven is hot, on the baking tray, roast 1.2 kg pork ribs at 180°C for 1 hour 30 minutes. Then take the baking tray out of the oven.
    3. Rest the roasted pork ribs for 45 minutes.
    4. Roast the rested pork ribs with 100 ml barbecue sauce at 180°C for 20 minutes. Then take the baking tray out of the oven.
    5. Serve the roasted pork ribs.

    """
}

test "the oven is turned off before a long wait for another temperature too" {
  file = """
    title: Rusks
    serves: 4
    bake at 150 C for 20 min
      cool for 2 h
        bake at 180 C for 30 min: 600 g dough
    """
  expect page_of(file, 4) == """
    Rusks
    Serves 4. Takes about 3 hours 5 minutes.

    Ingredients
    - 600 g dough

    Equipment
    - baking dish (2.5 l)

    Method
    1. Heat the oven to 180°C.
    2. Once the oven is hot, in the baking dish, bake 600 g dough at 180°C for 30 minutes. Then take the baking dish out of the oven. Turn the oven off.
    3. Cool the baked dough for 2 hours.
    4. About 10 minutes before the time in step 3 is up, heat the oven to 150°C.
    5. Wait until the time in step 3 is up.
    6. Bake the cooled dough at 150°C for 20 minutes. Then take the baking dish out of the oven.
    7. Serve the baked dough.

    """
}
