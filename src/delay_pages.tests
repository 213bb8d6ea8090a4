// Pages on which work is put off.
import ./page_helpers { page_of }

test "rice isn't boiled while the oven heats for a long roast" {
  file = """
    title: Slow pork with rice
    serves: 4
    serve
      roast for 4 h at 150 C: 1400 g pork
      with boil for 10 min
        300 g rice
        in 600 ml water
    """
  expect page_of(file, 4) == """
    Slow pork with rice
    Serves 4. Takes about 4 hours 15 minutes.

    Ingredients
    - 1.4 kg pork
    - 300 g rice
    - 600 ml water

    Equipment
    - baking tray (1.5 l)
    - small saucepan (1.5 l)

    Method
    1. Heat the oven to 150°C.
    2. Once the oven is hot, on the baking tray, roast 1.4 kg pork at 150°C for 4 hours.
    3. About 12 minutes before the time in step 2 is up, in the small saucepan, boil 300 g rice in 600 ml water for 10 minutes. Then take the small saucepan off the heat.
    4. When the time in step 2 is up, take the baking tray out of the oven.
    5. Serve the roasted pork with the boiled rice.

    """
}

test "oil isn't heated while the oven heats for a long roast" {
  file = """
    title: Crisp pork belly
    serves: 4
    fry for 4 min
      slice: roast for 3 h at 150 C: 800 g pork belly
      in heat for 5 min until smoking: 500 ml oil
    """
  expect page_of(file, 4) == """
    Crisp pork belly
    Serves 4. Takes about 3 hours 20 minutes.

    Ingredients
    - 800 g pork belly
    - 500 ml oil

    Equipment
    - baking tray (1.5 l)
    - frying pan (1.5 l)
    - knife and board

    Method
    1. Heat the oven to 150°C.
    2. Once the oven is hot, on the baking tray, roast 800 g pork belly at 150°C for 3 hours.
    3. About 13 minutes before the time in step 2 is up, in the frying pan, heat 500 ml oil for 5 minutes, until smoking.
    4. When the time in step 2 is up, take the baking tray out of the oven.
    5. Slice the roasted pork belly.
    6. In the frying pan, fry the sliced pork belly in the heated oil for 4 minutes.
    7. Serve the fried pork belly.

    """
}
