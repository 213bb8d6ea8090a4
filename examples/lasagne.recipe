title: Lasagne
serves: 4

simmer for 45 min as meat sauce until thick
  brown for 8 min
    fry for 5 min until soft
      finely chop
        1 onion
        1 carrot
        2 garlic cloves
      in 1 tbsp olive oil
    400 g minced beef
  400 g chopped tomatoes
  with 1 tsp salt

simmer for 5 min as white sauce
  gradually whisk
    500 ml milk
    into stir for 2 min
      40 g flour
      into melt: 40 g butter
  with 1 pinch of nutmeg

serve
  rest for 10 min
    bake at 190 C for 35 min until golden
      top
        layer as lasagne
          200 g lasagne sheets
          the meat sauce
          2/3 of the white sauce
        with the rest of the white sauce
        with grate: 60 g parmesan
  with toss as salad
    slice
      1 lettuce (400 ml each)
      2 tomatoes
    with 2 tbsp olive oil
