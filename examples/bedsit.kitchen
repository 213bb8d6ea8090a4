# About the least that anyone cooks with.
mixing bowl, 2 l
small bowl, 750 ml
frying pan, 1 l
saucepan, 1.5 l
baking dish, 2 l
