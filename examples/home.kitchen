# The cookware that's assumed when no kitchen is given. A size is as much as it can usefully hold.
2 large bowls, 3 l
small bowl, 1 l
frying pan, 1.5 l
large saucepan, 4 l
small saucepan, 1.5 l
baking dish, 2.5 l
baking tray, 1.5 l
cake tin, 2 l
