title: Chocolate mousse
serves: 4

whip as cream until it holds soft peaks
  200 ml double cream

top
  chill for 2 h
    gently fold as mousse
      3/4 of the cream
      into stir
        melt: chop: 150 g dark chocolate
        into whisk for 4 min until pale
          3 eggs
          40 g sugar
  with the rest of the cream
  with grate: 20 g dark chocolate
