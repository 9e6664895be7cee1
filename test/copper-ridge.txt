Grants
  E1 to Acme: (2,0) (2,1) (2,2)
  E3 to Cobalt: (1,0) (1,1)

Notice to Acme
  E1: granted 3 blocks
  E4: refused, because 2 blocks on top of 9 held would pass the limit of 10
    freed, and still vacant: (3,0) (3,1)

Notice to Boreal
  E2: refused, because what was left is in 2 pieces
    piece: (0,1) (1,1)
    piece: (3,1)
    freed, and still vacant: (0,1) (3,1)
    freed, and then taken by Cobalt's E3: (1,1)
    taken by Acme's E1, which won the ballot: (2,1)
    excluded land: (4,1)

Notice to Cobalt
  E3: granted 2 blocks
    taken by Acme's E1, which was filed earlier: (2,0)
