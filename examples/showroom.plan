# A buyer in Milan wants 600 pieces overall, fewer coats, and no change to the Paris store.
dimension store: Milan, Paris, Tokyo
dimension style: Coat, Dress, T-shirt
dimension color: Black, Camel
dimension size: S, M, L

curve size: S = 1, M = 2, L = 1
pack 2 for order[Coat]
pack 6 for order[T-shirt]
order = 480                   # the first draft, spread by the curve

hold order[Paris]             # no change to Paris
order[Coat] -= 25%            # fewer coats...
hold total of order[Coat]     # ...and it stays that way
order = 600
order[Tokyo, T-shirt] = 100   # not in packs of 6

show order by store, style
explain order[Milan, Coat]
