dimension style: Coat, Dress
dimension size: XS, S, M, L

curve size: XS = 1, S = 3, M = 4, L = 2
order = 40
order[Coat] = 3   # far fewer coats, and none in XS
undo              # as they were
explain order[Coat, XS]
