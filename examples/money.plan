# A buyer has 24,000 to spend, and Paris may not go over 12,500.
dimension store: Milan, Paris
dimension style: Coat, Dress
dimension size: S, M, L

curve size: S = 1, M = 2, L = 1
price 420 for order[Coat]
price 179.50 for order[Dress]
spend 24000 on order
budget 12500 for order[Paris]
order[Paris, Coat] += 2
spend 6000 on order[Milan, Coat]
show value of order by store, style
