#!/usr/bin/env python3
"""Runs large plans through the built program, and checks the totals that it prints."""
import os
import subprocess


def run(stores, styles, colors, sizes, statements, seconds=None):
    """Returns the lines that each statement printed, by its text, and the order's last row."""
    counts = {"store": stores, "style": styles, "color": colors, "size": sizes}
    plan = [
        f"dimension {name}: " + ", ".join(f"{name}{at}" for at in range(count))
        for name, count in counts.items()
    ]
    plan += ["pack 6 for order[style1]", "pack 4 for order[style2]"] + statements
    done = subprocess.run(
        [os.environ["PROGRAM"]], input="\n".join(plan), text=True, capture_output=True,
        timeout=seconds,
    )
    assert done.returncode == 0, (done.returncode, done.stderr)

    log, order = done.stdout.split("\n\nThe order\n")
    printed = {}
    for entry in ("\n" + log).split("\nline ")[1:]:
        heading, *lines = entry.split("\n")
        printed[heading.split(": ", 1)[1]] = [line.split() for line in lines]
    return printed, order.rstrip().rsplit("\n", 1)[1].split()


# The most cells and the most pieces that an order may have.
printed, last_row = run(200, 500, 10, 10, [
    "curve size for order[style4]: size0 = 1, size1 = 2",
    "order = 900000000000",
    "hold order[store0]",
    "order[style3] -= 20%",
    "hold total of order[style3]",
    "order = 1000000000000",
    "show order[store0]",
    "show order[style3]",
    "explain order[size0]",
])
assert last_row[-1] == "1000000000000", last_row
assert printed["show order[store0]"][0][-1] == printed["hold order[store0]"][0][-1]
assert printed["show order[style3]"] == [["total", "1440000000"]]
assert " ".join(printed["explain order[size0]"][1]).endswith(" by the fallback curve, evenly")

# Every store's total and every style's total is held, so a change has to go around all of them.
printed, last_row = run(50, 100, 4, 5, [
    "order = 3000000",
    "show order by store",
    "show order by style",
    *(f"hold total of order[store{at}]" for at in range(50)),
    *(f"hold total of order[style{at}]" for at in range(100)),
    "order[store7, style1] = 6000",
    "show order[store7, style1]",
    "show  order by store",
    "show  order by style",
])
assert printed["show order[store7, style1]"] == [["total", "6000"]]
assert printed["show order by store"] == printed["show  order by store"]
assert printed["show order by style"] == printed["show  order by style"]
assert last_row[-1] == "3000000", last_row

# The same holds on a thin order, where every store and style has to round a share of 1.1 pieces.
printed, last_row = run(50, 100, 1, 5, [
    "pack 1",
    "order = 25000",
    *(f"hold total of order[store{at}]" for at in range(50)),
    *(f"hold total of order[style{at}]" for at in range(100)),
    "order[size0] += 10%",
    "show order[size0] by store, style",
])
rows = printed["show order[size0] by store, style"][1:-1]
assert {pieces for row in rows for pieces in row[1:-1]} == {"1", "2"}
assert last_row[-1] == "25000", last_row

# The same holds on many stores that are alike, which each give up a fifth of one size.
printed, last_row = run(200, 500, 1, 5, [
    "pack 1",
    "order = 1000000",
    *(f"hold total of order[store{at}]" for at in range(200)),
    *(f"hold total of order[style{at}]" for at in range(500)),
    "order[size2] -= 20%",
    "show order by store, size",
    "show order by style, size",
])
for by, due in [("store", [1050, 1050, 800, 1050, 1050]), ("style", [420, 420, 320, 420, 420])]:
    for row in printed[f"show order by {by}, size"][1:-1]:
        assert all(abs(int(pieces) - share) <= 3 for pieces, share in zip(row[1:], due)), row

# The most cells and the most pieces, at the highest price and then within the largest budget.
printed, last_row = run(200, 500, 10, 10, [
    "price 10000000",
    "order = 1000000000000",
    "show value of order by store, size",
    "price 1",
    "budget 1000000000000",
    "spend 5000.99 on order[store1, style7]",
    "show order[store1, style7]",
])
assert printed["show value of order by store, size"][-1][-1] == "10000000000000000000.00"
assert " ".join(printed["budget 1000000000000"][0]) == "worth 1000000000000.00, with 0.00 left"
assert printed["show order[store1, style7]"] == [["total", "5000"]]

# Spends over 100,000 cells. The second asks for more than the held totals allow.
printed, last_row = run(50, 100, 4, 5, [
    *(f"price {20 + 7 * at}.50 for order[style{at}]" for at in range(100)),
    "spend 900000000 on order",
    "show value of order",
    *(f"order[store{at}, size0] += {97 * at}" for at in range(50)),
    *(f"hold total of order[store{at}]" for at in range(50)),
    "spend 1000000000000 on order[size0]",
    "show order[size0]",
])
worth = printed["show value of order"][0][-1]
assert printed["spend 900000000 on order"][0][-1] == worth
assert 0 <= 900000000_00 - int(worth.replace(".", "")) < 5000_00, worth
assert printed["show order[size0]"] == [["total", last_row[-1]]]

# A spend under three kinds of held total, with unlike packs. Each assignment there takes seconds.
printed, last_row = run(50, 100, 1, 5, [
    "price 100",
    *(f"pack {[6, 10, 12][at % 3]} for order[style{at}]" for at in range(100)),
    "order = 1500000",
    *(f"hold total of order[store{at}]" for at in range(50)),
    *(f"hold total of order[style{at}]" for at in range(100)),
    *(f"hold total of order[size{at}]" for at in range(5)),
    "spend 10000000 on order[store0, style0]",
], seconds=30)
assert printed["spend 10000000 on order[store0, style0]"][0][:3] == ["300", "->", "15000,"]

# Takes back a change to every cell of the largest order, under a held total and a budget.
printed, last_row = run(200, 500, 10, 10, [
    "price 1",
    "order = 1000000000000",
    "show order by store, size",
    "hold total of order",
    "order[size0] = 0",
    "budget 1000000000000",
    "undo",
    "show  order by store, size",
])
had = printed["show order by store, size"][-1][1]
assert " ".join(printed["undo"][0]) == (
    f"took back line 11: 0 -> {had}, moving 10,000,000 cells"
), printed["undo"]
assert printed["show order by store, size"] == printed["show  order by store, size"]
