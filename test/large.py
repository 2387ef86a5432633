#!/usr/bin/env python3
"""Runs large plans through the built program, and checks the totals that it prints."""
import os
import subprocess

LARGEST = dict(store=200, style=500, color=10, size=10)
UNLIKE_PACKS = ["pack 6 for order[style1]", "pack 4 for order[style2]"]


class Report:
    """What a plan printed, with each line split into words."""

    def __init__(self, text):
        log, order = text.split("\n\nThe order\n")
        self.total = order.rsplit(None, 1)[1]
        self.outcomes = {}
        for entry in ("\n" + log).split("\nline ")[1:]:
            heading, *lines = entry.split("\n")
            statement = heading.split(": ", 1)[1]
            self.outcomes.setdefault(statement, []).append([line.split() for line in lines])

    def each(self, statement):
        """The lines below a statement, for each time that the plan has it."""
        return self.outcomes[statement]

    def below(self, statement):
        """The lines below a statement that the plan has once."""
        [lines] = self.each(statement)
        return lines


def run(shop, statements, seconds=None):
    """Runs statements that all succeed. `shop` has the number of members in each dimension."""
    dimensions = [
        f"dimension {name}: " + ", ".join(f"{name}{at}" for at in range(count))
        for name, count in shop.items()
    ]
    done = subprocess.run(
        [os.environ["PROGRAM"]], input="\n".join(dimensions + statements), text=True,
        capture_output=True, timeout=seconds,
    )
    assert done.returncode == 0, (done.returncode, done.stderr)
    return Report(done.stdout)


def holds(shop, *names):
    """Holds the total of every member of these dimensions."""
    return [f"hold total of order[{name}{at}]" for name in names for at in range(shop[name])]


def the_largest_order_keeps_its_holds():
    """It has the most cells and the most pieces that an order may have."""
    report = run(LARGEST, [
        *UNLIKE_PACKS,
        "curve size for order[style4]: size0 = 1, size1 = 2",
        "order = 900000000000",
        "hold order[store0]",
        "order[style3] -= 20%",
        "hold total of order[style3]",
        "order = 1000000000000",
        "show order[store0]",
        "show order[style3]",
        "explain order[size0]",
    ])
    assert report.total == "1000000000000", report.total
    assert report.below("show order[store0]")[0][-1] == report.below("hold order[store0]")[0][-1]
    assert report.below("show order[style3]") == [["total", "1440000000"]]
    first_row = " ".join(report.below("explain order[size0]")[1])
    assert first_row.endswith(" by the fallback curve, evenly")


def a_change_goes_around_every_held_store_and_style():
    shop = dict(store=50, style=100, color=4, size=5)
    tables = ["show order by store", "show order by style"]
    report = run(shop, [
        *UNLIKE_PACKS,
        "order = 3000000",
        *tables,
        *holds(shop, "store", "style"),
        "order[store7, style1] = 6000",
        "show order[store7, style1]",
        *tables,
    ])
    assert report.below("show order[store7, style1]") == [["total", "6000"]]
    for table in tables:
        before, after = report.each(table)
        assert before == after, table
    assert report.total == "3000000", report.total


def a_thin_order_rounds_each_share_up_or_down():
    """Every store has to round a share of 1.1 pieces of every style."""
    shop = dict(store=50, style=100, color=1, size=5)
    report = run(shop, [
        "order = 25000",
        *holds(shop, "store", "style"),
        "order[size0] += 10%",
        "show order[size0] by store, style",
    ])
    rows = report.below("show order[size0] by store, style")[1:-1]
    assert {pieces for row in rows for pieces in row[1:-1]} == {"1", "2"}
    assert report.total == "25000", report.total


def many_stores_that_are_alike_each_give_up_a_fifth_of_a_size():
    shop = dict(store=200, style=500, color=1, size=5)
    report = run(shop, [
        "order = 1000000",
        *holds(shop, "store", "style"),
        "order[size2] -= 20%",
        "show order by store, size",
        "show order by style, size",
    ])
    shares = {"store": [1050, 1050, 800, 1050, 1050], "style": [420, 420, 320, 420, 420]}
    for by, due in shares.items():
        for row in report.below(f"show order by {by}, size")[1:-1]:
            assert all(abs(int(pieces) - share) <= 3 for pieces, share in zip(row[1:], due)), row


def the_largest_order_takes_the_highest_price_and_the_largest_budget():
    report = run(LARGEST, [
        *UNLIKE_PACKS,
        "price 10000000",
        "order = 1000000000000",
        "show value of order by store, size",
        "price 1",
        "budget 1000000000000",
        "spend 5000.99 on order[store1, style7]",
        "show order[store1, style7]",
    ])
    assert report.below("show value of order by store, size")[-1][-1] == "10000000000000000000.00"
    budget = " ".join(report.below("budget 1000000000000")[0])
    assert budget == "worth 1000000000000.00, with 0.00 left"
    assert report.below("show order[store1, style7]") == [["total", "5000"]]


def a_spend_covers_100_000_cells():
    """The second spend asks for more than the held totals allow."""
    shop = dict(store=50, style=100, color=4, size=5)
    report = run(shop, [
        *UNLIKE_PACKS,
        *(f"price {20 + 7 * at}.50 for order[style{at}]" for at in range(100)),
        "spend 900000000 on order",
        "show value of order",
        *(f"order[store{at}, size0] += {97 * at}" for at in range(50)),
        *holds(shop, "store"),
        "spend 1000000000000 on order[size0]",
        "show order[size0]",
    ])
    worth = report.below("show value of order")[0][-1]
    assert report.below("spend 900000000 on order")[0][-1] == worth
    assert 0 <= 900000000_00 - int(worth.replace(".", "")) < 5000_00, worth
    assert report.below("show order[size0]") == [["total", report.total]]


def a_spend_under_three_kinds_of_held_total_takes_seconds():
    """With these unlike packs each assignment takes seconds, so it mustn't work out many."""
    shop = dict(store=50, style=100, color=1, size=5)
    spend = "spend 10000000 on order[store0, style0]"
    report = run(shop, [
        "price 100",
        *(f"pack {[6, 10, 12][at % 3]} for order[style{at}]" for at in range(100)),
        "order = 1500000",
        *holds(shop, "store", "style", "size"),
        spend,
    ], seconds=30)
    assert report.below(spend)[0][:3] == ["300", "->", "15000,"]


def an_undo_takes_back_a_change_to_every_cell_of_the_largest_order():
    """A held total and a budget are in force."""
    table = "show order by store, size"
    report = run(LARGEST, [
        *UNLIKE_PACKS,
        "price 1",
        "order = 1000000000000",
        table,
        "hold total of order",
        "order[size0] = 0",
        "budget 1000000000000",
        "undo",
        table,
    ])
    before, after = report.each(table)
    outcome = " ".join(report.below("undo")[0])
    assert outcome == f"took back line 11: 0 -> {before[-1][1]}, moving 10,000,000 cells", outcome
    assert before == after


def an_order_is_entered_line_by_line_under_one_large_budget():
    shop = dict(store=100, style=100, size=100)
    lines = [
        f"order[store{at % 100}, style{at // 100 % 100}, size{at // 10000}] = 7"
        for at in range(20000)
    ]
    report = run(shop, ["price 1", "order = 3000000", "budget 9000000", *lines], seconds=15)
    assert report.total == "3080000", report.total


the_largest_order_keeps_its_holds()
a_change_goes_around_every_held_store_and_style()
a_thin_order_rounds_each_share_up_or_down()
many_stores_that_are_alike_each_give_up_a_fifth_of_a_size()
the_largest_order_takes_the_highest_price_and_the_largest_budget()
a_spend_covers_100_000_cells()
a_spend_under_three_kinds_of_held_total_takes_seconds()
an_undo_takes_back_a_change_to_every_cell_of_the_largest_order()
an_order_is_entered_line_by_line_under_one_large_budget()
