#!/usr/bin/env python3
"""Runs plans on an order with the most cells that one may have."""
from plans import UNLIKE_PACKS, run

LARGEST = dict(store=200, style=500, color=10, size=10)


def the_largest_order_keeps_its_holds():
    """It has the most cells and the most pieces that an order may have."""
    report = run(LARGEST, [
        *UNLIKE_PACKS,
        "curve size for order[style4]: size0 = 1, size1 = 2",
        "order = 900000000000",
        "hold order[store0]",
        "order[style3] -= 20%",
        "hold total of order[style3]",
        "order = 1000000000000",
        "show order[store0]",
        "show order[style3]",
        "explain order[size0]",
    ])
    assert report.total == "1000000000000", report.total
    assert report.below("show order[store0]")[0][-1] == report.below("hold order[store0]")[0][-1]
    assert report.below("show order[style3]") == [["total", "1440000000"]]
    first_row = " ".join(report.below("explain order[size0]")[1])
    assert first_row.endswith(" by the fallback curve, evenly")


def the_largest_order_takes_the_highest_price_and_the_largest_budget():
    report = run(LARGEST, [
        *UNLIKE_PACKS,
        "price 10000000",
        "order = 1000000000000",
        "show value of order by store, size",
        "price 1",
        "budget 1000000000000",
        "spend 5000.99 on order[store1, style7]",
        "show order[store1, style7]",
    ])
    assert report.below("show value of order by store, size")[-1][-1] == "10000000000000000000.00"
    budget = " ".join(report.below("budget 1000000000000")[0])
    assert budget == "worth 1000000000000.00, with 0.00 left"
    assert report.below("show order[store1, style7]") == [["total", "5000"]]


def an_undo_takes_back_a_change_to_every_cell_of_the_largest_order():
    """A held total and a budget are in force."""
    table = "show order by store, size"
    report = run(LARGEST, [
        *UNLIKE_PACKS,
        "price 1",
        "order = 1000000000000",
        table,
        "hold total of order",
        "order[size0] = 0",
        "budget 1000000000000",
        "undo",
        table,
    ])
    before, after = report.each(table)
    outcome = " ".join(report.below("undo")[0])
    assert outcome == f"took back line 11: 0 -> {before[-1][1]}, moving 10,000,000 cells", outcome
    assert before == after


the_largest_order_keeps_its_holds()
the_largest_order_takes_the_highest_price_and_the_largest_budget()
an_undo_takes_back_a_change_to_every_cell_of_the_largest_order()
