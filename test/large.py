#!/usr/bin/env python3
"""Runs large plans through the built program, and checks the totals that it prints."""
from plans import UNLIKE_PACKS, holds, run


def a_change_goes_around_every_held_store_and_style():
    shop = dict(store=50, style=100, color=4, size=5)
    tables = ["show order by store", "show order by style"]
    report = run(shop, [
        *UNLIKE_PACKS,
        "order = 3000000",
        *tables,
        *holds(shop, "store", "style"),
        "order[store7, style1] = 6000",
        "show order[store7, style1]",
        *tables,
    ])
    assert report.below("show order[store7, style1]") == [["total", "6000"]]
    for table in tables:
        before, after = report.each(table)
        assert before == after, table
    assert report.total == "3000000", report.total


def a_thin_order_rounds_each_share_up_or_down():
    """Every store has to round a share of 1.1 pieces of every style."""
    shop = dict(store=50, style=100, color=1, size=5)
    report = run(shop, [
        "order = 25000",
        *holds(shop, "store", "style"),
        "order[size0] += 10%",
        "show order[size0] by store, style",
    ])
    rows = report.below("show order[size0] by store, style")[1:-1]
    assert {pieces for row in rows for pieces in row[1:-1]} == {"1", "2"}
    assert report.total == "25000", report.total


def many_stores_that_are_alike_each_give_up_a_fifth_of_a_size():
    shop = dict(store=200, style=500, color=1, size=5)
    report = run(shop, [
        "order = 1000000",
        *holds(shop, "store", "style"),
        "order[size2] -= 20%",
        "show order by store, size",
        "show order by style, size",
    ])
    shares = {"store": [1050, 1050, 800, 1050, 1050], "style": [420, 420, 320, 420, 420]}
    for by, due in shares.items():
        for row in report.below(f"show order by {by}, size")[1:-1]:
            assert all(abs(int(pieces) - share) <= 3 for pieces, share in zip(row[1:], due)), row


def a_spend_covers_100_000_cells():
    """The second spend asks for more than the held totals allow."""
    shop = dict(store=50, style=100, color=4, size=5)
    report = run(shop, [
        *UNLIKE_PACKS,
        *(f"price {20 + 7 * at}.50 for order[style{at}]" for at in range(100)),
        "spend 900000000 on order",
        "show value of order",
        *(f"order[store{at}, size0] += {97 * at}" for at in range(50)),
        *holds(shop, "store"),
        "spend 1000000000000 on order[size0]",
        "show order[size0]",
    ])
    worth = report.below("show value of order")[0][-1]
    assert report.below("spend 900000000 on order")[0][-1] == worth
    assert 0 <= 900000000_00 - int(worth.replace(".", "")) < 5000_00, worth
    assert report.below("show order[size0]") == [["total", report.total]]


def a_spend_under_three_kinds_of_held_total_takes_seconds():
    """With these unlike packs each assignment takes seconds, so it mustn't work out many."""
    shop = dict(store=50, style=100, color=1, size=5)
    spend = "spend 10000000 on order[store0, style0]"
    report = run(shop, [
        "price 100",
        *(f"pack {[6, 10, 12][at % 3]} for order[style{at}]" for at in range(100)),
        "order = 1500000",
        *holds(shop, "store", "style", "size"),
        spend,
    ], seconds=30)
    assert report.below(spend)[0][:3] == ["300", "->", "15000,"]


def an_order_is_entered_line_by_line_under_one_large_budget():
    shop = dict(store=100, style=100, size=100)
    lines = [
        f"order[store{at % 100}, style{at // 100 % 100}, size{at // 10000}] = 7"
        for at in range(20000)
    ]
    report = run(shop, ["price 1", "order = 3000000", "budget 9000000", *lines], seconds=15)
    assert report.total == "3080000", report.total


a_change_goes_around_every_held_store_and_style()
a_thin_order_rounds_each_share_up_or_down()
many_stores_that_are_alike_each_give_up_a_fifth_of_a_size()
a_spend_covers_100_000_cells()
a_spend_under_three_kinds_of_held_total_takes_seconds()
an_order_is_entered_line_by_line_under_one_large_budget()
