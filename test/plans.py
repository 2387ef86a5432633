"""Runs plans through the built program, for large.py and largest.py."""
import os
import subprocess

UNLIKE_PACKS = ["pack 6 for order[style1]", "pack 4 for order[style2]"]


class Report:
    """What a plan printed, with each line split into words."""

    def __init__(self, text):
        log, order = text.split("\n\nThe order\n")
        self.total = order.rsplit(None, 1)[1]
        self.outcomes = {}
        for entry in ("\n" + log).split("\nline ")[1:]:
            heading, *lines = entry.split("\n")
            statement = heading.split(": ", 1)[1]
            self.outcomes.setdefault(statement, []).append([line.split() for line in lines])

    def each(self, statement):
        """The lines below a statement, for each time that the plan has it."""
        return self.outcomes[statement]

    def below(self, statement):
        """The lines below a statement that the plan has once."""
        [lines] = self.each(statement)
        return lines


def run(shop, statements, seconds=None):
    """Runs statements that all succeed. `shop` has the number of members in each dimension."""
    dimensions = [
        f"dimension {name}: " + ", ".join(f"{name}{at}" for at in range(count))
        for name, count in shop.items()
    ]
    done = subprocess.run(
        [os.environ["PROGRAM"]], input="\n".join(dimensions + statements), text=True,
        capture_output=True, timeout=seconds,
    )
    assert done.returncode == 0, (done.returncode, done.stderr)
    return Report(done.stdout)


def holds(shop, *names):
    """Holds the total of every member of these dimensions."""
    return [f"hold total of order[{name}{at}]" for name in names for at in range(shop[name])]
