#!/usr/bin/env python3
"""Kills the built program in the middle of a long plan, and checks what it had printed by then."""
import os
import select
import signal
import subprocess

MEMBERS = ", ".join(f"m{at}" for at in range(1000))

# Each `show` adds up a million cells and prints one short line, so the whole plan takes a while.
with open("plan", "w") as plan:
    plan.write(f"dimension a: {MEMBERS}\ndimension b: {MEMBERS}\norder[a: m0, b: m0] = 7\n")
    plan.write("show order\n" * 20_000)

with subprocess.Popen([os.environ["PROGRAM"], "plan"], stdout=subprocess.PIPE) as program:
    select.select([program.stdout], [], [], 60)
    program.kill()
    printed = program.stdout.read().decode()

assert program.returncode == -signal.SIGKILL, program.returncode
assert printed.startswith("line 3: order[a: m0, b: m0] = 7\n  0 -> 7, moving 1 cell\n"), printed
assert printed.endswith(("moving 1 cell\n", "total  7\n")), printed[-200:]
assert "The order" not in printed
