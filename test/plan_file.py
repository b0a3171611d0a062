#!/usr/bin/env python3
"""Runs README.md's example of sending a file of bookings, just as it's printed there."""
import pathlib
import subprocess
import tempfile
import textwrap

from harness import PORT, Client, server

README = pathlib.Path(__file__).parent.parent / "README.md"


def send_as_the_readme_shows(plan):
    """Returns the lines that the example printed, once it has ended by itself."""
    blocks = README.read_text(encoding="utf-8").split("\n\n")
    examples = [block for block in blocks if block.startswith("    ") and "plan.txt" in block]
    assert len(examples) == 1, "README.md should have one example that sends plan.txt"
    script = textwrap.dedent(examples[0]).replace("/7000", f"/{PORT}")
    with tempfile.TemporaryDirectory() as folder:
        pathlib.Path(folder, "plan.txt").write_bytes(plan)
        done = subprocess.run(["bash", "-c", script], cwd=folder, capture_output=True, timeout=60)
    return done.stdout.decode().splitlines()


def a_file_of_10000_bookings_is_booked_whole():
    plan = "".join(f"AT {i} DEMAND {i}\n" for i in range(1, 10_001))
    with server():
        assert send_as_the_readme_shows(plan.encode()) == [f"OK id={i}" for i in range(1, 10_001)]
        assert Client().lines("PLAN 10000") == ["id=10000 next_s=10000 every_s=0 DEMAND 10000"]


a_file_of_10000_bookings_is_booked_whole()
