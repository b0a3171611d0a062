#!/usr/bin/env python3
"""Runs README.md's bash examples, just as they're printed there."""
import pathlib
import random
import subprocess
import tempfile
import textwrap

from harness import PORT, Client, server

README = pathlib.Path(__file__).parent.parent / "README.md"
BLOCKS = [
    textwrap.dedent(block)
    for block in README.read_text(encoding="utf-8").split("\n\n")
    if block.startswith("    ")
]


def block_with(words):
    found = [block for block in BLOCKS if words in block]
    assert len(found) == 1, f"README.md should have one example with {words}"
    return found[0]


def run(example, folder=None):
    """Returns the lines that the example printed, once it has ended by itself."""
    script = example.replace("/7000", f"/{PORT}")
    done = subprocess.run(["bash", "-c", script], cwd=folder, capture_output=True, timeout=120)
    return done.stdout.decode().splitlines()


def send_as_the_readme_shows(plan):
    with tempfile.TemporaryDirectory() as folder:
        pathlib.Path(folder, "plan.txt").write_bytes(plan)
        return run(block_with("plan.txt"), folder)


def the_first_hour_and_the_unattended_day_print_what_is_shown():
    _, options = block_with("tmp/main").split("tmp/main --listen 127.0.0.1:7000")
    for example in [block_with("STEP 3600"), block_with("PACE 3600")]:
        shown = BLOCKS[BLOCKS.index(example) + 1]
        with server(*options.split()):
            assert run(example) == shown.splitlines()


def a_file_of_10000_bookings_is_booked_whole():
    plan = "".join(f"AT {i} DEMAND {i}\n" for i in range(1, 10_001))
    with server():
        assert send_as_the_readme_shows(plan.encode()) == [f"OK id={i}" for i in range(1, 10_001)]
        assert Client().lines("PLAN 10000") == ["id=10000 next_s=10000 every_s=0 DEMAND 10000"]


def every_request_in_any_file_gets_its_reply():
    """The largest file is far more than the sockets can buffer, and any may lack its last newline."""
    draw = random.Random(0)
    sizes = [(0, 0), (1, 0), (10_000, 1_024)] + [(draw.randrange(3_000), 0) for _ in range(10)]
    for count, width in sizes:
        plan, replies, booked = bytearray(), [], 0
        for second in range(1, count + 1):
            argument = draw.choice([b"20"] * 8 + [b"151", b"\xa0"])
            booked += argument == b"20"
            replies.append(f"OK id={booked}" if argument == b"20" else "ERR bad")
            plan += draw.choice([b"\n", b"\r\n", b"\n\n", b"\r\n \t\r\n"])
            plan += (b"AT %d WIND %s" % (second, argument)).ljust(width)

        with server():
            assert send_as_the_readme_shows(plan + draw.choice([b"", b"\n"])) == replies
            assert Client().ask("AT 1 CLEAR") == {"id": str(booked + 1)}


def the_example_ends_where_a_line_closes_the_connection():
    plan = b"AT 1 CLEAR\n" * 5_000 + b"HELLO\n" + b"AT 1 CLEAR\n" * 4_999
    with server():
        assert send_as_the_readme_shows(plan)[4_999:] == ["OK id=5000", "ERR unknown"]


the_first_hour_and_the_unattended_day_print_what_is_shown()
a_file_of_10000_bookings_is_booked_whole()
every_request_in_any_file_gets_its_reply()
the_example_ends_where_a_line_closes_the_connection()
