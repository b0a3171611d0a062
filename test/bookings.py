#!/usr/bin/env python3
"""Checks the built server with the largest plans."""
import time

from harness import Client, server


def the_heaviest_plan_keeps_nobody_waiting_for_every_stepper():
    """Each simulated second takes about a third of a real one, so 200 in a row would time out."""
    for load in [["STEP 86400"], ["STEP 1"] * 100]:
        with server("--loops", "1000"):
            connected = Client(patience=20)
            connected.book(["AT 1 EVERY 1 STATUS"] * 10_000)
            crowd = [Client() for _ in range(200)]
            for client in crowd:
                client.send("\n".join(load))
            while connected.ask("STATUS")["time_s"] == "0":
                time.sleep(0.01)

            Client(patience=20).ask("WIND 20")
            assert connected.ask("STATUS")["high_wind"] == "yes"
            connected.ask("CANCEL all")
            assert connected.lines("PLAN") == []
            for client in crowd:
                client.stream.close()


def the_heaviest_plan_at_full_pace_does_not_hold_up_a_shutdown():
    with server("--loops", "1000") as process:
        client = Client()
        client.book([f"AT 0 SUN {i} {i * 7919 % 1400}" for i in range(1, 1001)])
        client.book(["AT 0 PUMP 10"] + ["AT 1 EVERY 1 STATUS"] * 10_000)
        client.ask("PACE 3600")
        while client.ask("STATUS")["time_s"] == "0":
            time.sleep(0.05)

        process.terminate()
        assert process.wait(4) == 0


def bookings_that_are_not_due_do_not_slow_a_step():
    """Looking through them, or copying them, would take many times as long as the step itself."""

    def quickest_step(client):
        durations = []
        for _ in range(10):
            started = time.monotonic()
            client.ask("STEP 86400")
            durations.append(time.monotonic() - started)
        return min(durations)

    with server("--loops", "1"):
        client = Client()
        client.book(["AT 1 EVERY 10 CLEAR"])
        alone = quickest_step(client)
        client.book([f"AT {900_000_000 + i} CLEAR" for i in range(9_999)])
        assert quickest_step(client) < 3 * alone


def the_longest_pages_are_sent_whole():
    request = "WIND ".ljust(1_024 - len("AT 1 EVERY 1 "), "0")
    with server("--loops", "1000"):
        client = Client()
        client.book([f"AT 1 EVERY 1 {request}"] * 5_000 + ["AT 1 EVERY 1 ENERGY"] * 5_000)
        client.ask("STEP 3")
        assert client.lines("PLAN") == [f"id={i} next_s=4 every_s=1 {request}" for i in range(1, 501)]

        client.send("ENERGY")
        energy = client.receive()
        assert client.lines("LOG 29501") == [
            f"entry={20_000 + i} at_s=3 id={i} {energy}" for i in range(9_501, 10_001)
        ]


the_heaviest_plan_keeps_nobody_waiting_for_every_stepper()
the_heaviest_plan_at_full_pace_does_not_hold_up_a_shutdown()
bookings_that_are_not_due_do_not_slow_a_step()
the_longest_pages_are_sent_whole()
