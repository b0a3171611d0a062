#!/usr/bin/env python3
"""Checks how the built server fails to start, shuts down, and carries on after being paused."""
import os
import signal
import subprocess
import time

from harness import PORT, Client, server


def a_shutdown_cuts_a_long_step_short():
    with server("--loops", "1000") as process:
        stepper, engineer = Client(), Client()
        stepper.send("STEP 86400")
        while engineer.ask("STATUS")["time_s"] == "0":
            time.sleep(0.01)

        process.terminate()
        assert stepper.receive() == "ERR stopping"
        assert process.wait(10) == 0


def a_plant_that_falls_behind_its_pace_does_not_catch_up():
    with server() as process:
        engineer, stall = Client(), 5
        started = time.monotonic()
        engineer.ask("PACE 1")
        process.send_signal(signal.SIGSTOP)
        time.sleep(stall)
        process.send_signal(signal.SIGCONT)
        time.sleep(0.3)
        engineer.ask("PACE 0")
        running = time.monotonic() - started - stall

        # One second may fall due just before the stall, one during it, and one as it ends.
        assert int(engineer.ask("STATUS")["time_s"]) <= running + 3


def a_field_of_no_loops_or_too_many_is_refused():
    for loops in ["0", "1001"]:
        command = [os.environ["PROGRAM"], "--listen", f"127.0.0.1:{PORT}", "--loops", loops]
        assert subprocess.run(command, capture_output=True, timeout=10).returncode == 2


def a_port_that_is_taken_is_a_failure():
    with server():
        command = [os.environ["PROGRAM"], "--listen", f"127.0.0.1:{PORT}"]
        assert subprocess.run(command, capture_output=True, timeout=30).returncode == 1


a_shutdown_cuts_a_long_step_short()
a_plant_that_falls_behind_its_pace_does_not_catch_up()
a_field_of_no_loops_or_too_many_is_refused()
a_port_that_is_taken_is_a_failure()
