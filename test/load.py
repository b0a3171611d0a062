#!/usr/bin/env python3
"""Checks that the built server hears every client, among crowds and during long steps."""
import resource
import time

from harness import Client, server


def joules(energy, *names):
    return sum(int(energy[f"{name}_mj"].replace(".", "")) for name in names)


def many_clients_step_one_plant():
    with server():
        clients = [Client() for _ in range(100)]
        for client in clients:
            client.send("STEP 1000")
        assert all(client.receive().startswith("OK time_s=") for client in clients)
        assert clients[0].ask("STATUS")["time_s"] == "100000"


def the_largest_field_runs_the_longest_step_and_still_takes_orders():
    with server("--loops", "1000"):
        stepper, engineer = Client(), Client()
        engineer.ask("SUN all 1400")
        engineer.ask("DEMAND 900000")
        stepper.send("STEP 86400")
        while int(engineer.ask("STATUS")["time_s"]) < 20_000:
            time.sleep(0.05)

        engineer.ask("WIND 20")
        engineer.send("LOOPS")
        assert engineer.receive() == "OK 1000"
        assert all(" focus=0,0,0,0 " in engineer.receive() for _ in range(1000))
        assert stepper.receive() == "OK time_s=86400"

        energy = engineer.ask("ENERGY")
        assert joules(energy, "spilled_wind") > 0, "the order waited for the step to end"
        assert joules(energy, "sunshine") == 1000 * 2400 * 1400 * 86_400
        assert joules(energy, "start", "sunshine", "heater") == joules(
            energy, "delivered", "spilled", "lost", "stored", "oil"
        )


def no_load_keeps_an_engineer_waiting():
    """However 200 other clients keep the server busy, an engineer is heard within seconds."""
    loads = [
        ["STEP 86400"],
        ["STEP 1"] * 3000,
        ["STATUS"] * 3000,
        ["LOOPS"] * 100,
        ["SUN all 900"] * 2000,
        ["CLOUD 1 1000 3600", "PACE 3600", "STEP 86400"],
    ]
    held_up = []
    for load in loads:
        with server("--loops", "1000"):
            connected = Client(patience=10)
            connected.ask("STATUS")
            crowd = []
            for _ in range(200):
                crowd.append(Client())
                crowd[-1].send("\n".join(load))

            for who, engineer in [("new", Client(patience=10)), ("connected", connected)]:
                try:
                    engineer.ask("WIND 20")
                    engineer.ask("STEP 1")
                    assert engineer.ask("STATUS")["high_wind"] == "yes"
                except TimeoutError:
                    held_up.append((who, load[0]))

            for client in crowd:
                client.stream.close()

    assert not held_up, held_up


def earlier_replies_do_not_wait_for_a_long_step():
    with server("--loops", "1000"):
        stepper = Client()
        stepper.send("WIND 20\nSTEP 86400")
        assert stepper.receive() == "OK"
        assert int(Client().ask("STATUS")["time_s"]) < 86_400


def a_step_finishes_after_its_client_has_left():
    with server("--loops", "1000"):
        stepper, engineer = Client(), Client()
        stepper.send("CLEAR\nSTEP 3000")
        while engineer.ask("STATUS")["time_s"] == "0":
            time.sleep(0.01)

        stepper.stream.close()  # With a reply unread, this resets the connection.
        deadline = time.monotonic() + 60
        while engineer.ask("STATUS")["time_s"] != "3000":
            assert time.monotonic() < deadline
            time.sleep(0.05)


def a_full_server_turns_a_newcomer_away_and_keeps_its_clients():
    with server(before_start=lambda: resource.setrlimit(resource.RLIMIT_NOFILE, (64, 64))):
        clients = []
        for _ in range(64):
            newcomer = Client()
            newcomer.send(f"WIND {len(clients)}")
            if (reply := newcomer.receive()) != "OK":
                break
            clients.append(newcomer)

        assert (reply, newcomer.receive()) == ("ERR full", "")
        assert {client.ask("STATUS")["wind_ms"] for client in clients} == {str(len(clients) - 1)}


many_clients_step_one_plant()
the_largest_field_runs_the_longest_step_and_still_takes_orders()
no_load_keeps_an_engineer_waiting()
earlier_replies_do_not_wait_for_a_long_step()
a_step_finishes_after_its_client_has_left()
a_full_server_turns_a_newcomer_away_and_keeps_its_clients()
