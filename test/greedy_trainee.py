#!/usr/bin/env python3
"""Has one trainee make the largest plan that they can and tick flat out, and measures the disk."""
import sys
import time
from concurrent.futures import ThreadPoolExecutor

sys.dont_write_bytecode = True
from largest_class import PASSWORD, TREES, User, open_largest_plot, serve, sign_up

SECONDS, DEVICES, MOST_MEGABYTES = 5, 8, 80


def megabytes_in(folder):
    try:
        return sum(file.stat().st_size for file in folder.rglob("*")) / 1e6
    except FileNotFoundError:  # The server has just replaced its log.
        return megabytes_in(folder)


def run_greedy_trainee(port, log):
    forester = User(port)
    forester.call("account/sign_in", email="admin@example.com", password=PASSWORD)
    exercise = open_largest_plot(forester)
    code = forester.call("exercises/one", id=exercise)["code"]
    mal, ann = sign_up(port, log, "mal"), sign_up(port, log, "ann")
    for trainee in mal, ann:
        trainee.call("stages/join", code=code)

    longest = {"was": "", "now": "🌳" * 300}
    for number in range(1, TREES + 1):
        status, body = mal.try_call("plans/set_note", id=exercise, number=number, change=longest)
        if status != 200:
            assert status == 400 and "no room" in body, body
            break

    deadline = time.monotonic() + SECONDS

    def tick_flat_out(number):
        is_cut = True
        while time.monotonic() < deadline:
            status, body = mal.try_call("plans/set_cut", id=exercise, number=number, is_cut=is_cut)
            assert status in (200, 429), body
            is_cut ^= status == 200

    peak = 0
    with ThreadPoolExecutor(DEVICES) as pool:
        devices = pool.map(tick_flat_out, range(1, DEVICES + 1))
        while time.monotonic() < deadline:
            ann.call("plans/set_cut", id=exercise, number=1, is_cut=True)  # She's never refused.
            peak = max(peak, megabytes_in(log.parent / "data"))
            time.sleep(0.2)
        list(devices)

    print(f"The data took up to {peak:.0f} MB.")
    assert peak <= MOST_MEGABYTES


serve(run_greedy_trainee)
