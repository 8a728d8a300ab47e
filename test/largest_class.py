#!/usr/bin/env python3
"""Has a class mark the largest plot, all at once, on the built server, and checks the results."""
import json
import os
import random
import re
import subprocess
import tempfile
import time
import urllib.request
import uuid
from concurrent.futures import ThreadPoolExecutor
from pathlib import Path

TREES, TARGETS, TRAINEES, TICKS, STARS = 1000, 20, 30, 150, 100
PASSWORD = "a-long-password-for-tests"

# These trees reach 199.8 m, so each competes with just the four that are next to it in the grid.
ROW, SPACING, CROP_TREES = 40, 150, 30


def wait_for(log, pattern):
    for _ in range(600):
        if found := re.search(pattern, log.read_text()):
            return found[1]
        time.sleep(0.05)
    raise SystemExit(f"The server never logged {pattern}:\n{log.read_text()}")


class User:
    def __init__(self, port):
        self.site = f"http://127.0.0.1:{port}"
        self.cookie = ""

    def try_call(self, export, **arguments):
        """Returns the reply's status and its body."""
        headers = {
            "Content-Type": "application/json",
            "Cookie": self.cookie,
            "Idempotency-Key": str(uuid.uuid4()),
            "Origin": self.site,
        }
        body = json.dumps(arguments).encode()
        request = urllib.request.Request(f"{self.site}/_calls/{export}", body, headers)
        try:
            with urllib.request.urlopen(request, timeout=60) as reply:
                if cookies := reply.headers.get_all("Set-Cookie"):
                    self.cookie = "; ".join(cookie.split(";")[0] for cookie in cookies)
                return reply.status, reply.read().decode()
        except urllib.error.HTTPError as error:
            return error.code, error.read().decode()

    def call(self, export, **arguments):
        status, body = self.try_call(export, **arguments)
        if status >= 300:
            raise SystemExit(f"{export} got {status}: {body}")
        return json.loads(body or "null")


def sign_up(port, log, name):
    user = User(port)
    details = {"name": name, "email": f"{name}@example.com", "password": PASSWORD}
    user.call("account/join", **details)
    code = wait_for(log, rf"{name}@example\.com.*\n.* mail: +([\w-]+)\n")
    user.call("account/join", **details, code=code)
    return user


def open_largest_plot(forester):
    details = {"title": "Large", "brief": "", "area": 2, "units": "metric", "currency": "usd"}
    exercise = forester.call("exercises/add", details=details)
    trees = [
        {"number": n, "species": f"Species {n % TARGETS}", "diameter": 999,
         "timber_value": 1_000_000, "wildlife": 100, "is_protected": n == 1,
         "east": n % ROW * SPACING - 3000, "north": n // ROW * SPACING}
        for n in range(1, TREES + 1)
    ]
    forester.call("trees/add_all", id=exercise, trees=trees)
    for n in range(TARGETS - 1):
        target = {"keep_species": {"count": 1, "species": f"Species {n}"}}
        forester.call("targets/set", id=exercise, target=target)
    crop = {"count": CROP_TREES, "species": None, "least_value": 1_000_000, "release": 25}
    forester.call("targets/set", id=exercise, target={"release_crop": crop})
    forester.call("stages/open", id=exercise)
    return exercise


def count_released(cut, starred):
    def counts(tree):
        rivals = {n for n in range(1, TREES + 1)
                  if abs(n % ROW - tree % ROW) + abs(n // ROW - tree // ROW) == 1}
        return 4 * len(rivals & cut) >= len(rivals) and not rivals & starred

    return sum(map(counts, starred))


def run_class(port, log):
    forester = User(port)
    forester.call("account/sign_in", email="admin@example.com", password=PASSWORD)
    exercise = open_largest_plot(forester)
    code = forester.call("exercises/one", id=exercise)["code"]
    trainees = [sign_up(port, log, f"trainee{n}") for n in range(TRAINEES)]
    plans = [set(random.Random(n).sample(range(1, TREES + 1), TICKS)) for n in range(TRAINEES)]
    crops = [set(random.Random(n).sample(sorted(set(range(1, TREES + 1)) - plan), STARS))
             for n, plan in enumerate(plans)]

    def mark(trainee, plan, crop):
        trainee.call("stages/join", code=code)
        for number in plan:
            trainee.call("plans/set_cut", id=exercise, number=number, is_cut=True)
        for number in crop:
            trainee.call("plans/star", id=exercise, number=number)

    with ThreadPoolExecutor(TRAINEES) as pool:
        list(pool.map(mark, trainees, plans, crops))
    forester.call("plans/set_cut", id=exercise, number=TREES, is_cut=True)
    forester.call("plans/star", id=exercise, number=1)
    forester.call("stages/close", id=exercise)

    started = time.monotonic()
    results = trainees[0].call("results/of_class", id=exercise)
    roster = forester.call("roster/list", id=exercise)
    print(f"The results and the roster took {time.monotonic() - started:.3f} s.")

    splits = results["splits"]
    counts = [(n, sum(n in plan for plan in plans)) for n in range(1, TREES + 1)]
    counts.sort(key=lambda count: abs(2 * count[1] - TRAINEES))
    assert [(split["tree"]["number"], split["cut"]) for split in splits] == counts
    assert all(it["starred"] == sum(it["tree"]["number"] in crop for crop in crops) for it in splits)
    met_by = sum(count_released(plan, crop) >= CROP_TREES for plan, crop in zip(plans, crops))
    assert 0 < met_by < TRAINEES and results["targets"][-1]["met_by"] == met_by
    failed = {row["name"] for row in roster if row["verdict"] == "cuts_protected"}
    assert failed == {f"trainee{n}" for n, plan in enumerate(plans) if 1 in plan}
    assert all(row["email"] == f"{row['name']}@example.com" for row in roster)
    differences = {f"trainee{n}": len((plan ^ {TREES}) | (crop ^ {1}))
                   for n, (plan, crop) in enumerate(zip(plans, crops))}
    assert {row["name"]: row["differences"] for row in roster} == differences

    for brings_plan, cut, starred in (False, [], []), (True, [TREES], [1]):
        copy = forester.call("exercises/add_copy", id=exercise, brings_plan=brings_plan)
        assert forester.call("exercises/one", id=copy)["tree_count"] == TREES
        copied = forester.call("plans/mine", id=copy)
        assert (copied["cut"], copied["starred"]) == (cut, starred)


def serve(scene):
    with tempfile.TemporaryDirectory() as folder:
        log = Path(folder, "log")
        settings = {"SMTP": "log", "DATA": f"{folder}/data",
                    "ADMIN_EMAIL": "admin@example.com", "ADMIN_PASSWORD": PASSWORD}
        with log.open("w") as output:
            server = subprocess.Popen(
                os.environ["PROGRAM"], env=os.environ | settings, stdout=output, stderr=output)
        try:
            scene(wait_for(log, r"ready (\d+)"), log)
        finally:
            server.terminate()
            server.wait()


if __name__ == "__main__":
    serve(run_class)
