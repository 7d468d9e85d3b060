#!/usr/bin/env python3
# Six neighbors play the largest co-op through the built server, which is killed halfway. Each
# report is checked against the rules, using only what a player is sent, and so is the debrief.
import http.client
import json
import os
import socket
import statistics
import subprocess
import time
from concurrent.futures import ThreadPoolExecutor
from decimal import Decimal

PORT = int(os.environ["PORT"])


def start():
    server = subprocess.Popen([os.environ["PROGRAM"]], stdout=subprocess.DEVNULL)
    while server.poll() is None:
        try:
            socket.create_connection(("127.0.0.1", PORT)).close()
            return server
        except ConnectionRefusedError:
            time.sleep(0.05)
    raise AssertionError("the server didn't start")


def call(token, method, path, body=None):
    headers = {"Content-Type": "application/json"}
    if token:
        headers["Authorization"] = f"Bearer {token}"
    connection = http.client.HTTPConnection("127.0.0.1", PORT, timeout=30)
    connection.request(method, path, None if body is None else json.dumps(body), headers)
    response = connection.getresponse()
    text = response.read()
    connection.close()
    assert response.status < 300, (method, path, response.status, text)
    return json.loads(text, parse_float=Decimal)


def plan(tokens, path, coop):
    """Gives every machine all of the fields, with the neighbors sending their orders at once."""
    driest = [f["name"] for f in sorted(coop["fields"], key=lambda f: f["moisture_percent"])]
    combines = sum(m["name"].startswith("combine") for m in coop["machines"])
    routes = {}
    for machine in coop["machines"][:-1]:
        own = driest[(int(machine["name"].split("-")[1]) - 1) % combines :: combines]
        routes[machine["name"]] = own + [name for name in reversed(driest) if name not in own]

    with ThreadPoolExecutor(len(tokens)) as pool:
        orders = [
            pool.submit(call, tokens[at % len(tokens)], "PUT", f"{path}/days/1/machines/{name}", {"fields": route})
            for at, (name, route) in enumerate(routes.items())
        ]
        for order in orders:
            order.result()

    assert {m["name"]: m["fields"] for m in call(tokens[0], "GET", path)["machines"][:-1]} == routes


def run_day(tokens, path, day):
    agreement = {"revision": call(tokens[0], "GET", path)["revision"]}
    with ThreadPoolExecutor(len(tokens)) as pool:
        list(pool.map(lambda token: call(token, "PUT", f"{path}/days/{day}/ready", agreement), tokens))

    deadline = time.monotonic() + 30
    while call(tokens[0], "GET", path).get("day") == day:
        assert time.monotonic() < deadline, "the day didn't run"
        time.sleep(0.01)
    return call(tokens[0], "GET", f"{path}/days/{day}/report")


def parts(entries):
    return {(entry["machine"], entry["part"]) for entry in entries}


def check(report, earlier):
    grain = dict(report["grain"])
    assert grain.pop("crop_tons") == sum(grain.values()), grain
    assert grain["saved_tons"] == sum(each["saved_tons"] for each in earlier + [report])
    spoiled = grain["spoiled_by_heat_tons"] + grain["spoiled_by_rain_tons"]
    assert spoiled == sum(each["spoiled_tons"] for each in earlier + [report])

    warned = parts(earlier[-1]["symptoms"]) if earlier else set()
    assert parts(report["breakdowns"]) <= warned - parts(report["inspections"])

    weather = report["weather"]
    for combine in report["combines"]:
        spans = combine["timeline"]
        assert [span["from"] for span in spans] == ["08:00"] + [span["to"] for span in spans[:-1]]
        assert spans[-1]["to"] == weather.get("dew_falls", weather.get("rain_starts"))


def timed_get(token, path):
    began = time.monotonic()
    return call(token, "GET", path), time.monotonic() - began


def new_coop(token, seed):
    coop = call(token, "POST", "/coops", {"name": "Another", "farms": 6, "seed": seed})
    plan([token], f"/coops/{coop['id']}", coop)
    return f"/coops/{coop['id']}"


def check_debrief(token, debrief, reports):
    """Has another co-op take one noise's best day, and save what the debrief said it would."""
    assert debrief["saved_tons"] == reports[-1]["grain"]["saved_tons"]
    assert parts(debrief["noises"]) == parts(noise for each in reports[:5] for noise in each["symptoms"])

    lost = {(b["machine"], b["part"]): b["cost"]["working_minutes"] for each in reports for b in each["breakdowns"]}
    others = [other for noise in debrief["noises"] for other in noise.get("knock_on", [])]
    assert others and all(other["working_minutes"] == lost.get((other["machine"], other["part"]), 0) for other in others)

    noise = next(each for each in debrief["noises"] if each["outcome"] == "broke_down" and "best_day" in each)
    twin = new_coop(token, 3)
    for real in debrief["plans"]:
        day, noisy = real["day"], parts(call(token, "GET", twin)["symptoms"])
        for each in real["inspections"] + ([noise] if day == noise["best_day"] else []):
            if parts([each]) <= noisy:
                call(token, "PUT", f"{twin}/days/{day}/inspections/{each['machine']}/{each['part']}")
        saved = run_day([token], twin, day)["grain"]["saved_tons"]
    assert {"inspect_on": noise["best_day"], "saved_tons": saved} in noise["choices"]


def play_slowest_season(token):
    """Two good days start many noises. Then the combines stall, so that every choice stays open,
    and each cart searches a long list in vain. Of the first 60 seeds, this one takes longest."""
    path = new_coop(token, 34)
    coop = call(token, "GET", path)
    fields = [f["name"] for f in sorted(coop["fields"], key=lambda f: f["moisture_percent"])]
    for day in range(1, 7):
        for machine in coop["machines"][:-1] if day == 3 else []:
            route = fields[-1:] if machine["name"].startswith("combine") else fields[:-1]
            call(token, "PUT", f"{path}/days/3/machines/{machine['name']}", {"fields": route})
        run_day([token], path, day)
    return path


server = start()
try:
    tokens = [
        call(None, "POST", "/join", {"name": name, "password": "a long password"})["token"]
        for name in ["ann", "bo", "cy", "di", "ed", "flo"]
    ]
    coop = call(tokens[0], "POST", "/coops", {"name": "🌾" * 80, "farms": 6, "seed": 3})
    path = f"/coops/{coop['id']}"
    for token in tokens[1:]:
        call(token, "POST", f"{path}/neighbors", call(tokens[0], "GET", f"{path}/invitation"))
    plan(tokens, path, coop)

    reports = []
    for day in range(1, 7):
        # One noise is inspected each morning, and the rest are left to wait.
        for noise in call(tokens[0], "GET", path)["symptoms"][:1]:
            call(tokens[1], "PUT", f"{path}/days/{day}/inspections/{noise['machine']}/{noise['part']}")

        if day == 4:
            # All six rename it at once. The earlier reports are read again below, and mustn't change.
            names = ["🚜" * 79 + str(at) for at in range(6)]
            with ThreadPoolExecutor(6) as pool:
                replies = pool.map(lambda token, name: call(token, "PUT", f"{path}/name", {"name": name}), tokens, names)
                assert [reply["name"] for reply in replies] == names

            before = call(tokens[0], "GET", path)
            server.kill()
            server.wait()
            server = start()
            assert call(tokens[0], "GET", path) == before

        report = run_day(tokens, path, day)
        check(report, reports)
        reports.append(report)

    end = call(tokens[0], "GET", path)
    assert end["name"] in names and [each["coop"] for each in reports] == ["🌾" * 80] * 3 + [end["name"]] * 3
    assert end["seed"] == 3 and end["grain"] == reports[-1]["grain"]
    assert end["grain"]["saved_tons"] > end["grain"]["crop_tons"] * Decimal("0.7"), end["grain"]
    assert end["breakdown_cost"]["tons"] == sum(each["breakdown_cost"]["tons"] for each in reports) > 0
    assert reports == [call(tokens[5], "GET", f"{path}/days/{day}/report") for day in range(1, 7)]

    debrief, seconds = timed_get(tokens[0], f"{path}/debrief")
    assert seconds < 2, seconds
    check_debrief(tokens[1], debrief, reports)

    # While the slowest debrief is read eight times at once, another co-op is served as usual.
    slowest = play_slowest_season(tokens[1])
    with ThreadPoolExecutor(8) as pool:
        reads = [pool.submit(call, tokens[1], "GET", f"{slowest}/debrief") for _ in range(8)]
        waits = []
        while not all(read.done() for read in reads):
            waits.append(timed_get(tokens[2], path)[1])
            time.sleep(0.01)
    assert all(read.result() == reads[0].result() for read in reads)
    assert statistics.median(waits) < 0.1, waits

    # One member fills their quota with the largest co-ops, and has a day run in each.
    for _ in range(49):
        coop = call(tokens[0], "POST", "/coops", {"name": "Another", "farms": 6})
        plan(tokens[:1], f"/coops/{coop['id']}", coop)
        run_day(tokens[:1], f"/coops/{coop['id']}", 1)
    assert [each.get("day") for each in call(tokens[0], "GET", "/coops")["coops"]] == [None] + [2] * 49

    server.terminate()
    assert server.wait(30) == 0
finally:
    server.kill()
