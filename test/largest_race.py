#!/usr/bin/env python3
"""Runs the built server on the largest race that its quotas allow, with a crew working at once."""
import json
import os
import secrets
import subprocess
import time
import urllib.error
import urllib.request
from concurrent.futures import ThreadPoolExecutor
from datetime import datetime, timedelta, timezone

TOKEN = secrets.token_hex(16)
START = datetime.now(timezone.utc) - timedelta(hours=2)
GRID = 32  # The roads are a grid of this many places each way.


def call(method, path, body=None, expected=(200, 201, 204)):
    request = urllib.request.Request(
        os.environ["URL"] + path,
        None if body is None else json.dumps(body).encode(),
        {"Authorization": f"Bearer {TOKEN}", "Content-Type": "application/json"},
        method=method,
    )
    try:
        reply = urllib.request.urlopen(request, timeout=60)
    except urllib.error.HTTPError as refusal:
        reply = refusal
    text = reply.read()
    assert reply.status in expected, (method, path, reply.status, text)
    return json.loads(text) if text else None


def timed(label, work):
    began = time.monotonic()
    result = work()
    print(f"{label}: {time.monotonic() - began:.2f} s", flush=True)
    return result


def at_once(work, items):
    with ThreadPoolExecutor(8) as pool:
        return list(pool.map(work, items))


def fill(path, quota, body):
    """Adds as many as the quota allows, and checks that one more is refused."""
    for n in range(quota):
        call("POST", path(n), body(n))
    assert call("POST", path(0), body(quota), expected=(409,))["code"] == "over_quota"


def minute(n):
    return (START + timedelta(minutes=n)).isoformat()


def road(n):
    corner = n // 2
    return {
        "from_place": str(corner),
        "to_place": str(corner + (GRID if n % 2 else 1)),
        "seconds": 20 + n % 30,
        "crosses": [n] if n else [],
    }


def set_up():
    call("PUT", "/race", {
        "starts_at": minute(0),
        "runners": 1_000_000,
        "planned_cases_per_1000_runners": 40,
        "fast_seconds_per_km": 240,
        "slow_seconds_per_km": 600,
        "handling_seconds": 120,
    })
    fill(lambda _: "/stations", 100,
         lambda n: {"name": f"s{n}", "meters": n * 1000 + 500, "place": str(n * 10)})
    fill(lambda _: "/depots", 10,
         lambda n: {"name": f"d{n}", "place": str(n * 95 + 3), "fill_to": 1_000_000_000})
    for depot in call("GET", "/depots"):
        call("POST", f"/stations/{depot['id']}/deliveries", {"cases": 500})
    fill(lambda _: "/markers", 100, lambda n: {"meters": (n + 1) * 1000})
    fill(lambda _: "/vans", 50,
         lambda n: {"name": f"v{n}", "capacity": 100 + n, "place": str(n * 19)})
    fill(lambda _: "/roads", 2000, road)
    fill(lambda n: f"/roads/{n + 1}/closures", 2000,
         lambda n: {"starts_at": minute(100 + n % 90), "ends_at": minute(105 + n % 90)})

    # 100,000 requests would take minutes. The crowd has passed the first 50 markers.
    subprocess.run(["psql", "-q", os.environ["DATABASE_URL"], "-c", f"""
        insert into runner_count (marker_id, at, passed, is_last)
        select id, '{minute(0)}'::timestamptz + n * interval '7 s',
          case when id <= 50 then n * 1000 else 0 end, false
        from marker, generate_series(1, 1000) n"""], check=True)
    for passed in (0, 1_000_000):  # The second is too soon as well.
        assert call("POST", "/markers/99/counts", {"passed": passed}, (409,))["code"] == "over_quota"

    # A last count is compared with all of the others.
    call("DELETE", f"/counts/{call('GET', '/markers/30/counts')[-1]['id']}")
    last = {"passed": 1_000_000, "is_last": True}
    timed("last count", lambda: call("POST", "/markers/30/counts", last))


def stock_and_report(station):
    is_passed = station <= 50
    call("POST", f"/stations/{station}/deliveries", {"cases": 40_800 if is_passed else 38_800})
    call("POST", f"/stations/{station}/reports", {"opened": 30_000})
    right = {"opened": 40_000 if is_passed else 0, "is_correction": True}
    call("POST", f"/stations/{station}/reports", right)
    for _ in range(2):  # Each restock adds to the work of a forecast.
        call("POST", f"/stations/{station}/deliveries", {"cases": 100})


def correct_after_long_history():
    """A correction reads all of its station's events. These are a report a second, all day."""
    subprocess.run(["psql", "-q", os.environ["DATABASE_URL"], "-c", """
        insert into event (station_id, kind, at, supply, opened)
        select 1, 'report', now(), 41000, 40000 from generate_series(1, 86400)"""], check=True)
    right = {"opened": 40_000, "is_correction": True}
    timed("correction", lambda: call("POST", "/stations/1/reports", right))


def carry_out(suggestion):
    path = f"/moves/{call('POST', '/moves', suggestion['order'])['id']}"
    assert call("GET", f"{path}/directions")["to_drop_off"]
    for step in ("load", "unload"):
        call("POST", f"{path}/{step}", {"cases": suggestion["order"]["cases"]})


def deliver_to_short_stations(cases):
    for station in range(51, 101):
        call("POST", f"/stations/{station}/deliveries", {"cases": cases})


def orders_in(plan):
    return [move["order"] for move in plan["moves"] + plan["late_moves"]]


def check_extra_cases():
    """Each van goes full, unless its source has run out."""
    plan = timed("plan with extra cases", lambda: call("GET", "/plan?extra_cases=1000000000"))
    orders, plain = orders_in(plan), orders_in(call("GET", "/plan"))
    assert sum(order["cases"] for order in orders) > sum(order["cases"] for order in plain)
    capacity = {van["id"]: van["capacity"] for van in call("GET", "/vans")}
    left = {depot["id"]: depot["on_hand"] for depot in call("GET", "/depots")}
    left |= {station["station_id"]: station["cases_spare"] for station in call("GET", "/forecast")}
    for order in orders:
        left[order["from_station_id"]] -= order["cases"]
    for order in orders:
        assert min(capacity[order["van_id"]] - order["cases"], left[order["from_station_id"]]) == 0


def run_race():
    timed("set up", set_up)
    timed("deliveries and reports", lambda: at_once(stock_and_report, range(1, 101)))
    correct_after_long_history()
    assert len(timed("forecast", lambda: call("GET", "/forecast"))) == 100
    moves = timed("plan", lambda: call("GET", "/plan"))["moves"]
    assert len(moves) == 50

    # Those with the most time to spare are still in time on a slow machine.
    def slack(move):
        due = datetime.fromisoformat(move["deadline"][:-1])
        return due - datetime.fromisoformat(move["trip"]["ready_at"][:-1])

    timed("8 moves", lambda: at_once(carry_out, sorted(moves, key=slack)[-8:]))
    for path, size in (("/roads", 2000), ("/closures", 2000), ("/markers/1/counts", 1000)):
        assert len(call("GET", path)) == size
    check_ledger(delivered=4_005_000)

    # Smaller shortages leave room on the vans.
    deliver_to_short_stations(950)
    check_extra_cases()

    # Once no station is short, every van sweeps.
    deliver_to_short_stations(50)
    sweeps = timed("plan of sweeps", lambda: call("GET", "/plan"))["sweeps"]
    assert len(sweeps) == 50
    at_depots = call("GET", "/ledger")["at_depots"]
    timed("4 sweeps", lambda: at_once(carry_out, sweeps[:4]))
    swept = sum(sweep["order"]["cases"] for sweep in sweeps[:4])
    assert call("GET", "/ledger")["at_depots"] == at_depots + swept
    check_ledger(delivered=4_055_000)


def check_ledger(delivered):
    at_depots = sum(depot["on_hand"] for depot in call("GET", "/depots"))
    assert call("GET", "/ledger") == {
        "delivered": delivered,
        "at_stations": delivered - 2_000_000 - at_depots,
        "at_depots": at_depots,
        "on_vans": 0,
        "opened": 2_000_000,
        "written_off": 0,
    }


def wait_until_ready():
    for _ in range(300):
        try:
            urllib.request.urlopen(os.environ["URL"] + "/healthz", timeout=5)
            return
        except OSError:
            time.sleep(0.1)
    raise SystemExit("the server didn't start")


server = subprocess.Popen([os.environ["PROGRAM"]], env={**os.environ, "ADMIN_TOKEN": TOKEN})
try:
    wait_until_ready()
    run_race()
finally:
    server.terminate()
    server.wait()
