#!/usr/bin/env python3
"""Fills the built server with five years of a large office's work, and fails a gauge.

The retest list has to match one that's worked out here, and each screen's query has to be quick.
"""
import time
from concurrent.futures import ThreadPoolExecutor

from support.server import call, days_ago, running, send

VALVES, GAUGES, YEARS, MOVES = 3000, 20, 5, 200
PARTS = [f"Part {n} ".ljust(40, "W") for n in range(4)]
MOST_SECONDS = 5  # This is far more than they take, since the machine may be busy.


def add_gauge(n):
    gauge = call("gauges/add", details={"serial": f"G-{n}"})
    for year in range(1, YEARS + 1):
        call("checks/record", gauge_id=gauge, entry={"day": days_ago(365 * year), "result": "good"})
    return gauge


def margin_in_tenths(n):
    return n % 7


def typed(closest):
    """Each valve has as many parts as it can, with the longest names, and the third is the closest."""
    return [{"part": name, "psi": closest if name == PARTS[2] else 9} for name in PARTS]


def add_valve(n, gauges):
    details = {"serial": f"V-{n}", "customer": f"Cafe {n}", "address": f"{n} Mill Road"}
    parts = [{"name": name, "minimum": 1} for name in PARTS]
    valve = call("valves/add", details={**details, "kind": "double_check", "parts": parts})
    for year in range(YEARS):
        day, reading = days_ago(365 * year + 10 + n % 350), (10 + margin_in_tenths(n)) / 10
        entry = {"gauge_id": gauges[n % GAUGES], "day": day}
        call("valve_tests/record", valve_id=valve, entry=entry, typed=typed(reading))


def timed(path, status=200, **arguments):
    start = time.monotonic()
    result = send(path, arguments, status)[1]
    seconds = time.monotonic() - start
    print(f"{path}: {seconds * 1000:.0f} ms")
    assert seconds < MOST_SECONDS
    return result


def try_long_queries(gauges):
    """However long any text of the log's query is, it's quickly answered or refused."""
    for count, status in [(2_500, 200), (10_000, 400), (100_000, 400)]:
        for part, item in [("search", "w{} "), ("filter", "gauge:{},"), ("sort", "f{},")]:
            text = "".join(item.format(n) for n in range(count))
            timed("test_log/page", status, query={part: text})

    # An office may tick every one of 600 gauges.
    ticked = ",".join(f"gauge:{id}" for id in gauges + [f"{n:032}" for n in range(600 - GAUGES)])
    assert timed("test_log/page", query={"filter": ticked})["total"] == VALVES * YEARS


def try_late_changes(gauge, failure):
    """Each of these looks through the record before it answers."""
    test = call("retests/list")[0]["test"]
    assert test["part"] == PARTS[2]
    valve = {"valve_id": test["valve_id"]}
    for age, reading, status in [(3, 5, 400), (1, 5, 400), (1, 0.5, 200)]:
        entry = {"gauge_id": gauge, "day": days_ago(age)}
        timed("valve_tests/record", status, **valve, entry=entry, typed=typed(reading))
    timed("valve_tests/record", 400, **valve, entry=entry, typed=typed(1) * 7_000)
    assert timed("valves/gaps", id=test["valve_id"]) == []

    correction = {"number": test["number"], "seen": [9, 9, test["reading"], 9], "reason": "A slip"}
    for readings, status in [(typed(1) * 7_000, 400), (typed(5), 403), (typed(0.5), 200)]:
        timed("corrections/correct", status, **correction, typed=readings)
    timed("checks/withdraw", number=failure, reason="Mistyped")
    assert timed("valve_tests/report", number=test["number"])["lock"] == "withdrawn_failure"


def try_gauge_corrections(gauges):
    """One test is moved again and again, with the longest reason each time."""
    locked = call("retests/list")[0]["test"]["number"]
    timed("corrections/correct_gauge", 403, number=locked, seen=0, gauge_id=gauges[1], reason="A slip")

    number = call("test_log/page", query={"filter": f"gauge:{gauges[1]}"})["rows"][0]["number"]
    for seen in range(MOVES):
        move = timed if seen in (0, MOVES - 1) else call
        gauge = gauges[2 + seen % 2]
        move("corrections/correct_gauge", number=number, seen=seen, gauge_id=gauge, reason="W" * 200)
    assert len(timed("valve_tests/report", number=number)["corrections"]) == MOVES
    for seen, status in [(MOVES - 1, 400), (MOVES, 200)]:
        timed("corrections/withdraw", status, number=number, seen=seen, reason="W" * 200)


def try_late_passes(failed, sound):
    """A recalled valve has hundreds of late passes, which all rest on one with a sound gauge."""
    valve = call("retests/list")[-1]["test"]["valve_id"]
    entries = [{"gauge_id": gauge, "day": days_ago(3)} for gauge in [sound] + [failed] * MOVES]
    numbers = [call("valve_tests/record", valve_id=valve, entry=it, typed=typed(9)) for it in entries]
    timed("corrections/correct_gauge", 400, number=numbers[0], seen=0, gauge_id=failed, reason="A slip")


def play():
    gauges = [add_gauge(n) for n in range(GAUGES)]
    with ThreadPoolExecutor(16) as pool:
        list(pool.map(lambda n: add_valve(n, gauges), range(VALVES)))

    # The certificate's good half is entered first, and mustn't hide the year before it.
    call("checks/record", gauge_id=gauges[0], entry={"day": days_ago(2), "result": "good"})
    impact = timed("reviews/preview", gauge_id=gauges[0], day=days_ago(2), error=0.3)
    failure = {"day": days_ago(2), "result": "failed", "error": 0.3}
    number = call("checks/record", gauge_id=gauges[0], entry=failure)
    expected = sorted(f"V-{n}" for n in range(0, VALVES, GAUGES) if margin_in_tenths(n) <= 3)
    assert sorted(it["valve"]["serial"] for it in timed("retests/list")) == expected
    assert timed("retests/count") == impact["valves_to_retest"] == len(expected)
    assert len(timed("reviews/of_check", number=number)["to_retest"]) == len(expected)
    assert timed("overview/get")["tallies"][0]["count"] == len(expected)
    assert len(timed("valves/list")) == VALVES
    assert timed("test_log/page", query={})["total"] == VALVES * YEARS
    assert timed("test_log/page", query={"search": "v-2999", "sort": "customer"})["total"] == YEARS
    assert timed("reviews/preview_good", gauge_id=gauges[0], day=days_ago(3)) == len(expected)
    try_long_queries(gauges)
    try_gauge_corrections(gauges)
    try_late_passes(gauges[0], gauges[1])
    try_late_changes(gauges[0], number)


with running():
    play()
