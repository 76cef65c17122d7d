#!/usr/bin/env python3
"""Stores and fetches the largest inputs that the built server allows."""
import math, time
from concurrent.futures import ThreadPoolExecutor
from helpers import (
    CROWD, MAX_LINES, MAX_TOOLS, add_lathe, call, digest_of, grooves, issue_key, machine, open_shop,
    optional_grooves, padded, program, run, sign_up, store_at_once, turning,
)


def check_largest_inputs():
    token = sign_up()
    shop = open_shop(token)
    lathe = add_lathe(token, shop, machine(288))
    issued = issue_key(token, lathe)
    key = issued["key"]

    largest = padded(program(MAX_LINES))
    digest = digest_of(largest)
    assert call(0, "PUT", f"{shop}/programs/shaft", largest, token)["sha256"] == digest
    assert call(1, "GET", f"{shop}/programs", token=token)["items"][0]["sha256"] == digest
    assert call(1, "GET", f"{shop}/programs/shaft", token=token) == largest
    call(0, "PUT", f"{shop}/programs/shaft", program(MAX_LINES + 1), token, 422)

    def fetch(server):
        return call(server, "GET", "/controller/ranges/shaft", token=key)

    for server in [0, 1, 0, 1]:
        report = fetch(server)
        assert (report["feed"], report["spindle"]) == ({"min": 0, "max": 120}, {"min": 50, "max": 120})
        assert report["program_sha256"] == digest

    # An edit through one copy ends the range that the other has kept.
    call(0, "PUT", lathe, {"revision": 1, **machine(199)}, token)
    report = fetch(1)
    assert (report["status"], report["line"], "feed" in report) == ("unsafe", MAX_LINES - 1, False)

    call(1, "PUT", f"{shop}/programs/shaft", "M30", token)
    assert fetch(0)["status"] == "safe"

    # A key that's revoked through one copy is refused by the other, which has just accepted it.
    call(1, "DELETE", f"{lathe}/keys/{issued['id']}", token=token, status=204)
    call(0, "GET", "/controller/ranges/shaft", token=key, status=401)
    call(1, "DELETE", lathe, token=token, status=204)


def check_long_turning():
    """Every line of these is under G96, and the first has a new diameter on each."""
    token = sign_up()
    shop = open_shop(token)
    body = machine(5000)
    body["limits"]["max_feed_x"] = 3000
    body["tools"] = [{"number": 2, "max_rpm": 3000, "min_feed": 100, "max_feed": 600}]
    lathe = add_lathe(token, shop, body)

    def check(name, source, feed, spindle):
        call(0, "PUT", f"{shop}/programs/{name}", source, token)
        began = time.monotonic()
        report = call(1, "GET", f"{lathe}/ranges/{name}", token=token)
        assert [(report[knob]["min"], report[knob]["max"]) for knob in ["feed", "spindle"]] == [feed, spindle]
        return time.monotonic() - began

    cuts = "".join(f"X{n // 10_000}.{n % 10_000:04}\n" for n in range(300_001, 800_001))
    taper = turning(f"G0 X30 Z2\nG96 D2500 S200 M3\nG1 F0.2\n{cuts}")
    assert check("taper", taper, (79, 120), (80, 150)) < 10

    check("grooves", grooves("G96 D2500 S160 M3\nF0.2\n", "I0K10"), (77, 156), (77, 150))
    check("optional", optional_grooves(), (79, 156), (80, 150))


def check_long_optional():
    """The largest program that's read both ways, whose last cut is faster if a line is skipped."""
    token = sign_up()
    shop = open_shop(token)
    lathe = add_lathe(token, shop, machine(288))
    issued = issue_key(token, lathe)
    ending = "F0.24\n/F0.2\nZ0\n"
    source = padded(program(MAX_LINES - 2).replace("Z0 F0.2\n", ending))
    call(0, "PUT", f"{shop}/programs/shaft", source, token)
    assert call(1, "GET", f"{shop}/programs/shaft", token=token) == source
    for report in [
        call(0, "GET", f"{lathe}/ranges/shaft", token=token),
        call(1, "GET", "/controller/ranges/shaft", token=issued["key"]),
    ]:
        assert (report["feed"]["max"], report["spindle"]["max"]) == (110, 109)
        assert report["program_sha256"] == digest_of(source)


def check_crowd():
    """Many callers store a program that's slow to read at once, and then ask for its ranges."""
    token = sign_up()
    shop = open_shop(token)
    # Each has just enough feed for one more point on both knobs than the last.
    feeds = [math.ceil(200 * (100 + n) ** 2 / 100**2) for n in range(CROWD)]
    lathes = [add_lathe(token, shop, machine(feed)) for feed in feeds]
    keys = [issue_key(token, lathe)["key"] for lathe in lathes]
    wordy = f"G21 G95 T{MAX_TOOLS} M6 S1000 M3\n" + "N1G1X1Z1M3F.2\n" * (MAX_LINES - 2) + "M30"
    store_at_once(token, shop, wordy, CROWD, copies=1)

    def fetch(n):
        if n % 2:
            return call(0, "GET", "/controller/ranges/long0", token=keys[n])
        return call(0, "GET", f"{lathes[n]}/ranges/long0", token=token)

    with ThreadPoolExecutor(CROWD) as callers:
        for n, report in enumerate(callers.map(fetch, range(CROWD))):
            assert (report["feed"]["max"], report["spindle"]["max"]) == (100 + n, 100 + n)


run(check_largest_inputs, check_long_turning, check_long_optional, check_crowd)
