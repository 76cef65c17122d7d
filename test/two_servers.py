#!/usr/bin/env python3
"""Runs two copies of the built server on one database, with the largest inputs that it allows."""
import hashlib, json, math, os, subprocess, time, urllib.error, urllib.request
from concurrent.futures import ThreadPoolExecutor

MAX_BYTES, MAX_LINES, MAX_TOOLS = 16 << 20, 1_000_000, 1_000
PORTS = [int(os.environ["PORT"]) + n for n in range(2)]
PASSWORD = "a password for tests"
CROWD = 40


def call(server, method, path, body=None, token=None, status=200, headers={}):
    request = urllib.request.Request(f"http://127.0.0.1:{PORTS[server]}{path}", headers=headers, method=method)
    if token:
        request.add_header("authorization", f"Bearer {token}")
    if body is not None:
        is_text = isinstance(body, str)
        request.add_header("content-type", "text/plain" if is_text else "application/json")
        request.data = (body if is_text else json.dumps(body)).encode()
    began = time.monotonic()
    try:
        reply = urllib.request.urlopen(request, timeout=120)
    except urllib.error.HTTPError as refusal:
        reply = refusal
    content = reply.read().decode()
    print(f"{method} {path}: {reply.status} in {time.monotonic() - began:.3f} s")
    assert reply.status in (status if isinstance(status, tuple) else [status]), content
    return json.loads(content) if "json" in reply.headers.get("content-type", "") else content


def wait_until_up(server):
    for _ in range(300):
        try:
            return call(server, "GET", "/healthz")
        except OSError:
            time.sleep(0.1)
    raise TimeoutError("the server didn't start")


def machine(last_tools_feed):
    tools = [{"number": n, "max_rpm": 3000, "max_feed": 5000} for n in range(1, MAX_TOOLS + 1)]
    tools[-1]["max_feed"] = last_tools_feed
    limits = {
        "min_rpm": 50, "max_rpm": 4000, "max_feed_x": 6000, "max_feed_z": 6000,
        "feed_knob": {"min": 0, "max": 200}, "spindle_knob": {"min": 50, "max": 150},
    }
    return {"name": "Lathe", "limits": limits, "tools": tools}


def program(lines):
    """Only its last cut, at 200 mm/min, comes near a limit."""
    cuts = "".join(f"X{n % 900 + 100}.5Z-{n % 89 + 10}F.{n % 90 + 10:03}\n" for n in range(lines - 3))
    return f"G21 G95 G18 T{MAX_TOOLS} M6 S1000 M3 G1\n{cuts}Z0 F0.2\nM30\n"


def padded(source, size):
    pairs, odd = divmod(size - len(source), 2)
    return " " * odd + source.replace("\n", "  \n", pairs)


def open_shop(name):
    token = call(0, "POST", "/signup", {"name": name, "password": PASSWORD})["token"]
    return token, "/shops/" + call(0, "POST", "/shops", {"name": name}, token, 201)["id"]


def add_lathe(token, shop, feed):
    """Returns its path, and the reply that issued its key."""
    lathe = f"{shop}/machines/{call(0, 'POST', f'{shop}/machines', machine(feed), token, 201)['id']}"
    return lathe, call(0, "POST", f"{lathe}/keys", {"label": "panel", "password": PASSWORD}, token, 201)


def check_largest_inputs():
    token, shop = open_shop("ann")
    lathe, issued = add_lathe(token, shop, 288)
    key = issued["key"]

    largest = padded(program(MAX_LINES), MAX_BYTES)
    assert len(largest) == MAX_BYTES
    digest = hashlib.sha256(largest.encode()).hexdigest()
    assert call(0, "PUT", f"{shop}/programs/shaft", largest, token)["sha256"] == digest
    assert call(1, "GET", f"{shop}/programs", token=token)["items"][0]["sha256"] == digest
    assert call(1, "GET", f"{shop}/programs/shaft", token=token) == largest
    call(0, "PUT", f"{shop}/programs/shaft", program(MAX_LINES + 1), token, 422)

    def fetch(server):
        return call(server, "GET", "/controller/ranges/shaft", token=key)

    for server in [0, 1, 0, 1]:
        report = fetch(server)
        assert (report["feed"], report["spindle"]) == ({"min": 0, "max": 120}, {"min": 50, "max": 120})
        assert report["program_sha256"] == digest

    # An edit through one copy ends the range that the other has kept.
    call(0, "PUT", lathe, {"revision": 1, **machine(199)}, token)
    report = fetch(1)
    assert (report["status"], report["line"], "feed" in report) == ("unsafe", MAX_LINES - 1, False)

    call(1, "PUT", f"{shop}/programs/shaft", "M30", token)
    assert fetch(0)["status"] == "safe"

    # A key that's revoked through one copy is refused by the other, which has just accepted it.
    call(1, "DELETE", f"{lathe}/keys/{issued['id']}", token=token, status=204)
    call(0, "GET", "/controller/ranges/shaft", token=key, status=401)
    call(1, "DELETE", lathe, token=token, status=204)


def check_long_turning():
    """Every line of these is under G96, and the first has a new diameter on each."""
    token, shop = open_shop("cy")
    body = machine(5000)
    body["limits"]["max_feed_x"] = 3000
    body["tools"] = [{"number": 2, "max_rpm": 3000, "min_feed": 100, "max_feed": 600}]
    lathe = f"{shop}/machines/{call(0, 'POST', f'{shop}/machines', body, token, 201)['id']}"

    def check(name, steps, feed, spindle):
        source = f"G18 G21 G7 G90 G91.1 G95\nT2 M6\n{steps}M30\n"
        call(0, "PUT", f"{shop}/programs/{name}", source, token)
        began = time.monotonic()
        report = call(1, "GET", f"{lathe}/ranges/{name}", token=token)
        assert [(report[knob]["min"], report[knob]["max"]) for knob in ["feed", "spindle"]] == [feed, spindle]
        return time.monotonic() - began

    taper = "".join(f"X{n // 10_000}.{n % 10_000:04}\n" for n in range(300_001, 800_001))
    assert check("taper", f"G0 X30 Z2\nG96 D2500 S200 M3\nG1 F0.2\n{taper}", (79, 120), (80, 150)) < 10

    grooves = "G2Z-20R10\nG3Z0I0K10\n" * ((MAX_LINES - 6) // 2)
    check("grooves", f"G0 X60 Z0\nG96 D2500 S160 M3\nF0.2\n{grooves}", (77, 156), (77, 150))

    # Its blocks are the largest, and there isn't room for them twice over.
    grooves = grooves.replace("I0K10", "K10")
    check("optional", f"G0 X60 Z0\nG96 D2500 S160 M3 F0.2\n/S150\n{grooves}", (79, 156), (80, 150))


def check_long_optional():
    """The largest program that's read both ways, whose last cut is faster if a line is skipped."""
    token, shop = open_shop("di")
    lathe, issued = add_lathe(token, shop, 288)
    ending = "F0.24\n/F0.2\nZ0\n"
    source = padded(program(MAX_LINES - 2).replace("Z0 F0.2\n", ending), MAX_BYTES)
    assert (len(source), source.count("\n")) == (MAX_BYTES, MAX_LINES)
    call(0, "PUT", f"{shop}/programs/shaft", source, token)
    assert call(1, "GET", f"{shop}/programs/shaft", token=token) == source
    for report in [
        call(0, "GET", f"{lathe}/ranges/shaft", token=token),
        call(1, "GET", "/controller/ranges/shaft", token=issued["key"]),
    ]:
        assert (report["feed"]["max"], report["spindle"]["max"]) == (110, 109)
        assert report["program_sha256"] == hashlib.sha256(source.encode()).hexdigest()


def check_crowd():
    """Many callers store a program that's slow to read at once, and then ask for its ranges."""
    token, shop = open_shop("bo")
    # Each has just enough feed for one more point on both knobs than the last.
    lathes = [add_lathe(token, shop, math.ceil(200 * (100 + n) ** 2 / 100**2)) for n in range(CROWD)]
    wordy = f"G21 G95 T{MAX_TOOLS} M6 S1000 M3\n" + "N1G1X1Z1M3F.2\n" * (MAX_LINES - 2) + "M30"

    def store(n):
        call(0, "PUT", f"{shop}/programs/{n}", wordy, token)

    def fetch(n):
        lathe, issued = lathes[n]
        if n % 2:
            return call(0, "GET", "/controller/ranges/0", token=issued["key"])
        return call(0, "GET", f"{lathe}/ranges/0", token=token)

    with ThreadPoolExecutor(CROWD) as callers:
        list(callers.map(store, range(CROWD)))
        for n, report in enumerate(callers.map(fetch, range(CROWD))):
            assert (report["feed"]["max"], report["spindle"]["max"]) == (100 + n, 100 + n)


def run(*checks):
    servers = [
        subprocess.Popen([os.environ["PROGRAM"]], env={**os.environ, "PORT": str(port)}) for port in PORTS
    ]
    try:
        for server in range(2):
            wait_until_up(server)
        for check in checks:
            check()
    finally:
        for process in servers:
            process.terminate()
            process.wait()


if __name__ == "__main__":
    run(check_largest_inputs, check_long_turning, check_long_optional, check_crowd)
