#!/usr/bin/env python3
"""Runs two copies of the built server on one database, with the largest inputs that it allows."""
import json, os, subprocess, time, urllib.error, urllib.request

MAX_BYTES, MAX_LINES, MAX_TOOLS = 16 << 20, 1_000_000, 1_000
PORTS = [int(os.environ["PORT"]) + n for n in range(2)]
PASSWORD = "a password for tests"


def call(server, method, path, body=None, token=None, status=200):
    request = urllib.request.Request(f"http://127.0.0.1:{PORTS[server]}{path}", method=method)
    if token:
        request.add_header("authorization", f"Bearer {token}")
    if body is not None:
        is_text = isinstance(body, str)
        request.add_header("content-type", "text/plain" if is_text else "application/json")
        request.data = (body if is_text else json.dumps(body)).encode()
    began = time.monotonic()
    try:
        reply = urllib.request.urlopen(request, timeout=60)
    except urllib.error.HTTPError as refusal:
        reply = refusal
    content = reply.read().decode()
    print(f"{method} {path}: {reply.status} in {time.monotonic() - began:.3f} s")
    assert reply.status == status, content
    return json.loads(content) if "json" in reply.headers.get("content-type", "") else content


def wait_until_up(server):
    for _ in range(300):
        try:
            return call(server, "GET", "/healthz")
        except OSError:
            time.sleep(0.1)
    raise TimeoutError("the server didn't start")


def machine(last_tools_feed):
    tools = [{"number": n, "max_rpm": 3000, "max_feed": 5000} for n in range(1, MAX_TOOLS + 1)]
    tools[-1]["max_feed"] = last_tools_feed
    limits = {
        "min_rpm": 50, "max_rpm": 4000, "max_feed_x": 6000, "max_feed_z": 6000,
        "feed_knob": {"min": 0, "max": 200}, "spindle_knob": {"min": 50, "max": 150},
    }
    return {"name": "Lathe", "limits": limits, "tools": tools}


def program(lines):
    """Only its last cut, at 200 mm/min, comes near a limit."""
    cuts = "".join(f"X{n % 900 + 100}.5Z-{n % 89 + 10}F.{n % 90 + 10:03}\n" for n in range(lines - 3))
    return f"G21 G95 G18 T{MAX_TOOLS} M6 S1000 M3 G1\n{cuts}Z0 F0.2\nM30\n"


def padded(source, size):
    pairs, odd = divmod(size - len(source), 2)
    return " " * odd + source.replace("\n", "  \n", pairs)


def check():
    token = call(0, "POST", "/signup", {"name": "ann", "password": PASSWORD})["token"]
    shop = "/shops/" + call(0, "POST", "/shops", {"name": "Ann's"}, token, 201)["id"]
    lathe = f"{shop}/machines/{call(0, 'POST', f'{shop}/machines', machine(288), token, 201)['id']}"
    issued = call(0, "POST", f"{lathe}/keys", {"label": "panel", "password": PASSWORD}, token, 201)
    key = issued["key"]

    largest = padded(program(MAX_LINES), MAX_BYTES)
    assert len(largest) == MAX_BYTES
    call(0, "PUT", f"{shop}/programs/shaft", largest, token)
    assert call(1, "GET", f"{shop}/programs/shaft", token=token) == largest
    call(0, "PUT", f"{shop}/programs/shaft", program(MAX_LINES + 1), token, 422)

    def fetch(server):
        return call(server, "GET", "/controller/ranges/shaft", token=key)

    for server in [0, 1, 0, 1]:
        report = fetch(server)
        assert (report["feed"], report["spindle"]) == ({"min": 0, "max": 120}, {"min": 50, "max": 120})

    # An edit through one copy ends the range that the other has kept.
    call(0, "PUT", lathe, {"revision": 1, **machine(199)}, token)
    report = fetch(1)
    assert (report["status"], report["line"], "feed" in report) == ("unsafe", MAX_LINES - 1, False)

    call(1, "PUT", f"{shop}/programs/shaft", "M30", token)
    assert fetch(0)["status"] == "safe"

    # A key that's revoked through one copy is refused by the other, which has just accepted it.
    call(1, "DELETE", f"{lathe}/keys/{issued['id']}", token=token, status=204)
    call(0, "GET", "/controller/ranges/shaft", token=key, status=401)
    call(1, "DELETE", lathe, token=token, status=204)


servers = [
    subprocess.Popen([os.environ["PROGRAM"]], env={**os.environ, "PORT": str(port)}) for port in PORTS
]
try:
    for server in range(2):
        wait_until_up(server)
    check()
finally:
    for process in servers:
        process.terminate()
        process.wait()
