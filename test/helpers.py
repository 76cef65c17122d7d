"""What the scripts here and in slow/ share. Each runs two copies of the built server on one database.

This has no #! line, so `stet test --scripts` doesn't take it for a script.
"""
import hashlib, json, os, subprocess, time, urllib.error, urllib.request, uuid
from concurrent.futures import ThreadPoolExecutor, wait

MAX_BYTES, MAX_LINES, MAX_TOOLS = 16 << 20, 1_000_000, 1_000
PORTS = [int(os.environ["PORT"]) + n for n in range(2)]
PASSWORD = "a password for tests"
CROWD = 40


# Servers

def call(server, method, path, body=None, token=None, status=200, headers={}):
    request = urllib.request.Request(f"http://127.0.0.1:{PORTS[server]}{path}", headers=headers, method=method)
    if token:
        request.add_header("authorization", f"Bearer {token}")
    if body is not None:
        is_text = isinstance(body, str)
        request.add_header("content-type", "text/plain" if is_text else "application/json")
        request.data = (body if is_text else json.dumps(body)).encode()
    began = time.monotonic()
    try:
        reply = urllib.request.urlopen(request, timeout=120)
    except urllib.error.HTTPError as refusal:
        reply = refusal
    content = reply.read().decode()
    print(f"{method} {path}: {reply.status} in {time.monotonic() - began:.3f} s")
    assert reply.status in (status if isinstance(status, tuple) else [status]), content
    return json.loads(content) if "json" in reply.headers.get("content-type", "") else content


def wait_until_up(server):
    for _ in range(300):
        try:
            return call(server, "GET", "/healthz")
        except OSError:
            time.sleep(0.1)
    raise TimeoutError("the server didn't start")


def run(*checks):
    servers = [
        subprocess.Popen([os.environ["PROGRAM"]], env={**os.environ, "PORT": str(port)}) for port in PORTS
    ]
    try:
        for server in range(2):
            wait_until_up(server)
        for check in checks:
            check()
    finally:
        for process in servers:
            process.terminate()
            process.wait()


# Shops and machines

def sign_up():
    """Returns a token. The name is new each time, since slow/ may be run on a database again."""
    return call(0, "POST", "/signup", {"name": uuid.uuid4().hex[:12], "password": PASSWORD})["token"]


def open_shop(token):
    """Returns its path."""
    return "/shops/" + call(0, "POST", "/shops", {"name": "Turning Co"}, token, 201)["id"]


def machine(last_tools_feed):
    tools = [{"number": n, "max_rpm": 3000, "max_feed": 5000} for n in range(1, MAX_TOOLS + 1)]
    tools[-1]["max_feed"] = last_tools_feed
    limits = {
        "min_rpm": 50, "max_rpm": 4000, "max_feed_x": 6000, "max_feed_z": 6000,
        "feed_knob": {"min": 0, "max": 200}, "spindle_knob": {"min": 50, "max": 150},
    }
    return {"name": "Lathe", "limits": limits, "tools": tools}


def add_lathe(token, shop, body):
    """Returns its path."""
    return f"{shop}/machines/{call(0, 'POST', f'{shop}/machines', body, token, 201)['id']}"


def issue_key(token, lathe):
    return call(0, "POST", f"{lathe}/keys", {"label": "panel", "password": PASSWORD}, token, 201)


# Programs

SHAFT = "G21 G95\nT1 M6\nS1000 M3\nG1 Z-30 F0.2\nM30\n"


def program(lines):
    """Only its last cut, at 200 mm/min, comes near a limit."""
    cuts = "".join(f"X{n % 900 + 100}.5Z-{n % 89 + 10}F.{n % 90 + 10:03}\n" for n in range(lines - 3))
    return f"G21 G95 G18 T{MAX_TOOLS} M6 S1000 M3 G1\n{cuts}Z0 F0.2\nM30\n"


def varied_program():
    """The database takes far longer to compress this than one line that's repeated."""
    cuts = (f"X{10 + n % 89}.{n % 997:03} Z-{100 + n % 797}.{n % 991:03}\n" for n in range(900_000))
    source = f"G21 G95\nT1 M6\nS1000 M3\nG1 F0.2\n{''.join(cuts)}M30\n"
    assert len(source) == 16_200_035
    return source


def turning(steps):
    return f"G18 G21 G7 G90 G91.1 G95\nT2 M6\n{steps}M30\n"


def grooves(setup, center):
    """Arcs under G96, up to the most lines allowed. `setup` has two lines."""
    return turning(f"G0 X60 Z0\n{setup}" + f"G2Z-20R10\nG3Z0{center}\n" * ((MAX_LINES - 6) // 2))


def optional_grooves():
    """It's read both ways, and its blocks are the largest. There isn't room for them twice over."""
    return grooves("G96 D2500 S160 M3 F0.2\n/S150\n", "K10")


def padded(source):
    """Gives a program of the most lines allowed the most bytes too, with spaces at their ends."""
    spaces, longer = divmod(MAX_BYTES - len(source), MAX_LINES)
    full = "".join(f"{line}{' ' * (spaces + (n < longer))}\n" for n, line in enumerate(source.splitlines()))
    assert (len(full), full.count("\n")) == (MAX_BYTES, MAX_LINES)
    return full


def digest_of(source):
    return hashlib.sha256(source.encode()).hexdigest()


def store_at_once(token, shop, source, callers, copies, has_stream=False):
    """Stores it under many names in an empty shop, and maybe a short program every 0.2 s meanwhile."""

    def store(n, name, text):
        assert call(n % copies, "PUT", f"{shop}/programs/{name}", text, token)["revision"] == 1

    with ThreadPoolExecutor(callers + 100) as pool:
        long, short = [pool.submit(store, n, f"long{n}", source) for n in range(callers)], []
        while has_stream and wait(long, timeout=0.2).not_done:
            short.append(pool.submit(store, len(short), f"short{len(short)}", SHAFT))
        for stored in long + short:
            stored.result()

    listed = call(0, "GET", f"{shop}/programs?limit={callers}", token=token)["items"]
    digest = digest_of(source)
    assert {item["name"]: (item["revision"], item["sha256"]) for item in listed} == {
        f"long{n}": (1, digest) for n in range(callers)
    }
