#!/usr/bin/env python3
"""Has callers store long programs at once, through two copies of the built server."""
import hashlib
from concurrent.futures import ThreadPoolExecutor, wait
from two_servers import MAX_BYTES, MAX_LINES, call, open_shop, padded, program, run

SHAFT = "G21 G95\nT1 M6\nS1000 M3\nG1 Z-30 F0.2\nM30\n"


def varied_program():
    """The database takes far longer to compress this than one line that's repeated."""
    cuts = (f"X{10 + n % 89}.{n % 997:03} Z-{100 + n % 797}.{n % 991:03}\n" for n in range(900_000))
    source = f"G21 G95\nT1 M6\nS1000 M3\nG1 F0.2\n{''.join(cuts)}M30\n"
    assert len(source) == 16_200_035
    return source


def store_at_once(token, source, callers, copies, has_stream=False):
    """Stores it under many names in a new shop, and maybe a short program every 0.2 s meanwhile."""
    shop = "/shops/" + call(0, "POST", "/shops", {"name": "Busy"}, token, 201)["id"]

    def store(n, name, text):
        assert call(n % copies, "PUT", f"{shop}/programs/{name}", text, token)["revision"] == 1

    with ThreadPoolExecutor(callers + 100) as pool:
        long, short = [pool.submit(store, n, f"long{n}", source) for n in range(callers)], []
        while has_stream and wait(long, timeout=0.2).not_done:
            short.append(pool.submit(store, len(short), f"short{len(short)}", SHAFT))
        for stored in long + short:
            stored.result()

    listed = call(0, "GET", f"{shop}/programs?limit={callers}", token=token)["items"]
    digest = hashlib.sha256(source.encode()).hexdigest()
    assert {item["name"]: (item["revision"], item["sha256"]) for item in listed} == {
        f"long{n}": (1, digest) for n in range(callers)
    }
    return shop


def check_long_beside_short():
    token, _ = open_shop("eve")
    store_at_once(token, varied_program(), callers=8, copies=2, has_stream=True)


def check_conditions():
    """Callers on both copies race to replace one long text."""
    token, shop = open_shop("flo")
    path, first = f"{shop}/programs/shaft", padded(program(MAX_LINES), MAX_BYTES)
    digest = call(0, "PUT", path, first, token, headers={"if-none-match": "*"})["sha256"]
    for header in ["if-match", "if-none-match"]:
        call(0, "PUT", path, SHAFT, token, 400, {header: ""})
        call(0, "DELETE", path, None, token, 400, {header: ""})

    from_first = {"if-match": f'"{digest}"'}
    texts = [first.replace("Z0 F0.2", f"Z{n} F0.1") for n in range(8)]
    with ThreadPoolExecutor(8) as callers:
        replies = list(callers.map(lambda n: call(n % 2, "PUT", path, texts[n], token, (200, 412), from_first), range(8)))
    [winner] = [n for n, reply in enumerate(replies) if reply.get("code") != "program_changed"]
    assert replies[winner]["revision"] == 2 and call(1, "GET", path, token=token) == texts[winner]

    call(1, "DELETE", path, None, token, 412, from_first)
    call(1, "DELETE", path, None, token, 204, {"if-match": f'"{replies[winner]["sha256"]}"'})


if __name__ == "__main__":
    run(check_long_beside_short, check_conditions)
