#!/usr/bin/env python3
"""Has crowds store the longest programs at once. It takes minutes, so the gate doesn't run it.

    stet build && DATABASE_URL=... PROGRAM=tmp/main PORT=8200 slow/crowds.py
"""
import pathlib, sys, uuid
from concurrent.futures import ThreadPoolExecutor

sys.path.insert(0, str(pathlib.Path(__file__).resolve().parent.parent / "test"))
from racing_stores import store_at_once, varied_program
from two_servers import CROWD, MAX_BYTES, MAX_LINES, add_lathe, call, open_shop, run


def check_slow_to_save():
    token, _ = open_shop(uuid.uuid4().hex[:12])
    source = varied_program()
    for copies in [1, 2]:
        store_at_once(token, source, CROWD, copies)
        store_at_once(token, source, 8, copies, has_stream=True)


def check_slow_to_read():
    """Its blocks take the most memory, and it's read both ways. Few rounds fail, so there are many."""
    start = "G18 G21 G7 G90 G91.1 G95\nT2 M6\nG0 X60 Z0\nG96 D2500 S160 M3 F0.2\n/S150\n"
    bare = start + "G2Z-20R10\nG3Z0K10\n" * 499_997 + "M30\n"
    spaces, longer = divmod(MAX_BYTES - len(bare), MAX_LINES)
    source = "".join(f"{line}{' ' * (spaces + (n < longer))}\n" for n, line in enumerate(bare.splitlines()))
    assert (len(source), source.count("\n")) == (MAX_BYTES, MAX_LINES)

    token, _ = open_shop(uuid.uuid4().hex[:12])
    for _ in range(9):
        shop = store_at_once(token, source, CROWD, copies=1)

    # The other routes that hold a whole program have to bear a crowd too.
    lathe, _ = add_lathe(token, shop, 5000)

    def use(n):
        assert call(0, "GET", f"{shop}/programs/long{n}", token=token) == source
        assert call(0, "GET", f"{lathe}/ranges/long{n}", token=token)["status"] == "safe"

    with ThreadPoolExecutor(CROWD + 1) as callers:
        storing = callers.submit(store_at_once, token, source, CROWD, copies=1)
        list(callers.map(use, range(CROWD)))
        storing.result()


run(check_slow_to_save, check_slow_to_read)
