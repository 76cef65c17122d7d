#!/usr/bin/env python3
"""Has crowds store the longest programs at once. It takes minutes, so the gate doesn't run it.

    stet build && DATABASE_URL=... PROGRAM=tmp/main PORT=8200 slow/crowds.py
"""
import pathlib, sys
from concurrent.futures import ThreadPoolExecutor

sys.path.insert(0, str(pathlib.Path(__file__).resolve().parent.parent / "test"))
from helpers import (
    CROWD, add_lathe, call, machine, open_shop, optional_grooves, padded, run, sign_up, store_at_once,
    varied_program,
)


def check_slow_to_save():
    token = sign_up()
    source = varied_program()
    for copies in [1, 2]:
        store_at_once(token, open_shop(token), source, CROWD, copies)
        store_at_once(token, open_shop(token), source, 8, copies, has_stream=True)


def check_slow_to_read():
    """Few rounds fail, so there are many."""
    source = padded(optional_grooves())
    token = sign_up()
    for _ in range(9):
        shop = open_shop(token)
        store_at_once(token, shop, source, CROWD, copies=1)

    # The other routes that hold a whole program have to bear a crowd too.
    lathe = add_lathe(token, shop, machine(5000))

    def use(n):
        assert call(0, "GET", f"{shop}/programs/long{n}", token=token) == source
        assert call(0, "GET", f"{lathe}/ranges/long{n}", token=token)["status"] == "safe"

    with ThreadPoolExecutor(CROWD + 1) as callers:
        storing = callers.submit(store_at_once, token, open_shop(token), source, CROWD, copies=1)
        list(callers.map(use, range(CROWD)))
        storing.result()


run(check_slow_to_save, check_slow_to_read)
