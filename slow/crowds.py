#!/usr/bin/env python3
"""Has crowds store the longest programs at once. It takes minutes, so the gate doesn't run it.

    stet build && DATABASE_URL=... PROGRAM=tmp/main PORT=8200 slow/crowds.py
"""
import pathlib, sys, uuid

sys.path.insert(0, str(pathlib.Path(__file__).resolve().parent.parent / "test"))
from two_servers import CROWD, open_shop, run, store_at_once, varied_program


def check_slow_to_save():
    token, _ = open_shop(uuid.uuid4().hex[:12])
    source = varied_program()
    for copies in [1, 2]:
        store_at_once(token, source, CROWD, copies)
        store_at_once(token, source, 8, copies, has_stream=True)


run(check_slow_to_save)
