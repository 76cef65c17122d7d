#!/usr/bin/env python3
"""Has callers store long programs at once, through two copies of the built server."""
from concurrent.futures import ThreadPoolExecutor
from helpers import MAX_LINES, SHAFT, call, open_shop, padded, program, run, sign_up, store_at_once, varied_program


def check_long_beside_short():
    token = sign_up()
    store_at_once(token, open_shop(token), varied_program(), callers=8, copies=2, has_stream=True)


def check_conditions():
    """Callers on both copies race to replace one long text."""
    token = sign_up()
    shop = open_shop(token)
    path, first = f"{shop}/programs/shaft", padded(program(MAX_LINES))
    digest = call(0, "PUT", path, first, token, headers={"if-none-match": "*"})["sha256"]
    for header in ["if-match", "if-none-match"]:
        call(0, "PUT", path, SHAFT, token, 400, {header: ""})
        call(0, "DELETE", path, None, token, 400, {header: ""})

    from_first = {"if-match": f'"{digest}"'}
    texts = [first.replace("Z0 F0.2", f"Z{n} F0.1") for n in range(8)]
    with ThreadPoolExecutor(8) as callers:
        replies = list(callers.map(lambda n: call(n % 2, "PUT", path, texts[n], token, (200, 412), from_first), range(8)))
    [winner] = [n for n, reply in enumerate(replies) if reply.get("code") != "program_changed"]
    assert replies[winner]["revision"] == 2 and call(1, "GET", path, token=token) == texts[winner]

    call(1, "DELETE", path, None, token, 412, from_first)
    call(1, "DELETE", path, None, token, 204, {"if-match": f'"{replies[winner]["sha256"]}"'})


run(check_long_beside_short, check_conditions)
