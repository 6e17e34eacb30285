#!/usr/bin/env python3
"""Fills the built server's memory, and then takes rights away in each way that there is."""
import itertools

from client import Server, call, hire, log_in, open_matter, send

references = (f"d{n}" for n in itertools.count())


def fill(partner, matter):
    """Files documents until even a tiny one is refused. Large ones would run out of room to parse."""
    size = 50_000
    while size > 0:
        document = {"reference": next(references), "title": "Title", "text": "x" * size}
        status, text = send(partner, "POST", f"{matter}/documents", document)
        assert status in (201, 507), (status, text)
        size = min(size * 2, 50_000) if status == 201 else size // 8


with Server(STET_MEMORY="200M") as server:
    admin = log_in("admin")
    checklist = [{"id": "control", "text": "Change of control?"}]
    matter = open_matter(admin, "Acme", checklist)

    # The admin's own small writes would use up the store's reserve, so Pat does the filing.
    pat = hire(admin, matter, "pat", "partner")

    # The request that takes a partner's rights away, and what they get afterward.
    ways = [
        (pat, "PUT", f"{matter}/team", {"role": "reviewer"}, 403),
        (pat, "DELETE", f"{matter}/team", None, 404),
        (admin, "PATCH", "/lawyers", {"is_disabled": True}, 401),
    ]
    cases = dict(zip(["ann", "bea", "cal", "dot", "eli", "fay"], itertools.product(ways, [False, True])))
    tokens = {name: hire(admin, matter, name, "partner") for name in cases}
    ids = {seat["name"]: seat["id"] for seat in call(pat, "GET", f"{matter}/team")["items"]}

    for name, ((caller, method, parent, body, refusal), has_key) in cases.items():
        call(tokens[name], "GET", f"{matter}/findings")
        fill(pat, matter)
        call(caller, method, f"{parent}/{ids[name]}", body, key=name if has_key else None)
        assert send(tokens[name], "GET", f"{matter}/findings")[0] == refusal, name

    fill(pat, matter)
    server.stop()
    server.start(ADMIN_NAME="ada", ADMIN_PASSWORD="ada password")
    fill(pat, matter)
    call(log_in("ada"), "PATCH", f"/lawyers/{ids['admin']}", {"is_disabled": True})
    assert send(admin, "GET", "/lawyers")[0] == 401
