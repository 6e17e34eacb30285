#!/usr/bin/env python3
"""Opens data that an earlier version saved, which had no disputed findings and no order of admins.

In that data, Rae found nothing in the lease and Sam found `control`. Rob and Sue then found nothing,
and the batch was accepted. The server was started as admin, and then as ada.
"""
from client import call, log_in, send, upgraded

with upgraded(__file__, ADMIN_NAME="bea", ADMIN_PASSWORD="bea password") as (_, pat, matter):
    finding = {"question": "control", "note": "Clause 14", "by": "senior", "is_outdated": False, "is_disputed": True}
    lease = {"reference": "lease", "title": "Lease", "findings": [{**finding, "other_notes": []}]}
    assert call(pat, "GET", f"{matter}/findings")["items"] == [lease]
    counts = call(pat, "GET", f"{matter}/coverage")["contracts"]
    assert (counts["total"], counts["independently_checked"]) == (1, 1)

    tokens = {name: log_in(name) for name in ["admin", "ada", "bea"]}
    firm = call(tokens["bea"], "GET", "/lawyers")["items"]
    paths = {lawyer["name"]: f"/lawyers/{lawyer['id']}" for lawyer in firm}
    for name in ["admin", "ada"]:
        for other in tokens:
            assert send(tokens[name], "PATCH", paths[other], {"is_disabled": True})[0] == 403
    for name in ["admin", "ada"]:
        call(tokens["bea"], "PATCH", paths[name], {"is_disabled": True})
        assert send(tokens[name], "GET", "/lawyers")[0] == 401
