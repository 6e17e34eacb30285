#!/usr/bin/env python3
"""Screens a batch in data that was saved before there was screening, and rules on a clause.

In that data, Rae is the only reviewer. She found `control` in each of c0 to c3, and Sam then found
nothing in c1, which returned the batch.
"""
from client import call, log_in, upgraded

with upgraded(__file__) as (server, pat, matter):
    sam = log_in("sam")
    summary = call(pat, "GET", f"{matter}/batches")["items"][0]
    batch = f"{matter}/batches/{summary['id']}"
    [returned] = call(sam, "GET", f"{batch}/rounds")["rounds"]
    assert call(pat, "POST", f"{batch}/screen")["status"] == "in_screening"
    [screening] = call(sam, "GET", f"{batch}/rounds")["rounds"]
    assert [entry.get("is_error") for entry in screening["screening"]] == [None, True, None, None]

    for reference, found in [("c0", True), ("c2", True), ("c3", False)]:
        control = {"question": "control", "found": found, "note": "Clause 14" if found else ""}
        answers = {"answers": [control, {"question": "assignment", "found": False}]}
        outcome = call(sam, "POST", f"{batch}/checks/{reference}", answers)
        assert outcome == {"is_error": not found, "verdict": "returned"}
        server.kill_and_restart()

    assert call(pat, "GET", batch)["status"] == "screened"
    [screened] = call(sam, "GET", f"{batch}/rounds")["rounds"]
    assert screened == {**returned, "screening": screened["screening"]}
    items = call(pat, "GET", f"{matter}/findings")["items"]
    shown = [(finding["by"], finding["is_disputed"]) for item in items for finding in item["findings"]]
    assert shown == [("senior", False), ("reviewer", True)] * 2
    assert call(pat, "GET", f"{matter}/coverage") == {
        "contracts": dict(total=4, waiting=0, in_batches=0, accepted=4, independently_checked=4, percent_checked=100, withdrawn=0),
        "batches": dict(open=0, in_review=0, in_check=0, accepted=0, in_screening=0, screened=1, returns=1, checks=1, errors=1),
        "rulings_needed": 2,
    }
    record = call(pat, "GET", f"{matter}/team/{returned['reviewer']}/record")
    assert record == {"level": "normal", "streak": 0, "accepted": 0, "returned": 1}

    call(pat, "POST", f"{matter}/rulings/c1/control", {"decision": "confirmed", "reason": "It's there"})
    assert call(pat, "GET", f"{matter}/coverage")["rulings_needed"] == 1
