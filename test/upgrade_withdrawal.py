#!/usr/bin/env python3
"""Withdraws a contract in data that was saved before there were withdrawals.

In that data, Pat has filed lease and supply, and both are waiting.
"""
from client import call, upgraded

with upgraded(__file__) as (server, pat, matter):
    counts = call(pat, "GET", f"{matter}/coverage")["contracts"]
    assert (counts["total"], counts["withdrawn"]) == (2, 0)
    supply = {"reference": "supply", "contract": "supply", "title": "Supply", "text": "The text of supply."}
    assert call(pat, "GET", f"{matter}/documents/supply") == supply

    partner = call(pat, "POST", f"{matter}/contracts/supply/withdraw", {"reason": "Sent twice"})["partner"]
    server.kill_and_restart()

    withdrawal = {"reason": "Sent twice", "partner": partner}
    assert call(pat, "GET", f"{matter}/documents/supply") == {**supply, "withdrawal": withdrawal}
    [batch] = call(pat, "POST", f"{matter}/batches", {"size": 50})["batches"]
    entries = call(pat, "GET", f"{matter}/batches/{batch['id']}")["contracts"]
    assert [entry["reference"] for entry in entries] == ["lease"]
