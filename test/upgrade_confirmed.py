#!/usr/bin/env python3
"""Opens data that was saved when a confirmed clause could still leave the findings.

In that data, Rae and Sam found `control` in lease, supply and loan, and Pat confirmed it in the first
two. All three were amended, and Rob and Sue found nothing. Supply was amended again, and withdrawn.
"""
from client import call, upgraded

with upgraded(__file__) as (_, pat, matter):
    finding = {"question": "control", "note": "Consent needed", "by": "partner", "is_outdated": True, "is_disputed": True}
    lease = {"reference": "lease", "title": "Lease", "findings": [{**finding, "other_notes": []}]}
    assert call(pat, "GET", f"{matter}/findings")["items"] == [lease]
    coverage = call(pat, "GET", f"{matter}/coverage")
    assert coverage["rulings_needed"] == 1
    assert (coverage["contracts"]["total"], coverage["contracts"]["withdrawn"]) == (2, 1)
