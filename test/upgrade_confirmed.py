#!/usr/bin/env python3
"""Opens data that was saved when a confirmed clause could still leave the findings.

In that data, Rae and Sam found `control` in lease, supply and loan, and Pat confirmed it in the first
two. All three were amended, and Rob and Sue found nothing. Supply was amended again, and withdrawn.
"""
import pathlib
import tarfile

from client import call, log_in, start

with tarfile.open(pathlib.Path(__file__).with_name("confirmed_data.tar.gz")) as archive:
    archive.extractall()

server = start()
try:
    pat = log_in("pat")
    matter = "/matters/" + call(pat, "GET", "/matters")["items"][0]["id"]
    finding = {"question": "control", "note": "Consent needed", "by": "partner", "is_outdated": True, "is_disputed": True}
    lease = {"reference": "lease", "title": "Lease", "findings": [{**finding, "other_notes": []}]}
    assert call(pat, "GET", f"{matter}/findings")["items"] == [lease]
    coverage = call(pat, "GET", f"{matter}/coverage")
    assert coverage["rulings_needed"] == 1
    assert (coverage["contracts"]["total"], coverage["contracts"]["withdrawn"]) == (2, 1)
finally:
    server.kill()
