#!/usr/bin/env python3
"""Takes the built server through a deal with the largest sizes that it allows, and a kill."""
from collections import Counter
from concurrent.futures import ThreadPoolExecutor

from client import Server, call, hire, log_in, open_matter, send

CONTRACTS = 5_200
QUESTIONS = [f"q{n}".ljust(64, "x") for n in range(100)]
ESCAPED = "\x01"  # This takes six bytes in JSON, which is the most that one byte can.


def in_parallel(function, items):
    with ThreadPoolExecutor(8) as pool:
        return list(pool.map(function, items))


def file(partner, matter, reference, text, **more):
    document = {"reference": reference, "title": "t" * 500, "text": text, **more}
    call(partner, "POST", f"{matter}/documents", document)


def answers(entry, is_found=True, initial="s"):
    """Each note ends with `initial`, so that different lawyers' notes differ."""
    letter = ESCAPED if entry["amendments"] else "n"
    found = [{"question": id, "found": is_found, "note": letter * 1_999 + initial} for id in QUESTIONS]
    return {"amendments_read": len(entry["amendments"]), "answers": found}


def count_findings(partner, matter, ruling="", by=lambda finding: finding["is_disputed"]):
    counts, cursor = Counter(), ""
    while cursor is not None:
        page = call(partner, "GET", f"{matter}/findings?ruling={ruling}&limit=200&from={cursor}")
        counts.update(by(finding) for item in page["items"] for finding in item["findings"])
        cursor = page["next"]
    return counts


def review(reviewer, batch, is_found=True):
    call(reviewer, "POST", f"{batch}/claim")
    entries = call(reviewer, "GET", batch)["contracts"]
    in_parallel(lambda e: call(reviewer, "PUT", f"{batch}/answers/{e['reference']}", answers(e, is_found, "r")), entries)
    call(reviewer, "POST", f"{batch}/submit")


def send_back(senior, batch):
    for entry in call(senior, "GET", f"{batch}/rounds")["rounds"][-1]["sample"][:6]:
        outcome = call(senior, "POST", f"{batch}/checks/{entry['reference']}", answers(entry, is_found=False))
    assert outcome["verdict"] == "returned"


with Server() as server:
    pat = log_in("admin")
    checklist = [{"id": id, "text": ESCAPED * 500} for id in QUESTIONS]
    matter = open_matter(pat, "Acme", checklist)
    rae, sam = hire(pat, matter, "rae", "reviewer"), hire(pat, matter, "sam", "senior")

    longest = "é" * 2_000_000  # This is 4 MB, and three times that once it's escaped.
    file(pat, matter, "a", longest)
    file(pat, matter, "escaped", ESCAPED * 4_000_000, title=ESCAPED * 500)
    in_parallel(lambda n: file(pat, matter, f"a{n}".ljust(64, "x"), "More.", amends="a"), range(200))
    in_parallel(lambda n: file(pat, matter, f"c{n}".ljust(64, "x"), "c" * 10_000), range(2, CONTRACTS))

    made = call(pat, "POST", f"{matter}/batches", {"size": 500})
    assert (len(made["batches"]), made["still_waiting"]) == (10, 200)
    batch = f"{matter}/batches/{made['batches'][0]['id']}"
    assert len(call(pat, "GET", batch)["contracts"][0]["amendments"]) == 200
    rob = hire(pat, matter, "rob", "reviewer")
    review(rob, batch)
    send_back(sam, batch)
    review(rae, batch)
    rounds = call(sam, "GET", f"{batch}/rounds")

    server.kill_and_restart()
    assert call(sam, "GET", f"{batch}/rounds") == rounds
    assert call(sam, "GET", f"{matter}/documents/a")["text"] == longest
    assert call(sam, "GET", f"{matter}/documents/escaped")["text"] == ESCAPED * 4_000_000

    sample = rounds["rounds"][1]["sample"]
    outcomes = in_parallel(lambda e: call(sam, "POST", f"{batch}/checks/{e['reference']}", answers(e)), sample)
    assert sorted(outcome["verdict"] for outcome in outcomes) == ["accepted"] + ["undecided"] * 49
    assert count_findings(pat, matter) == {True: 6 * 100, False: 494 * 100}
    assert count_findings(pat, matter, by=lambda it: len(it["other_notes"])) == {1: 50 * 100, 0: 450 * 100}
    counts = call(pat, "GET", f"{matter}/coverage")["contracts"]
    assert (counts["total"], counts["accepted"], counts["independently_checked"]) == (CONTRACTS, 500, 50)

    # A second batch is returned from both reviewers, and screening disputes every clause in it.
    batch = f"{matter}/batches/{made['batches'][1]['id']}"
    for reviewer in [rob, rae]:
        review(reviewer, batch)
        send_back(sam, batch)
    call(pat, "POST", f"{batch}/screen")
    left = [e for e in call(sam, "GET", f"{batch}/rounds")["rounds"][1]["screening"] if "senior" not in e]
    assert len(left) == 494
    in_parallel(lambda e: call(sam, "POST", f"{batch}/checks/{e['reference']}", answers(e, is_found=False)), left)
    assert call(pat, "GET", batch)["status"] == "screened"

    rulings = f"{matter}/rulings/{left[0]['reference']}"
    dismissal = {"decision": "dismissed", "reason": ESCAPED * 2_000}
    in_parallel(lambda id: call(pat, "POST", f"{rulings}/{id}", {**dismissal, "decision": "confirmed"}), QUESTIONS)
    in_parallel(lambda id: call(pat, "POST", f"{rulings}/{id}", dismissal), QUESTIONS + QUESTIONS[:1] * 200)

    server.kill_and_restart()
    page = call(pat, "GET", f"{rulings}/{QUESTIONS[0]}?limit=200")
    rest = call(pat, "GET", f"{rulings}/{QUESTIONS[0]}?limit=200&from={page['next']}")
    assert len(page["items"] + rest["items"]) == 202
    assert count_findings(pat, matter, "dismissed") == {True: 100}
    assert count_findings(pat, matter, "needed") == {True: 505 * 100}
    coverage = call(pat, "GET", f"{matter}/coverage")
    assert (coverage["contracts"]["independently_checked"], coverage["rulings_needed"]) == (550, 505 * 100)

    # A contract with the most findings waits again, and can't be withdrawn.
    mistake = {"reason": ESCAPED * 2_000}
    file(pat, matter, "late", "More.", amends=left[0]["reference"])
    status, text = send(pat, "POST", f"{matter}/contracts/{left[0]['reference']}/withdraw", mistake)
    assert status == 409 and b"has_findings" in text

    # Its next review finds nothing, which leaves a partner's entry for every question.
    batch = f"{matter}/batches/" + call(pat, "POST", f"{matter}/batches", {"size": 500})["batches"][0]["id"]
    review(rae, batch, is_found=False)
    sample = call(sam, "GET", f"{batch}/rounds")["rounds"][0]["sample"]
    in_parallel(lambda e: call(sam, "POST", f"{batch}/checks/{e['reference']}", answers(e, is_found=False)), sample)
    assert count_findings(pat, matter, "needed", by=lambda it: it["by"])["partner"] == 100
    call(pat, "POST", f"{rulings}/{QUESTIONS[0]}", {**dismissal, "amendments_read": 1})
    assert call(pat, "GET", f"{matter}/coverage")["rulings_needed"] == 505 * 100 + 99

    # In another matter, every contract but the last is withdrawn.
    matter = open_matter(pat, "Copies", checklist)
    copies = [f"c{n}".ljust(64, "x") for n in range(2, CONTRACTS)]
    file(pat, matter, "a", longest)
    in_parallel(lambda n: file(pat, matter, f"a{n}".ljust(64, "x"), "More.", amends="a"), range(200))
    in_parallel(lambda reference: file(pat, matter, reference, "A copy."), copies + ["last"])
    in_parallel(lambda it: call(pat, "POST", f"{matter}/contracts/{it}/withdraw", mistake), copies)
    for _ in range(2):  # The longest reply is kept for a retry.
        withdrawn = call(pat, "POST", f"{matter}/contracts/a/withdraw", {**mistake, "amendments_read": 200}, key="a")
        assert len(withdrawn["amendments"]) == 200

    document = call(pat, "GET", f"{matter}/documents/a")
    assert (document["text"], document["withdrawal"]["reason"]) == (longest, mistake["reason"])
    one_more = {"reference": "one-more", "title": "Rider", "text": longest, "amends": "a"}
    status, text = send(pat, "POST", f"{matter}/documents", one_more)
    assert status == 409 and b'"withdrawn"' in text
    assert [item["reference"] for item in call(pat, "GET", f"{matter}/contracts")["items"]] == ["last"]
    assert count_findings(pat, matter) == {}
    counts = call(pat, "GET", f"{matter}/coverage")["contracts"]
    assert (counts["total"], counts["withdrawn"]) == (1, CONTRACTS - 1)

    server.stop()
