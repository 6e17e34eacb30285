#!/usr/bin/env python3
"""Takes the built server through the largest sizes that it allows, with kills along the way."""
from collections import Counter
from concurrent.futures import ThreadPoolExecutor

from client import Server, call, hire, log_in, open_matter, send

CONTRACTS = 5_200
QUESTIONS = [f"q{n}".ljust(64, "x") for n in range(100)]
ESCAPED = "\x01"  # This takes six bytes in JSON, which is the most that one byte can.
CHECKLIST = [{"id": id, "text": ESCAPED * 500} for id in QUESTIONS]
LONGEST_TEXT = "é" * 2_000_000  # This is 4 MB, and three times that once it's escaped.
DISMISSAL = {"decision": "dismissed", "reason": ESCAPED * 2_000}
WITHDRAWAL = {"reason": ESCAPED * 2_000}


def in_parallel(function, items):
    with ThreadPoolExecutor(8) as pool:
        return list(pool.map(function, items))


def file(partner, matter, reference, text, **more):
    document = {"reference": reference, "title": "t" * 500, "text": text, **more}
    call(partner, "POST", f"{matter}/documents", document)


def file_largest_contract(partner, matter):
    """Files "a", which has the longest text and the most amendments."""
    file(partner, matter, "a", LONGEST_TEXT)
    in_parallel(lambda n: file(partner, matter, f"a{n}".ljust(64, "x"), "More.", amends="a"), range(200))


def answers(entry, is_found=True, initial="s"):
    """Each note ends with `initial`, so that different lawyers' notes differ."""
    letter = ESCAPED if entry["amendments"] else "n"
    found = [{"question": id, "found": is_found, "note": letter * 1_999 + initial} for id in QUESTIONS]
    return {"amendments_read": len(entry["amendments"]), "answers": found}


def count_findings(partner, matter, ruling="", by=lambda finding: finding["is_disputed"]):
    counts, cursor = Counter(), ""
    while cursor is not None:
        page = call(partner, "GET", f"{matter}/findings?ruling={ruling}&limit=200&from={cursor}")
        counts.update(by(finding) for item in page["items"] for finding in item["findings"])
        cursor = page["next"]
    return counts


def review(reviewer, batch, is_found=True):
    call(reviewer, "POST", f"{batch}/claim")
    entries = call(reviewer, "GET", batch)["contracts"]
    in_parallel(lambda e: call(reviewer, "PUT", f"{batch}/answers/{e['reference']}", answers(e, is_found, "r")), entries)
    call(reviewer, "POST", f"{batch}/submit")


def check(senior, batch, entry, is_found):
    """Returns the verdict."""
    return call(senior, "POST", f"{batch}/checks/{entry['reference']}", answers(entry, is_found))["verdict"]


def send_back(senior, batch):
    sample = call(senior, "GET", f"{batch}/rounds")["rounds"][-1]["sample"]
    verdicts = [check(senior, batch, entry, is_found=False) for entry in sample[:6]]
    assert verdicts[-1] == "returned"


class Deal:
    """A matter and its team's tokens. Each story below carries on from where the last one ended."""

    def __init__(self, partner):
        self.pat = partner
        self.matter = open_matter(partner, "Acme", CHECKLIST)
        self.rae = hire(partner, self.matter, "rae", "reviewer")
        self.rob = hire(partner, self.matter, "rob", "reviewer")
        self.sam = hire(partner, self.matter, "sam", "senior")


def file_and_batch(deal):
    """Files more contracts than one request can batch, and returns the batches' paths."""
    pat, matter = deal.pat, deal.matter
    file_largest_contract(pat, matter)
    file(pat, matter, "escaped", ESCAPED * 4_000_000, title=ESCAPED * 500)
    in_parallel(lambda n: file(pat, matter, f"c{n}".ljust(64, "x"), "c" * 10_000), range(2, CONTRACTS))

    made = call(pat, "POST", f"{matter}/batches", {"size": 500})
    assert (len(made["batches"]), made["still_waiting"]) == (10, 200)
    batches = [f"{matter}/batches/{batch['id']}" for batch in made["batches"]]
    assert len(call(pat, "GET", batches[0])["contracts"][0]["amendments"]) == 200
    return batches


def accept_after_a_return(server, deal, batch):
    """The batch is returned from Rob and accepted from Rae, with a kill before her check."""
    pat, sam, matter = deal.pat, deal.sam, deal.matter
    review(deal.rob, batch)
    send_back(sam, batch)
    review(deal.rae, batch)
    rounds = call(sam, "GET", f"{batch}/rounds")

    server.kill_and_restart()
    assert call(sam, "GET", f"{batch}/rounds") == rounds
    assert call(sam, "GET", f"{matter}/documents/a")["text"] == LONGEST_TEXT
    assert call(sam, "GET", f"{matter}/documents/escaped")["text"] == ESCAPED * 4_000_000

    verdicts = in_parallel(lambda entry: check(sam, batch, entry, is_found=True), rounds["rounds"][1]["sample"])
    assert sorted(verdicts) == ["accepted"] + ["undecided"] * 49
    assert count_findings(pat, matter) == {True: 6 * 100, False: 494 * 100}
    assert count_findings(pat, matter, by=lambda it: len(it["other_notes"])) == {1: 50 * 100, 0: 450 * 100}
    counts = call(pat, "GET", f"{matter}/coverage")["contracts"]
    assert (counts["total"], counts["accepted"], counts["independently_checked"]) == (CONTRACTS, 500, 50)


def screen_and_dispute(deal, batch):
    """The batch is returned from both reviewers, and screening disputes every clause in it.

    Returns the reference of one of its contracts.
    """
    pat, sam = deal.pat, deal.sam
    for reviewer in [deal.rob, deal.rae]:
        review(reviewer, batch)
        send_back(sam, batch)
    call(pat, "POST", f"{batch}/screen")
    left = [e for e in call(sam, "GET", f"{batch}/rounds")["rounds"][1]["screening"] if "senior" not in e]
    assert len(left) == 494
    in_parallel(lambda entry: check(sam, batch, entry, is_found=False), left)
    assert call(pat, "GET", batch)["status"] == "screened"
    return left[0]["reference"]


def confirm_and_dismiss(server, deal, reference):
    """Each of the contract's clauses is confirmed and then dismissed, and one has two pages of rulings."""
    pat, matter = deal.pat, deal.matter
    rulings = f"{matter}/rulings/{reference}"
    in_parallel(lambda id: call(pat, "POST", f"{rulings}/{id}", {**DISMISSAL, "decision": "confirmed"}), QUESTIONS)
    in_parallel(lambda id: call(pat, "POST", f"{rulings}/{id}", DISMISSAL), QUESTIONS + QUESTIONS[:1] * 200)

    server.kill_and_restart()
    page = call(pat, "GET", f"{rulings}/{QUESTIONS[0]}?limit=200")
    rest = call(pat, "GET", f"{rulings}/{QUESTIONS[0]}?limit=200&from={page['next']}")
    assert len(page["items"] + rest["items"]) == 202
    assert count_findings(pat, matter, "dismissed") == {True: 100}
    assert count_findings(pat, matter, "needed") == {True: 505 * 100}
    coverage = call(pat, "GET", f"{matter}/coverage")
    assert (coverage["contracts"]["independently_checked"], coverage["rulings_needed"]) == (550, 505 * 100)


def amend_and_miss_every_clause(deal, reference):
    """That contract waits again, and can't be withdrawn.

    Its next review finds nothing, which leaves a partner's entry for every question.
    """
    pat, sam, matter = deal.pat, deal.sam, deal.matter
    file(pat, matter, "late", "More.", amends=reference)
    status, text = send(pat, "POST", f"{matter}/contracts/{reference}/withdraw", WITHDRAWAL)
    assert status == 409 and b"has_findings" in text

    batch = f"{matter}/batches/" + call(pat, "POST", f"{matter}/batches", {"size": 500})["batches"][0]["id"]
    review(deal.rae, batch, is_found=False)
    sample = call(sam, "GET", f"{batch}/rounds")["rounds"][0]["sample"]
    in_parallel(lambda entry: check(sam, batch, entry, is_found=False), sample)
    assert count_findings(pat, matter, "needed", by=lambda it: it["by"])["partner"] == 100
    call(pat, "POST", f"{matter}/rulings/{reference}/{QUESTIONS[0]}", {**DISMISSAL, "amendments_read": 1})
    assert call(pat, "GET", f"{matter}/coverage")["rulings_needed"] == 505 * 100 + 99


def withdraw_copies(pat):
    """In a matter of its own, every contract but the last is withdrawn."""
    matter = open_matter(pat, "Copies", CHECKLIST)
    copies = [f"c{n}".ljust(64, "x") for n in range(2, CONTRACTS)]
    file_largest_contract(pat, matter)
    in_parallel(lambda reference: file(pat, matter, reference, "A copy."), copies + ["last"])
    in_parallel(lambda it: call(pat, "POST", f"{matter}/contracts/{it}/withdraw", WITHDRAWAL), copies)
    for _ in range(2):  # The longest reply is kept for a retry.
        withdrawn = call(pat, "POST", f"{matter}/contracts/a/withdraw", {**WITHDRAWAL, "amendments_read": 200}, key="a")
        assert len(withdrawn["amendments"]) == 200

    document = call(pat, "GET", f"{matter}/documents/a")
    assert (document["text"], document["withdrawal"]["reason"]) == (LONGEST_TEXT, WITHDRAWAL["reason"])
    one_more = {"reference": "one-more", "title": "Rider", "text": LONGEST_TEXT, "amends": "a"}
    status, text = send(pat, "POST", f"{matter}/documents", one_more)
    assert status == 409 and b'"withdrawn"' in text
    assert [item["reference"] for item in call(pat, "GET", f"{matter}/contracts")["items"]] == ["last"]
    assert count_findings(pat, matter) == {}
    counts = call(pat, "GET", f"{matter}/coverage")["contracts"]
    assert (counts["total"], counts["withdrawn"]) == (1, CONTRACTS - 1)


def main():
    with Server() as server:
        deal = Deal(log_in("admin"))
        batches = file_and_batch(deal)
        accept_after_a_return(server, deal, batches[0])
        disputed = screen_and_dispute(deal, batches[1])
        confirm_and_dismiss(server, deal, disputed)
        amend_and_miss_every_clause(deal, disputed)
        withdraw_copies(deal.pat)
        server.stop()


main()
