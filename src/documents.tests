import json
import server/scenarios
import ./scenes { answers, open_deal, with_server }

with scenarios

test "an amendment is kept beside its contract, even if it amends another amendment" {
  with_server(() => {
    deal = open_deal()
    expect deal.file("lease").status() == 201
    expect deal.file("rent", amends: "lease").text_at("contract") == "lease"
    expect deal.file("rent-2", amends: "rent").text_at("contract") == "lease"

    contracts = deal.rae.client.get("{deal.path}/contracts")
    expect contracts.int_at("items.size") == 1
    expect contracts.json_at("items.0.amendments") == `["rent","rent-2"]`
    expect deal.rae.client.get("{deal.path}/documents/rent").text_at("text") == "The text of rent."
  })
}

test "a document is filed once, by a partner, and never without the contract that it amends" {
  with_server(() => {
    deal = open_deal()
    expect deal.file("rent", amends: "lease").status() == 400
    expect deal.file("rent", amends: "rent").status() == 400
    expect deal.file("lease").status() == 201 and deal.file("rent", amends: "lease").status() == 201
    expect deal.file("rent").status() == 409 and deal.file("lease", amends: "rent").status() == 409

    body = `{"reference":"loan","title":"Loan","text":"A loan."}`
    expect deal.rae.client.post("{deal.path}/documents", body).status() == 403
  })
}

test "a contract takes 200 amendments" {
  with_server(() => {
    deal = open_deal()
    _ = deal.file("lease")
    for n in 0..200 { expect deal.file("a{n}", amends: "lease").status() == 201 }
    expect deal.file("one-more", amends: "lease").text_at("error") == "too_many_amendments"
  })
}

test "a reference's case matters, and references, titles, notes and pages stop at their limits" {
  with_server(() => {
    deal = open_deal()
    (pat, rae) = (deal.pat.client, deal.rae.client)
    for reference in ["lease", "Lease", "a".repeat(64)] {
      expect deal.file(reference).status() == 201
    }

    expect deal.file("a".repeat(65)).status() == 400
    for (extra, status) in [("", 201), ("x", 400)] {
      title = "é".repeat(250) + extra
      body =
        json.object().put("reference", "loan{extra}").put("title", title).put("text", "A loan.")
      expect pat.post("{deal.path}/documents", body.finish()).status() == status
    }

    batch = deal.batch_waiting()
    expect rae.post("{batch}/claim", "").status() == 200
    for (extra, status) in [("", 204), ("x", 400)] {
      // `answers` builds a Note, which can't be too long.
      body = answers(found: true, note: "é".repeat(1_000)).replace("é\"", "é{extra}\"")
      expect rae.put("{batch}/answers/lease", body).status() == status
    }

    for (limit, status) in [(200, 200), (201, 400), (0, 400)] {
      expect pat.get("{deal.path}/contracts?limit={limit}").status() == status
    }
  })
}
