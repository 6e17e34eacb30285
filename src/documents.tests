import server/scenarios
import ./scenes { open_deal, with_server }

with scenarios

test "an amendment is kept beside its contract, even if it amends another amendment" {
  with_server(() => {
    deal = open_deal()
    expect deal.file("lease").status() == 201
    expect deal.file("rent", amends: "lease").text_at("contract") == "lease"
    expect deal.file("rent-2", amends: "rent").text_at("contract") == "lease"

    contracts = deal.rae.client.get("{deal.path}/contracts")
    expect contracts.int_at("items.size") == 1
    expect contracts.json_at("items.0.amendments") == `["rent","rent-2"]`
    expect deal.rae.client.get("{deal.path}/documents/rent").text_at("text") == "The text of rent."
  })
}

test "a document is filed once, by a partner, and never without the contract that it amends" {
  with_server(() => {
    deal = open_deal()
    expect deal.file("rent", amends: "lease").status() == 400
    expect deal.file("rent", amends: "rent").status() == 400
    expect deal.file("lease").status() == 201 and deal.file("rent", amends: "lease").status() == 201
    expect deal.file("rent").status() == 409 and deal.file("lease", amends: "rent").status() == 409

    body = `{"reference":"loan","title":"Loan","text":"A loan."}`
    expect deal.rae.client.post("{deal.path}/documents", body).status() == 403
  })
}

test "a contract takes 200 amendments" {
  with_server(() => {
    deal = open_deal()
    _ = deal.file("lease")
    for n in 0..200 { expect deal.file("a{n}", amends: "lease").status() == 201 }
    expect deal.file("one-more", amends: "lease").text_at("error") == "too_many_amendments"
  })
}
