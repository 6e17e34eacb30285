import server/scenarios { anonymous, as_user }
import ./scenes { answers, expect_conflict, hire, log_in, new_matter, open_deal, with_server }

with scenarios

test "a matter is hidden from everyone outside its team, even the admin" {
  with_server(() => {
    deal = open_deal()
    admin = log_in("admin")
    expect deal.rae.client.get("/matters").text_at("items.0.role") == "reviewer"
    expect deal.rae.client.get(deal.path).text_at("checklist.0.id") == "control"
    expect deal.rae.client.get("{deal.path}/team").int_at("items.size") == 4

    expect deal.pat.client.delete("{deal.path}/team/{deal.rae.id}").status() == 204
    for outsider in [admin, deal.rae.client, hire(admin, "other", is_partner: true).client] {
      expect outsider.get("/matters").int_at("items.size") == 0
      expect outsider.get(deal.path).status() == 404
      expect outsider.get("{deal.path}/team/{deal.rob.id}/record").status() == 404
      expect outsider.put("{deal.path}/team/{deal.rae.id}", `{"role":"partner"}`).status() == 404
    }
  })
}

test "only a matter's partners change its team, and the last one can't leave" {
  with_server(() => {
    deal = open_deal()
    (pat, sam) = (deal.pat, deal.sam)
    expect sam.client.put("{deal.path}/team/{sam.id}", `{"role":"partner"}`).status() == 403
    expect pat.client.put("{deal.path}/team/nobody", `{"role":"senior"}`).status() == 404
    expect pat.client.put("{deal.path}/team/{pat.id}", `{"role":"senior"}`).status() == 409
    expect pat.client.delete("{deal.path}/team/{pat.id}").text_at("error") == "last_partner"

    deal.seat(sam, "partner")
    expect pat.client.delete("{deal.path}/team/{pat.id}").status() == 204
  })
}

test "a lawyer who stops being a partner of the firm is still a partner of their matters" {
  with_server(() => {
    deal = open_deal()
    pat = deal.pat.client
    expect log_in("admin").patch("/lawyers/{deal.pat.id}", `{"is_partner":false}`).status() == 200
    expect pat.post("/matters", new_matter("Beta")).status() == 403
    expect pat.get("/lawyers").status() == 403

    expect pat.get("{deal.path}/findings").status() == 200
    expect pat.put("{deal.path}/team/{deal.rob.id}", `{"role":"partner"}`).status() == 200
  })
}

test "a partner can't leave a matter to one whose account is disabled" {
  with_server(() => {
    (deal, admin) = (open_deal(), log_in("admin"))
    (pat, sam) = (deal.pat, deal.sam)
    deal.seat(sam, "partner")
    expect admin.patch("/lawyers/{sam.id}", `{"is_disabled":true}`).status() == 200

    seat = "{deal.path}/team/{pat.id}"
    for refusal in [pat.client.put(seat, `{"role":"senior"}`), pat.client.delete(seat)] {
      expect_conflict(refusal, "last_partner")
    }

    expect admin.patch("/lawyers/{sam.id}", `{"is_disabled":false}`).status() == 200
    expect pat.client.delete(seat).status() == 204
  })
}

test "README.md's steps recover a matter whose last partner is disabled" {
  with_server(() => {
    (deal, admin) = (open_deal(), log_in("admin"))
    (pam, account) = (hire(admin, "pam"), "/lawyers/{deal.pat.id}")
    expect admin.patch(account, `{"is_disabled":true}`).status() == 200

    expect admin.patch(account, `{"is_disabled":false,"password":"just for today"}`).status() == 200
    expect deal.pat.client.get(deal.path).status() == 401
    login = anonymous().post("/login", `{"name":"pat","password":"just for today"}`)
    stand_in = as_user("stand-in").with_login(login)
    expect stand_in.put("{deal.path}/team/{pam.id}", `{"role":"partner"}`).status() == 200
    expect admin.patch(account, `{"is_disabled":true}`).status() == 200

    expect stand_in.get(deal.path).status() == 401
    expect pam.client.get("{deal.path}/findings").status() == 200
    expect pam.client.delete("{deal.path}/team/{deal.pat.id}").status() == 204
  })
}

test "a lawyer who has lost a role isn't sent an earlier reply again" {
  is_removed = each(false, true)
  with_server(() => {
    deal = open_deal()
    batch = deal.new_batch(1)
    deal.rae.review(batch)
    (sam, path) = (deal.sam.client.with_header("idempotency-key", "k"), "{batch}/checks/c0")
    for _ in 0..2 {
      expect sam.post(path, answers()).text_at("verdict") == "accepted"
    }

    if is_removed {
      expect deal.pat.client.delete("{deal.path}/team/{deal.sam.id}").status() == 204
    } else {
      deal.seat(deal.sam, "reviewer")
    }

    expect sam.post(path, answers()).text_at("error") == "already_done"
  })
}
