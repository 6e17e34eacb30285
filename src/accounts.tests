import random { Rng }
import tasks
import server/scenarios { TestClient, anonymous, as_user, start }
import ./scenes { Lawyer, hire, new_matter, with_server }

with scenarios

fn login_status(name: Str, password: Str) -> Int {
  login = json.object().put("name", name).put("password", password).finish()
  anonymous().post("/login", login).status()
}

test "only the admin manages accounts, and only partners open matters" {
  with_server(() => {
    admin = scenes.log_in("admin")
    (pat, rae) = (hire(admin, "pat", is_partner: true), hire(admin, "rae"))
    expect pat.client.post("/lawyers", `{"name":"eve","password":"eve password"}`).status() == 403
    expect pat.client.patch("/lawyers/{rae.id}", `{"is_partner":true}`).status() == 403
    expect pat.client.get("/lawyers").int_at("items.size") == 3
    expect rae.client.get("/lawyers").status() == 403
    expect rae.client.post("/matters", new_matter("Acme")).status() == 403

    expect admin.patch("/lawyers/{rae.id}", `{"is_partner":true}`).json_at("is_partner") == "true"
    expect rae.client.post("/matters", new_matter("Acme")).status() == 201
    expect admin.patch("/lawyers/nobody", `{"is_partner":true}`).status() == 404
  })
}

test "a disabled lawyer is shut out until they're enabled" {
  with_server(() => {
    admin = scenes.log_in("admin")
    pat = hire(admin, "pat", is_partner: true)
    expect admin.patch("/lawyers/{pat.id}", `{"is_disabled":true}`).status() == 200
    expect pat.client.get("/lawyers").status() == 401
    expect login_status("pat", "pat password") == 403

    expect admin.patch("/lawyers/{pat.id}", `{"is_disabled":false}`).status() == 200
    expect login_status("pat", "pat password") == 200
  })
}

test "a lawyer changes their password, and the admin replaces a forgotten one" {
  with_server(() => {
    admin = scenes.log_in("admin")
    rae = hire(admin, "rae")
    form = `{"old_password":"rae password","new_password":"only rae knows"}`
    expect rae.client.post("/password", form).status() == 200
    expect login_status("rae", "rae password") == 401
      and login_status("rae", "only rae knows") == 200

    expect admin.patch("/lawyers/{rae.id}", `{"password":"a fresh start"}`).status() == 200
    expect login_status("rae", "only rae knows") == 401
      and login_status("rae", "a fresh start") == 200
  })
}

fn restart_as(name: Str) {
  start(["ADMIN_NAME={name}", "ADMIN_PASSWORD={name} password"])
}

fn admin_named(name: Str) -> Lawyer {
  client = scenes.log_in(name)
  firm = json.decode<Page<LawyerView>>(client.get("/lawyers").body).items
  listed = firm.first_where(lawyer => lawyer.name == name) else panic("they've just signed in")
  Lawyer { id: listed.id, client }
}

fn Lawyer.change(self, other: Lawyer, body: Str) -> Int {
  @client.patch("/lawyers/{other.id}", body).status()
}

test "a new admin shuts out the old one, who can't do the same to her" {
  with_server(() => {
    admin = admin_named("admin")
    restart_as("ada")
    ada = admin_named("ada")
    expect admin.change(ada, `{"is_disabled":true}`) == 403
    expect admin.change(ada, `{"password":"a stolen account"}`) == 403
    expect ada.change(ada, `{"is_disabled":true}`) == 403

    expect ada.change(admin, `{"is_disabled":true}`) == 200
    expect admin.client.get("/lawyers").status() == 401
    expect login_status("admin", "admin password") == 403

    restart_as("admin")
    expect login_status("admin", "admin password") == 403
    expect ada.client.post("/lawyers", `{"name":"eve","password":"eve password"}`).status() == 201
  })
}

test "a later admin makes an earlier one an ordinary partner" {
  with_server(() => {
    restart_as("ada")
    restart_as("bea")
    (ada, bea) = (admin_named("ada"), admin_named("bea"))
    expect ada.change(bea, `{"is_disabled":true}`) == 403
    expect bea.change(ada, `{"is_partner":true}`) == 200

    opened = ada.client.post("/matters", new_matter("Acme"))
    expect opened.status() == 201
    expect ada.client.post("/lawyers", `{"name":"eve","password":"eve password"}`).status() == 403
    expect bea.client.get("/matters/{opened.text_at("id")}").status() == 404
  })
}

test "an admin who is being shut out changes nothing afterward" {
  body = each(`{"is_disabled":true}`, `{"is_partner":true}`, `{"password":"ada chose this"}`)
  with_server(() => {
    admin = admin_named("admin")
    pat = hire(admin.client, "pat", is_partner: true)
    restart_as("ada")
    ada = admin_named("ada")

    // Ada shuts the old admin out and then resets Pat's password, while the admin tries to set it.
    _ = simulate(only: [], () => tasks.map_index(2, at => {
      if at == 0 { return admin.change(pat, `{"password":"a stolen account"}`) }
      expect ada.change(admin, body) == 200
      ada.change(pat, `{"password":"a fresh start"}`)
    }))

    expect admin.change(pat, `{"password":"a stolen account"}`)
      == if body.contains("is_partner") { 403 } else { 401 }
    expect login_status("pat", "a fresh start") == 200
  })
}

type Standing = lawyer | partner | admin
data Account { name: Text, password: Text, standing: Standing, is_disabled: Bool = false }

// A plain model of the firm's accounts, in the order that they were added.
data Firm { accounts: List<Account> }

fn Account.client(self) -> TestClient {
  login = json.object().put("name", @name).put("password", @password).finish()
  as_user(@name).with_login(anonymous().post("/login", login))
}

fn Firm.listed(self) -> List<LawyerView> {
  newest = @accounts.last_where(it => it.standing is :admin) else panic("nobody outranks them")
  json.decode<Page<LawyerView>>(newest.client().get("/lawyers").body).items
}

fn Firm.restart(edit self, name: Str, password: Str) {
  start(["ADMIN_NAME={name}", "ADMIN_PASSWORD={password}"])
  if not @accounts.any(it => it.name == name) {
    @accounts.push(Account { name, password, standing: :admin })
  }
}

fn Firm.try_change(edit self, by: Int, of: Int, changes: Changes) {
  (caller, id) = (@accounts[by], @listed()[of].id)
  if caller.is_disabled { return }

  is_allowed = caller.standing is :admin and (@accounts[of].standing is not :admin or of < by)
  reply = caller.client().patch("/lawyers/{id}", json.encode(changes))
  expect reply.status() == if is_allowed { 200 } else { 403 }
  if not is_allowed { return }

  edit changed = @accounts[of]
  changed.password = changes.password else changed.password
  changed.is_disabled = changes.is_disabled else changed.is_disabled
  if changes.is_partner is some(is_partner) {
    changed.standing = if is_partner { :partner } else { :lawyer }
  }
}

fn Firm.compare(self) {
  expect @listed().map(it => (it.name, it.is_partner, it.is_disabled))
    == @accounts.map(it => (it.name, it.standing is not :lawyer, it.is_disabled))
  for it in @accounts {
    expect login_status(it.name, it.password) == if it.is_disabled { 403 } else { 200 }
  }
}

// Sets at least one of the three fields.
fn draw_changes(edit rng: Rng, password: Text) -> Changes {
  fields = rng.below(5)
  Changes {
    password: if fields is 0 | 4 { some(password) } else { none },
    is_partner: if fields is 1 | 4 { some(rng.below(2) == 0) } else { none },
    is_disabled: if fields is 2 | 3 | 4 { some(rng.below(2) == 0) } else { none },
  }
}

type Seed = u8 where it < 16

test "an admin can change just lawyers and earlier admins, whatever came before" (seed: Seed) {
  set_time_limit(3m)
  with_server(() => {
    _ = hire(scenes.log_in("admin"), "pat", is_partner: true)
    var rng = random.new(seed)
    var firm = Firm {
      accounts: [
        Account { name: "admin", password: "admin password", standing: :admin },
        Account { name: "pat", password: "pat password", standing: :partner },
      ],
    }

    names = ["admin", "pat", "ada", "bea", "cal", "dot"]
    for step in 0..60 {
      (count, password) = (firm.accounts.size, "password of step {step}")
      if rng.below(5) == 0 {
        firm.restart(names[rng.below(names.size)], password)
      } else {
        firm.try_change(rng.below(count), rng.below(count), draw_changes(edit rng, password))
      }

      firm.compare()
    }
  })
}
