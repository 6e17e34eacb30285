import server/scenarios { anonymous, start }
import ./scenes { Lawyer, hire, new_matter, with_server }

with scenarios

fn login_status(name: Str, password: Str) -> Int {
  login = json.object().put("name", name).put("password", password).finish()
  anonymous().post("/login", login).status()
}

test "only the admin manages accounts, and only partners open matters" {
  with_server(() => {
    admin = scenes.log_in("admin")
    (pat, rae) = (hire(admin, "pat", is_partner: true), hire(admin, "rae"))
    expect pat.client.post("/lawyers", `{"name":"eve","password":"eve password"}`).status() == 403
    expect pat.client.patch("/lawyers/{rae.id}", `{"is_partner":true}`).status() == 403
    expect pat.client.get("/lawyers").int_at("items.size") == 3
    expect rae.client.get("/lawyers").status() == 403
    expect rae.client.post("/matters", new_matter("Acme")).status() == 403

    expect admin.patch("/lawyers/{rae.id}", `{"is_partner":true}`).json_at("is_partner") == "true"
    expect rae.client.post("/matters", new_matter("Acme")).status() == 201
    expect admin.patch("/lawyers/nobody", `{"is_partner":true}`).status() == 404
  })
}

test "a disabled lawyer is shut out until they're enabled" {
  with_server(() => {
    admin = scenes.log_in("admin")
    pat = hire(admin, "pat", is_partner: true)
    expect admin.patch("/lawyers/{pat.id}", `{"is_disabled":true}`).status() == 200
    expect pat.client.get("/lawyers").status() == 401
    expect login_status("pat", "pat password") == 403

    expect admin.patch("/lawyers/{pat.id}", `{"is_disabled":false}`).status() == 200
    expect login_status("pat", "pat password") == 200
  })
}

test "a lawyer changes their password, and the admin replaces a forgotten one" {
  with_server(() => {
    admin = scenes.log_in("admin")
    rae = hire(admin, "rae")
    form = `{"old_password":"rae password","new_password":"only rae knows"}`
    expect rae.client.post("/password", form).status() == 200
    expect login_status("rae", "rae password") == 401
      and login_status("rae", "only rae knows") == 200

    expect admin.patch("/lawyers/{rae.id}", `{"password":"a fresh start"}`).status() == 200
    expect login_status("rae", "only rae knows") == 401
      and login_status("rae", "a fresh start") == 200
  })
}

fn restart_as(name: Str) {
  start(["ADMIN_NAME={name}", "ADMIN_PASSWORD={name} password"])
}

fn admin_named(name: Str) -> Lawyer {
  client = scenes.log_in(name)
  firm = json.decode<Page<LawyerView>>(client.get("/lawyers").body).items
  listed = firm.first_where(lawyer => lawyer.name == name) else panic("they've just signed in")
  Lawyer { id: listed.id, client }
}

fn Lawyer.change(self, other: Lawyer, body: Str) -> Int {
  @client.patch("/lawyers/{other.id}", body).status()
}

test "a new admin shuts out the old one, who can't do the same to her" {
  with_server(() => {
    admin = admin_named("admin")
    restart_as("ada")
    ada = admin_named("ada")
    expect admin.change(ada, `{"is_disabled":true}`) == 403
    expect admin.change(ada, `{"password":"a stolen account"}`) == 403
    expect ada.change(ada, `{"is_disabled":true}`) == 403

    expect ada.change(admin, `{"is_disabled":true}`) == 200
    expect admin.client.get("/lawyers").status() == 401
    expect login_status("admin", "admin password") == 403

    restart_as("admin")
    expect login_status("admin", "admin password") == 403
    expect ada.client.post("/lawyers", `{"name":"eve","password":"eve password"}`).status() == 201
  })
}

test "a later admin makes an earlier one an ordinary partner" {
  with_server(() => {
    restart_as("ada")
    restart_as("bea")
    (ada, bea) = (admin_named("ada"), admin_named("bea"))
    expect ada.change(bea, `{"is_disabled":true}`) == 403
    expect bea.change(ada, `{"is_partner":true}`) == 200

    opened = ada.client.post("/matters", new_matter("Acme"))
    expect opened.status() == 201
    expect ada.client.post("/lawyers", `{"name":"eve","password":"eve password"}`).status() == 403
    expect bea.client.get("/matters/{opened.text_at("id")}").status() == 404
  })
}
