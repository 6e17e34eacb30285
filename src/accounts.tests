import server/scenarios { anonymous }
import ./scenes { hire, new_matter, with_server }

with scenarios

fn login_status(name: Str, password: Str) -> Int {
  login = json.object().put("name", name).put("password", password).finish()
  anonymous().post("/login", login).status()
}

test "only the admin manages accounts, and only partners open matters" {
  with_server(() => {
    admin = scenes.log_in("admin")
    (pat, rae) = (hire(admin, "pat", is_partner: true), hire(admin, "rae"))
    expect pat.client.post("/lawyers", `{"name":"eve","password":"eve password"}`).status() == 403
    expect pat.client.patch("/lawyers/{rae.id}", `{"is_partner":true}`).status() == 403
    expect pat.client.get("/lawyers").int_at("items.size") == 3
    expect rae.client.get("/lawyers").status() == 403
    expect rae.client.post("/matters", new_matter("Acme")).status() == 403

    expect admin.patch("/lawyers/{rae.id}", `{"is_partner":true}`).json_at("is_partner") == "true"
    expect rae.client.post("/matters", new_matter("Acme")).status() == 201
    expect admin.patch("/lawyers/nobody", `{"is_partner":true}`).status() == 404
  })
}

test "a disabled lawyer is shut out until they're enabled" {
  with_server(() => {
    admin = scenes.log_in("admin")
    pat = hire(admin, "pat", is_partner: true)
    expect admin.patch("/lawyers/{pat.id}", `{"is_disabled":true}`).status() == 200
    expect pat.client.get("/lawyers").status() == 401
    expect login_status("pat", "pat password") == 403

    expect admin.patch("/lawyers/{pat.id}", `{"is_disabled":false}`).status() == 200
    expect login_status("pat", "pat password") == 200
  })
}

test "a lawyer changes their password, and the admin replaces a forgotten one" {
  with_server(() => {
    admin = scenes.log_in("admin")
    rae = hire(admin, "rae")
    form = `{"old_password":"rae password","new_password":"only rae knows"}`
    expect rae.client.post("/password", form).status() == 200
    expect login_status("rae", "rae password") == 401
      and login_status("rae", "only rae knows") == 200

    expect admin.patch("/lawyers/{rae.id}", `{"password":"a fresh start"}`).status() == 200
    expect login_status("rae", "only rae knows") == 401
      and login_status("rae", "a fresh start") == 200
  })
}
