// Steps that the tests of the routes share. They run the real server on a simulated network, disk
// and clock.
import json
import server/scenarios { TestClient, anonymous, as_user }
import ./main

pub fn with_server(scene: fn()) {
  scenarios.run(main.main, settings: ["ADMIN_NAME=admin", "ADMIN_PASSWORD=admin password"], scene)
}

pub fn log_in(name: Str) -> TestClient {
  login = json.object().put("name", name).put("password", "{name} password").finish()
  as_user(name).with_login(anonymous().post("/login", login))
}

// The body that opens a matter with two questions.
pub fn new_matter(name: Str) -> Text {
  checklist =
    `[{"id":"control","text":"Change of control?"},{"id":"exclusive","text":"Exclusive?"}]`
  "\{\"name\":\"{name}\",\"checklist\":{checklist}}"
}
