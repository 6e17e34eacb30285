import server/scenarios { anonymous }
import ./scenes { log_in, new_matter, with_server }

with scenarios

test "a matter is opened with a checklist" {
  with_server(() => {
    expect anonymous().post("/matters", new_matter("Acme")).status() == 401
    opened = log_in("admin").post("/matters", new_matter("Acme"))
    expect opened.status() == 201 and opened.text_at("checklist.1.id") == "exclusive"
  })
}

test "a checklist needs questions, each with its own id" {
  with_server(() => {
    admin = log_in("admin")
    expect admin.post("/matters", `{"name":"Acme","checklist":[]}`).status() == 400
    for id in ["control", "a/b", "..", ""] {
      expect admin.post("/matters", new_matter("Acme").replace("exclusive", id)).status() == 400
    }
  })
}
