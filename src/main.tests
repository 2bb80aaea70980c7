// These tests run the real server on a simulated network, disk and clock. Each scene starts on
// 2027-03-01.
import json
import server/scenarios { Reply, TestClient, anonymous, as_user, day, kill, start, wait }

with scenarios

fn with_server(scene: fn()) {
  scenarios.run(main, settings: ["ADMIN_NAME=boss", "ADMIN_PASSWORD=boss password"], scene)
}

fn sign_up(name: Str) -> TestClient {
  as_user(name).with_login(anonymous().post("/join", "name={name}&password={name}+password", :form))
}

fn log_in(name: Str) -> TestClient {
  as_user(name)
    .with_login(anonymous().post("/login", "name={name}&password={name}+password", :form))
}

test "an old session needs the password to delete the account" {
  with_server(() => {
    ann = sign_up("ann")
    wait(day)
    expect ann.delete("/me").status() == 403
    expect ann.call("DELETE", "/me", `{"password":"ann password"}`).status() == 204
  })
}

// Fields

const length_field = `{"title":"Length in metres"}`
const rig_field = `{"title":"Rig","choices":["motor","sail"]}`

test "staff define fields, which every member can read and which outlast a crash" {
  with_server(() => {
    (boss, ann) = (log_in("boss"), sign_up("ann"))
    expect ann.put("/fields/length", length_field).status() == 403
    expect boss.put("/fields/length", length_field).status() == 200
    expect boss.put("/fields/rig", rig_field).status() == 200
    expect boss.put("/fields/Rig", rig_field).status() == 404
    expect boss.put("/fields/flag", `{"title":"Flag","choices":[]}`).status() == 400

    kill()
    start([])
    expect ann.get("/fields").json_at("fields")
      == "\{\"length\":{length_field},\"rig\":{rig_field}}"
    expect anonymous().get("/fields").status() == 401
  })
}

// Roles

fn id_of(member: TestClient) -> Text { member.get("/me").text_at("id") }

fn give_role(giver: TestClient, member: TestClient, role: Str) -> Reply {
  giver.put("/members/{id_of(member)}/role", json.object().put("role", role).finish())
}

fn hire(name: Str, role: Str) -> TestClient {
  member = sign_up(name)
  expect give_role(log_in("boss"), member, role).status() == 200
  member
}

test "staff give roles up to their own, to those below them" {
  with_server(() => {
    (boss, sam, ann) = (log_in("boss"), hire("sam", "staff"), sign_up("ann"))
    expect ann.get("/me").text_at("role") == "crew"
    expect give_role(ann, ann, "verifier").status() == 403
    expect give_role(sam, ann, "admin").status() == 403
    expect give_role(sam, boss, "crew").status() == 403
    expect give_role(sam, ann, "verifier").text_at("role") == "verifier"
    expect ann.get("/members").status() == 403
    expect sam.get("/members").int_at("members.size") == 3

    expect sam.put("/fields/length", length_field).status() == 200
    expect give_role(boss, sam, "crew").status() == 200
    expect sam.put("/fields/length", length_field).status() == 403
  })
}

// Vessels

const aurora = `{"name":"Aurora","values":{"length":54.5,"rig":"motor"}}`

// Defines the two fields, and returns the id of a motor yacht of 54.5 metres.
fn register_aurora() -> Text {
  boss = log_in("boss")
  expect boss.put("/fields/length", length_field).status() == 200
  expect boss.put("/fields/rig", rig_field).status() == 200
  boss.post("/vessels", aurora).text_at("id")
}

test "staff register, correct and delete vessels" {
  with_server(() => {
    (boss, ann, path) = (log_in("boss"), sign_up("ann"), "/vessels/{register_aurora()}")
    expect ann.get(path).json_at("values") == `{"length":54.50,"rig":"motor"}`
    expect ann.post("/vessels", aurora).status() == 403
    expect ann.put(path, aurora).status() == 403
    expect boss.put(path, `{"name":"Borealis"}`).status() == 200
    expect ann.get("/vessels").text_at("vessels.0.name") == "Borealis"
    expect boss.delete(path).status() == 204
    expect boss.put(path, aurora).status() == 404
  })
}

test "a vessel's values have to fit the fields" {
  with_server(() => {
    (boss, path) = (log_in("boss"), "/vessels/{register_aurora()}")
    for (key, value) in [("length", `"long"`), ("rig", "3"), ("rig", `"oars"`), ("beam", "9")] {
      body = "\{\"name\":\"Aurora\",\"values\":\{\"{key}\":{value}}}"
      for reply in [boss.post("/vessels", body), boss.put(path, body)] {
        expect reply.status() == 400 and reply.text_at("field") == "values.{key}"
      }
    }

    expect boss.post("/vessels", aurora.replace("54.5", "23.999")).status() == 400
  })
}

test "a field can't change so that a vessel no longer fits it" {
  with_server(() => {
    (boss, path) = (log_in("boss"), "/vessels/{register_aurora()}")
    expect boss.delete("/fields/length").status() == 409
    expect boss.put("/fields/length", rig_field).status() == 409
    expect boss.put("/fields/rig", `{"title":"Rig","choices":["sail"]}`).status() == 409
    expect boss.put("/fields/rig", `{"title":"Power","choices":["motor"]}`).status() == 200
    expect boss.delete(path).status() == 204
    expect boss.delete("/fields/length").status() == 204
    expect boss.delete("/fields/length").status() == 404
  })
}
