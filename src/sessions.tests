import keys
import tasks
import server/scenarios { TestClient, as_user, kill, start, wait }
import ./scene { hire, password_of, signed_in, try_login, with_server }

with scenarios
with Keys, keys.KeyChecks = scene.database_keys()

test "the first admin comes from the settings, and needs their password" {
  with_server(() => {
    expect try_login("root", "a wrong guess").status() == 401
    expect try_login("nobody", password_of("root")).status() == 401
    login = try_login("root", password_of("root"))
    expect not login.text_at("token").is_empty() and login.text_at("role") == "admin"
  })
}

fn is_signed_in(tablet: TestClient) -> Bool {
  status = tablet.get("/sessions").status()
  expect status == 200 or status == 401
  status == 200
}

test "a technician ends every other session of theirs, and nobody else's" {
  with_server(() => {
    root = signed_in("root")
    (lost, bo) = (hire(root, "ann"), hire(root, "bo"))
    (held, also_lost) = (signed_in("ann"), signed_in("ann"))
    expect held.get("/sessions").int_at("items.size") == 3

    expect held.delete("/sessions/others").status() == 204
    expect not is_signed_in(lost) and not is_signed_in(also_lost)
    expect lost.delete("/sessions/others").status() == 401
    expect held.get("/sessions").int_at("items.size") == 1
    expect is_signed_in(bo) and is_signed_in(root)

    kill()
    start([])
    expect is_signed_in(held) and not is_signed_in(lost)
  })
}

test "whatever fails, a lost tablet is out once its owner has been told so" {
  with_server(() => {
    (lost, held) = (signed_in("root"), signed_in("root"))
    reply = simulate(() => held.delete("/sessions/others"))
    if reply.end is not :status(204) { expect held.delete("/sessions/others").status() == 204 }
    expect is_signed_in(held) and not is_signed_in(lost)
  })
}

test "when two tablets end each other at once, neither is told so wrongly" {
  with_server(() => {
    tablets = [signed_in("root"), signed_in("root")]
    statuses = tasks.map_index(2, i => tablets[i].delete("/sessions/others").status())
    expect statuses.has(204)
    for i, status in statuses {
      if status == 204 { expect not is_signed_in(tablets[1 - i]) } else { expect status == 401 }
    }
  })
}

test "logging out ends only that tablet's session" {
  with_server(() => {
    (first, second) = (signed_in("root"), signed_in("root"))
    expect first.post("/logout", "").status() == 204
    expect not is_signed_in(first) and is_signed_in(second)
  })
}

test "a session ends after two idle hours, or twelve in all" {
  with_server(() => {
    (idle, busy) = (signed_in("root"), signed_in("root"))
    for turn in 1..=7 {
      kill()
      wait(110m)
      start([])
      expect is_signed_in(busy) == (turn < 7)
      if turn == 2 { expect not is_signed_in(idle) }
    }
  })
}

test "a new password needs the old one, and ends the sessions that it began" {
  with_server(() => {
    (held, lost) = (signed_in("root"), signed_in("root"))
    guess = `{"old_password":"a wrong guess","password":"a thief's password"}`
    expect lost.post("/password", guess).status() == 403

    body = json.object().put("old_password", password_of("root")).put("password", "a new phrase")
    renewed = as_user("root").with_login(held.post("/password", body.finish()))
    expect is_signed_in(renewed) and not is_signed_in(lost)
    expect try_login("root", password_of("root")).status() == 401
    expect try_login("root", "a new phrase").status() == 200
  })
}
