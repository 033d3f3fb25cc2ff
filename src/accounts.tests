import keys
import server/scenarios { anonymous, day, kill, start, wait }
import ./scene { hire, password_of, signed_in, try_login, with_server }

with scenarios
with Keys, keys.KeyChecks = scene.database_keys()

test "an invitation works once, and gives its role" {
  with_server(() => {
    code = scene.invite(signed_in("root"), "ann", :technician).text_at("code")
    expect try_login("ann", password_of("ann")).status() == 401
    expect scene.join("a guess", password_of("ann")).status() == 403
    expect scene.join(code, "short").status() == 400
    expect scene.join(code, password_of("ann")).status() == 204
    expect scene.join(code, "someone else's password").status() == 403
    expect try_login("ann", password_of("ann")).text_at("role") == "technician"
  })
}

test "an invitation expires after a week" {
  with_server(() => {
    code = scene.invite(signed_in("root"), "ann", :technician).text_at("code")
    kill()
    wait(day * 7 + 1m)
    start([])
    expect scene.join(code, password_of("ann")).status() == 403
  })
}

test "an invitation can't take over an account, or give a higher role than its maker's" {
  with_server(() => {
    sue = hire(signed_in("root"), "sue", :supervisor)
    ann = hire(sue, "ann")
    expect scene.invite(sue, "Ann", :technician).status() == 409
    expect scene.invite(sue, "eve", :admin).status() == 403
    expect scene.invite(ann, "eve", :technician).status() == 403
    expect scene.invite(anonymous(), "eve", :technician).status() == 401
    expect sue.get("/accounts").int_at("items.size") == 3
    expect ann.get("/accounts").status() == 403
  })
}

test "someone who is disabled is signed out, and stays out until they're enabled" {
  with_server(() => {
    root = signed_in("root")
    sue = hire(root, "sue", :supervisor)
    listed = sue.get("/accounts")
    (root_id, sue_id) = (listed.text_at("items.0.id"), listed.text_at("items.1.id"))
    expect sue.post("/accounts/{root_id}/disable", "").status() == 403

    expect root.post("/accounts/{sue_id}/disable", "").status() == 204
    expect root.get("/accounts").json_at("items.1.is_disabled") == "true"
    expect sue.get("/accounts").status() == 401
    expect try_login("sue", password_of("sue")).status() == 403

    expect root.post("/accounts/{sue_id}/enable", "").status() == 204
    expect sue.get("/accounts").status() == 401
    expect signed_in("sue").get("/accounts").status() == 200
  })
}

test "a disabled supervisor's unused invitations end, and their staff stay signed in" {
  with_server(() => {
    root = signed_in("root")
    sue = hire(root, "sue", :supervisor)
    ann = hire(sue, "ann")
    kept_by_sue = scene.invite(sue, "eve", each(Role.technician, :supervisor)).text_at("code")
    _ = scene.invite(sue, "bo", :technician)
    renewed_by_root = scene.invite(root, "bo", :technician).text_at("code")

    sue_id = root.get("/accounts").text_at("items.1.id")
    expect root.post("/accounts/{sue_id}/disable", "").status() == 204
    expect scene.join(kept_by_sue, password_of("eve")).status() == 403
    expect scene.join(renewed_by_root, password_of("bo")).status() == 204
    expect ann.get("/sessions").status() == 200
  })
}

test "a code on a supervisor's lost tablet ends with the tablet" {
  with_server(() => {
    lost = hire(signed_in("root"), "sue", :supervisor)
    code = scene.invite(lost, "eve", :supervisor).text_at("code")
    expect signed_in("sue").delete("/sessions/others").status() == 204
    expect scene.join(code, password_of("eve")).status() == 403
  })
}
