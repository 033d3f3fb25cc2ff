import keys
import tasks
import server/scenarios { Reply, TestClient, anonymous, as_user, day, wait }
import server/test_db
import ./scene {
  confirm_revision, confirmers, hire, password_of, signed_in, try_login, with_server,
}

with scenarios
with Keys, keys.KeyChecks = scene.database_keys()

test "an invitation works once, and gives its role" {
  with_server(() => {
    code = scene.invite(signed_in("root"), "ann", :technician).text_at("code")
    expect try_login("ann", password_of("ann")).status() == 401
    expect scene.join("a guess", password_of("ann")).status() == 403
    expect scene.join(code, "short").status() == 400
    expect scene.join(code, password_of("ann")).status() == 204
    expect scene.join(code, "someone else's password").status() == 403
    expect try_login("ann", password_of("ann")).text_at("role") == "technician"
  })
}

test "an invitation expires after a week" {
  with_server(() => {
    code = scene.invite(signed_in("root"), "ann", :technician).text_at("code")
    scene.restart_after(day * 7 + 1m)
    expect scene.join(code, password_of("ann")).status() == 403
  })
}

test "an invitation can't take over an account, or give a higher role than its maker's" {
  with_server(() => {
    sue = hire(signed_in("root"), "sue", :supervisor)
    ann = hire(sue, "ann")
    expect scene.invite(sue, "Ann", :technician).status() == 409
    expect scene.invite(sue, "eve", :admin).status() == 403
    expect scene.invite(ann, "eve", :technician).status() == 403
    expect scene.invite(anonymous(), "eve", :technician).status() == 401
    expect sue.get("/accounts").int_at("items.size") == 3
    expect ann.get("/accounts").status() == 403
  })
}

fn expect_outranked(reply: Reply) {
  expect reply.status() == 403 and reply.text_at("code") == "outranked"
}

test "a supervisor can invite another, but can't renew that invitation or disable them" {
  with_server(() => {
    sue = hire(signed_in("root"), "sue", :supervisor)
    invited = scene.invite(sue, "cy", :supervisor)
    expect sue.get("/accounts").text_at("items.2.name") == "cy"
    expect sue.get("/accounts").json_at("items.2.is_invited") == "true"
    for role in [Role.technician, :supervisor] { expect_outranked(scene.invite(sue, "cy", role)) }

    expect scene.join(invited.text_at("code"), password_of("cy")).status() == 204
    expect sue.get("/accounts").json_at("items.2.is_invited") == "false"
    expect_outranked(scene.disable(sue, invited.text_at("id")))
  })
}

test "a new ADMIN_NAME adds an admin, and neither can disable the other" {
  with_server(() => {
    scenarios.start(scene.admin_settings("Di"))
    for (name, other) in [("root", "Di"), ("Di", "root")] {
      expect try_login(name, password_of(name)).text_at("role") == "admin"
      expect_outranked(scene.disable(signed_in(name), scene.id_of(other)))
    }
  })
}

test "a name is the same whatever its case, and however its accents are composed" {
  with_server(() => {
    sue = hire(signed_in("root"), "sue", :supervisor)
    _ = hire(sue, "Åsa")
    for spelling in ["åSA", "A\u{30a}sa"] {
      scene.expect_conflict(scene.invite(sue, spelling, :technician), "taken")
      expect try_login(spelling, password_of("Åsa")).text_at("name") == "Åsa"
    }

    expect scene.invite(sue, "Asa", :technician).status() == 201
  })
}

test "someone with a long name joins, logs in and measures under all of it" {
  with_server(() => {
    (site, name) = (scene.site(), "Александр Константинович Рождественский")
    expect scene.measure(hire(site.sue, name), site.valves[0], 500).status() == 201
    expect site.sue.get("{site.station}/readings").text_at("items.0.technician") == name
    for longest in ["b".repeat(100), "å".repeat(100), "語".repeat(84)] {
      expect scene.invite(site.sue, longest, :technician).status() == 201
    }
  })
}

test "a name that's refused is told what's wrong" {
  with_server(() => {
    root = signed_in("root")
    for (name, fault) in [
      ("b".repeat(101), "100 characters"),
      ("語".repeat(85), "254 bytes"),
      ("Ann Berg / Acme", "slash"),
      ("Ann  Berg", "two spaces"),
    ] {
      refusal = scene.invite(root, name, :technician)
      expect refusal.status() == 400 and refusal.text_at("code") == "bad_name"
      expect refusal.text_at("error").contains(fault)
    }
  })
}

// A name is a letter, many times over, and then one of these.
table Tail         | text: Text       | is_allowed: Bool {
  nothing          | ""               | true
  surname          | " O'Neil-Ås Jr." | true
  dot              | "."              | true
  dots             | ".."             | true
  slash            | "/x"             | false
  space            | " "              | false
  two_spaces       | "  x"            | false
  no_break_space   | "\u{a0}x"        | false
  zero_width_space | "\u{200b}"       | false
  nul              | "\u{0}"          | false
}

test "in any alphabet, a name within the limits can log in, and any other is told why not" {
  with_server(() => {
    // The last of these is longer in lower case, which is how names are compared.
    (root, letter) = (signed_in("root"), each("b", "Ж", "語", "𠮷", "Ⱥ"))
    for tail in Tail.all {
      most = min(100 - tail.text.char_count(), (254 - tail.text.size) / letter.size)
      for count in [0, 1, most, most + 1] {
        name = letter.repeat(count) + tail.text
        reply = scene.invite(root, name, :technician)
        if tail.is_allowed and 1 <= count <= most {
          expect reply.status() == 201
          expect scene.join(reply.text_at("code"), password_of("ann")).status() == 204
          expect try_login(name, password_of("ann")).text_at("name") == name
        } else {
          expect reply.status() == 400 and reply.text_at("code") == "bad_name"
          expect reply.text_at("error").starts_with("A name ")
        }
      }
    }
  })
}

test "someone who is disabled is signed out, and stays out until they're enabled" {
  with_server(() => {
    root = signed_in("root")
    sue = hire(root, "sue", :supervisor)
    listed = sue.get("/accounts")
    (root_id, sue_id) = (listed.text_at("items.0.id"), listed.text_at("items.1.id"))
    expect scene.disable(sue, root_id).status() == 403

    expect scene.disable(root, sue_id).status() == 204
    expect root.get("/accounts").json_at("items.1.is_disabled") == "true"
    expect sue.get("/accounts").status() == 401
    expect try_login("sue", password_of("sue")).status() == 403

    expect scene.enable(root, sue_id).status() == 204
    expect sue.get("/accounts").status() == 401
    expect signed_in("sue").get("/accounts").status() == 200
  })
}

test "a disabled supervisor's unused invitations end, and their staff stay signed in" {
  with_server(() => {
    root = signed_in("root")
    sue = hire(root, "sue", :supervisor)
    ann = hire(sue, "ann")
    kept_by_sue = scene.invite(sue, "eve", each(Role.technician, :supervisor)).text_at("code")
    _ = scene.invite(sue, "bo", :technician)
    renewed_by_root = scene.invite(root, "bo", :technician).text_at("code")

    sue_id = root.get("/accounts").text_at("items.1.id")
    expect scene.disable(root, sue_id).status() == 204
    expect scene.join(kept_by_sue, password_of("eve")).status() == 403
    expect scene.join(renewed_by_root, password_of("bo")).status() == 204
    expect ann.get("/sessions").status() == 200
  })
}

test "a code on a supervisor's lost tablet ends with the tablet" {
  with_server(() => {
    lost = hire(signed_in("root"), "sue", :supervisor)
    code = scene.invite(lost, "eve", :supervisor).text_at("code")
    expect signed_in("sue").delete("/sessions/others").status() == 204
    expect scene.join(code, password_of("eve")).status() == 403
  })
}

type Ending = end_others | end_others_after_logout | new_password | disable

// Shuts out one of sue's tablets, and returns her signed in on another.
fn end_tablet(ending: Ending, lost: TestClient) -> TestClient {
  held = signed_in("sue")
  match ending {
    :end_others => expect held.delete("/sessions/others").status() == 204
    :end_others_after_logout => {
      expect lost.post("/logout", "").status() == 204
      expect held.delete("/sessions/others").status() == 204
    }
    :new_password => {
      return as_user("sue").with_login(scene.change_password(held, password_of("sue")))
    }
    :disable => {
      (root, sue_id) = (signed_in("root"), scene.id_of("sue"))
      expect scene.disable(root, sue_id).status() == 204
      expect scene.enable(root, sue_id).status() == 204
      return signed_in("sue")
    }
  }

  held
}

test "however a tablet is shut out, its codes end, and other invitations still work" {
  with_server(() => {
    root = signed_in("root")
    lost = hire(root, "sue", :supervisor)
    ann = hire(lost, "ann")
    ended = scene.invite(lost, "eve", each(Role.technician, :supervisor)).text_at("code")
    _ = scene.invite(lost, "bo", :technician)
    from_root = scene.invite(root, "cy", :technician).text_at("code")

    held = end_tablet(each(Ending.all), lost)
    expect scene.join(ended, password_of("eve")).text_at("code") == "bad_code"
    expect try_login("eve", password_of("eve")).status() == 401

    expect ann.get("/sessions").status() == 200
    expect scene.join(from_root, password_of("cy")).status() == 204
    expect hire(held, "bo").get("/sessions").status() == 200
    expect hire(root, "eve").get("/sessions").status() == 200
  })
}

test "however an invitation races the ending of its tablet, its code doesn't outlast that" {
  with_server(() => {
    _ = hire(signed_in("root"), "sue", :supervisor)
    held = signed_in("sue")
    var statuses = Set<Int>()
    for lag in 0..20 {
      lost = signed_in("sue")
      (_, reply) = tasks.all(
        () => {
          wait(5ms * lag)
          expect held.delete("/sessions/others").status() == 204
        },
        () => {
          wait(50ms)
          scene.invite(lost, "eve", :technician)
        },
      )

      statuses.add(reply.status())
      if reply.status() == 201 {
        expect scene.join(reply.text_at("code"), password_of("eve")).status() == 403
      }
    }

    expect statuses == Set.of([201, 401])  // Each side has won.
  })
}

test "an admin's lost tablet can't make an admin, whom nobody could disable" {
  with_server(() => {
    lost = signed_in("root")
    expect scene.invite(lost, "eve", :admin).status() == 403
    expect lost.get("/accounts").int_at("items.size") == 1
  })
}

test "an admin can renew any invitation, and shut out anyone who joins by one" {
  with_server(() => {
    root = signed_in("root")
    inviter = if each(true, false) { root } else { hire(root, "sue", :supervisor) }
    role = each(Role.all)
    invited = scene.invite(inviter, "eve", role)
    if invited.status() != 201 {
      expect invited.status() == 403 and role == :admin
      return
    }

    eve = hire(root, "eve", role)
    expect scene.join(invited.text_at("code"), "someone else's password").status() == 403
    expect scene.disable(root, invited.text_at("id")).status() == 204
    expect eve.get("/sessions").status() == 401
  })
}

test "someone who is disabled and invited again can't sign a substation off alone" {
  with_server(() => {
    site = scene.site()
    (sue, station) = (site.sue, scene.add_ready(site, "A").station)
    expect confirm_revision(site.ann, station, 2).status() == 201
    expect scene.disable(sue, scene.id_of("ann")).status() == 204

    shown = sue.get(station)
    expect confirm_revision(hire(sue, "ann2"), station, 2).body == `{"is_signed_off":false}`
    expect shown.int_at("revision") == 2 and shown.int_at("confirmations.size") == 0
    expect shown.text_at("valves.0.reading.technician") == "ann"
    expect sue.get("{station}/record.csv").status() == 409

    expect confirm_revision(site.bo, station, 2).body == `{"is_signed_off":true,"sign_off":1}`
    row = scene.rows_in(sue.get("{station}/record.csv"))[1]
    expect row[10] == "ann2" and row[12] == "bo"
  })
}

test "disabling voids just that technician's waiting confirmations, and enabling restores none" {
  with_server(() => {
    site = scene.site()
    (sue, ann_id) = (site.sue, scene.id_of("ann"))
    [a, b, c, d] =
      ["A", "B", "C", "D"].map(name => scene.add_ready(site, name).station) else panic("four")
    for station in [a, b, d] {
      expect confirm_revision(site.ann, station, 2).status() == 201
    }

    for station in [b, c] { expect confirm_revision(site.bo, station, 2).status() == 201 }
    record = sue.get("{b}/record.csv")

    expect scene.disable(site.bo, ann_id).status() == 403
    expect confirmers(site.ann, a) == ["ann"]

    expect scene.disable(sue, ann_id).status() == 204
    expect confirmers(sue, a).is_empty() and confirmers(sue, d).is_empty()
    expect record.status() == 200 and sue.get("{b}/record.csv").bytes() == record.bytes()
    expect confirmers(sue, c) == ["bo"]

    expect scene.enable(sue, ann_id).status() == 204
    expect confirmers(sue, a).is_empty()
    expect confirm_revision(signed_in("ann"), a, 2).body == `{"is_signed_off":false}`
  })
}

test "whatever fails, an account is disabled together with its waiting confirmations, or not at all" {
  with_server(() => {
    site = scene.site()
    (station, ann_id) = (scene.add_ready(site, "A").station, scene.id_of("ann"))
    expect confirm_revision(site.ann, station, 2).status() == 201
    reply = simulate(() => scene.disable(site.sue, ann_id))

    is_disabled = site.ann.get(station).status() == 401
    if reply.end is :status(204) { expect is_disabled }
    expect confirmers(site.sue, station).is_empty() == is_disabled
  })
}

// The confirmation that races Ann's disabling, and whose stand afterwards if it won or if it lost.
table Race   | earlier: List<Text> | racer: Text | if_won: List<Text> | if_lost: List<Text> {
  bo_second  | ["ann"]             | "bo"        | ["ann", "bo"]      | ["bo"]
  ann_first  | []                  | "ann"       | []                 | []
  ann_second | ["bo"]              | "ann"       | ["bo", "ann"]      | ["bo"]
}

// This is one statement, which is quicker than any request.
fn count_confirmations() -> Int { test_db.rows("select 1 from confirmation").size }

test "however a confirmation races a disabling, a sign-off is finished before it or not at all" {
  with_server(() => {
    (site, race) = (scene.site(), each(Race.all))
    ann_id = scene.id_of("ann")
    var winners = Set<Bool>()
    for lag in 0..24 {
      ann = signed_in("ann")
      station = scene.add_ready(scene.Site { ..copy site, ann }, "Lane {lag}").station
      tablets = Map.of_pairs([("ann", copy ann), ("bo", copy site.bo)])
      for name in race.earlier {
        expect confirm_revision(tablets[name], station, 2).status() == 201
      }

      (when_told, reply) = tasks.all(
        () => {
          wait(6ms * lag)
          expect scene.disable(site.sue, ann_id).status() == 204
          count_confirmations()
        },
        () => {
          wait(60ms)
          confirm_revision(tablets[race.racer], station, 2)
        },
      )

      has_won =
        reply.status() == 201 and reply.json_at("is_signed_off") == "{race.if_won.size == 2}"
      if not has_won {
        expect reply.status() == if race.racer == "ann" { 401 } else { 201 }
      }

      expect confirmers(site.sue, station) == if has_won { race.if_won } else { race.if_lost }
      if has_won { expect count_confirmations() == when_told }
      winners.add(has_won)
      expect scene.enable(site.sue, ann_id).status() == 204
    }

    expect winners.size == 2  // Each side has won.
  })
}
