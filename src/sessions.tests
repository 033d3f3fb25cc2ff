import keys
import tasks
import server/scenarios { Reply, TestClient, as_user, wait }
import server/test_db
import ./scene { Site, hire, password_of, signed_in, try_login, with_server }

with scenarios
with Keys, keys.KeyChecks = scene.database_keys()

test "the first admin comes from the settings, and needs their password" {
  with_server(() => {
    expect try_login("root", "a wrong guess").status() == 401
    expect try_login("nobody", password_of("root")).status() == 401
    login = try_login("root", password_of("root"))
    expect not login.text_at("token").is_empty() and login.text_at("role") == "admin"
  })
}

fn is_signed_in(tablet: TestClient) -> Bool {
  status = tablet.get("/sessions").status()
  expect status == 200 or status == 401
  status == 200
}

test "a technician ends every other session of theirs, and nobody else's" {
  with_server(() => {
    root = signed_in("root")
    (lost, bo) = (hire(root, "ann"), hire(root, "bo"))
    (held, also_lost) = (signed_in("ann"), signed_in("ann"))
    expect held.get("/sessions").int_at("items.size") == 3

    expect held.delete("/sessions/others").status() == 204
    expect not is_signed_in(lost) and not is_signed_in(also_lost)
    expect lost.delete("/sessions/others").status() == 401
    expect lost.post("/logout", "").status() == 401
    expect scene.change_password(lost, password_of("ann")).status() == 401
    expect held.get("/sessions").int_at("items.size") == 1
    expect is_signed_in(bo) and is_signed_in(root)

    scene.restart()
    expect is_signed_in(held) and not is_signed_in(lost)
  })
}

test "whatever fails, a lost tablet is out once its owner has been told so" {
  with_server(() => {
    (lost, held) = (signed_in("root"), signed_in("root"))
    reply = simulate(() => held.delete("/sessions/others"))
    if reply.end is not :status(204) { expect held.delete("/sessions/others").status() == 204 }
    expect is_signed_in(held) and not is_signed_in(lost)
  })
}

test "when two tablets end each other at once, just one is told so, and that one still works" {
  with_server(() => {
    tablets = [signed_in("root"), signed_in("root")]
    lag = 3ms * each(0..12)
    statuses = simulate(only: [], () => tasks.map_index(2, i => {
      wait(lag * i)
      tablets[i].delete("/sessions/others").status()
    }))

    expect statuses.sorted() == [204, 401]
    for i, status in statuses { expect is_signed_in(tablets[i]) == (status == 204) }
  })
}

type Work = reading | confirmation

fn send(work: Work, tablet: TestClient, site: Site) -> Reply {
  match work {
    :reading => scene.measure(tablet, site.valves[0], 510)
    :confirmation => scene.confirm_revision(tablet, site.station, 4)
  }
}

// The substation and its log.
fn seen_by(tablet: TestClient, site: Site) -> Text {
  tablet.get(site.station).body + tablet.get("{site.station}/readings").body
}

test "a lost tablet can't record or confirm once it's ended, and the one in hand can" {
  with_server(() => {
    (site, work) = (scene.balanced_site(), each(Work.all))
    (lost, held) = (site.ann, signed_in("ann"))
    before = seen_by(held, site)
    expect held.delete("/sessions/others").status() == 204
    expect send(work, lost, site).status() == 401
    expect seen_by(held, site) == before
    expect send(work, held, site).status() == 201
  })
}

test "what a lost tablet sent before it was ended stands, but it can't have the reply again" {
  with_server(() => {
    (site, work) = (scene.balanced_site(), each(Work.all))
    (lost, held) = (scene.keyed(site.ann, "k"), signed_in("ann"))
    expect send(work, lost, site).status() == 201
    before = seen_by(held, site)
    expect held.delete("/sessions/others").status() == 204
    expect send(work, lost, site).status() == 401
    expect seen_by(held, site) == before
  })
}

test "a request that a lost tablet began before it was ended, and finishes after, is refused" {
  with_server(() => {
    (site, work) = (scene.balanced_site(), each(Work.all))

    // If the body takes more than a few seconds, the library cancels the request of a session that
    // has ended, and reports that as a 503 in which nothing was done.
    (span, refusal) = each((500ms, 401), (10s, 503))
    (lost, held) = (site.ann.with_slow_body(span), signed_in("ann"))
    before = seen_by(held, site)
    (_, reply) = tasks.all(
      () => {
        wait(span / 2)
        expect held.delete("/sessions/others").status() == 204
      },
      () => send(work, lost, site),
    )

    expect reply.status() == refusal
    expect send(work, lost, site).status() == 401
    expect seen_by(held, site) == before
    expect send(work, held.with_slow_body(span), site).status() == 201
  })
}

// Counts the readings and confirmations in one statement, which is quicker than any request.
fn count_saved() -> List<List<Text?>> {
  test_db.rows("select (select count(*) from reading), (select count(*) from confirmation)")
}

test "however a lost tablet races its ending, nothing of its is saved once its owner has been told" {
  with_server(() => {
    (site, work) = (scene.balanced_site(), each(Work.all))
    held = signed_in("ann")
    var statuses = Set<Int>()
    for lag in 0..30 {
      lost = signed_in("ann")
      _ = scene.measure(site.bo, site.valves[0], 500)  // This makes room for a confirmation.
      (before, revision) = (count_saved(), held.get(site.station).int_at("revision"))
      (when_told, reply) = tasks.all(
        () => {
          wait(4ms * lag)
          expect held.delete("/sessions/others").status() == 204
          count_saved()
        },
        () => {
          wait(60ms)
          match work {
            :reading => scene.measure(lost, site.valves[0], 510)
            :confirmation => scene.confirm_revision(lost, site.station, revision)
          }
        },
      )

      expect count_saved() == when_told
      expect reply.status() == if when_told == before { 401 } else { 201 }
      statuses.add(reply.status())
    }

    expect statuses.size == 2  // Each side has won.
  })
}

test "a twenty-first login ends the least recently used session, and no other" {
  with_server(() => {
    bo = hire(signed_in("root"), "bo")
    var tablets: List<TestClient> = [hire(signed_in("root"), "ann")]
    for _ in 1..20 { tablets.push(signed_in("ann")) }

    // A session's last use is only noted once a minute.
    wait(2m)
    for at, tablet in tablets {
      if at != 7 { expect is_signed_in(tablet) }
    }

    expect tablets[0].get("/sessions").int_at("items.size") == 20

    tablets.push(signed_in("ann"))
    for at, tablet in tablets { expect is_signed_in(tablet) == (at != 7) }
    expect is_signed_in(bo)

    expect tablets[0].delete("/sessions/others").status() == 204
    for at, tablet in tablets { expect is_signed_in(tablet) == (at == 0) }
  })
}

test "logging out ends only that tablet's session" {
  with_server(() => {
    (first, second) = (signed_in("root"), signed_in("root"))
    expect first.post("/logout", "").status() == 204
    expect not is_signed_in(first) and is_signed_in(second)
  })
}

test "a session ends after two idle hours, or twelve in all" {
  with_server(() => {
    (idle, busy) = (signed_in("root"), signed_in("root"))
    for turn in 1..=7 {
      scene.restart_after(110m)
      expect is_signed_in(busy) == (turn < 7)
      if turn == 2 { expect not is_signed_in(idle) }
    }
  })
}

test "a new password needs the old one, and ends the sessions that it began" {
  with_server(() => {
    (held, lost) = (signed_in("root"), signed_in("root"))
    expect scene.change_password(lost, "a wrong guess").status() == 403

    renewed = as_user("root").with_login(scene.change_password(held, password_of("root")))
    expect is_signed_in(renewed) and not is_signed_in(lost)
    expect try_login("root", password_of("root")).status() == 401
    expect try_login("root", scene.new_password).status() == 200
  })
}

test "a lost tablet can't put off its ending by sending many readings at once" {
  with_server(() => {
    site = scene.balanced_site()
    (lost, held) = (site.ann, signed_in("ann"))
    (_, statuses) = tasks.all(
      () => {
        wait(300ms)
        expect held.delete("/sessions/others").status() == 204
      },
      () => tasks.map_index(200, _ => send(:reading, lost, site).status()),
    )

    expect statuses.count(status => status == 401) > 100
  })
}

type Urgent = end_others | new_password | disable | own_reading | other_reading

test "whatever another tablet sends goes ahead of most of a lost one's backlog" {
  with_server(settings: ["SQL_POOL=4"], () => {
    (site, urgent) = (scene.balanced_site(), each(Urgent.all))
    (lost, held, ann_id) = (site.ann, signed_in("ann"), scene.id_of("ann"))
    (answered_at, backlog) = tasks.all(
      () => {
        wait(200ms)
        reply = match urgent {
          :end_others => held.delete("/sessions/others")
          :new_password => scene.change_password(held, password_of("ann"))
          :disable => scene.disable(site.sue, ann_id)
          :own_reading => send(:reading, held, site)
          :other_reading => send(:reading, site.bo, site)
        }

        expect reply.status() is 200..=204
        Clock.now()
      },
      () => tasks.map_index(60, _ => (send(:reading, lost, site).status(), Clock.now())),
    )

    expect backlog.count(((status, at)) => status == 201 and at < answered_at) < 30
  })
}
