import keys
import server/scenarios { Reply, TestClient, anonymous }
import ./scene { Site, confirm_revision, measure, with_server }

with scenarios
with Keys, keys.KeyChecks = scene.database_keys()

// A ready substation, and the path and the id of its one valve.
data Ready { station: Text, valve: Text, valve_id: Int }

fn add_ready(site: Site) -> Ready {
  station = scene.add_ready(site, "A")
  valve_id = site.sue.get(station).int_at("valves.0.id")
  Ready { valve: "{station}/valves/{valve_id}", station, valve_id }
}

test "the second confirmation keeps a sign-off, once however often it's sent" {
  with_server(() => {
    site = scene.site()
    (ann, station) = (site.ann, scene.add_ready(site, "A"))
    expect confirm_revision(ann, station, 2).body == `{"is_signed_off":false}`
    expect ann.get("{station}/sign-offs").int_at("items.size") == 0

    keyed = site.bo.with_header("idempotency-key", "k")
    for _ in 0..2 {
      expect confirm_revision(keyed, station, 2).body == `{"is_signed_off":true,"sign_off":1}`
    }

    confirmations = ann.get(station).json_at("confirmations")
    expect scene.confirmers(ann, station) == ["ann", "bo"]
    expect ann.get("{station}/sign-offs").json_at("items")
      == "[\{\"number\":1,\"revision\":2,\"confirmations\":{confirmations}}]"

    expect ann.get("/substations/99/sign-offs").status() == 404
    expect anonymous().get("{station}/sign-offs").status() == 401
  })
}

test "each substation numbers its own sign-offs, which are listed oldest first, 100 at a time" {
  with_server(() => {
    site = scene.balanced_site()
    Ready { station, valve, .. } = add_ready(site)
    expect scene.sign_off(site, site.station) == 1
    for number in 1..=101 {
      expect scene.sign_off(site, station) == number
      expect measure(site.ann, valve, 800, 10_000).status() == 201
    }

    first = site.ann.get("{station}/sign-offs")
    expect first.int_at("items.size") == 100
    for at in 0..100 {
      expect first.int_at("items.{at}.number") == at + 1
      expect first.int_at("items.{at}.revision") == at + 2
    }

    rest = site.ann.get("{station}/sign-offs?after={first.text_at("next")}")
    expect rest.int_at("items.size") == 1 and rest.int_at("items.0.number") == 101
  })
}
