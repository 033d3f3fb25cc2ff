import json
import keys
import server/scenarios
import ./scene { OneValve, measure, valve_body, with_server }

with scenarios
with Keys, keys.KeyChecks = scene.database_keys()

test "each list takes a limit, and refuses a bad one or a bad place to start" {
  with_server(() => {
    site = scene.site()
    (sue, ann) = (site.sue, site.ann)
    OneValve { station, valve, .. } = scene.add_unmeasured(sue, "A")
    for at, tolerance in ["150", "200"] {
      expect measure(ann, valve, 800, 10_000).status() == 201
      expect scene.sign_off(site, station) == at + 1
      expect sue.put(valve, valve_body("BV-1", "2.5", tolerance)).status() == 204
    }

    lists = [("readings", [2, 4]), ("corrections", [3, 5]), ("sign-offs", [2, 4])]
    for (list, revisions) in lists {
      first = ann.get("{station}/{list}?limit=1")
      second = ann.get("{station}/{list}?limit=1&after={first.text_at("next")}")
      for at, page in [first, second] {
        expect page.int_at("items.size") == 1 and page.int_at("items.0.revision") == revisions[at]
      }

      expect json.parse(second.body).at("next").opt_text() is none
    }

    for path in lists.map(((list, _)) => "{station}/{list}") + ["/substations"] {
      for query in ["limit=0", "limit=101", "limit=x", "after=x"] {
        expect ann.get("{path}?{query}").status() == 400
      }
    }
  })
}
