import keys
import server/scenarios
import server/test_db
import ./kv { Design, Measurement }
import ./scene

with scenarios
with Keys, keys.KeyChecks = scene.database_keys()

fn valve_of(tag: Str, design: Design) -> Valve {
  Valve { tag, design_kv: design.design_kv, tolerance_permille: design.tolerance_permille }
}

// The claims are about what `update` loads, and people are shown what `load` does.
test "a substation is shown just as its last change saved it, or as it was signed off" (
  design: Design,
  measured: Measurement,
) {
  scene.with_server(() => {
    _ = scene.site()
    (sue, ann, bo) = (scene.id_of("sue"), scene.id_of("ann"), scene.id_of("bo"))
    good = Measurement { pressure_drop_pa: 4000, flow_lph: 500 }
    with db.Pool = db.new_pool(), db.Db = test_db.of_scene() {
      other = db.transaction(tx => add(edit tx, "Harbour"))
      changes: List<(Int, Change)> = [
        (other, :add_valve(valve_of("BV-1", design), sue)),
        (other, :record(3, measured, bo)),
        (1, :record(2, measured, ann)),
        (1, :record(2, good, bo)),
        (1, :record(1, good, ann)),
        (1, :confirm(ann, 5)),
        (1, :void_unless_signed_off(ann)),
        (1, :confirm(bo, 5)),
        (other, :add_valve(valve_of("BV-2", design), sue)),
        (1, :confirm(ann, 5)),
        (other, :remove_valve(4)),
        (other, :withdraw_valve(3, sue, "Belongs to Mill Lane")),
        (1, :correct_valve(1, valve_of("BV-9", design), sue)),
      ]

      var saved = Map<Int, Substation>()
      var signed_off = Map<Int, Substation>()
      for (id, change) in changes {
        saved[id] = db.transaction(tx => update(edit tx, id, change))
        for each_id, station in saved {
          expect db.snapshot(tx => load(edit tx, each_id)) == station
        }

        if saved[id].is_signed_off() { signed_off[id] = saved[id] }
        for each_id, station in signed_off {
          expect db.snapshot(tx => load_at_sign_off(edit tx, each_id, 1)) == station
        }
      }
    }
  })
}
