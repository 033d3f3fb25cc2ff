// No route can break the database's own rules, so these tests send it plain statements, as a
// faulty route or another program might.
import keys
import sql
import server/scenarios
import server/test_db
import ./scene { Site, measure, with_server }

with scenarios
with Keys, keys.KeyChecks = scene.database_keys()

// Runs the statements as one transaction. Returns "committed", or else why it wasn't.
fn outcome_of(statements: [sql.Statement]) -> Text {
  with db.Pool = db.new_pool(), db.Db = test_db.of_scene() {
    db.transaction(tx => {
      for statement in statements { tx.execute(statement) }
    }) catch e {
      return "{e}"
    }
  }

  "committed"
}

fn next_revision() -> sql.Statement { "update substation set revision = revision + 1" }

// Logs a reading of 510 l/h at the first valve.
fn log_reading() -> sql.Statement {
  """
    insert into reading
    select substation_id, (select revision from substation), valve_id, pressure_drop_pa, 510,
      technician_id, recorded_at
    from latest_reading where valve_id = 1
    """
}

fn set_latest() -> sql.Statement {
  "update latest_reading set flow_lph = 510 where valve_id = 1"
}

test "a valve's latest reading is always its last in the log" {
  with_server(() => {
    Site { bo, valves, .. } = scene.balanced_site()
    _ = measure(bo, valves[0], 520)
    rule = "latest_reading_is_last_in_log"
    expect outcome_of([next_revision(), log_reading()]).contains(rule)
    expect outcome_of([next_revision(), set_latest()]).contains(rule)
    expect outcome_of(["delete from latest_reading where valve_id = 1"]).contains(rule)
    expect outcome_of(["update latest_reading set pressure_drop_pa = 4001"]).contains(rule)
    expect outcome_of(["update latest_reading set recorded_at = '2020-01-01'"]).contains(rule)
    expect outcome_of([
      "update latest_reading set technician_id = (select min(technician_id) from reading)",
    ]).contains(rule)

    // Nor can an earlier reading be brought back.
    expect outcome_of([
      """
        update latest_reading set (flow_lph, technician_id, recorded_at) = (
          select flow_lph, technician_id, recorded_at from reading where revision = 3)
        where valve_id = 1
        """,
    ]).contains(rule)

    expect outcome_of([next_revision(), log_reading(), set_latest()]) == "committed"
  })
}
