// Loads and saves substations. No other module can name their tables.
import error
import json { Json }
import sql { Row }
import server/db { Page, Tx }
import server/db_group
import server/tables
import ./substation { Heading, Substation, Valve }

// Everyone who is signed in works on every substation, so no row has an owner.
type Substations {}
Substations is tables.Shared { name = "substation" }

type Valves {}
Valves is tables.Shared { name = "valve" }

// Returns the new substation's id.
pub fn add(edit tx: Tx, name: Str) -> Int {
  tx.execute_one<Int>("""
    insert into {Substations.rows()} (name) values ({name})
    on conflict (name) do nothing returning id
    """)
    else fail error.conflict("Another substation has that name.", code: "name_taken")
}

pub data Listed is Json, Row { id: Int, name: Text }

pub fn list(edit tx: Tx, wanted: db.PageRequest) -> Page<Listed> {
  tx.page<Listed>(Substations.rows(), "name", wanted)
}

data ValveRow is Row { id: Int, valve: Valve }

// For showing a substation. It takes no lock, so call it in a snapshot.
pub fn load(edit tx: Tx, id: Int) -> Substation {
  heading = error.found(tx.one<Heading>("select * from {Substations.rows()} where id = {id}"))
  valves = tx.all<ValveRow>("select * from {Valves.rows()} where substation_id = {id} order by id")
  Substation { heading, valves: Map.of(valves, row => (row.id, copy row.valve)) }
}

fn group_tables(edit station: Substation, edit group: db_group.Tables) {
  group.required_row("substation (id)", edit station.heading)
  group.rows("valve (substation_id, id)", edit station.valves)
}

// Locks a substation, changes it and saves the difference. Returns it as it's now stored.
pub fn update(
  edit tx: Tx,
  id: Int,
  change: pure fn(edit Substation) fails error.Error,
) -> Substation {
  empty = Substation { heading: Heading { name: "" } }
  (_, saved) =
    db_group.update(edit tx, db_group.key(["{id}"]), empty, group_tables, _ => true, change)
  saved
}
