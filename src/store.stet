// Loads and saves substations. Their tables are private, so no other module can name them. Each
// job has a part of its own in store/.
part store/substations, store/changes, store/readings, store/reading_keys, store/corrections
part store/sign_offs, store/names

import error
import sql { Row }
import server/db { Page, Tx }
import server/db_group
import server/members_sql
import server/row
import server/tables
import ./kv { Measurement, Verdict }
import ./substation { Change, Confirmation, Heading, Reading, Substation, Valve, Withdrawal }
import ./trails { Cause, Correction, Reopening, Trail, ValveReading }
import ./views {
  ConfirmationView, ListedCorrection, ListedReading, ListedSignOff, ListedSubstation, Status,
}

// Everyone who is signed in works on every substation, so no row has an owner.
type Substations {}
Substations is tables.Shared { name = "substation" }

type Valves {}
Valves is tables.Shared { name = "valve" }

// Every reading is in the log. The latest of each valve is kept apart too, so that a change needn't
// load the others.
type ReadingLog {}
ReadingLog is tables.Shared { name = "reading" }

type LatestReadings {}
LatestReadings is tables.Shared { name = "latest_reading" }

type ReadingKeys {}
ReadingKeys is tables.Shared { name = "reading_key" }

type Corrections {}
Corrections is tables.Shared { name = "correction" }

type Withdrawals {}
Withdrawals is tables.Shared { name = "withdrawal" }

type Confirmations {}
Confirmations is tables.Shared { name = "confirmation" }

type SignOffs {}
SignOffs is tables.Shared { name = "sign_off" }

type SignOffValves {}
SignOffValves is tables.Shared { name = "sign_off_valve" }

type Reopenings {}
Reopenings is tables.Shared { name = "reopening" }
