// What people are shown of a substation, and the entries of the four lists. A person goes by their
// name here, and by their account's id in what's stored.
import json { Json }
import sql { Row }
import ./kv { DerivedKv, DesignKv, LitresPerHour, Pascals, Permille }
import ./substation { Valve }
import ./trails { Reopening }

pub data Overview {
  id: Int,
  name: Text,
  revision: Int,
  is_signed_off: Bool,
  confirmations: List<ConfirmationView>,
  valves: List<ValveView>,
}

pub Overview is Json

pub data ConfirmationView { technician: Text, confirmed_at: Moment }

pub data ValveView {
  id: Int,
  tag: Text,
  design_kv: DesignKv,
  tolerance_permille: Permille,
  is_within_tolerance: Bool,
  reading: ReadingView?,
  withdrawn: WithdrawalView?,
}

pub data ReadingView {
  pressure_drop_pa: Pascals,
  flow_lph: LitresPerHour,
  derived_kv: DerivedKv,
  technician: Text,
  recorded_at: Moment,
}

pub data WithdrawalView { supervisor: Text, withdrawn_at: Moment, reason: Text }

pub type Status = open | signed_off | reopened
pub Status is Json, Row

pub data ListedSubstation is Json, Row { id: Int, name: Text, status: Status }

pub data ListedReading is Json, Row {
  revision: Int,
  valve_id: Int,
  pressure_drop_pa: Int,
  flow_lph: Int,
  technician: Text,
  recorded_at: Moment,
}

// A `Valve` under other columns' names, since a row can't hold one type twice. Selecting it as JSON
// would avoid that, but makes the list a third slower.
pub data FormerValve { tag: Text, design_kv: DesignKv, tolerance_permille: Permille }

pub FormerValve is Row {
  tag as "was_tag"
  design_kv as "was_design_kv"
  tolerance_permille as "was_tolerance_permille"
}

pub data ListedCorrection is Json, Row {
  revision: Int,
  valve_id: Int,
  supervisor: Text,
  corrected_at: Moment,
  was: FormerValve,
  now: Valve,
}

pub data ListedSignOff is Json {
  number: Int,
  revision: Int,
  confirmations: List<ConfirmationView>,
  reopened: Reopening?,
}
