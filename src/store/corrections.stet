// The history of each valve's tag and design values.
part of store

fn keep_correction(edit tx: Tx, id: Int, revision: Int, made: Correction) {
  Correction { valve_id, supervisor_id, corrected_at, was, now } = made
  tx.execute("""
    insert into {Corrections.rows()}
      (substation_id, revision, valve_id, supervisor_id, corrected_at,
        was_tag, was_design_kv, was_tolerance_permille, tag, design_kv, tolerance_permille)
    values ({id}, {revision}, {valve_id}, {supervisor_id}, {corrected_at},
      {was.tag}, {was.design_kv}, {was.tolerance_permille},
      {now.tag}, {now.design_kv}, {now.tolerance_permille})
    """)
}

// A `Valve` under other columns' names, since a row can't hold one type twice. Selecting it as JSON
// would avoid that, but makes the list a third slower.
pub data FormerValve { tag: Text, design_kv: DesignKv, tolerance_permille: Permille }

pub FormerValve is Row {
  tag as "was_tag"
  design_kv as "was_design_kv"
  tolerance_permille as "was_tolerance_permille"
}

pub data ListedCorrection is Json, Row {
  revision: Int,
  valve_id: Int,
  supervisor: Text,
  corrected_at: Moment,
  was: FormerValve,
  now: Valve,
}

// Returns a page of a substation's corrections, oldest first.
pub fn list_corrections(edit tx: Tx, id: Int, wanted: db.PageRequest) -> Page<ListedCorrection> {
  _ = find_heading(edit tx, id)
  rows: sql.Rows<ListedCorrection> = """
    select revision, valve_id, member.name as supervisor, corrected_at,
      was_tag, was_design_kv, was_tolerance_permille, tag, design_kv, tolerance_permille
    from {Corrections.rows()} join {members_sql.member_names()} member on member.id = supervisor_id
    where substation_id = {id}
    """
  tx.page<ListedCorrection>(rows, "revision", wanted)
}
