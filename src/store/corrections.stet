// The history of each valve's tag and design values.
part of store

fn keep_correction(edit tx: Tx, id: Int, revision: Int, made: Correction) {
  Correction { valve_id, supervisor_id, corrected_at, before, after } = made
  tx.execute("""
    insert into {Corrections.rows()}
      (substation_id, revision, valve_id, supervisor_id, corrected_at,
        was_tag, was_design_kv, was_tolerance_permille, tag, design_kv, tolerance_permille)
    values ({id}, {revision}, {valve_id}, {supervisor_id}, {corrected_at},
      {before.tag}, {before.design_kv}, {before.tolerance_permille},
      {after.tag}, {after.design_kv}, {after.tolerance_permille})
    """)
}

// Returns a page of a substation's corrections, oldest first.
pub fn list_corrections(edit tx: Tx, id: Int, wanted: db.PageRequest) -> Page<ListedCorrection> {
  _ = find_heading(edit tx, id)
  rows: sql.Rows<ListedCorrection> = """
    select revision, valve_id, member.name as supervisor, corrected_at,
      was_tag, was_design_kv, was_tolerance_permille, tag, design_kv, tolerance_permille
    from {Corrections.rows()} join {members_sql.member_names()} member on member.id = supervisor_id
    where substation_id = {id}
    """
  tx.page<ListedCorrection>(rows, "revision", wanted)
}
