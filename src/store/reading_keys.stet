// The idempotency keys that readings were accepted under, which are kept for good.
part of store

// An idempotency key is its technician's own. It can be too long for an index, so its hash is kept.
pub data ReadingKey { technician_id: Text, bytes: List<u8> }

pub data KeyedReading is Row {
  substation_id: Int,
  valve_id: Int,
  measured: Measurement,
  verdict: Verdict,
}

// Returns the reading that was accepted under this key, and what its technician was told.
pub fn reading_under(key: ReadingKey) -> KeyedReading? {
  db.one<KeyedReading>("""
    select substation_id, valve_id, pressure_drop_pa, flow_lph, derived_kv, is_within_tolerance
    from {ReadingKeys.rows()} join {ReadingLog.rows()} using (substation_id, revision, technician_id)
    where technician_id = {key.technician_id} and key_hash = sha256({key.bytes})
    """)
}

// The table's primary key refuses a key that's kept already, which undoes the second reading.
pub fn keep_key(edit tx: Tx, key: ReadingKey, id: Int, revision: Int, verdict: Verdict) {
  tx.execute("""
    insert into {ReadingKeys.rows()}
      (technician_id, key_hash, substation_id, revision, derived_kv, is_within_tolerance)
    values ({key.technician_id}, sha256({key.bytes}), {id}, {revision},
      {verdict.derived_kv}, {verdict.is_within_tolerance})
    """)
}
