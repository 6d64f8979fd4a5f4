// The lemmas for state.stet's claims.
part of state

proof fn rows_give_footprints(entries: [(Text, Disturbance)], rows: [Disturbance]) {
  require rows.size == entries.size, every at, row in rows { row == entries[at].1 }
  claim rows.filter(row => row.withdrawn is none).map(row => row.footprint())
    == footprints_in(entries)

  if rows.size > 0 {
    rows_give_footprints(entries[..rows.size - 1], rows[..rows.size - 1])
  }
}
