// Keeps work on tens of thousands of rows from taking the square of that. Postgres plans by its
// statistics, and a redraw can turn four zones into 40,000 before those catch up.
import error
import sql
import server/db { Tx }

// Runs writes that check a foreign key for many rows. If Postgres takes the other table to have few
// rows, it would otherwise scan all of it for each check.
//
// Forbidding a scan raises its estimated cost, so one that can't be avoided would be compiled.
pub fn with_indexes(edit tx: Tx, write: fn(edit Tx) fails error.Error) {
  tx.execute("set local enable_seqscan = off")
  tx.execute("set local jit = off")
  write(edit tx)
  tx.execute("set local enable_seqscan to default")
  tx.execute("set local jit to default")
}

pub type AmongIds {}

const short_list = 100

// Write `id {among(ids)}` in place of `id = any({ids})`, if the list may be long. Postgres may run
// that by going through the list for each row. It always hashes this subquery, since `is true`
// keeps it from becoming a join, and the inner `select` hides its size.
pub fn among(ids: [Int]) -> sql.Fragment<AmongIds> {
  if ids.size <= short_list { return "= any({ids})" }  // This one can use an index.
  "in (select unnest((select {ids}::bigint[]))) is true"
}
