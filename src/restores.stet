// What has to be done to a database that has been restored from a backup.
import error
import server/db { Tx }
import server/row

// Moves renders' ids past any that a restore has lost, and returns the next one.
//
// A backup can't know what was given out after it, so ids go on from the time, in microseconds. A
// render takes far longer than that to start, so they never catch up with the clock.
pub fn skip_lost_ids(edit tx: Tx) -> Int {
  micros = row.required(tx.one<Moment>("select now()")).micros()
  if micros < row.required(tx.execute_one<Int>("select nextval('render_id_seq')")) {
    fail error.conflict("Postgres's clock is behind the time of an earlier restore.")
  }

  row.required(tx.execute_one<Int>("select setval('render_id_seq', {micros})")) + 1
}
