// Loads and saves withdrawals. Their frames are in the render's own numbers.
import sql { Row }
import server/db { Tx }
import server/tables
import ./core/frames { Frame, Span }
import ./renders { LockedRender }
import ./schedule_store
import ./shot_store

type Withdrawals {}
Withdrawals is tables.Shared { name = "withdrawal" }

// Takes the `bad` frames out of each shot that has any of them, and records them as withdrawn.
pub fn add(edit tx: Tx, locked: LockedRender, bad: Span) {
  placements = schedule_store.placements_with(locked.row.id, bad)
  for stored in shot_store.find_with(edit tx, locked.sequence, placements) {
    outline = shot_store.load_outline(edit tx, stored)
    schedule_store.take_out(edit tx, locked.sequence, stored.id, outline, locked.row, bad)
  }

  // This has to come last. Postgres refuses to record a frame that a shot still has, and it checks
  // that after each statement, and not at the commit.
  tx.execute("""
    insert into {Withdrawals.rows()} (render_id, frames)
    values ({locked.row.id}, int4multirange(int4range({bad.first}::int, {bad.last}::int, '[]')))
    on conflict (render_id) do update set frames = withdrawal.frames + excluded.frames
    """)
}

data WithdrawnRange is Row { first_frame: Frame, last_frame: Frame }

pub fn frames_of(edit tx: Tx, render_id: Int) -> List<Span> {
  found = tx.all<WithdrawnRange>("""
    select lower(range) as first_frame, upper(range) - 1 as last_frame
    from {Withdrawals.rows()}, unnest(withdrawal.frames) range
    where withdrawal.render_id = {render_id} order by first_frame
    """)

  found.map(range => Span { first: range.first_frame, last: range.last_frame })
}
