// Machines that wait for a sequence mustn't take all of the database's connections.
import tasks
import server/db
import server/scenarios { Reply }
import server/test_db
import /src/main
import ./support/client { admin, shot }
import ./support/setups { chase, readable_paths, with_shots }

with main

// Runs `f` while sequence 1 is locked, as it is all through a long recut.
fn with_sequence_locked(f: fn()) {
  var patient = test_db.of_scene()
  patient.idle_transaction_timeout = none
  with db.Pool = db.new_pool(), db.Db = patient {
    db.transaction_no_retry(tx => {
      expect tx.execute_one<Int>("select id from sequence where id = 1 for update") == 1
      f()
    })
  }
}

// The machines send a request that has to wait for a recut, and `meanwhile` mustn't wait with them.
// Returns the statuses that the machines get in the end.
fn while_machines_wait(
  count: Int,
  request: concurrent fn() -> Reply,
  meanwhile: fn(),
) -> List<Int> {
  (_, statuses) = tasks.all(
    () => with_sequence_locked(() => {
      _ = tasks.sleep(2s)
      began = Clock.monotonic()
      meanwhile()
      expect Clock.monotonic() - began < 1s
    }),
    () => {
      _ = tasks.sleep(1s)
      tasks.map_index(count, _ => request().status())
    },
  )

  statuses
}

test "a supervisor sees the totals while machines wait for a recut" {
  with_shots([chase], () => {
    statuses = while_machines_wait(
      20,
      () => admin().start(max_frames: 1),
      () => {
        expect admin().get("/sequences/1").int_at("missing_frames") == 120
      },
    )

    expect statuses == List.filled(20, 201)
  })
}

// How many machines can make each call on shot 1 and its render, and the status that the rest get.
table FarmCall | successes: Int | refused: Int {
  start        | 3              | 404
  finish       | 1              | 409
  cancel       | 1              | 409
}

fn send(call: FarmCall) -> Reply {
  match call {
    :start => admin().start(shot_id: 1)
    :finish => admin().finish(1)
    :cancel => admin().cancel(1)
  }
}

// The larger farm is more than the requests that a server runs at once.
test "however many machines wait, people can read anything and change other sequences" {
  set_time_limit(5m)
  with_shots([chase], () => {
    _ = admin().add_sequence("feast")
    _ = admin().add_shot(chase, sequence_id: 2)
    _ = admin().start()
    _ = admin().start_and_finish(shot_id: 2)
    count = each(20, 600)
    call = each(FarmCall.all)
    statuses = while_machines_wait(
      count,
      () => send(call),
      () => {
        for readable in readable_paths { expect admin().get(readable).status() == 200 }
        expect admin().add_note(shot(2), (45, 55)).status() == 201
        expect admin().split(shot(2), at: 51, "015").status() == 200
        expect admin().withdraw(2, (1, 1)).status() == 200
      },
    )

    expect statuses.count(status => status is 200 | 201) == call.successes
    expect statuses.count(status => status == call.refused) == count - call.successes
  })
}
