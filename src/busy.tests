// A large run's writes take seconds. These make a small run's just as slow, by holding its rows,
// while other runs keep taking writes.
import error
import keys
import tasks
import server/db { Db }
import server/scenarios { Reply, TestClient }
import server/test_db
import ./filling { Batch }
import ./scene {
  add_backer, add_collector, add_run, deliver, pay, pledge, ramp, record, refund, restorer,
  start_run, want, with_server,
}

with scenarios
with Keys, KeyChecks = scene.fake_keys()
with Over = Flag {}

const slow_write = 6s

shared port Over = Flag { set, get }

type Flag { is_set: Bool = false }

fn Flag.set(edit self) { @is_set = true }
fn Flag.get(self) -> Bool { @is_set }

// Each try at a write to run 1 stops here, partway through, until the next turn.
fn hold_rows_of_first_run() {
  var database = test_db.of_scene()
  database.idle_transaction_timeout = none
  database.max_write_pause = 0s
  with db.Pool = db.new_pool(), Db = database {
    while not Over.get() {
      db.transaction_no_retry(tx => {
        _ = tx.all<Int>(db.unchecked("select id from part where run_id = 1 for update"))
        _ = tasks.sleep(slow_write)
      }) catch error.Error { status: 503, .. } {}  // A write changed them while this waited.
    }
  }
}

fn take_another_run_through(collector: TestClient) {
  run = add_run()
  (run_id, part_id) = (run.int_at("id"), run.int_at("parts.0.id"))
  id = pledge(collector, [want(part_id, 3, 100)], run_id).int_at("id")
  expect record("deposit", id, 60).status() == 200 and start_run(run_id).status() == 200
  expect deliver(part_id, Batch { good: 1 }, key: "batch {id}").status() == 201
}

fn while_busy(slow_writes: concurrent fn()) {
  collector = add_collector("busy")
  _ = tasks.map_index(3, i => match i {
    0 => hold_rows_of_first_run()
    1 => while not Over.get() {
      take_another_run_through(collector)
      _ = tasks.sleep(2s)
    }
    else => {
      _ = tasks.sleep(100ms)
      slow_writes()
      Over.set()
    }
  })
}

test "slow batches are taken just after a slow start, while other runs take writes" {
  set_time_limit(120s)
  with_server(() => {
    _ = (add_run(), add_backer("ann", [want(ramp, 3, 100)]))
    while_busy(() => {
      expect start_run().status() == 200
      for key in ["a", "b", "c"] {
        _ = tasks.sleep(100ms)
        expect deliver(ramp, Batch { good: 1 }, key).status() == 201
      }
    })
  })
}
