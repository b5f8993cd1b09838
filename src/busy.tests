// A large run's writes take seconds. These make a small run's just as slow, by holding its rows,
// while other runs keep taking writes.
import error
import keys
import tasks
import server/db { Db }
import server/scenarios { Reply, TestClient }
import server/test_db
import ./filling { Batch }
import ./scene {
  add_backer, add_collector, add_run, correct, deliver, deposit, hand_over, packed, pay, pledge,
  ramp, refund, restorer, set_address, ship, start, void_batch, void_shipment, want, with_server,
  withdraw,
}
import ./access

with scenarios
with Keys, KeyChecks = scene.fake_keys()
with Over = Flag {}

const slow_write = 6s
const endings: List<Text> = ["cancel", "close"]

shared port Over = Flag { set, get }

type Flag { is_set: Bool = false }

fn Flag.set(edit self) { @is_set = true }
fn Flag.get(self) -> Bool { @is_set }

// Each try at a write to run 1 stops here, partway through, until the next turn.
fn hold_rows_of_first_run() {
  var database = test_db.of_scene()
  database.idle_transaction_timeout = none
  database.max_write_pause = 0s
  with db.Pool = db.new_pool(), Db = database {
    while not Over.get() {
      db.transaction_no_retry(tx => {
        _ = tx.all<Int>(db.unchecked("select id from part where run_id = 1 for update"))
        _ = tasks.sleep(slow_write)
      }) catch error.Error { status: 503, .. } {}  // A write changed them while this waited.
    }
  }
}

// Takes a new run through every kind of write, each of which has to succeed within `limit`.
fn take_run_through(collector: TestClient, run: Reply, ending: Str, limit: Duration) {
  (run_id, part_id) = (run.int_at("id"), run.int_at("parts.0.id"))
  wants = [want(part_id, 3, 100)]

  first = taken(limit, () => pledge(collector, wants, run_id)).int_at("id")
  _ = taken(limit, () => deposit(first, 60))
  _ = taken(limit, () => withdraw(first, by: collector))
  _ = taken(limit, () => refund(first, 60, key: "refund {first}"))

  id = taken(limit, () => pledge(collector, wants, run_id)).int_at("id")
  _ = taken(limit, () => deposit(id, 60))
  _ = taken(limit, () => start(run_id))
  _ = taken(limit, () => pay(id, 10, key: "pay {id}"))
  _ = taken(limit, () => correct(id, 1, key: "correct {id}"))
  _ = taken(limit, () => deliver(part_id, Batch { good: 3 }, key: "batch {id}"))
  _ = taken(limit, () => set_address(id, "1 Elm St", by: collector))
  _ = taken(limit, () => pay(id, 21, key: "first ramp {id}"))
  shipment_id = taken(limit, () => ship(id, [packed(part_id, 1)], key: "ship {id}")).int_at("id")
  _ = taken(limit, () => void_shipment(id, shipment_id))
  _ = taken(limit, () => hand_over(id, access.admin_id))
  batch_id = restorer().get("/parts/{part_id}/batches").int_at("items.0.id")
  _ = taken(limit, () => void_batch(part_id, batch_id))
  _ = taken(limit, () => restorer().post("/runs/{run_id}/{ending}", ""))
}

fn taken(limit: Duration, write: fn() -> Reply) -> Reply {
  _ = tasks.sleep(100ms)  // so that the rows are held again
  began = Clock.monotonic()
  reply = write()
  expect reply.status() is 200 | 201
  expect Clock.monotonic() - began <= limit
  reply
}

// No write to another run may be refused, or have to wait.
fn while_busy(slow_writes: concurrent fn()) {
  collector = add_collector("busy")
  _ = tasks.map_index(3, i => match i {
    0 => hold_rows_of_first_run()
    1 => while not Over.get() {
      run = taken(1s, () => add_run())
      take_run_through(collector, run, endings[run.int_at("id") % 2], limit: 1s)
      _ = tasks.sleep(2s)
    }
    else => {
      _ = tasks.sleep(100ms)
      slow_writes()
      Over.set()
    }
  })
}

test "slow batches are taken just after a slow start, while other runs take writes" {
  set_time_limit(120s)
  with_server(() => {
    _ = (add_run(), add_backer("ann", [want(ramp, 3, 100)]))
    while_busy(() => {
      expect start().status() == 200
      for key in ["a", "b", "c"] {
        _ = tasks.sleep(100ms)
        expect deliver(ramp, Batch { good: 1 }, key).status() == 201
      }
    })
  })
}

test "no write is refused, held up or tried again because of a write to another run" {
  set_time_limit(120s)
  ending = each(endings)
  with_server(() => {
    (ann, run) = (add_collector("ann"), add_run())
    while_busy(() => take_run_through(ann, run, ending, limit: slow_write + 1s))
  })
}
