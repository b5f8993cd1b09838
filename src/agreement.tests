// Takes two runs through random histories, on the real server and on the model. They have to accept
// the same steps, and show the same places in line, bills, forecasts and totals.
import json
import keys
import random { Rng }
import server/scenarios { Reply, TestClient }
import ./filling { Batch, Pieces }
import ./model { Model, Step }
import ./money { Money }
import ./scene {
  Want, add_collector, add_run, correct, deliver, pay, pledge, record, refund, restorer, start_run,
  void, want, with_server,
}

with scenarios
with Keys, KeyChecks = scene.fake_keys()

const collector_count = 4
const step_count = 80

// Most are at a tier's price, or a cent under it.
const ramp_prices: List<Money> = [69.99, 70, 89.99, 90, 100.01, 500]
const flap_prices: List<Money> = [12.49, 12.50, 15.01, 200]

fn one_of<T: Copy>(edit rng: Rng, items: [T]) -> T { items[rng.below(items.size)] }

fn draw_wants(edit rng: Rng, run_id: Int) -> List<Want> {
  var parts = model.parts_of(run_id)
  rng.shuffle(edit parts)
  if rng.chance(0.3) { parts.truncate(1) }
  parts.map(
    part_id => want(
      part_id,
      1 + rng.below(3),
      one_of(edit rng, if model.is_ramp(part_id) { ramp_prices } else { flap_prices }),
      one_of<Int?>(edit rng, [none, 1, 1, 2]),
    )
  )
}

// This is usually what's due, and is always an amount that can be sent.
fn draw_amount(edit rng: Rng, due: Money) -> Money {
  max(due + one_of<Money>(edit rng, [0, 0, 0, 0, 0, 0, -0.01, 0.01]), 0.01)
}

fn draw_batch(edit rng: Rng) -> Batch {
  good = Pieces(rng.below(4))
  rejected = Pieces(rng.below(3) + if good == 0 { 1 } else { 0 })
  Batch { good, rejected, is_remake: rng.chance(0.35) }
}

// The odds of each kind of step. Any can come at any time, but those that take a run further are
// likelier.
table Kind | while_open: F64 | afterward: F64 {
  pledge   | 30              | 2
  withdraw | 5               | 2
  deposit  | 40              | 8
  pay      | 2               | 20
  refund   | 5               | 18
  correct  | 1               | 12
  start    | 12              | 2
  cancel   | 1               | 6
  close    | 1               | 8
  deliver  | 2               | 40
  void     | 0               | 12
  address  | 4               | 8
}

fn draw_step(edit rng: Rng, state: Model, run_id: Int) -> Step {
  pledges = state.pledges.filter(one => one.run_id == run_id)
  is_open = state.runs[run_id - 1].status == "open"
  odds = Kind.all.map(kind => if is_open { kind.while_open } else { kind.afterward })
  kind = Kind.all[rng.weighted(odds) else panic("some step is possible")]
  if kind == :pledge or (is_open and pledges.size < 3) or pledges.is_empty() {
    return :pledge(rng.below(collector_count), run_id, draw_wants(edit rng, run_id))
  }

  chosen = one_of(edit rng, pledges)
  due = state.statement([chosen])
  match kind {
    :pledge | :withdraw => :withdraw(chosen.id)
    :deposit => :deposit(chosen.id, draw_amount(edit rng, chosen.deposit))
    :pay => :pay(chosen.id, draw_amount(edit rng, due.balance_due.div(1 + rng.below(2), :down)))
    :refund => :refund(chosen.id, draw_amount(edit rng, due.refund_due))
    :correct => {
      payments = chosen.paid - chosen.deposit
      :correct(chosen.id, draw_amount(edit rng, payments.div(1 + rng.below(2), :down)))
    }
    :start => :start(run_id)
    :cancel => :cancel(run_id)
    :close => :close(run_id)
    :deliver => :deliver(one_of(edit rng, model.parts_of(run_id)), draw_batch(edit rng))
    :void => {
      batches = state.batches.filter(one => model.run_of(one.part_id) == run_id)
      if batches.is_empty() { return draw_step(edit rng, state, run_id) }
      :void(one_of(edit rng, batches).id)
    }
    :address => :address(chosen.id, "{rng.below(100)} Elm St")
  }
}

fn send(step: Step, state: Model, collectors: [TestClient], key: Str) -> Reply {
  match step {
    :pledge(collector, run_id, wants) => pledge(collectors[collector], wants, run_id)
    :withdraw(id) => collectors[state.pledges[id - 1].collector].post("/pledges/{id}/withdraw", "")
    :deposit(id, amount) => record("deposit", id, amount)
    :pay(id, amount) => pay(id, amount, key)
    :refund(id, amount) => refund(id, amount, key)
    :correct(id, amount) => correct(id, amount, key)
    :start(run_id) => start_run(run_id)
    :cancel(run_id) => restorer().post("/runs/{run_id}/cancel", "")
    :close(run_id) => scene.close(run_id)
    :deliver(part_id, batch) => deliver(part_id, batch, key)
    :void(batch_id) => void(state.batches[batch_id - 1].part_id, batch_id)
    :address(id, address) =>
      scene.set_address(id, address, by: collectors[state.pledges[id - 1].collector])
  }
}

fn compare(state: Model, collectors: [TestClient], run_id: Int) {
  expect restorer().get("/runs/{run_id}/outstanding").body == state.outstanding_json(run_id)
  expect restorer().get("/runs/{run_id}/packing").json_at("items") == state.packing_json(run_id)
  if state.runs[run_id - 1].status == "open" {
    expect restorer().get("/runs/{run_id}/forecast").body == state.forecast_json(run_id)
  }

  for one in state.pledges.filter(one => one.run_id == run_id) {
    shown = collectors[one.collector].get("/pledges/{one.id}")
    expect shown.text_at("status") == one.status
    expect shown.json_at("lines") == state.lines_json(one.id)
    expect shown.json_at("money") == json.encode(state.statement([one]))
    expect shown.json_at("to_pay") == "{state.to_pay(one)}"
  }
}

// The server and the model, as they go through the same steps.
type History { state: Model, collectors: List<TestClient>, count: Int = 0 }

fn History.new(edit rng: Rng) -> History {
  var state = Model { runs: [] }
  collectors = List.filled_by(collector_count, i => add_collector(model.name_of(i)))
  for _ in 0..2 {
    deposit_percent = one_of(edit rng, [0, 20, 33, 100])
    _ = add_run(deposit_percent)
    state.runs.push(model.Run { deposit_percent })
  }

  History { state, collectors }
}

fn History.play(edit self, run_id: Int, step: Step) {
  @count += 1
  status = send(step, @state, @collectors, key: "{@count}").status()
  if @state.apply(step) {
    expect status == if step is :pledge(_, _, _) | :deliver(_, _) { 201 } else { 200 }
    compare(@state, @collectors, run_id)
  } else {
    expect status == 409
  }
}

test "the server agrees with a plain model, after every step" (seed: u64) {
  set_time_limit(5m)
  with_server(() => {
    var rng = random.new(seed), history = History(edit rng)
    for _ in 0..step_count {
      run_id = 1 + rng.below(2)
      history.play(run_id, draw_step(edit rng, history.state, run_id))
    }

    for run_id in 1..=2 { compare(history.state, history.collectors, run_id) }
  })
}

// Few of the histories above close a run that has several sets, and pieces for only some of them.
test "they agree on runs that are closed partway, with everyone in them" (seed: u64) {
  set_time_limit(5m)
  with_server(() => {
    var rng = random.new(seed), history = History(edit rng)
    for run_id in 1..=2 {
      for collector in 0..collector_count {
        wants = draw_wants(edit rng, run_id).map(one => Want { ..one, top_price: 100 })
        history.play(run_id, :pledge(collector, run_id, wants))
        added = history.state.pledges.last() else panic("the run is open")
        if added.deposit > 0 { history.play(run_id, :deposit(added.id, added.deposit)) }
      }

      history.play(run_id, :start(run_id))
      for _ in 0..12 {
        step = draw_step(edit rng, history.state, run_id)
        if step is not :cancel(_) | :close(_) { history.play(run_id, step) }
      }

      history.play(run_id, :close(run_id))
      for _ in 0..6 {
        history.play(run_id, draw_step(edit rng, history.state, run_id))
      }
    }
  })
}
