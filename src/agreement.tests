// Takes two runs through random histories, on the real server and on the model. They have to accept
// the same steps, and show the same places in line, bills, forecasts, totals, packing lists,
// addresses and shipments, to the same collectors.
import json
import keys
import random { Rng }
import server/scenarios { Reply, TestClient }
import ./filling { Batch, Pieces }
import ./model { Model, Step }
import ./money { Money }
import ./scene {
  Packed, Want, add_collector, add_run, amount, cancel, close, correct, deliver, deposit, hand_over,
  packed, pay, pledge, refund, restorer, set_address, ship, start, start_with, void_batch,
  void_shipment, want, with_server, withdraw,
}

with scenarios
with Keys, KeyChecks = scene.fake_keys()

const collector_count = 4
const step_count = 80

// The collectors are numbered from 0, and their accounts come after the admin's.
fn account_of(collector: Int) -> Int { collector + 2 }

// Most are at a tier's price, or a cent under it.
const ramp_prices: List<Money> = [69.99, 70, 89.99, 90, 100.01, 500]
const flap_prices: List<Money> = [12.49, 12.50, 15.01, 200]

// Now and then, one is at the cheapest tier's, or a cent under that.
fn draw_top_price(edit rng: Rng, part_id: Int) -> Money {
  is_ramp = model.is_ramp(part_id)
  if rng.chance(0.15) {
    return (if is_ramp { Money(50) } else { 10 }) - one_of<Money>(edit rng, [0, 0.01])
  }

  one_of(edit rng, if is_ramp { ramp_prices } else { flap_prices })
}

fn one_of<T: Copy>(edit rng: Rng, items: [T]) -> T { items[rng.below(items.size)] }

fn draw_wants(edit rng: Rng, run_id: Int) -> List<Want> {
  var parts = model.parts_of(run_id)
  rng.shuffle(edit parts)
  if rng.chance(0.3) { parts.truncate(1) }
  parts.map(
    part_id => want(
      part_id,
      1 + rng.below(3),
      draw_top_price(edit rng, part_id),
      one_of<Int?>(edit rng, [none, 1, 1, 2]),
    )
  )
}

// This is usually what's due, and is always an amount that can be sent.
fn draw_amount(edit rng: Rng, due: Money) -> Money {
  max(due + one_of<Money>(edit rng, [0, 0, 0, 0, 0, 0, -0.01, 0.01]), 0.01)
}

// These are usually left out, or the forecast's.
fn draw_run_sizes(edit rng: Rng, forecast: [Int]) -> List<Int>? {
  var sizes = copy forecast
  match rng.below(12) {
    0..=3 => return none
    4 => sizes[rng.below(sizes.size)] += 1
    5 => sizes.reverse()
    6 => sizes.truncate(1)
    7 => sizes.push(0)
    else => {}
  }

  sizes
}

fn draw_batch(edit rng: Rng) -> Batch {
  good = Pieces(rng.below(4))
  rejected = Pieces(rng.below(3) + if good == 0 { 1 } else { 0 })
  Batch { good, rejected, is_remake: rng.chance(0.35) }
}

// This is usually all that the pledge has ready, or else some other pieces.
fn draw_parcel(edit rng: Rng, state: Model, chosen: model.Pledge) -> List<Packed> {
  ready = state.lines_of(chosen.id).map(line => packed(line.want.part_id, state.ready(line)))
  if ready.any(one => one.quantity > 0) and rng.chance(0.6) {
    return ready.filter(one => one.quantity > 0)
  }

  var parts = model.parts_of(chosen.run_id)
  rng.shuffle(edit parts)
  if rng.chance(0.7) { parts.truncate(1) }
  parts.map(part_id => packed(part_id, one_of(edit rng, [1, 1, 1, 2, 3])))
}

// The odds of each kind of step. Any can come at any time, but those that take a run further are
// likelier. The last column is for histories that are mostly about shipments.
table Kind      | while_open: F64 | afterward: F64 | while_shipping: F64 {
  pledge        | 30              | 2              | 0
  withdraw      | 5               | 2              | 0
  deposit       | 40              | 8              | 0
  pay           | 2               | 20             | 20
  refund        | 5               | 18             | 2
  correct       | 8               | 12             | 4
  start         | 16              | 2              | 0
  cancel        | 1               | 6              | 0
  close         | 1               | 8              | 0
  deliver       | 2               | 40             | 20
  void_batch    | 0               | 12             | 20
  address       | 4               | 8              | 3
  ship          | 1               | 15             | 40
  void_shipment | 0               | 5              | 8
  hand_over     | 1               | 10             | 12
}

fn draw_step(edit rng: Rng, state: Model, run_id: Int, is_shipping: Bool = false) -> Step {
  pledges = state.pledges.filter(one => one.run_id == run_id)
  is_open = state.runs[run_id - 1].status == "open"
  odds = Kind.all.map(kind => if is_open {
    kind.while_open
  } else if is_shipping {
    kind.while_shipping
  } else {
    kind.afterward
  })

  kind = Kind.all[rng.weighted(odds) else panic("some step is possible")]
  if kind == :pledge or (is_open and pledges.size < 3) or pledges.is_empty() {
    return :pledge(rng.below(collector_count), run_id, draw_wants(edit rng, run_id))
  }

  chosen = one_of(edit rng, pledges)
  due = state.statement([chosen])
  match kind {
    :pledge | :withdraw => :withdraw(chosen.id)
    :deposit => :deposit(chosen.id, draw_amount(edit rng, chosen.deposit))
    :pay => {
      is_for_balance = rng.chance(if due.balance_due > 0 { 0.8 } else { 0.2 })
      most = if is_for_balance {
        due.balance_due
      } else {
        state.at_top_prices(chosen.id) - chosen.paid
      }

      :pay(chosen.id, draw_amount(edit rng, most.div(1 + rng.below(2), :down)))
    }
    :refund => :refund(chosen.id, draw_amount(edit rng, due.refund_due))
    :correct => {
      payments = chosen.paid - chosen.deposit
      is_for_deposit = rng.chance(if payments > 0 { 0.2 } else { 0.8 })
      most = if chosen.refunded > 0 and rng.chance(0.7) { due.refund_due } else { payments }
      mistake = if is_for_deposit { chosen.deposit } else { most.div(1 + rng.below(2), :down) }
      :correct(chosen.id, draw_amount(edit rng, mistake))
    }
    :start => :start(run_id, draw_run_sizes(edit rng, state.forecast_sizes(run_id)))
    :cancel => :cancel(run_id)
    :close => :close(run_id)
    :deliver => :deliver(one_of(edit rng, model.parts_of(run_id)), draw_batch(edit rng))
    :void_batch => {
      batches = state.batches.filter(one => model.run_of(one.part_id) == run_id)
      if batches.is_empty() { return draw_step(edit rng, state, run_id, is_shipping) }
      :void_batch(one_of(edit rng, batches).id)
    }
    :address => :address(chosen.id, "{rng.below(100)} Elm St")
    :ship => :ship(chosen.id, draw_parcel(edit rng, state, chosen))
    :void_shipment => {
      shipments = state.shipments.filter(one => state.pledges[one.pledge_id - 1].run_id == run_id)
      if shipments.is_empty() { return draw_step(edit rng, state, run_id, is_shipping) }
      :void_shipment(one_of(edit rng, shipments).id)
    }
    :hand_over => :hand_over(chosen.id, rng.below(collector_count))
  }
}

fn send(step: Step, state: Model, collectors: [TestClient], key: Str) -> Reply {
  match step {
    :pledge(collector, run_id, wants) => pledge(collectors[collector], wants, run_id)
    :withdraw(id) => withdraw(id, by: collectors[state.pledges[id - 1].collector])
    :deposit(id, amount) => deposit(id, amount)
    :pay(id, amount) => pay(id, amount, key)
    :refund(id, amount) => refund(id, amount, key)
    :correct(id, amount) => correct(id, amount, key)
    :start(run_id, none) => start(run_id)
    :start(run_id, some(sizes)) => start_with(sizes.map(size => "{size}").join(","), run_id)
    :cancel(run_id) => cancel(run_id)
    :close(run_id) => close(run_id)
    :deliver(part_id, batch) => deliver(part_id, batch, key)
    :void_batch(batch_id) => void_batch(state.batches[batch_id - 1].part_id, batch_id)
    :address(id, address) =>
      set_address(id, address, by: collectors[state.pledges[id - 1].collector])
    :ship(id, lines) => ship(id, lines, key)
    :void_shipment(shipment_id) =>
      void_shipment(state.shipments[shipment_id - 1].pledge_id, shipment_id)
    :hand_over(id, collector) => hand_over(id, account_of(collector))
  }
}

fn compare_shipments(listed: Reply, shipments: [model.Shipment]) {
  expect listed.int_at("items.size") == shipments.size
  for i, one in shipments {
    expect listed.int_at("items.{i}.id") == one.id
    expect listed.text_at("items.{i}.address") == one.address
    expect listed.json_at("items.{i}.lines") == json.encode(one.lines)
    expect listed.json_at("items.{i}.is_void") == "{one.is_void}"
  }
}

fn compare(state: Model, collectors: [TestClient], run_id: Int) {
  expect restorer().get("/runs/{run_id}/outstanding").body == state.outstanding_json(run_id)
  expect restorer().get("/runs/{run_id}/packing").json_at("items") == state.packing_json(run_id)
  if state.runs[run_id - 1].status == "open" {
    expect restorer().get("/runs/{run_id}/forecast").body == state.forecast_json(run_id)
  }

  for one in state.pledges.filter(one => one.run_id == run_id) {
    shown = collectors[one.collector].get("/pledges/{one.id}")
    expect shown.text_at("status") == one.status
    expect shown.json_at("lines") == state.lines_json(one.id)
    expect shown.json_at("money") == json.encode(state.statement([one]))
    expect shown.json_at("to_pay") == "{state.to_pay(one)}"
    expect (if shown.contains(`"address"`) { some(shown.text_at("address")) } else { none })
      == one.address

    all_sent = state.shipments.filter(sent => sent.pledge_id == one.id)
    if all_sent.is_empty() { continue }
    path = "/pledges/{one.id}/shipments"
    own = all_sent.filter(sent => sent.collector == one.collector)
    compare_shipments(collectors[one.collector].get(path), own)
    if own != all_sent { compare_shipments(restorer().get(path), all_sent) }
  }
}

// Each collector has just their own pledges, and only one of them can see the one with this id.
fn compare_collectors(state: Model, collectors: [TestClient], id: Int) {
  for number, collector in collectors {
    listed = collector.get("/pledges")
    own = state.pledges.filter(one => one.collector == number).map(one => one.id)
    expect List.filled_by(listed.int_at("items.size"), i => listed.int_at("items.{i}.id")) == own
    expect collector.get("/pledges/{id}").status() == if own.has(id) { 200 } else { 404 }
  }
}

// The server and the model, as they go through the same steps.
type History { state: Model, collectors: List<TestClient>, count: Int = 0 }

fn History.new(edit rng: Rng) -> History {
  var state = Model { runs: [] }
  collectors = List.filled_by(collector_count, i => add_collector(model.name_of(i)))
  for _ in 0..2 {
    deposit_percent = one_of(edit rng, [0, 20, 33, 100])
    _ = add_run(deposit_percent)
    state.runs.push(model.Run { deposit_percent })
  }

  History { state, collectors }
}

fn History.play(edit self, run_id: Int, step: Step) {
  @count += 1
  reply = send(step, @state, @collectors, key: "{@count}")
  status = reply.status()
  if @state.apply(step) {
    expect status == if step is :pledge(_, _, _) | :deliver(_, _) | :ship(_, _) { 201 } else { 200 }
    compare(@state, @collectors, run_id)
  } else if step is :pledge(_, _, wants)
      and @state.runs[run_id - 1].status == "open"
      and not wants.all(one => model.could_be_met(one)) {
    expect status == 400 and reply.text_at("code") == "below_every_tier"
  } else {
    expect status == 409
    if step is :ship(id, lines) {
      expect some(reply.text_at("code")) == @state.why_not_shipped(id, lines)
    }

    if step is :start(_, sizes) {
      expect some(reply.text_at("code")) == @state.why_not_started(run_id, sizes)
    }
  }

  if step is :hand_over(id, _) { compare_collectors(@state, @collectors, id) }
}

// Each collector pledges at a price that's accepted, and pays their deposit.
fn History.gather_everyone(edit self, edit rng: Rng, run_id: Int) {
  for collector in 0..collector_count {
    wants = draw_wants(edit rng, run_id).map(one => Want { ..one, top_price: 100 })
    @play(run_id, :pledge(collector, run_id, wants))
    added = @state.pledges.last() else panic("the run is open")
    if added.deposit > 0 { @play(run_id, :deposit(added.id, added.deposit)) }
  }
}

fn History.start_with_everyone(edit self, edit rng: Rng, run_id: Int) {
  @gather_everyone(edit rng, run_id)
  @play(run_id, :start(run_id, none))
}

test "the server agrees with a plain model, after every step" (seed: u64) {
  set_time_limit(5m)
  with_server(() => {
    var rng = random.new(seed), history = History(edit rng)
    for _ in 0..step_count {
      run_id = 1 + rng.below(2)
      history.play(run_id, draw_step(edit rng, history.state, run_id))
    }

    for run_id in 1..=2 { compare(history.state, history.collectors, run_id) }
  })
}

// Few of the histories above close a run that has several sets, and pieces for only some of them.
test "they agree on runs that are closed partway, with everyone in them" (seed: u64) {
  set_time_limit(5m)
  with_server(() => {
    var rng = random.new(seed), history = History(edit rng)
    for run_id in 1..=2 {
      history.start_with_everyone(edit rng, run_id)
      for _ in 0..12 {
        step = draw_step(edit rng, history.state, run_id)
        if step is not :cancel(_) | :close(_) { history.play(run_id, step) }
      }

      history.play(run_id, :close(run_id))
      for _ in 0..6 {
        history.play(run_id, draw_step(edit rng, history.state, run_id))
      }
    }
  })
}

// Nor do many ship a piece that then turns out to be out of turn. Here, each part's first batch is
// too large, and is voided once some of its pieces have gone.
test "they agree on runs that ship before a batch is voided, and before and after a close" (
  seed: u64,
) {
  set_time_limit(5m)
  with_server(() => {
    var rng = random.new(seed), history = History(edit rng)
    history.start_with_everyone(edit rng, 1)
    for part_id in model.parts_of(1) { history.play(1, :deliver(part_id, Batch { good: 12 })) }
    mistakes = history.state.batches.map(one => one.id)
    for id in 1..=collector_count {
      if rng.chance(0.3) { continue }
      history.play(1, :address(id, "{id} Oak St"))
      history.play(1, :pay(id, max(history.state.to_pay(history.state.pledges[id - 1]), 0.01)))
      history.play(
        1,
        :ship(id, draw_parcel(edit rng, history.state, history.state.pledges[id - 1])),
      )
    }

    for batch_id in mistakes {
      part_id = history.state.batches[batch_id - 1].part_id
      good = Pieces(history.state.shipped_of(part_id) + rng.below(4))
      history.play(1, :deliver(part_id, Batch { good, rejected: 1 }))
      history.play(1, :void_batch(batch_id))
    }

    close_at = rng.below(25)
    for at in 0..35 {
      if at == close_at { history.play(1, :close(1)) }
      history.play(1, draw_step(edit rng, history.state, 1, is_shipping: true))
    }
  })
}

// Each collector sends what they were asked for, and it arrives once the run has ended. That it's
// taken doesn't rest on the model, which would share a mistake in the rule.
test "a balance that was due is taken after any cancel or close, and then they still agree" (
  seed: u64,
) {
  set_time_limit(5m)
  with_server(() => {
    var rng = random.new(seed), history = History(edit rng)
    for run_id in 1..=2 {
      history.start_with_everyone(edit rng, run_id)
      for _ in 0..8 {
        step = draw_step(edit rng, history.state, run_id)
        is_early = step is :cancel(_) | :close(_) or (run_id == 1 and step is :deliver(_, _))
        if not is_early { history.play(run_id, step) }
      }

      ids = history.state.pledges.filter(one => one.run_id == run_id).map(one => one.id)
      in_the_post = ids.map(id => (id, amount(id, "balance_due")))
      history.play(run_id, if run_id == 1 { :cancel(run_id) } else { :close(run_id) })
      for (id, sent) in in_the_post {
        if sent == 0 { continue }
        owed_back = amount(id, "refund_due")
        if owed_back > 0 and rng.chance(0.5) { history.play(run_id, :refund(id, owed_back)) }

        before = amount(id, "received")
        history.play(run_id, :pay(id, sent))
        expect amount(id, "received") == before + sent
      }

      for _ in 0..12 {
        history.play(run_id, draw_step(edit rng, history.state, run_id))
      }
    }
  })
}

// Returns each part's run size and any price, from a forecast or a run.
fn terms_in(reply: Reply) -> List<(Int, Text)> {
  [0, 1].map(i => {
    size = reply.int_at("parts.{i}.run_size")
    (size, if size == 0 { "" } else { reply.json_at("parts.{i}.unit_price") })
  })
}

test "whatever happens after a forecast is read, a start that names it makes that or nothing" (
  seed: u64,
) {
  set_time_limit(5m)
  with_server(() => {
    var rng = random.new(seed), history = History(edit rng)
    for run_id in 1..=2 {
      history.gather_everyone(edit rng, run_id)
      forecast = terms_in(restorer().get("/runs/{run_id}/forecast"))
      for _ in 0..10 {
        step = draw_step(edit rng, history.state, run_id)
        if step is not :start(_, _) { history.play(run_id, step) }
      }

      history.play(run_id, :start(run_id, forecast.map(terms => terms.0)))
      run = restorer().get("/runs/{run_id}")
      if run.text_at("status") == "started" { expect terms_in(run) == forecast }
      compare(history.state, history.collectors, run_id)
    }
  })
}
