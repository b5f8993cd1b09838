// A slow, plain model of the service, written from SPEC.md, README.md and NOTES.md. It keeps only
// what has happened, and works out everything else when it's asked. It mustn't call the service's
// own code, or one slip would be in both.
import json { Json }
import ./filling { Batch }
import ./money { Money }
import ./scene { Packed, Want }

// Each run is one of `scene.add_run`'s, so run 1 has parts 1 and 2, and run 2 has parts 3 and 4.
pub fn parts_of(run_id: Int) -> List<Int> { [2 * run_id - 1, 2 * run_id] }

pub fn run_of(part_id: Int) -> Int { (part_id + 1) / 2 }
pub fn is_ramp(part_id: Int) -> Bool { part_id % 2 == 1 }

fn price_at(part_id: Int, quantity: Int) -> Money? {
  if not is_ramp(part_id) {
    return if quantity >= 9000 { 10 } else if quantity >= 2 { 12.50 } else { none }
  }

  if quantity >= 9000 { 50 } else if quantity >= 5 { 70 } else if quantity >= 3 { 90 } else { none }
}

// Whether the maker would make the part at this top price, if enough were wanted.
pub fn could_be_met(want: Want) -> Bool {
  price_at(want.part_id, Int.max_value()) is some(price) and price <= want.top_price
}

pub data Run { deposit_percent: Int, status: Text = "open" }

// `paid` includes the deposit, and leaves out what was corrected.
pub data Pledge {
  id: Int,
  run_id: Int,
  collector: Int,
  status: Text = "pledged",
  deposit: Money,
  paid: Money = 0,
  refunded: Money = 0,
  corrected: Money = 0,
  address: Text? = none,
}

// `kept` is the pieces that a close left it.
pub data Line { pledge_id: Int, want: Want, unit_price: Money? = none, kept: Int? = none }

pub data Delivery { id: Int, part_id: Int, batch: Batch, is_void: Bool = false }

pub data Shipment {
  id: Int,
  pledge_id: Int,
  collector: Int,
  address: Text,
  lines: List<Packed>,
  is_void: Bool = false,
}

// Runs, pledges, batches and shipments are numbered from 1, and lines are in the order that they
// were pledged.
pub data Model {
  runs: List<Run>,
  pledges: List<Pledge> = [],
  lines: List<Line> = [],
  batches: List<Delivery> = [],
  shipments: List<Shipment> = [],
}

pub type Step =
  | pledge(collector: Int, run_id: Int, wants: List<Want>)
  | withdraw(id: Int)
  | deposit(id: Int, amount: Money)
  | pay(id: Int, amount: Money)
  | refund(id: Int, amount: Money)
  | correct(id: Int, amount: Money)
  | start(run_id: Int, run_sizes: List<Int>?)
  | cancel(run_id: Int)
  | close(run_id: Int)
  | deliver(part_id: Int, batch: Batch)
  | void_batch(batch_id: Int)
  | address(id: Int, address: Text)
  | ship(id: Int, lines: List<Packed>)
  | void_shipment(shipment_id: Int)
  | hand_over(id: Int, collector: Int)

// Returns false, and changes nothing, if the step has to be refused.
pub fn Model.apply(edit self, step: Step) -> Bool {
  match step {
    :pledge(collector, run_id, wants) => return @add_pledge(collector, run_id, wants)
    :withdraw(id) => {
      if @pledges[id - 1].status != "pledged" { return false }
      @pledges[id - 1].status = "withdrawn"
    }
    :deposit(id, amount) => {
      if @pledges[id - 1].paid > 0 or amount != @pledges[id - 1].deposit { return false }
      @pledges[id - 1].paid += amount
    }
    :pay(id, amount) => {
      if amount > @most_to_take(@pledges[id - 1]) { return false }
      @pledges[id - 1].paid += amount
    }
    :refund(id, amount) => {
      if amount != @statement([@pledges[id - 1]]).refund_due { return false }
      @pledges[id - 1].refunded += amount
    }
    :correct(id, amount) => {
      refund_due = @statement([@pledges[id - 1]]).refund_due
      edit pledge = @pledges[id - 1]
      if pledge.refunded > 0 and amount > refund_due { return false }
      is_the_deposit = amount == pledge.deposit == pledge.paid and pledge.status != "ordered"
      is_of_payments = amount <= pledge.paid - pledge.deposit
      if not (is_the_deposit or is_of_payments) { return false }
      pledge.paid -= amount
      pledge.corrected += amount
    }
    :start(run_id, run_sizes) => {
      if @why_not_started(run_id, run_sizes) is not none { return false }
      @start(run_id)
    }
    :cancel(run_id) => return @cancel(run_id)
    :close(run_id) => return @close(run_id)
    :deliver(part_id, batch) => {
      if @run_size(part_id) == 0 or @is_closed(part_id) { return false }
      @batches.push(Delivery { id: @batches.size + 1, part_id, batch })
    }
    :void_batch(batch_id) => {
      Delivery { part_id, batch, is_void, .. } = @batches[batch_id - 1]
      if is_void or @runs[run_of(part_id) - 1].status != "started" { return false }
      if @good(part_id) - batch.good < @shipped_of(part_id) { return false }
      @batches[batch_id - 1].is_void = true
    }
    :address(id, address) => @pledges[id - 1].address = address
    :ship(id, lines) => {
      if @why_not_shipped(id, lines) is not none { return false }
      address = @pledges[id - 1].address else panic("it would have been refused")
      @shipments.push(Shipment {
        id: @shipments.size + 1,
        pledge_id: id,
        collector: @pledges[id - 1].collector,
        address,
        lines: lines.sorted_by(one => one.part_id),
      })
    }
    :void_shipment(shipment_id) => {
      if @shipments[shipment_id - 1].is_void { return false }
      @shipments[shipment_id - 1].is_void = true
    }
    :hand_over(id, collector) => {
      edit pledge = @pledges[id - 1]
      if pledge.status != "ordered" { return false }
      if pledge.collector != collector { pledge.address = none }
      pledge.collector = collector
    }
  }

  true
}

// Returns the largest payment that can be recorded.
fn Model.most_to_take(self, pledge: Pledge) -> Money {
  is_closed_order = pledge.status == "ordered" and @runs[pledge.run_id - 1].status == "closed"
  if (pledge.status == "canceled" or is_closed_order) and pledge.paid >= pledge.deposit {
    return @at_top_prices(pledge.id) - pledge.paid
  }

  @statement([pledge]).balance_due
}

pub fn Model.at_top_prices(self, pledge_id: Int) -> Money {
  @lines_of(pledge_id).sum(line => line.want.top_price * line.want.quantity)
}

fn Model.add_pledge(edit self, collector: Int, run_id: Int, wants: [Want]) -> Bool {
  run = @runs[run_id - 1]
  if run.status != "open" or @waiting(run_id).any(pledge => pledge.collector == collector) {
    return false
  }

  if not wants.all(want => could_be_met(want)) { return false }

  hundredths = wants.sum(want => want.quantity * want.top_price.units) * run.deposit_percent
  id = @pledges.size + 1
  @pledges.push(Pledge { id, run_id, collector, deposit: Money.units((hundredths + 99) / 100) })
  for want in wants.sorted_by(want => want.part_id) { @lines.push(Line { pledge_id: id, want }) }
  true
}

// Returns the code that a start has to be refused with.
pub fn Model.why_not_started(self, run_id: Int, run_sizes: List<Int>?) -> Text? {
  if @runs[run_id - 1].status != "open" { return "not_open" }
  if run_sizes is some(named) and named != @forecast_sizes(run_id) { return "forecast_changed" }
  if @largest_run(run_id).is_empty() { "not_viable" } else { none }
}

pub fn Model.forecast_sizes(self, run_id: Int) -> List<Int> {
  chosen = @largest_run(run_id)
  parts_of(run_id).map(part_id => pieces_of(chosen, part_id))
}

fn Model.start(edit self, run_id: Int) {
  chosen = @largest_run(run_id)
  for edit line in @lines {
    if chosen.has(line) { line.unit_price = price_among(chosen, line.want.part_id) }
  }

  for pledge in @waiting(run_id) {
    is_in = chosen.any(line => line.pledge_id == pledge.id)
    @pledges[pledge.id - 1].status = if is_in {
      "ordered"
    } else if pledge.paid < pledge.deposit {
      "lapsed"
    } else {
      "left_out"
    }
  }

  @runs[run_id - 1].status = "started"
}

fn Model.cancel(edit self, run_id: Int) -> Bool {
  if @runs[run_id - 1].status is "canceled" | "closed" { return false }
  if parts_of(run_id).any(part_id => @good(part_id) > 0) { return false }
  for edit pledge in @pledges {
    if pledge.run_id == run_id and (pledge.status == "pledged" or pledge.status == "ordered") {
      pledge.status = "canceled"
    }
  }

  for edit line in @lines {
    if run_of(line.want.part_id) == run_id { line.unit_price = none }
  }

  @runs[run_id - 1].status = "canceled"
  true
}

// Each pledge helps itself from a heap of the pieces that are still here, and then puts back any
// set that it can't finish.
fn Model.close(edit self, run_id: Int) -> Bool {
  if @runs[run_id - 1].status != "started" { return false }
  var heap = parts_of(run_id).flat_map(part_id => List.filled(@on_hand(part_id), part_id))
  for pledge in @pledges.filter(one => one.run_id == run_id and one.status == "ordered") {
    shipped = Map.of(@lines_of(pledge.id), line => (line.want.part_id, @shipped(line)))
    for edit line in @lines {
      if line.pledge_id != pledge.id or line.unit_price is none { continue }
      var kept = shipped[line.want.part_id]
      while kept < line.want.quantity and heap.find(line.want.part_id) is some(at) {
        _ = heap.remove(at)
        kept += 1
      }

      line.kept = kept
    }

    short =
      @orders().filter(line => line.pledge_id == pledge.id and line.pieces() < line.want.quantity)
    broken_sets = short.filter_map(line => line.want.set_number)
    for edit line in @lines {
      if line.pledge_id == pledge.id and line.want.set_number is some(n) and broken_sets.has(n) {
        heap.grow_by(line.pieces() - shipped[line.want.part_id], line.want.part_id)
        line.kept = shipped[line.want.part_id]
      }
    }

    if not @orders().any(line => line.pledge_id == pledge.id and line.pieces() > 0) {
      @pledges[pledge.id - 1].status = "canceled"
    }
  }

  @runs[run_id - 1].status = "closed"
  true
}

// ## Who is in

fn Model.waiting(self, run_id: Int) -> List<Pledge> {
  @pledges.filter(pledge => pledge.run_id == run_id and pledge.status == "pledged")
}

fn Model.backed_lines(self, run_id: Int) -> List<Line> {
  backed = @waiting(run_id).filter(pledge => pledge.paid == pledge.deposit)
  @lines.filter(line => backed.any(pledge => pledge.id == line.pledge_id))
}

fn pieces_of(lines: [Line], part_id: Int) -> Int {
  lines.filter(line => line.want.part_id == part_id).sum(line => line.want.quantity)
}

fn price_among(lines: [Line], part_id: Int) -> Money? {
  price_at(part_id, pieces_of(lines, part_id))
}

// Tries every choice of lines.
fn Model.largest_run(self, run_id: Int) -> List<Line> {
  lines = @backed_lines(run_id)
  var largest = List<Line>()
  for mask in 0..(1 << lines.size) {
    var chosen = List<Line>()
    for i, line in lines {
      if ((mask >> i) & 1) == 1 { chosen.push(line) }
    }

    if chosen.size > largest.size and chosen.all(line => is_content(line, chosen, lines)) {
      largest = chosen
    }
  }

  largest
}

fn is_content(line: Line, chosen: [Line], lines: [Line]) -> Bool {
  price = price_among(chosen, line.want.part_id) else return false
  set = lines.filter(other => {
    other.pledge_id == line.pledge_id and other.want.set_number == line.want.set_number
  })

  price <= line.want.top_price
    and (line.want.set_number is none or set.all(other => chosen.has(other)))
}

// ## Pieces

fn Model.orders(self) -> List<Line> { @lines.filter(line => line.unit_price is not none) }
fn Model.run_size(self, part_id: Int) -> Int { pieces_of(@orders(), part_id) }

fn Model.is_closed(self, part_id: Int) -> Bool { @runs[run_of(part_id) - 1].status == "closed" }

// The pieces that a committed line is billed for.
fn Line.pieces(self) -> Int { @kept else @want.quantity }

fn Model.spare(self, part_id: Int) -> Int {
  lines = @orders().filter(line => line.want.part_id == part_id)
  max(@good(part_id) - lines.sum(line => line.pieces()), 0)
}

fn Model.batches_of(self, part_id: Int) -> List<Batch> {
  @batches.filter(one => one.part_id == part_id and not one.is_void).map(one => one.batch)
}

fn Model.good(self, part_id: Int) -> Int { @batches_of(part_id).sum(batch => batch.good) }

// The line for a part has an entry for each piece that's awaited, which is its pledge's id.
fn Model.queue(self, part_id: Int) -> List<Int> {
  if @is_closed(part_id) { return [] }
  var queue = List<Int>()
  for line in @lines {
    is_live = line.unit_price is not none or @pledges[line.pledge_id - 1].status == "pledged"
    if is_live and line.want.part_id == part_id {
      queue.grow_by(line.want.quantity - @shipped(line), line.pledge_id)
    }
  }

  queue.split_off(min(@on_hand(part_id), queue.size))
}

fn Model.filled(self, line: Line) -> Int {
  if line.unit_price is none { return 0 }
  line.pieces() - @queue(line.want.part_id).count(id => id == line.pledge_id)
}

// Goes through the batches a piece at a time.
fn Model.remakes(self, part_id: Int) -> Int {
  if @is_closed(part_id) { return 0 }
  var untried = @run_size(part_id), remakes = 0
  for batch in @batches_of(part_id) {
    for _ in 0..batch.good {
      if remakes > 0 and (batch.is_remake or untried == 0) {
        remakes -= 1
      } else if untried > 0 {
        untried -= 1
      }
    }

    var could_be_remakes = if batch.is_remake { remakes } else { 0 }
    for _ in 0..batch.rejected {
      if could_be_remakes > 0 {
        could_be_remakes -= 1
      } else if untried > 0 {
        untried -= 1
        remakes += 1
      }
    }
  }

  remakes
}

// ## Shipping

// This is empty if the line is in no set.
fn Model.set_of(self, line: Line) -> List<Line> {
  if line.want.set_number is none { return [] }
  @lines_of(line.pledge_id).filter(other => other.want.set_number == line.want.set_number)
}

pub fn Model.lines_of(self, pledge_id: Int) -> List<Line> {
  @lines.filter(line => line.pledge_id == pledge_id)
}

fn pieces_in(parcel: [Packed], line: Line) -> Int {
  parcel.filter(one => one.part_id == line.want.part_id).sum(one => one.quantity)
}

fn Model.shipped(self, line: Line) -> Int {
  sent = @shipments.filter(one => one.pledge_id == line.pledge_id and not one.is_void)
  sent.sum(one => pieces_in(one.lines, line))
}

pub fn Model.shipped_of(self, part_id: Int) -> Int {
  @lines.filter(line => line.want.part_id == part_id).sum(line => @shipped(line))
}

fn Model.on_hand(self, part_id: Int) -> Int { @good(part_id) - @shipped_of(part_id) }

pub fn Model.ready(self, line: Line) -> Int {
  if @set_of(line).any(one => @filled(one) < one.want.quantity) { return 0 }
  @filled(line) - @shipped(line)
}

pub fn Model.to_pay(self, pledge: Pledge) -> Money {
  worth =
    @lines_of(pledge.id).sum(line => (line.unit_price else 0) * (@shipped(line) + @ready(line)))
  max(worth - @statement([pledge]).applied, 0)
}

// Returns the code that a shipment has to be refused with.
pub fn Model.why_not_shipped(self, id: Int, parcel: [Packed]) -> Text? {
  (pledge, lines) = (@pledges[id - 1], @lines_of(id))
  for one in parcel {
    ready = lines.filter(line => line.want.part_id == one.part_id).sum(line => @ready(line))
    if one.quantity > ready { return "not_ready" }
  }

  for line in lines {
    set = @set_of(line)
    if 0 < set.sum(one => pieces_in(parcel, one)) < set.sum(one => one.want.quantity) {
      return "split_set"
    }
  }

  if pledge.address is none { return "no_address" }
  worth = lines.sum(line => (line.unit_price else 0) * (@shipped(line) + pieces_in(parcel, line)))
  if worth > @statement([pledge]).applied { "not_paid" } else { none }
}

// ## What callers are shown

pub data Statement is Json {
  deposit_due: Money = 0,
  received: Money = 0,
  held: Money = 0,
  applied: Money = 0,
  refund_due: Money = 0,
  refunded: Money = 0,
  total: Money = 0,
  balance_due: Money = 0,
  corrected: Money = 0,
}

pub fn Model.statement(self, pledges: [Pledge]) -> Statement {
  var sum = Statement {}
  for pledge in pledges {
    lines = @lines.filter(line => line.pledge_id == pledge.id)
    total = lines.sum(line => (line.unit_price else 0) * line.pieces())
    sum.received += pledge.paid
    sum.refunded += pledge.refunded
    sum.corrected += pledge.corrected
    sum.total += total
    if pledge.status == "pledged" {
      sum.held += pledge.paid
      sum.deposit_due += pledge.deposit - pledge.paid
    } else if pledge.paid > total {
      sum.applied += total
      sum.refund_due += pledge.paid - total - pledge.refunded
    } else {
      sum.applied += pledge.paid
      sum.balance_due += total - pledge.paid
    }
  }

  sum
}

data Place { number: Int, pieces_ahead: Int }

data LineView is Json {
  part_id: Int,
  quantity: Int,
  top_price: Money,
  set_number: Int?,
  unit_price: Money?,
  filled: Int,
  shipped: Int,
  ready: Int,
  place: Place?,
}

pub fn Model.lines_json(self, pledge_id: Int) -> Text {
  json.encode(@lines.filter(line => line.pledge_id == pledge_id).map(line => {
    Want { part_id, quantity, top_price, set_number } = line.want
    queue = @queue(part_id)
    place =
      queue.find(pledge_id).map(at => Place { number: Set.of(queue[..=at]).size, pieces_ahead: at })
    LineView {
      part_id,
      quantity,
      top_price,
      set_number,
      unit_price: line.unit_price,
      filled: @filled(line),
      shipped: @shipped(line),
      ready: @ready(line),
      place,
    }
  }))
}

data PartReport {
  part_id: Int,
  name: Text,
  run_size: Int,
  good: Int,
  rejected: Int,
  to_come: Int,
  remakes: Int,
  spare: Int,
  shipped: Int,
}

data Balance {
  pledge_id: Int,
  collector: Text,
  deposit_due: Money,
  balance_due: Money,
  refund_due: Money,
}

data Report is Json { parts: List<PartReport>, money: Statement, balances: List<Balance> }

pub fn name_of(collector: Int) -> Text { "collector {collector}" }

fn part_name(part_id: Int) -> Text {
  if is_ramp(part_id) { "Ramp" } else { "Flap" }
}

pub fn Model.outstanding_json(self, run_id: Int) -> Text {
  parts = parts_of(run_id).map(part_id => PartReport {
    part_id,
    name: part_name(part_id),
    run_size: @run_size(part_id),
    good: @good(part_id),
    rejected: @batches_of(part_id).sum(batch => batch.rejected),
    to_come: if @run_size(part_id) == 0 { 0 } else { @queue(part_id).size },
    remakes: @remakes(part_id),
    spare: @spare(part_id),
    shipped: @shipped_of(part_id),
  })

  pledges = @pledges.filter(pledge => pledge.run_id == run_id)
  balances = pledges.map(pledge => {
    Statement { deposit_due, balance_due, refund_due, .. } = @statement([pledge])
    Balance {
      pledge_id: pledge.id,
      collector: name_of(pledge.collector),
      deposit_due,
      balance_due,
      refund_due,
    }
  })

  unsettled = balances.filter(one => one.deposit_due + one.balance_due + one.refund_due > 0)
  json.encode(Report { parts, money: @statement(pledges), balances: unsettled })
}

data ReadyLine { part_id: Int, name: Text, ready: Int }

data ToPack is Json {
  pledge_id: Int,
  collector: Text,
  address: Text?,
  to_pay: Money,
  lines: List<ReadyLine>,
}

pub fn Model.packing_json(self, run_id: Int) -> Text {
  orders = @pledges.filter(pledge => pledge.run_id == run_id).map(pledge => ToPack {
    pledge_id: pledge.id,
    collector: name_of(pledge.collector),
    address: pledge.address,
    to_pay: @to_pay(pledge),
    lines: @lines_of(pledge.id).filter(line => @ready(line) > 0).map(line => ReadyLine {
      part_id: line.want.part_id,
      name: part_name(line.want.part_id),
      ready: @ready(line),
    }),
  })

  json.encode(orders.filter(order => not order.lines.is_empty()))
}

data PartForecast { part_id: Int, pledged: Int, run_size: Int, unit_price: Money? }
data Forecast is Json { is_viable: Bool, awaiting_deposit: Int, parts: List<PartForecast> }

pub fn Model.forecast_json(self, run_id: Int) -> Text {
  chosen = @largest_run(run_id)
  json.encode(Forecast {
    is_viable: not chosen.is_empty(),
    awaiting_deposit: @waiting(run_id).count(pledge => pledge.paid < pledge.deposit),
    parts: parts_of(run_id).map(part_id => PartForecast {
      part_id,
      pledged: pieces_of(@backed_lines(run_id), part_id),
      run_size: pieces_of(chosen, part_id),
      unit_price: price_among(chosen, part_id),
    }),
  })
}
