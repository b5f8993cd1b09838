// A collector's conditional order. Pledges stand in line in the order of their ids.
import error
import format
import json { Json }
import sql { Row }
import server/db { Page, Tx }
import server/http { Created, MaybeStaff, SignedIn }
import server/row
import server/row_ids { Id }
import server/verbs { Verbs }
import ./access { Ahead, Pledges }
import ./decision { Quantity }
import ./funds { Funds, Statement, is_share }
import ./money { Amount, Money, Percent, Price }
import ./orders { CommittedLine }
import ./packing
import ./paging { Paging }
import ./quote
import ./runs { max_parts }

pub fn add_routes(edit router: http.Router<Text>) {
  router.change("POST /runs/:run_id/pledges", add_pledge)
  router.read("GET /pledges", list_pledges)
  router.query("GET /pledges/:id", show_pledge)
  router.change("POST /pledges/:id/withdraw", withdraw)
  router.change("POST /pledges/:id/address", change_address)
}

const max_waiting_pledges = 2000  // in one run
const max_pledges_each = 20       // in one run, counting those that were withdrawn

// When its run starts, a pledge is `ordered` if any of its lines is committed, `left_out` if none
// is, and `lapsed` if its deposit never came. An order that a close leaves no pieces is `canceled`.
pub type Status = pledged | withdrawn | ordered | left_out | lapsed | canceled
pub Status is Json
pub Status is Row

pub data Pledge is Row { id: Int, run_id: Int, collector_id: Int, status: Status, funds: Funds }

// Ends a pledge with nothing ordered.
pub fn Pledge.ended(self, status: Status) -> Pledge {
  claim result == Pledge { ..self, status, funds: result.funds }

  // Its collector owes nothing, and is owed all that they've paid and not yet had back.
  claim result.funds.total == some(0) and result.funds.refunded == @funds.refunded
  claim result.funds.statement().refund_due
    == @funds.deposit + @funds.payments - @funds.corrected - @funds.refunded

  var ended = Pledge { ..self, status }
  ended.funds.release()
  ended
}

// Makes a pledge an order, unless nothing in it was committed.
pub fn Pledge.billed(self, total: Amount) -> Pledge {
  if total == 0 { return @ended(:left_out) }
  var order = Pledge { ..self, status: :ordered }
  order.funds.charge(total)
  order
}

pub type SetNumber = Int where 1 <= it <= max_parts

// A line as its collector asks for it.
pub data WantedLine is Row {
  part_id: Int,
  quantity: Quantity,
  top_price: Price,
  set_number: SetNumber? = none,
}

type NewLines = List<WantedLine>
  where 1 <= it.size <= max_parts and Set.of(it.map(line => line.part_id)).size == it.size,
    "must have 1 to 20 lines, for different parts"

data NewPledge is Json { lines: NewLines }
data PledgeToAdd is Row { run_id: Int, status: Status, funds: Funds }

// The reply has no places in line. Finding them reads everyone's lines, which would hold up every
// other write to the run.
fn add_pledge(
  collector: SignedIn<Text>,
  edit tx: Tx,
  run_id: Int,
  new: NewPledge,
) -> Created<Summary> {
  locked = access.lock_run(edit tx, run_id)
  runs.check_open(locked.run)
  quotes = runs.quotes_of(edit tx, run_id)
  if not new.lines.all(line => quotes.has(line.part_id)) {
    fail error.bad_request("Each line has to be for one of this run's parts.", code: "unknown_part")
  }

  if not new.lines.all(line => quote.can_be_met(quotes[line.part_id], line.top_price)) {
    fail error.bad_request(
      "A top price is below its part's cheapest tier.",
      code: "below_every_tier",
    )
  }

  check_room(edit tx, collector, run_id)
  pledges = access.own_pledges_to_change(collector, locked)
  tx.insert(pledges, PledgeToAdd {
    run_id,
    status: :pledged,
    funds: opening_funds(new.lines, locked.run.deposit_percent),
  })

  pledge = row.required(
    tx.one<Pledge>("select * from {pledges} where run_id = {run_id} and status = 'pledged'")
  )
  _ = tx.insert_all(access.own_lines_to_change(collector, locked, pledge.id), new.lines)
  Created(pledge.summary())
}

// The deposit is the run's percentage of the whole pledge at its top prices, rounded up once.
fn opening_funds(lines: NewLines, deposit_percent: Percent) -> Funds {
  claim is_share(
    result.deposit_asked,
    lines.sum(line => line.quantity * line.top_price.units),
    deposit_percent,
  )
  claim result.total is none and result.deposit == 0

  Funds(cost_at_top_prices(lines), deposit_percent)
}

pub fn cost_at_top_prices(lines: [WantedLine]) -> Amount {
  claim result.units == lines.sum(line => line.quantity * line.top_price.units)

  lines.sum(line => line.top_price * line.quantity)
}

fn check_room(edit tx: Tx, collector: SignedIn<Text>, run_id: Int) {
  earlier =
    tx.all<Status>("select status from {access.own_pledges(collector)} where run_id = {run_id}")
  if earlier.has(:pledged) {
    fail error.conflict("You already have a pledge for this run.", code: "already_pledged")
  }

  if earlier.size >= max_pledges_each {
    fail error.conflict("You've withdrawn from this run too often.", code: "too_many_pledges")
  }

  if access.count_waiting_pledges(edit tx, run_id) >= max_waiting_pledges {
    fail error.conflict("This run has no room for more pledges.", code: "run_full")
  }
}

fn withdraw(collector: SignedIn<Text>, edit tx: Tx, id: Int) -> Summary {
  locked = access.lock_run_of_pledge(edit tx, access.own_pledges(collector), id)
  pledges = access.own_pledges_to_change(collector, locked)
  pledge = error.found(tx.find<Pledge>(pledges, id))
  if pledge.status != :pledged {
    fail error.conflict("This pledge is no longer waiting for its run.", code: "not_pledged")
  }

  withdrawn = pledge.ended(:withdrawn)
  tx.save(pledges, pledge, withdrawn)
  withdrawn.summary()
}

type Address = Text
  where 1 <= it.char_count() <= 500 and not it.is_blank(),
    "must have 1 to 500 characters, not all white space"

data NewAddress is Json { address: Address }
data Addressed is Json { id: Id<Pledges>, address: Text }

fn change_address(
  user: MaybeStaff<Text>,
  edit tx: Tx,
  id: Id<Pledges>,
  new: NewAddress,
) -> Addressed {
  locked = access.lock_run_of_pledge(edit tx, access.visible_pledges(user), id.value)
  access.set_address(edit tx, user, locked, id.value, new.address)
  Addressed { id, address: new.address }
}

pub data AddressedPledge is Row { pledge: Pledge, address: Text? }

// ## What a caller is shown

pub data Summary is Json {
  id: Int,
  run_id: Int,
  collector_id: Int,
  status: Status,
  money: Statement,
}

pub fn Pledge.summary(self) -> Summary {
  Summary {
    id: @id,
    run_id: @run_id,
    collector_id: @collector_id,
    status: @status,
    money: @funds.statement(),
  }
}

data Filter is http.Query { run_id: Int? = none }

fn list_pledges(user: MaybeStaff<Text>, filter: Filter, paging: Paging) -> Page<Summary> {
  var rows = access.visible_pledges(user)
  if filter.run_id is some(run_id) { rows = rows.where("run_id = {run_id}") }
  page = db.page<Pledge>(rows, "id", paging.page())
  Page { items: page.items.map(pledge => pledge.summary()), next: page.next }
}

// A line has a `unit_price` if it's committed.
data SavedLine is Row {
  part_id: Int,
  quantity: Quantity,
  top_price: Price,
  set_number: Int?,
  unit_price: Price?,
  filled: Int,
  shipped: Int,
}

fn SavedLine.as_committed(self, pledge_id: Int) -> CommittedLine? {
  CommittedLine {
    pledge_id,
    part_id: @part_id,
    quantity: @quantity,
    set_number: @set_number,
    unit_price: try @unit_price,
    filled: @filled,
    shipped: @shipped,
  }
}

// `number` is 1 for whoever gets the part's next good piece.
data Place { number: Int, pieces_ahead: Int }

// A line has a place for as long as it's waiting, whether for its run or for its pieces.
data LineView { line: format.Flat<SavedLine>, ready: Int, place: Place? }

data PledgeView is Json {
  summary: format.Flat<Summary>,
  address: Text?,
  to_pay: Money,
  lines: List<LineView>,
}

fn show_pledge(user: MaybeStaff<Text>, edit tx: Tx, id: Int) -> PledgeView {
  AddressedPledge { pledge, address } =
    error.found(tx.find<AddressedPledge>(access.visible_pledges(user), id))
  saved = tx.all<SavedLine>(
    "select * from {access.visible_lines(user)} where pledge_id = {pledge.id} order by part_id"
  )
  order = saved.filter_map(line => line.as_committed(pledge.id))
  ahead = access.ahead_of(edit tx, pledge.run_id, pledge.id)
  is_closed = runs.find(edit tx, pledge.run_id).status == :closed
  lines = saved.map(line => LineView {
    line: format.Flat(line),
    ready: if line.as_committed(pledge.id) is some(one) { packing.ready(order, one) } else { 0 },
    place: if is_closed { none } else { line.place(pledge.status, ahead) },
  })

  to_pay = packing.to_pay(order, pledge.funds.statement().applied)
  PledgeView { summary: format.Flat(pledge.summary()), address, to_pay, lines }
}

fn SavedLine.place(self, status: Status, ahead: [Ahead]) -> Place? {
  is_waiting = status == :pledged or (@unit_price is not none and @filled < @quantity)
  if not is_waiting { return none }
  others = ahead.first_where(part => part.part_id == @part_id)
    else return Place { number: 1, pieces_ahead: 0 }
  Place { number: others.collectors + 1, pieces_ahead: others.pieces }
}
