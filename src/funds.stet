// The money on one pledge. It changes hands outside the service, and the restorer records it here.
import error
import json { Json }
import sql { Row }
import ./money { Amount, Corrections, Money, Payments, Percent, max_corrected }

// `total` is what the collector has to pay in all. It's none while the pledge waits for its run,
// and zero if nothing came of it. `payments` are all that were recorded but the deposit that
// stands, and `corrected` is how much of them was a mistake. So a deposit that's taken back moves
// to both.
pub type Funds {
  pub readonly deposit_asked: Amount,
  pub readonly deposit: Amount = 0,
  pub readonly total: Amount? = none,
  pub readonly payments: Payments = 0,
  pub readonly corrected: Corrections = 0,
  pub readonly refunded: Amount = 0,
}
  claim @deposit == 0 or @deposit == @deposit_asked
  claim if @total is none { @payments == @corrected and @refunded == 0 }
  claim @corrected <= @payments

  // Nobody is billed, or has a payment that counts, unless their deposit stands.
  claim @deposit == @deposit_asked or ((@total else 0) == 0 and @payments == @corrected)

  // Nothing is refunded twice, or refunded when it was needed for the order.
  claim @refunded == 0 or @refunded <= @deposit + @payments - @corrected - (@total else 0)

pub Funds is Row

// `top_cost` is what the pledge would cost at its top prices.
pub fn Funds.new(top_cost: Amount, deposit_percent: Percent) -> Funds {
  claim is_share(result.deposit_asked, top_cost.units, deposit_percent)
  claim result == Funds { deposit_asked: result.deposit_asked }

  // Nobody puts down more than their pledge could cost, or gets in free when a deposit is asked.
  claim result.deposit_asked <= top_cost
  claim (result.deposit_asked == 0) == (top_cost == 0 or deposit_percent == 0)

  deposit_asked =
    top_cost.mul_div(deposit_percent, 100, :up) else panic("a share is at most the whole")
  Funds { deposit_asked }
}

// Whether `amount` is that percentage of `cents`, rounded up to the cent.
pub spec fn is_share(amount: Money, cents: Int, percent: Int) -> Bool {
  100 * (amount.units - 1) < cents * percent <= 100 * amount.units
}

pub fn Funds.has_deposit(self) -> Bool { @deposit == @deposit_asked }

// Where a pledge's money stands. `received` is split among the four fields that follow it, and
// leaves out what was `corrected`.
pub data Statement is Json {
  deposit_due: Money,
  received: Money,
  held: Money,
  applied: Money,
  refund_due: Money,
  refunded: Money,
  total: Money,
  balance_due: Money,
  corrected: Money,
}

pub fn Funds.statement(self) -> Statement {
  // Every cent is accounted for, and none is held once the pledge has been decided.
  claim result.received == @deposit + @payments - @corrected
  claim result.refunded == @refunded and result.corrected == @corrected
  claim result.received == result.held + result.applied + result.refund_due + result.refunded
  claim result.held == if @total is none { @deposit } else { 0 }

  // What's applied comes off the collector's bill, and the restorer never keeps more than that.
  claim result.total == (@total else 0) and result.applied + result.balance_due == result.total
  claim result.applied >= 0 and result.refund_due >= 0 and result.balance_due >= 0

  // A deposit is only asked for while the pledge waits, and until it comes.
  claim result.deposit_due == if @total is none and @deposit == 0 { @deposit_asked } else { 0 }

  // Nobody is billed while they're owed money.
  claim result.refund_due == 0 or result.balance_due == 0

  received: Money = @deposit + @payments - @corrected
  total: Money = @total else 0
  held: Money = if @total is none { received } else { 0 }
  applied = min(received, total)
  Statement {
    deposit_due: if @total is none { @deposit_asked - @deposit } else { 0 },
    received,
    held,
    applied,
    refund_due: received - held - applied - @refunded,
    refunded: @refunded,
    total,
    balance_due: total - applied,
    corrected: @corrected,
  }
}

pub spec fn Statement.is_balanced(self) -> Bool {
  @received == @held + @applied + @refund_due + @refunded and @total == @applied + @balance_due
}

pub fn add_up(statements: [Statement]) -> Statement {
  claim if statements.all(one => one.is_balanced()) { result.is_balanced() }

  Statement {
    deposit_due: statements.sum(one => one.deposit_due),
    received: statements.sum(one => one.received),
    held: statements.sum(one => one.held),
    applied: statements.sum(one => one.applied),
    refund_due: statements.sum(one => one.refund_due),
    refunded: statements.sum(one => one.refunded),
    total: statements.sum(one => one.total),
    balance_due: statements.sum(one => one.balance_due),
    corrected: statements.sum(one => one.corrected),
  }
}

// A deposit that arrives after the pledge has ended is still taken, so that it's owed back.
pub fn Funds.receive_deposit(edit self, amount: Amount) {
  claim succeeds == (old @deposit == 0 and 0 < amount == @deposit_asked)
  claim self == if succeeds { Funds { ..old self, deposit: amount } } else { old self }

  if @has_deposit() {
    fail error.conflict("No deposit is due.", code: "no_deposit_due")
  }

  if amount != @deposit_asked {
    fail error.conflict("That isn't the deposit that was asked for.", code: "wrong_amount")
  }

  @deposit = amount
}

// The pledge has become an order.
pub fn Funds.charge(edit self, total: Amount) {
  require @total is none, @has_deposit()
  claim self == Funds { ..old self, total }

  @total = total
}

// Less of the order will be made than it was charged for.
pub fn Funds.reduce(edit self, total: Amount) {
  require @total is some(charged) and total <= charged
  claim self == Funds { ..old self, total }

  @total = total
}

// Nothing will be made for this pledge, so all that it brought in is owed back.
pub fn Funds.release(edit self) {
  claim self == Funds { ..old self, total: 0 }
  claim @statement().refund_due + @refunded == @deposit + @payments - @corrected

  @total = 0
}

// A payment is for no more than the balance.
pub fn Funds.receive_payment(edit self, amount: Amount) {
  claim succeeds == (0 < amount <= (old self).statement().balance_due)
  claim self == Funds { ..old self, payments: @payments }
  claim @payments == old @payments + if succeeds { amount } else { 0 }
  claim @statement().refund_due == (old self).statement().refund_due

  if not (0 < amount <= @statement().balance_due) { fail over_the_balance() }
  @payments += amount
}

// A late payment may have been sent before the bill was lowered. So it may take the pledge up to
// `top_cost`, which is what it would cost at its top prices.
pub fn Funds.receive_late_payment(edit self, amount: Amount, top_cost: Amount) {
  require @total is not none

  claim succeeds
    == (@deposit == @deposit_asked
      and amount > 0
      and (old self).statement().received + amount <= top_cost)
  claim self == Funds { ..old self, payments: @payments }
  claim @payments == old @payments + if succeeds { amount } else { 0 }

  // Whatever exceeds the balance is owed back.
  claim if succeeds {
    before = (old self).statement()
    @statement().refund_due == before.refund_due + max(amount - before.balance_due, 0)
  }

  // Without its deposit, the pledge has no bill that this could have been meant for.
  if not @has_deposit() { fail over_the_balance() }
  if not (0 < amount <= top_cost - @statement().received) {
    fail error.conflict("That's more than this pledge could have cost.", code: "wrong_amount")
  }

  @payments += amount
}

fn over_the_balance() -> error.Error {
  error.conflict("That's more than the balance that's due.", code: "wrong_amount")
}

// Takes back an amount that was recorded by mistake, which stays on record. It comes off the
// payments, or is the whole deposit of a pledge that has none left and isn't an order.
pub fn Funds.correct(edit self, amount: Amount) {
  claim {
    before = (old self).statement()
    is_of_payments = amount <= before.received - old @deposit
    is_the_deposit = before.total == 0 and amount == old @deposit == before.received
    succeeds
      == ((@refunded == 0 or amount <= before.refund_due)
        and amount > 0
        and (is_of_payments or is_the_deposit)
        and before.corrected + amount <= max_corrected)
  }

  claim if fails { self == old self }
  claim self == Funds { ..old self, deposit: @deposit, payments: @payments, corrected: @corrected }
  claim if succeeds {
    @corrected == old @corrected + amount
      and @statement().received == (old self).statement().received - amount
  }

  // The deposit counts in full for as long as anything that came is left.
  claim @deposit == if @statement().received == 0 { 0 } else { old @deposit }

  // Nobody is left having had back more than they sent.
  claim @statement().received >= @refunded

  if @refunded > 0 and amount > @statement().refund_due {
    fail error.conflict("That's more than a refund has left owed back.", code: "already_refunded")
  }

  is_deposit = amount == @deposit and @payments == @corrected and (@total else 0) == 0
  if amount == 0 or not (is_deposit or amount <= @payments - @corrected) {
    fail error.conflict(
      "That's more than this pledge's payments, and isn't a deposit that can be taken back.",
      code: "wrong_amount",
    )
  }

  @corrected = Corrections.of(@corrected + amount)
    else fail error.conflict("That's too much to count.", code: "too_much_corrected")
  if is_deposit {
    @payments += amount
    @deposit = 0
  }
}

// A refund is always for all that's owed.
pub fn Funds.refund(edit self, amount: Amount) {
  claim succeeds == (0 < amount == (old self).statement().refund_due)
  claim self == Funds { ..old self, refunded: @refunded }
  claim @refunded == old @refunded + if succeeds { amount } else { 0 }
  claim if succeeds { @statement().refund_due == 0 }

  due = @statement().refund_due
  if due == 0 {
    fail error.conflict("No refund is due.", code: "no_refund_due")
  }

  if amount != due {
    fail error.conflict("That isn't the refund that's due.", code: "wrong_amount")
  }

  @refunded += amount
}

// ## Promises that span several steps
// Nothing calls these. They're only here to be proved.

// A payment that the bill would have taken is still taken if a cancel or a close comes first, and
// leaves the same books.
pub fn a_lower_bill_refuses_nothing(
  funds: Funds,
  amount: Amount,
  total: Amount,
  top_cost: Amount,
) -> Bool {
  require funds.total is some(charged) and total <= charged <= top_cost
  claim succeeds and result

  var early = copy funds, late = copy funds
  early.receive_payment(amount) catch _ { return true }
  early.reduce(total)

  late.reduce(total)
  late.receive_late_payment(amount, top_cost)
  late == early
}

pub type Receipt = deposit | payment | late_payment(top_cost: Amount)

// Whatever has just been recorded as received can be taken back, which leaves the books as they
// were.
pub fn mistakes_can_be_undone(funds: Funds, amount: Amount, receipt: Receipt) -> Bool {
  require receipt is not :late_payment(_) or funds.total is not none
  claim if funds.corrected + amount <= max_corrected { succeeds and result }

  var after = copy funds
  match receipt {
    :deposit => after.receive_deposit(amount) catch _ { return true }
    :payment => after.receive_payment(amount) catch _ { return true }
    :late_payment(top_cost) => after.receive_late_payment(amount, top_cost) catch _ { return true }
  }

  after.correct(amount)
  after.has_deposit() == funds.has_deposit()
    and after.statement() == Statement { ..funds.statement(), corrected: funds.corrected + amount }
}
