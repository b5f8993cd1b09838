// What would happen if an open run started now: whose lines count, and what becomes of each pledge
// and its deposit.
import ./decision { Decision, PledgedLine, Quotes }
import ./money { Price }
import ./pledges { Pledge }

// `lines` are those whose deposits have come.
pub type Plan {
  pub readonly waiting: List<Pledge>,
  pub readonly lines: List<PledgedLine>,
  pub readonly decision: Decision,
}
  // Nobody is committed above their top price.
  claim every line in @lines {
    if @decision.includes(line) {
      @decision.terms.get(line.part_id) is some(terms) and terms.unit_price <= line.top_price
    }
  }

// `lines` are those of all the waiting pledges.
pub fn Plan.new(quotes: Quotes, take waiting: List<Pledge>, lines: [PledgedLine]) -> Plan {
  claim result.waiting == old waiting

  // A line counts toward the run if its deposit has come, and only then.
  claim result.lines == lines.filter(line => is_backed(old waiting, line))
  claim identical(result.decision, decision.decide(quotes, result.lines))

  backed = Set.of(waiting.filter(pledge => pledge.funds.has_deposit()).map(pledge => pledge.id))
  counted = lines.filter(line => backed.has(line.pledge_id))
  prove every line in lines { backed.has(line.pledge_id) == is_backed(waiting, line) }

  decided = decision.decide(quotes, counted)
  Plan { waiting, lines: counted, decision: decided }
}

spec fn is_backed(waiting: [Pledge], line: PledgedLine) -> Bool {
  any pledge in waiting { pledge.id == line.pledge_id and has_paid(pledge) }
}

spec fn has_paid(pledge: Pledge) -> Bool { pledge.funds.deposit == pledge.funds.deposit_asked }

// `pledged` counts the pieces whose deposits have come, at any price.
pub data PartForecast { part_id: Int, pledged: Int, run_size: Int, unit_price: Price? }

pub fn Plan.forecast_of(self, part_id: Int) -> PartForecast {
  terms = @decision.terms.get(part_id)
  PartForecast {
    part_id,
    pledged: @lines.filter(line => line.part_id == part_id).sum(line => line.quantity),
    run_size: terms?.quantity else 0,
    unit_price: terms?.unit_price,
  }
}

// Returns the ids of the pledges whose lines for this part are committed.
pub fn Plan.buyers_of(self, part_id: Int) -> List<Int> {
  claim every id: Int {
    result.has(id) == any line in @lines {
      line.pledge_id == id and line.part_id == part_id and @decision.includes(line)
    }
  }

  @lines
    .filter(line => line.part_id == part_id and @decision.includes(line))
    .map(line => line.pledge_id)
}

// Returns each of the waiting pledges as the start would leave it.
pub fn Plan.pledges_after_start(self) -> List<Pledge> {
  claim result.size == @waiting.size
  claim every at, pledge in @waiting {
    result[at] == pledge_after_start(pledge, @decision, @lines_of(pledge))
  }

  // Nobody is billed more than their own lines come to at their top prices.
  claim every at, pledge in @waiting {
    result[at].funds.total is some(total)
      and total.units <= @lines_of(pledge).sum(line => line.quantity * line.top_price.units)
  }

  // A pledge whose deposit hasn't come has no lines here.
  lines_by_pledge = @lines.group_by(line => line.pledge_id)
  @waiting.map(
    pledge => pledge_after_start(pledge, @decision, lines_by_pledge.get(pledge.id) else [])
  )
}

spec fn Plan.lines_of(self, pledge: Pledge) -> [PledgedLine] {
  @lines.filter(line => line.pledge_id == pledge.id)
}

// `lines` are the pledge's own.
fn pledge_after_start(pledge: Pledge, decided: Decision, lines: [PledgedLine]) -> Pledge {
  require pledge.funds.total is none

  claim result.status
    == if not has_paid(pledge) {
      :lapsed
    } else if any line in lines { decided.includes(line) } {
      :ordered
    } else {
      :left_out
    }

  // The bill is for the committed lines at the run's prices, and nothing else changes.
  claim result.funds.total is some(total)
    and total.units == if has_paid(pledge) { lines.sum(line => decided.cents_for(line)) } else { 0 }
  claim result == Pledge { ..pledge, status: result.status, funds: result.funds }
  claim result.funds.deposit_asked == pledge.funds.deposit_asked
    and result.funds.deposit == pledge.funds.deposit
    and result.funds.payments == pledge.funds.payments
    and result.funds.corrected == pledge.funds.corrected
    and result.funds.refunded == 0

  // The whole deposit is applied or owed back, and none is kept unless something was ordered.
  claim result.funds.statement().applied + result.funds.statement().refund_due
    == pledge.funds.deposit
  claim result.status == :ordered or result.funds.statement().refund_due == pledge.funds.deposit

  if not pledge.funds.has_deposit() { return pledge.ended(:lapsed) }
  pledge.billed(lines.sum(line => decided.cost_of(line)))
}
