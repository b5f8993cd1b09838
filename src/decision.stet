// Decides who is in a run, and at what price.
//
// A buyer who drops out shrinks the run, which can raise its price past the next buyer's limit, and
// a set carries that from one part to another. So this starts with everyone in, and leaves out
// those who refuse the price until all who remain accept it. Prices only rise along the way, so
// nobody who was left out could have come back, and the order of the pledges makes no difference.
import sql { Row }
import ./money { Money, Price }
import ./quote { Tier, allows, earns }

pub type Quantity = Int where 1 <= it <= 1000

// One part of a pledge, whether or not it's committed. A pledge's lines that have the same
// `set_number` are a set.
pub data PledgedLine is Row {
  pledge_id: Int,
  part_id: Int,
  quantity: Quantity,
  top_price: Price,
  set_number: Int?,
}

// Each part's tiers, by its id.
pub type Quotes = Map<Int, List<Tier>>

// How many of a part are made, and what each of its buyers pays for one.
pub data Terms { quantity: Int, unit_price: Price }

// What's committed or left out as one.
type Bundle = set(pledge_id: Int, number: Int) | single(pledge_id: Int, part_id: Int)

// Nothing ties two lines together but being in one collector's set.
pub proof fn only_sets_are_tied(a: PledgedLine, b: PledgedLine) {
  require a.bundle() == b.bundle(), a.pledge_id != b.pledge_id or a.part_id != b.part_id
  claim a.pledge_id == b.pledge_id and a.set_number is not none and a.set_number == b.set_number
}

fn PledgedLine.bundle(self) -> Bundle {
  if @set_number is some(number) { :set(@pledge_id, number) } else { :single(@pledge_id, @part_id) }
}

// `terms` has the parts that can be made, by their ids.
pub type Decision { left_out: Set<Bundle>, pub readonly terms: Map<Int, Terms> }

pub fn Decision.includes(self, line: PledgedLine) -> Bool { not @left_out.has(line.bundle()) }

// A set is committed together or left out together.
pub proof fn sets_stay_together(decision: Decision, a: PledgedLine, b: PledgedLine) {
  require a.pledge_id == b.pledge_id, a.set_number is not none, a.set_number == b.set_number
  claim decision.includes(a) == decision.includes(b)
}

// What the line's collector has to pay for it, which is nothing if it's left out.
pub fn Decision.cost_of(self, line: PledgedLine) -> Money {
  claim result.units == @cents_for(line)

  if @includes(line) { @terms[line.part_id].unit_price * line.quantity } else { 0 }
}

pub spec fn Decision.cents_for(self, line: PledgedLine) -> Int {
  if @includes(line) and @terms.get(line.part_id) is some(terms) {
    line.quantity * terms.unit_price.units
  } else {
    0
  }
}

pub fn Decision.is_viable(self) -> Bool { not @terms.is_empty() }

pub fn decide(quotes: Quotes, lines: [PledgedLine]) -> Decision {
  // Nobody is committed above their top price.
  claim every line in lines {
    if result.includes(line) {
      result.terms.get(line.part_id) is some(terms) and terms.unit_price <= line.top_price
    }
  }

  // A part's run is just the pieces that are committed, and they earn its price.
  claim every part_id, terms in result.terms {
    terms.quantity == demand(lines, result.left_out, part_id)
      and quotes.get(part_id) is some(tiers)
      and earns(tiers, terms.quantity, terms.unit_price)
  }

  // Nobody is left out of a run that could have included them, whoever else it left out.
  claim every others: Set<Bundle> {
    if could_run(quotes, lines, others) { keeps_as_many(lines, result.left_out, others) }
  }

  claim result.is_viable() == any line in lines { result.includes(line) }
  claim terminates

  var left_out = Set<Bundle>()
  loop {
    invariant every others: Set<Bundle> {
      if could_run(quotes, lines, others) { keeps_as_many(lines, left_out, others) }
    }

    decreases remaining(lines, left_out)

    terms = terms_without(quotes, lines, left_out)
    prove every others: Set<Bundle> {
      if could_run(quotes, lines, others) {
        every line in lines { others.has(line.bundle()) or accepts(line, terms) }
      }
    } by {
      larger_runs_cost_no_more(quotes, lines, left_out, others)
    }

    refused = lines.filter(line => not accepts(line, terms) and not left_out.has(line.bundle()))
    if refused.is_empty() { return Decision { left_out, terms } }

    spec before = left_out
    for line in refused { left_out.add(line.bundle()) }
    prove left_out.has(refused[0].bundle())
    proof fewer_remain(lines, before, left_out, refused[0])
  }
}

// Whether all who aren't left out can have their pieces within their top prices.
spec fn could_run(quotes: Quotes, lines: [PledgedLine], left_out: Set<Bundle>) -> Bool {
  every line in lines {
    left_out.has(line.bundle()) or can_afford(quotes, lines, left_out, line)
  }
}

spec fn can_afford(
  quotes: Quotes,
  lines: [PledgedLine],
  left_out: Set<Bundle>,
  line: PledgedLine,
) -> Bool {
  quotes.get(line.part_id) is some(tiers)
    and allows(tiers, demand(lines, left_out, line.part_id), line.top_price)
}

// Whether `left_out` keeps every line that `others` keeps.
spec fn keeps_as_many(lines: [PledgedLine], left_out: Set<Bundle>, others: Set<Bundle>) -> Bool {
  every line in lines {
    if left_out.has(line.bundle()) { others.has(line.bundle()) }
  }
}

proof fn larger_runs_cost_no_more(
  quotes: Quotes,
  lines: [PledgedLine],
  left_out: Set<Bundle>,
  others: Set<Bundle>,
) {
  require could_run(quotes, lines, others), keeps_as_many(lines, left_out, others)
  claim every line in lines {
    others.has(line.bundle()) or can_afford(quotes, lines, left_out, line)
  }

  // Keeping more lines wants at least as many of each part, and so reaches every tier that fewer
  // do.
  prove every part_id: Int {
    demand(lines, others, part_id) <= demand(lines, left_out, part_id)
  }
}

spec fn remaining(lines: [PledgedLine], left_out: Set<Bundle>) -> Int {
  lines.count(line => not left_out.has(line.bundle()))
}

proof fn fewer_remain(
  lines: [PledgedLine],
  before: Set<Bundle>,
  after: Set<Bundle>,
  gone: PledgedLine,
) {
  require keeps_as_many(lines, before, after)
  require lines.has(gone), after.has(gone.bundle()), not before.has(gone.bundle())
  claim remaining(lines, after) < remaining(lines, before)
}

// How many pieces of a part are wanted by those who aren't left out.
spec fn demand(lines: [PledgedLine], left_out: Set<Bundle>, part_id: Int) -> Int {
  lines.sum(line => pieces(line, left_out, part_id))
}

spec fn pieces(line: PledgedLine, left_out: Set<Bundle>, part_id: Int) -> Int {
  if line.part_id == part_id and not left_out.has(line.bundle()) { line.quantity } else { 0 }
}

fn accepts(line: PledgedLine, terms: Map<Int, Terms>) -> Bool {
  terms.get(line.part_id) is some(offer) and offer.unit_price <= line.top_price
}

fn terms_without(quotes: Quotes, lines: [PledgedLine], left_out: Set<Bundle>) -> Map<Int, Terms> {
  claim every part_id, terms in result {
    terms.quantity == demand(lines, left_out, part_id)
      and quotes.get(part_id) is some(tiers)
      and earns(tiers, terms.quantity, terms.unit_price)
  }

  claim every line in lines {
    if can_afford(quotes, lines, left_out, line) { accepts(line, result) }
  }

  claim every _, terms in result { terms.quantity > 0 }

  var terms = Map<Int, Terms>()
  counts = count_pieces(lines, left_out)
  for part_id, quantity in counts {
    invariant every line in lines {
      if counts.has(line.part_id)
          and not _rest.has(line.part_id)
          and can_afford(quotes, lines, left_out, line) {
        accepts(line, terms)
      }
    }

    tiers = quotes.get(part_id) else panic("every line is for one of the run's parts")
    if quote.price_for(tiers, quantity) is some(unit_price) {
      terms[part_id] = Terms { quantity, unit_price }
    }
  }

  terms
}

fn count_pieces(lines: [PledgedLine], left_out: Set<Bundle>) -> Map<Int, Int> {
  claim every part_id: Int {
    (result.get(part_id) else 0) == demand(lines, left_out, part_id)
  }

  var counts = Map<Int, Int>()
  for at, line in lines {
    invariant every part_id: Int {
      (counts.get(part_id) else 0) == demand(lines[..at], left_out, part_id)
    }

    if not left_out.has(line.bundle()) { counts.get_or_insert(line.part_id, 0) += line.quantity }
  }

  counts
}
