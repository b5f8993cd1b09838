// Decides who is in a run, and at what price.
//
// A buyer who drops out shrinks the run, which can raise its price past the next buyer's limit, and
// a set carries that from one part to another. So this starts with everyone in, and leaves out
// those who refuse the price until all who remain accept it. Prices only rise along the way, so
// nobody who was left out could have come back, and the order of the pledges makes no difference.
import sql { Row }
import ./money { Price }
import ./quote { Tier, earns }

pub type Quantity = Int where 1 <= it <= 1000

// One part of one pledge. A pledge's lines that have the same `set_number` are a set.
pub data Line is Row {
  pledge_id: Int,
  part_id: Int,
  quantity: Quantity,
  top_price: Price,
  set_number: Int?,
}

// Each part's tiers, by its id.
pub type Quotes = Map<Int, List<Tier>>

// How many of a part are made, and what each of its buyers pays for one.
pub data Terms { quantity: Int, unit_price: Price }

// What's committed or left out as one.
type Bundle = set(pledge_id: Int, number: Int) | single(pledge_id: Int, part_id: Int)

fn Line.bundle(self) -> Bundle {
  if @set_number is some(number) { :set(@pledge_id, number) } else { :single(@pledge_id, @part_id) }
}

// `terms` has the parts that can be made, by their ids.
pub type Decision { left_out: Set<Bundle>, pub readonly terms: Map<Int, Terms> }

pub fn Decision.includes(self, line: Line) -> Bool { not @left_out.has(line.bundle()) }

// A set is committed together or left out together.
pub proof fn sets_stay_together(decision: Decision, a: Line, b: Line) {
  require a.pledge_id == b.pledge_id, a.set_number is not none, a.set_number == b.set_number
  claim decision.includes(a) == decision.includes(b)
}

pub fn Decision.is_viable(self) -> Bool { not @terms.is_empty() }

pub fn decide(quotes: Quotes, lines: [Line]) -> Decision {
  // Nobody is committed above their top price.
  claim every line in lines {
    if result.includes(line) {
      result.terms.get(line.part_id) is some(terms) and terms.unit_price <= line.top_price
    }
  }

  // A part's run is just the pieces that are committed, and they earn its price.
  claim every part_id, terms in result.terms {
    terms.quantity == demand(lines, result.left_out, part_id)
      and quotes.get(part_id) is some(tiers)
      and earns(tiers, terms.quantity, terms.unit_price)
  }

  var left_out = Set<Bundle>()
  loop {
    terms = terms_without(quotes, lines, left_out)
    refused = lines.filter(line => not left_out.has(line.bundle()) and not accepts(line, terms))
    if refused.is_empty() { return Decision { left_out, terms } }
    for line in refused { left_out.add(line.bundle()) }
  }
}

// How many pieces of a part are wanted by those who aren't left out.
spec fn demand(lines: [Line], left_out: Set<Bundle>, part_id: Int) -> Int {
  lines.sum(line => pieces(line, left_out, part_id))
}

spec fn pieces(line: Line, left_out: Set<Bundle>, part_id: Int) -> Int {
  if line.part_id == part_id and not left_out.has(line.bundle()) { line.quantity } else { 0 }
}

fn accepts(line: Line, terms: Map<Int, Terms>) -> Bool {
  terms.get(line.part_id) is some(offer) and offer.unit_price <= line.top_price
}

fn terms_without(quotes: Quotes, lines: [Line], left_out: Set<Bundle>) -> Map<Int, Terms> {
  claim every part_id, terms in result {
    terms.quantity == demand(lines, left_out, part_id)
      and quotes.get(part_id) is some(tiers)
      and earns(tiers, terms.quantity, terms.unit_price)
  }

  var terms = Map<Int, Terms>()
  for part_id, quantity in count_pieces(lines, left_out) {
    tiers = quotes.get(part_id) else panic("every line is for one of the run's parts")
    if quote.price_for(tiers, quantity) is some(unit_price) {
      terms[part_id] = Terms { quantity, unit_price }
    }
  }

  terms
}

fn count_pieces(lines: [Line], left_out: Set<Bundle>) -> Map<Int, Int> {
  claim every part_id: Int {
    (result.get(part_id) else 0) == demand(lines, left_out, part_id)
  }

  var counts = Map<Int, Int>()
  for at, line in lines {
    invariant every part_id: Int {
      (counts.get(part_id) else 0) == demand(lines[..at], left_out, part_id)
    }

    if not left_out.has(line.bundle()) { counts.get_or_insert(line.part_id, 0) += line.quantity }
  }

  counts
}
