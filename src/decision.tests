import ./quote { RunSize }

const ramp = 1
const flap = 2

fn tiers(steps: [(RunSize, Price)]) -> List<Tier> {
  steps.map(((min_quantity, unit_price)) => Tier { min_quantity, unit_price })
}

fn quotes() -> Quotes {
  Map.of_pairs([(ramp, tiers([(3, 90), (5, 70), (8, 50)])), (flap, tiers([(2, 20), (4, 10)]))])
}

fn wants(pledge_id: Int, part_id: Int, quantity: Quantity, top_price: Price) -> PledgedLine {
  PledgedLine { pledge_id, part_id, quantity, top_price, set_number: none }
}

fn PledgedLine.in_set(self) -> PledgedLine { PledgedLine { ..self, set_number: 1 } }

fn who_is_in(lines: [PledgedLine]) -> List<Bool> {
  decision = decide(quotes(), lines)
  lines.map(line => decision.includes(line))
}

test "a run with no pledges, or too few, isn't viable" {
  expect not decide(quotes(), []).is_viable()
  expect not decide(quotes(), [wants(1, ramp, 2, 500)]).is_viable()
}

test "buyers who only afford the price together are all in, at exactly their top price" {
  lines = [wants(1, ramp, 4, 50), wants(2, ramp, 4, 50)]
  expect decide(quotes(), lines).terms
    == Map.of_pairs([(ramp, Terms { quantity: 8, unit_price: 50 })])
}

test "one buyer's leaving prices out the next" {
  lines = [wants(1, ramp, 3, 90), wants(2, ramp, 2, 69.99), wants(3, ramp, 3, 49.99)]
  expect who_is_in(lines) == [true, false, false]
  expect decide(quotes(), lines).terms.get(ramp) == some(Terms { quantity: 3, unit_price: 90 })
}

test "a set that's left out takes its other parts' pieces with it" {
  others = [wants(2, flap, 2, 20), wants(3, flap, 1, 10)]
  (ramps, flaps) = (wants(1, ramp, 1, 90), wants(1, flap, 1, 20))
  expect who_is_in([ramps, flaps, others[0], others[1]]) == [false, true, true, true]
  expect who_is_in([ramps.in_set(), flaps.in_set(), others[0], others[1]])
    == [false, false, true, false]
}

test "two collectors' sets are separate, though they have the same number" {
  expect who_is_in([wants(1, ramp, 1, 90).in_set(), wants(2, flap, 2, 20).in_set()])
    == [false, true]
}

// ## A slow model, which tries every choice of lines
type Few = Int where 1 <= it <= 3
type Limit = Int where 1 <= it <= 10
data Wish { quantity: Few, tens: Limit, is_in_set: Bool }
data Collector { ramps: Wish?, flaps: Wish? }

fn lines_of(collectors: [Collector]) -> List<PledgedLine> {
  var lines = List<PledgedLine>()
  for id, collector in collectors {
    for (part_id, wanted) in [(ramp, collector.ramps), (flap, collector.flaps)] {
      wish = wanted else continue
      line = wants(id, part_id, wish.quantity, money.Money.units(wish.tens * 1000))
      lines.push(if wish.is_in_set { line.in_set() } else { line })
    }
  }

  lines
}

fn could_run(lines: [PledgedLine], chosen: [PledgedLine]) -> Bool {
  chosen.all(line => {
    quantity = chosen.filter(other => other.part_id == line.part_id).sum(other => other.quantity)
    set = lines.filter(other => other.pledge_id == line.pledge_id and other.set_number is not none)
    quotes()[line.part_id]
        .any(tier => tier.min_quantity <= quantity and tier.unit_price <= line.top_price)
      and (line.set_number is none or set.all(other => chosen.has(other)))
  })
}

test "the run is the largest that any choice of lines could make" (collectors: [Collector; 5]) {
  lines = lines_of(collectors)
  var largest = List<PledgedLine>()
  for mask in 0..(1 << lines.size) {
    var chosen = List<PledgedLine>()
    for i, line in lines {
      if ((mask >> i) & 1) == 1 { chosen.push(line) }
    }

    if chosen.size > largest.size and could_run(lines, chosen) { largest = chosen }
  }

  decision = decide(quotes(), lines)
  expect lines.filter(line => decision.includes(line)) == largest
  expect decision.is_viable() == not largest.is_empty()
}
