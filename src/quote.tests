fn tier(min_quantity: RunSize, unit_price: Price) -> Tier { Tier { min_quantity, unit_price } }

test "a tier is earned at exactly its quantity" {
  tiers = [tier(10, 90), tier(25, 60.50)]
  expect price_for(tiers, 0) is none and price_for(tiers, 9) is none
  expect price_for(tiers, 10) == some(90) and price_for(tiers, 24) == some(90)
  expect price_for(tiers, 25) == some(60.50) and price_for(tiers, 1_000_001) == some(60.50)
}

test "a quote has rising quantities and falling prices" {
  expect Quote.of([tier(10, 90)]) is not none
  expect Quote.of([tier(10, 90), tier(11, 89.99)]) is not none
  expect Quote.of([]) is none
  expect Quote.of([tier(10, 90), tier(10, 60)]) is none
  expect Quote.of([tier(10, 90), tier(25, 90)]) is none
  expect Quote.of([tier(25, 60), tier(10, 90)]) is none
}
