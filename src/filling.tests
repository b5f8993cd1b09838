// Shares the good pieces among orders of 2, 3 and 1.
fn shares_of(good: Pieces, shipped: [Pieces; 3] = [0, 0, 0]) -> List<Int>? {
  quantities: List<Pieces> = [2, 3, 1]
  share_out(List.filled_by(3, i => Need { quantity: quantities[i], shipped: shipped[i] }), good)
}

expect shares_of(4) == some([2, 2, 0])
expect shares_of(0) == some([0, 0, 0])
expect shares_of(9) == some([2, 3, 1])
expect share_out([], 9) == some([])

test "each order has its shipped pieces, and the others go in line" {
  expect shares_of(4, shipped: [0, 1, 1]) == some([2, 1, 1])
  expect shares_of(3, shipped: [0, 1, 1]) == some([1, 1, 1])
  expect shares_of(2, shipped: [0, 1, 1]) == some([0, 1, 1])
  expect shares_of(1, shipped: [0, 1, 1]) is none
}

fn run_of_50(batches: [Batch]) -> Progress {
  progress_after(50, batches) else panic("these are small")
}

const first = Batch { good: 17, rejected: 3 }

test "rejected pieces are owed until they're remade" {
  expect run_of_50([first]).remakes == 3 and run_of_50([first]).to_come() == 33
  expect run_of_50([first, Batch { good: 28, rejected: 2 }]).remakes == 5
  expect run_of_50([first, Batch { good: 2, rejected: 1, is_remake: true }]).remakes == 1
  expect run_of_50([first, Batch { good: 4, is_remake: true }]).remakes == 0
}

test "extra good pieces stand in for remakes, and then are spare" {
  expect run_of_50([first, Batch { good: 32 }]).remakes == 1
  over = run_of_50([first, Batch { good: 35, rejected: 4 }])
  expect over.remakes == 0 and over.to_come() == 0 and over.spare() == 2
}

test "a batch that would overflow a count is refused" {
  expect run_of_50([first]).after(Batch { good: 1_000_000_000 }) is none
}

test "a remake batch that's larger than what was owed leaves its own rejects to remake" {
  larger = run_of_50([first, Batch { good: 5, rejected: 4, is_remake: true }])
  expect larger.remakes == 4 and larger.to_come() == 28
}

test "a run that's rejected over and over is only owed once" {
  scrap = Batch { good: 0, rejected: 50 }
  expect run_of_50([scrap, scrap, Batch { ..scrap, is_remake: true }]).remakes == 50
}
