// Whatever has happened since, a request that recorded money or pieces does nothing if it comes
// again. The restorer here only sends a key where the server insists on one.
import json
import keys
import server/scenarios { TestClient }
import ./filling { Batch }
import ./money { Money }
import ./scene {
  add_collector, add_run, amount, cancel, outstanding, pledge, ramp, restorer, set_address, start,
  want, with_server, withdraw,
}

with scenarios
with Keys, KeyChecks = scene.fake_keys()

data Request { client: TestClient, path: Text, body: Text }

fn Request.send(self) -> Int { @client.post(@path, @body).status() }

type Books { recorded: List<Request> = [] }

fn Books.repeat_all(self) {
  before = outstanding().body
  for request in @recorded {
    _ = request.send()
    expect outstanding().body == before
  }
}

fn Books.record(edit self, path: Str, body: Str) {
  @repeat_all()
  var request = Request { client: restorer(), path, body }
  var status = request.send()
  if status == 400 {
    request.client = restorer().with_header("idempotency-key", "{@recorded.size}")
    status = request.send()
  }

  expect status is 200 | 201
  @recorded.push(request)
}

fn Books.transfer(edit self, kind: Str, due: Money) {
  if due > 0 {
    @record("/pledges/1/{kind}", json.object().put("amount", due).finish())
  }
}

type Ending = withdrawn | canceled | filled | closed

test "no deposit, payment, correction, refund, batch, shipment or void is counted twice, however late it's repeated" {
  // The order is for 270, and the deposit is nothing, or half as much, or the same, or a multiple.
  // So later amounts often equal earlier ones.
  (deposit_percent, top_price) = (each(0, 50, 100), each<Money>(90, 180, 360))
  ending = each(Ending.all)
  with_server(() => {
    (ann, _) = (add_collector("ann"), add_run(deposit_percent))
    _ = pledge(ann, [want(ramp, 3, top_price)])
    var books = Books {}
    books.transfer("deposit", amount(1, "deposit_due"))
    if ending == :withdrawn {
      expect withdraw(1, by: ann).status() == 200
    } else {
      expect start().status() == 200
      books.transfer("refunds", amount(1, "refund_due"))
      payment = amount(1, "balance_due").div(2, :down)
      books.transfer("payments", payment)
      books.transfer("corrections", payment.div(3, :down))
      batch = Batch { good: if ending is :filled | :closed { 1 } else { 0 }, rejected: 1 }
      books.record("/parts/1/batches", json.encode(batch))
      books.record("/parts/1/batches", json.encode(Batch { good: 40 }))
      books.record("/parts/1/batches/2/void", "")
    }

    if ending is :filled | :closed {
      // Once the first parcel is voided, its ramp is ready again.
      expect set_address(1, "1 Elm St").status() == 200
      books.transfer("payments", max(90 - amount(1, "applied"), 0))
      parcel = `{"lines":[{"part_id":1,"quantity":1}]}`
      books.record("/pledges/1/shipments", parcel)
      books.record("/pledges/1/shipments/1/void", "")
      books.record("/pledges/1/shipments", parcel)
    }

    if ending == :canceled { expect cancel().status() == 200 }
    if ending == :closed { books.record("/runs/1/close", "") }
    books.transfer("refunds", amount(1, "refund_due"))
    if ending is :canceled | :closed {
      late = (top_price * 3 - amount(1, "received")).div(3, :down)
      books.transfer("payments", late)
      books.transfer("corrections", late.div(3, :down))
    }

    books.repeat_all()
  })
}
