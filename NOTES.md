# Notes

## Open questions
There are none.

## Rules that must always hold
1. Nobody is committed above their top price.
2. A run starts only if the committed quantity earns its price.
3. Parts ordered as a set are committed together or left out together.
4. Nobody is left out of a run that could have included them.
5. A pledge is only ordered if its deposit has come and hasn't been taken back, and only for parts
   of its own run.
6. A start that names its run sizes makes exactly those, or nothing.
7. Every deposit is applied or refunded in full, and only once, unless it's taken back as a mistake.
   Nobody is refunded more than they sent.
8. A part's counts of good and rejected pieces are the sums of its batches that aren't void.
9. Good pieces go to those who pledged first, except that a close passes over a set that can't be
   finished, and a shipped piece stays with its order, and on its bill, until its own shipment is
   voided. Nobody gets more than they ordered.
10. A close never raises a bill, and takes pieces only from a set that can't be finished. After it,
    nobody is billed for a piece that they don't get, or for part of a set, and all else that they
    paid is owed back or refunded.
11. No piece is shipped twice, or before it's filled and paid for, or without the rest of its set.
12. A void or a correction erases no record, and counts only once.
13. An order has one collector at a time, and only the restorer can change who that is. A handover
    passes on the whole order, and moves no piece, no place and no cent.
14. No collector sees or changes another's pledge, address or shipments, even after a handover.
15. Until a run starts, nothing that a collector is told about it depends on another's top price.
16. An account has at most one token that works. Only the admin can make a restorer, or a token for
    one.

## Other rules
**Runs and pledges**
- A run's parts, tiers and deposit can't be changed once it's offered.
- A run has up to 20 parts of 10 tiers each, and 2,000 waiting pledges. A collector may pledge to it
  20 times. A line is for up to 1,000 pieces, at up to 100,000.00 each.
- A collector has one waiting pledge in a run, with one line for each part. To change it, they
  withdraw and pledge again, at the back of the queue. The restorer may pledge like anyone else.
- A top price below its part's cheapest tier gets 400 `below_every_tier`. That's checked after
  `not_open` and `unknown_part`, and before `already_pledged` and a run's limits.
- A line that's alone in its set is still a set, so a close fills it whole or not at all, and it
  ships whole. A collector who would take some of its pieces should leave out `set_number`.
- The writes to one run take turns, so they wait a few seconds while a large run starts or ends.
  Other runs only wait if so many are in that queue that they hold all of a server's connections.

**Starting**
- A run is viable if any one of its parts is, and has no deadline. Starting it drops the other parts
  for good.
- A line is committed for its whole quantity or not at all, and all of a part's buyers pay one price.
- A start is refused with the first of these that applies: 400 if its `run_sizes` is empty or isn't
  whole numbers with commas between, `not_open`, `forecast_changed` if that isn't each part's run
  size in the forecast's order, and `not_viable`. Only sizes are compared, and not who the buyers are.
- At the start, a pledge whose deposit hasn't come is `lapsed`, and any other with no committed line
  is `left_out`.
- A start may hint at top prices, since a collector who moves up can tell that someone was left out.

**Money**
- All amounts are in one currency, with two decimal places.
- A deposit is paid in one piece. One that comes after its pledge has ended is taken, and owed back.
- A balance can be paid in parts, and only a late payment may exceed it. A pledge that's `canceled`,
  or is an order in a closed run, takes one if its deposit has come and its `received` would be no
  more than the whole pledge at its top prices. That counts lines that were left out, and money that
  was refunded.
- A correction is for no more than the payments that haven't been corrected, or else for exactly the
  deposit. After a refund, one that's more than the `refund_due` gets `already_refunded`. It counts
  in `corrected`, which may come to 997 billion, and `received` leaves it out. It's taken even if it
  leaves shipped pieces unpaid. A pledge whose deposit is taken back keeps its status and its place,
  and is like one whose deposit hasn't come.

**Filling**
- Each part has its own queue, so a set may be filled part by part until a close. Before the start,
  a place counts everyone ahead who hasn't withdrawn, whether or not their deposit has come.
- An order is filled whether or not its balance has been paid.
- Each piece that's rejected is a remake, unless it was itself one. Good pieces in a remake batch
  clear those, as do extra good pieces once the rest have come. Any beyond the run's size are spare.
  A batch that's marked `is_remake` holds at most the remakes that were owed. Its other pieces are
  first tries, so their rejects are new remakes.
- A batch can only be voided while its run stands as started, and not so as to leave fewer good
  pieces than are shipped (`already_shipped`). Shipped pieces stay where they are, and all else is as
  if only the other batches had been recorded, in their order.
- A void, a correction, a refund or a close can't be taken back, and a second void gets
  `already_void`. What was voided or corrected may be recorded afresh.

**Closing**
- As a close deals out the unshipped pieces, a line in no set takes what's left, up to its quantity.
  An order that gets no pieces is `canceled`. Run sizes and unit prices stay as they were at the start.
- In a closed run, no line has a place, nothing is to come or to be remade, and the good pieces that
  nobody took are spare. It takes no pledge, start, batch, batch's void or cancel, but money,
  addresses, shipments and handovers are recorded. A shipment's void then changes no fill and no bill.

**Shipping**
- An address has 1 to 500 characters, not all white space, and is kept just as it was sent.
- A pledge's `to_pay` is its shipped and ready pieces at the run's prices, less its `applied` money,
  and never below 0.
- The packing list has each order with a ready piece, even one that's unpaid or has no address.
- A shipment is refused with the first of these that applies: `not_ready` if it has more of any part
  than the pledge has ready, `split_set` if it has some of a set's pieces but not all, `no_address`,
  and `not_paid` if `applied` doesn't cover its pieces and those already shipped.
- A shipment's lines are shown by part id, and its `tracking` has up to 100 characters.

**Handovers**
- An order can go to any account, even one that has another order in the run, and can be handed on
  or back. It keeps its id. Whatever is due on it, either way, is the new collector's, and the former
  one gets 404 for it. Even handing it back removes its address, but a handover to the account that
  already has it changes nothing.
- A handover is refused with the first of these that applies: 404 for the pledge, `unknown_account`,
  and `not_ordered`.
- A collector sees the shipments that were recorded under them whenever the order is theirs. Each
  line's `shipped` counts everyone's, and the restorer can void any. If an address or a shipment is
  retried under its key once the order has another collector, it gets 409 `already_done` in place of
  its first reply.

**Accounts**
- Restorers are trusted, and see every top price. Any but the admin gets 403 for adding a restorer,
  or for a restorer's token, even their own. Account 1's token gets `token_is_a_setting`, whichever
  restorer asks.
- A new account's name has 1 to 100 characters, not all white space. No route closes an account or
  changes its role, so the admin shuts a restorer out by replacing their token.
