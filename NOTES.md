# Notes

## Open questions
SPEC.md is a brief, so these were decided here. Each says what the service does today.

- **Is a top price for one piece, or for a whole order?** For one piece of one part. A set is left
  out if any of its parts costs too much, even if the others come in cheap.
- **May a deposit be partly applied and partly refunded?** Yes. "In full" is read as "to the last
  cent": a deposit goes toward whatever was ordered, and all that's over is refunded.
- **Who takes the money?** The restorer does, outside the service, and records it here. A pledge
  only counts toward a run once its deposit has been recorded.
- **Who says when a run starts?** The service says whether it's viable, and the restorer starts it.
  There's no deadline, since a collector can withdraw until then.
- **Does a set have to be filled together too?** No, only committed together. Each part has its own
  line, so one part of a set may be filled before another.
- **What if the maker gives up partway?** A run can be canceled, with everything refunded, until
  its first good piece arrives. After that the remaining orders wait, since the brief doesn't say
  what someone with half a set should pay.
- **Can a mistyped batch or payment be taken back?** No, and nor can a piece that's found faulty
  after it was recorded as good. Either would mean taking back what a collector has been shown.
- **How private is a top price once the run has started?** It's never shown, but the result hints at
  it. A collector who moves up at the start can tell that someone ahead was left out, and in a small
  run may guess who refused the price. A restorer sees every top price, even if they pledge too.
- **What about a payment that arrives after a cancel?** It's refused, as an overpayment is, so the
  restorer has to return it with no record here. It could instead be owed back, like a late deposit.
- **Is every restorer trusted for good?** Yes. Any can add another, or take a new token for anyone
  but the admin, and no route lists or closes accounts. To be sure that one is shut out, the admin
  has to replace the token of every account that they could have reached.

## Rules that must always hold
1. Nobody is committed above their top price.
2. A run starts only if the committed quantity earns its price.
3. Parts ordered as a set are committed together or left out together.
4. Nobody is left out of a run that could have included them.
5. Every deposit is applied or refunded in full, and only once.
6. Good pieces go to those who pledged first, and nobody gets more than they ordered.
7. No collector sees or changes another's pledge.
8. Until a run starts, nothing that a collector is told about it depends on another's top price.
9. Only a pledge whose deposit has come is ordered, and only for parts of its own run.
10. A part's counts of good and rejected pieces are the sums of its batches.
11. An account has at most one token that works.

## Other rules
- A run's parts, tiers and deposit can't be changed once it's offered.
- A run is viable if any one of its parts is. Starting it drops the others for good.
- Nothing is added to a run to reach a cheaper tier. The restorer may pledge like anyone else.
- The deposit is the run's percentage of the pledge at its top prices, rounded up to the cent, and
  is paid in one piece.
- A pledge whose deposit hasn't come lapses when the run starts. A late deposit is owed back.
- A line is committed for its whole quantity or not at all, and all of a part's buyers pay one price.
- A collector has one waiting pledge in a run, with one line for each part. To change it, they
  withdraw and pledge again, at the back of the line.
- A place in line goes by when the pledge was made, and not by its price or when its deposit came.
  Before the start, it counts everyone ahead who hasn't withdrawn.
- An order is filled whether or not its balance has been paid, and may be filled over several batches.
- A balance can be paid in parts, but not overpaid.
- Each piece that's rejected is a remake, unless it was itself one. Good pieces in a remake batch
  clear those, as do extra good pieces once the rest have come. Any beyond the run's size are spare.
- A batch that's marked `is_remake` holds at most the remakes that were owed. Its other pieces are
  first tries, so their rejects are new remakes.
- Only the restorer sees a forecast, since it could give away other collectors' top prices.
- All amounts are in one currency, with two decimal places.
- A run has up to 20 parts of 10 tiers each, and 2,000 waiting pledges. A collector may pledge to it
  20 times. A line is for up to 1,000 pieces, at up to 100,000.00 each.
- The writes to one run take turns, so they wait a few seconds while a large run starts or ends.
  Other runs only wait if so many are in that queue that they hold all of a server's connections.
