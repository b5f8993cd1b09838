# Short Run Parts Preorders

An HTTP service on Postgres for a restorer who has obsolete pinball parts remade. Collectors pledge
quantities, top prices and sets. The service finds the largest run whose prices the remaining buyers
accept, turns their pledges into orders, and fills those in line as good pieces arrive. It says
what to pack, records what has been shipped, and lets an order follow its machine to a new owner. It
keeps track of deposits, balances and refunds, but the money itself changes hands elsewhere, as does
postage.

## Running it
With Postgres 14 or later installed, this builds it and serves it on a development database:

    export ADMIN_TOKEN=$(openssl rand -hex 16)
    stet build
    sh kit/bin/with-database tmp/main &

ADMIN_TOKEN is the only token of account 1, the admin, who is the first restorer. To replace it,
restart with another. The service listens on HOST and PORT, which are 127.0.0.1 and 8080 by default.
In production, set DATABASE_URL, and put the names that it answers to in HOSTS.

Before you upgrade from a build that has no `GET /accounts`, stop every copy of it. Those can't read
a waiting pledge whose deposit was taken back, and let any restorer make another or take their
token. Afterward, have the admin look through that list, and replace each restorer's token.

Once it's up, this takes one run from its offer to its first parcel:

    api() { token=$1 path=$2; shift 2; curl -s -w '\n' "127.0.0.1:8080$path" -H "Authorization: Bearer $token" "$@"; }

    api $ADMIN_TOKEN /runs --json '{"title": "Fathom", "deposit_percent": 20, "parts": [{"name": "Ramp",
      "tiers": [{"min_quantity": 3, "unit_price": 90}, {"min_quantity": 10, "unit_price": 60}]}]}'
    api $ADMIN_TOKEN /accounts --json '{"name": "Ann", "role": "collector"}'
    ANN=$(api $ADMIN_TOKEN /accounts/2/token -X POST | cut -d '"' -f 4)

    api $ANN /runs/1/pledges --json '{"lines": [{"part_id": 1, "quantity": 3, "top_price": 100}]}'
    api $ADMIN_TOKEN /pledges/1/deposit --json '{"amount": 60}'
    api $ADMIN_TOKEN /runs/1/forecast
    api $ADMIN_TOKEN '/runs/1/start?run_sizes=3' -X POST

    api $ADMIN_TOKEN /parts/1/batches --json '{"good": 2, "rejected": 1}' -H 'Idempotency-Key: first-box'
    api $ANN /pledges/1                    # 2 filled, first in line for the third, and a balance of 210.00
    api $ADMIN_TOKEN /runs/1/outstanding   # that balance, and 1 remake

    api $ANN /pledges/1/address --json '{"address": "1 Elm St, York"}'
    api $ADMIN_TOKEN /runs/1/packing       # 2 ready, once Ann has paid 120.00 more
    api $ADMIN_TOKEN /pledges/1/payments --json '{"amount": 120}' -H 'Idempotency-Key: first-check'
    api $ADMIN_TOKEN /pledges/1/shipments --json '{"lines": [{"part_id": 1, "quantity": 2}]}' \
      -H 'Idempotency-Key: first-parcel'

## Routes
| Anyone who's signed in | |
|-|-|
| `GET /runs`, `GET /runs/:id` | The runs, and one's parts, tiers and final prices |
| `POST /runs/:id/pledges` | Pledges `lines` of `part_id`, `quantity` and `top_price`. Lines with the same `set_number` are a set. No top price may be below its part's cheapest tier |
| `GET /pledges?run_id=`, `GET /pledges/:id` | Your pledges, and one's `address`, `to_pay` and lines, with what's `ready` and `shipped` and their places in line. The restorer sees everyone's |
| `POST /pledges/:id/withdraw` | Withdraws your pledge, until its run starts |
| `POST /pledges/:id/address` | Sets your pledge's `address`, at any time. The restorer may set anyone's |
| `GET /pledges/:id/shipments` | What has been sent to you for your pledge, and to where. The restorer sees all of anyone's |

| The restorer | |
|-|-|
| `POST /accounts`, `POST /accounts/:id/token` | Adds a `collector` or a `restorer`, and gives them a new token, which ends their last. Only the admin does either for a restorer |
| `GET /accounts` | Each account's `id`, `name` and `role` |
| `POST /runs` | Offers a run |
| `GET /runs/:id/forecast` | What would be made, and at what prices, if it started now |
| `POST /runs/:id/start?run_sizes=` | Makes orders of its pledges. Give it the forecast's run sizes, as in `4,2`, and it makes exactly those or gets `forecast_changed` |
| `POST /runs/:id/cancel` | Owes all of its money back |
| `POST /runs/:id/close` | Ends a started run with the pieces that have come, and bills for just those |
| `POST /pledges/:id/deposit`, `/payments`, `/refunds` | Records an `amount` that has changed hands. After a cancel or a close, a payment may exceed the balance, and the rest is owed back |
| `POST /pledges/:id/corrections` | Takes an `amount` that was recorded by mistake off its payments. If it has none and isn't an order, takes back its whole deposit |
| `POST /pledges/:id/handover` | Gives an order to the account `collector_id`, with its place in line, its pieces and its money. Its address is removed, and the new collector isn't shown the shipments that went to others |
| `POST /parts/:id/batches`, `GET /parts/:id/batches` | Records `good` and `rejected` pieces, with `is_remake` if they replace rejects, and says who gets them |
| `POST /parts/:id/batches/:batch_id/void` | Takes a batch out of the counts and the fills, unless that leaves fewer good pieces than are shipped. It stays listed, with `is_void` |
| `GET /runs/:id/packing` | The orders that have pieces ready, with each one's address and what's `to_pay` first |
| `POST /pledges/:id/shipments` | Records a parcel's `lines` of `part_id` and `quantity`, and any `tracking`. They have to be ready and paid for |
| `POST /pledges/:id/shipments/:shipment_id/void` | Counts its pieces as not shipped. It stays listed, with `is_void` |
| `GET /runs/:id/outstanding` | Balances, refunds, remakes and how many of each part are shipped |

A list takes `limit`, and `after` with the last page's `next`. A payment, a correction, a refund, a
batch or a shipment needs an `Idempotency-Key` header, so that a retry within a day isn't counted
twice. An error is `{"error": …}`, with a `code` if it's a conflict.

## Limits
- An order's deposit can't be corrected, nor can money that has been refunded.
- A restorer who has been shut out may still hold tokens that they took for collectors. Each works
  until that collector is given a new one.
- A deposit needs no `Idempotency-Key`, but send one. Once a deposit has been taken back, a repeat
  of it that has no key records it again.

## What's proved
These hold for every input of the functions that decide. The proofs stop at the SQL and the
handlers, so it's only tested that those functions are given the right records, in pledge order, and
that their answers are saved and sent.

**Pledging and starting a run**
- A top price is refused as `below_every_tier` exactly when no run of any size could meet it.
- Nobody is committed above their top price.
- A part's run size is exactly its committed quantity, and its price is the lowest that this earns.
- A set is committed together or left out together, and nothing else ties two lines together.
- Only pledges whose deposits have come count toward a run. None of their lines is left out if any
  run that keeps the rules above could include it. Working this out always ends.
- A pledge lapses if its deposit hasn't come, is ordered if any of its lines is committed, and is
  otherwise left out. It's billed for just its committed lines, at the run's prices.

**Money**
- A deposit is the run's percentage of the whole pledge at its top prices, rounded up to the cent.
- At the start, the whole deposit is applied or owed back. If nothing was ordered, it's all owed back.
- A pledge that's withdrawn or canceled is owed all that it paid and hasn't had back.
- Every cent received on a pledge is held, applied, owed back or refunded. It's only held while the
  pledge waits for its run. No more is applied than the bill, and a refund is for all that's owed.
- A correction comes off the payments, or is the whole deposit of a pledge that has none left and no
  bill. After a refund, it's for no more than is still owed back. Its amount counts as corrected,
  and no longer as received.
- A payment that was due is still taken if the bill is lowered first, and leaves the same books.
  What exceeds the balance is owed back. Which pledges may go past their balance, and the sum of top
  prices that limits them, are only tested.
- A deposit or a payment that has just been recorded can be taken back, up to the limit on
  corrections. That leaves every other amount as it was.
- Nobody is billed unless their deposit stands, or refunded more than they sent.
- The outstanding report's money totals are the sums of its pledges' amounts. It lists each pledge
  on which something is due, and no other.

**Filling orders, until a close**
- An order keeps its shipped pieces. It gets no others until the orders ahead of it are filled, and
  never more than it ordered. No good piece is spare while someone waits for one.
- A change is refused as `already_shipped` exactly when it would leave fewer good pieces than have
  been shipped.
- After a batch, the remakes are exactly the pieces that the maker has tried and buyers still wait
  for. Only a reject adds one, and only a good piece clears one. A remake batch's pieces count first
  as retries of those, and any beyond that as first tries.
- After a batch's void, a part's good and rejected counts are the sums of its other batches, and it
  has no more remakes than rejects. The exact number of remakes is then only tested.

**Closing a run**
- Each line keeps its shipped pieces, and the rest are dealt out to each order in turn. A set takes
  all that it lacks if that many are left, and otherwise none. Any other line takes what's left, up
  to its quantity. No piece is given out twice.
- A line only loses pieces if its set wasn't complete and can't be finished.
- Each order is billed for just the pieces that it gets, so never for more than it ordered. All else
  that it paid is owed back or has been refunded. An order with no pieces is canceled.

**Shipping and handing over**
- A line's ready pieces are those that are filled and not shipped, or none while its set is short.
- What's to pay is the shipped and ready pieces at the run's prices, less the money that's applied,
  and is never below 0. Nobody who has nothing to pay is refused as `not_paid`.
- A parcel is refused for the first of `not_ready`, `split_set`, `no_address` and `not_paid` that
  applies, and for nothing else. One that's allowed has only filled pieces that haven't been shipped,
  has the whole of any set in it, and is paid for along with those before it.
- A pledge can be handed over if its status is `ordered`, and only then. It keeps its id, its run,
  its status and every cent. It loses its address if its collector changes, and only then.

These are only tested too: every other refusal for a run's or a pledge's status, the counts of
pieces that the outstanding report shows, which orders the packing list has, what a shipment's void
undoes, and that a handover leaves lines, pieces and places in line alone.

The compiler checks that a handler has locked a run before it writes parts, pledges, lines, batches
or shipments. That it's the right run, and was locked before those were read, is only tested.

## What the database checks
These are checked before each commit, whichever route made it. They aren't proved.
- Top prices, earned prices, sets and order totals.
- A new line's top price is at least its part's cheapest tier.
- Each order's deposit has been paid, and each line is for a part of its pledge's own run.
- A run makes some part if it stands as started or closed, and none if it's open or canceled.
- No deposit is still held for a run that has started or been canceled, no more is refunded than was
  owed, and no update lowers a recorded payment, correction or refund.
- A deposit is only taken back whole, as a correction, from a pledge that isn't an order and has no
  uncorrected payments. A pledge's corrections are no more than its payments and such deposits.
- A part's good and rejected counts are the sums of its batches that aren't void, and until a close
  its orders are filled in line, apart from their shipped pieces.
- Its remakes are no more than were rejected, or than are awaited. Their exact count isn't checked.
- After a close, each total is for the pieces that were filled, each set has all of its pieces or
  none, and no line outside a set is short while a piece is spare or has gone to someone behind it,
  unless that one had been shipped by the close.
- A line's shipped pieces are the sum of its shipments that aren't void, and are all filled.
- A new shipment splits no set, and the pledge's money covers it and those before it.
- No batch or shipment is deleted, and the only change to one is to void it, once.
- A shipment is recorded under the collector who has its pledge at the time.
- A pledge has one collector. That only changes on an order, by an update that moves no money and
  leaves no address.
- No token is stored for account 1.

## What's only tested
- **Places in line, forecasts and packing lists.** src/agreement.tests takes two runs through random
  histories, on the server and on a plain model. After each step, they have to agree on whether it
  was accepted, and on every place, status, bill, forecast, total, packing list, address and
  shipment, and after a handover on who has which pledges. Its runs have four collectors and two parts.
- **That a start makes the run sizes that it names, or nothing,** in those histories, and in a race
  with a deposit's correction.
- **That top prices, addresses and tracking are private.** src/privacy.tests plays each of seven
  scenes twice, with different ones for one collector, and fails if any route sends another
  collector anything different. In one, that other is handed the order, so its top prices are the
  same both times. It doesn't compare how long a reply takes.
- **Who may see or change what,** by calling every route as the wrong caller. That includes that
  only the restorer hands an order over, that only the admin makes a restorer or a token for one,
  and that a new token ends the last one.
- **That no write is refused or held up by a write to another run.** src/busy.tests makes each kind
  of write slow, while other runs take theirs.
- **Races, crashes and retries,** in simulations of starts, cancels, closes, payments, batches,
  corrections, shipments, voids and handovers. src/repeats.tests also sends each deposit that stands,
  payment, correction, refund, batch, shipment, void and close again at every later stage.

test/large_run.py takes the largest run, of 2,000 pledges of 20 lines, through two copies of the
server that are busy with other runs. slow/largest_run.sh takes it to each of its endings, in one of
which every order is shipped and then handed over. On four cores, its forecast or its whole packing
list took up to 0.4 s, a batch or its void 0.3 s, a shipment 0.04 s, a handover 0.01 s, and its start,
cancel or close 3 to 4.5 s, in about 40 MB. A shipment's void took 0.1 s, or 1.1 s if it moved
pieces to 20,000 lines.
