# Short Run Parts Preorders

An HTTP service on Postgres for a restorer who has obsolete pinball parts remade. Collectors pledge
quantities, top prices and sets. The service finds the largest run whose prices the remaining buyers
accept, turns their pledges into orders, and fills those in line as good pieces arrive. It says
what to pack, records what has been shipped, and lets an order follow its machine to a new owner. It
keeps track of deposits, balances and refunds, but the money itself changes hands elsewhere, as does
postage.

## Running it
With Postgres 14 or later installed, this builds it and serves it on a development database:

    export ADMIN_TOKEN=$(openssl rand -hex 16)
    stet build
    sh kit/bin/with-database tmp/main &

ADMIN_TOKEN is the only token of account 1, the first restorer. To replace it, restart with another.
The service listens on HOST and PORT, which are 127.0.0.1 and 8080 by default. In production, set
DATABASE_URL, and put the names that it answers to in HOSTS. Before you upgrade from a build that
can't hand an order over, stop every copy of it. Those would show its new collector the last one's
shipments, and can't record any on the upgraded database.

Once it's up, this takes one run from its offer to its first parcel:

    api() { token=$1 path=$2; shift 2; curl -s -w '\n' "127.0.0.1:8080$path" -H "Authorization: Bearer $token" "$@"; }

    api $ADMIN_TOKEN /runs --json '{"title": "Fathom", "deposit_percent": 20, "parts": [{"name": "Ramp",
      "tiers": [{"min_quantity": 3, "unit_price": 90}, {"min_quantity": 10, "unit_price": 60}]}]}'
    api $ADMIN_TOKEN /accounts --json '{"name": "Ann", "role": "collector"}'
    ANN=$(api $ADMIN_TOKEN /accounts/2/token -X POST | cut -d '"' -f 4)

    api $ANN /runs/1/pledges --json '{"lines": [{"part_id": 1, "quantity": 3, "top_price": 100}]}'
    api $ADMIN_TOKEN /pledges/1/deposit --json '{"amount": 60}'
    api $ADMIN_TOKEN /runs/1/forecast
    api $ADMIN_TOKEN /runs/1/start -X POST

    api $ADMIN_TOKEN /parts/1/batches --json '{"good": 2, "rejected": 1}' -H 'Idempotency-Key: first-box'
    api $ANN /pledges/1                    # 2 filled, first in line for the third, and 210.00 to pay
    api $ADMIN_TOKEN /runs/1/outstanding   # that balance, and 1 remake

    api $ANN /pledges/1/address --json '{"address": "1 Elm St, York"}'
    api $ADMIN_TOKEN /runs/1/packing       # 2 ready, once Ann has paid 120.00 more
    api $ADMIN_TOKEN /pledges/1/payments --json '{"amount": 120}' -H 'Idempotency-Key: first-check'
    api $ADMIN_TOKEN /pledges/1/shipments --json '{"lines": [{"part_id": 1, "quantity": 2}]}' \
      -H 'Idempotency-Key: first-parcel'

## Routes
| Anyone who's signed in | |
|-|-|
| `GET /runs`, `GET /runs/:id` | The runs, and one's parts, tiers and final prices |
| `POST /runs/:id/pledges` | Pledges `lines` of `part_id`, `quantity` and `top_price`. Lines with the same `set_number` are a set |
| `GET /pledges?run_id=`, `GET /pledges/:id` | Your pledges, and one's `address`, `to_pay` and lines, with what's `ready` and `shipped` and their places in line. The restorer sees everyone's |
| `POST /pledges/:id/withdraw` | Withdraws your pledge, until its run starts |
| `POST /pledges/:id/address` | Sets your pledge's `address`, at any time. The restorer may set anyone's |
| `GET /pledges/:id/shipments` | What has been sent to you for your pledge, and to where. The restorer sees all of anyone's |

| The restorer | |
|-|-|
| `POST /accounts`, `POST /accounts/:id/token` | Adds a `collector` or a `restorer`, and gives them a new token, which ends their last |
| `POST /runs` | Offers a run |
| `GET /runs/:id/forecast` | What would be made, and at what prices, if it started now |
| `POST /runs/:id/start`, `POST /runs/:id/cancel` | Makes orders of its pledges, or owes all of its money back |
| `POST /runs/:id/close` | Ends a started run with the pieces that have come, and bills for just those |
| `POST /pledges/:id/deposit`, `/payments`, `/refunds` | Records an `amount` that has changed hands |
| `POST /pledges/:id/corrections` | Takes an `amount` that was recorded by mistake off its payments |
| `POST /pledges/:id/handover` | Gives an order to the account `collector_id`, with its place in line, its pieces and its money. Its address is removed, and the new collector isn't shown the shipments that went to others |
| `POST /parts/:id/batches`, `GET /parts/:id/batches` | Records `good` and `rejected` pieces, with `is_remake` if they replace rejects, and says who gets them |
| `POST /parts/:id/batches/:batch_id/void` | Takes a batch out of the counts and the fills, unless that leaves fewer good pieces than are shipped. It stays listed, with `is_void` |
| `GET /runs/:id/packing` | The orders that have pieces ready, with each one's address and what's `to_pay` first |
| `POST /pledges/:id/shipments` | Records a parcel's `lines` of `part_id` and `quantity`, and any `tracking`. They have to be ready and paid for |
| `POST /pledges/:id/shipments/:shipment_id/void` | Counts its pieces as not shipped. It stays listed, with `is_void` |
| `GET /runs/:id/outstanding` | Balances, refunds, remakes and how many of each part are shipped |

A list takes `limit`, and `after` with the last page's `next`. A payment, a correction, a refund, a
batch or a shipment needs an `Idempotency-Key` header, so that a retry within a day isn't counted
twice. An error is `{"error": …}`, with a `code` if it's a conflict.

## What's proved
For every input, of the functions that decide:
- Nobody is committed above their top price.
- A part's run size is exactly its committed quantity, and its price is the lowest that this earns.
- A set is committed together or left out together, and nothing else ties two lines together.
- Nobody whose deposit has come is left out who could be in any run that keeps those rules, nobody
  else counts toward it, and the decision always ends.
- A deposit is the run's percentage of the whole pledge at its top prices, rounded up to the cent.
- At the start, a pledge lapses if its deposit hasn't come, is ordered if any of its lines is
  committed, and is otherwise left out. Its bill is for just those lines, at the run's prices.
- The whole deposit is then applied or owed back, and all of it is owed back unless something was
  ordered. A pledge that's withdrawn or canceled is owed all that it paid and hasn't had back.
- Every cent received on a pledge is held, applied, owed back or refunded. None is held once the
  pledge is decided, no more is applied than the order's total, and a refund is for all that's owed.
- A correction comes off the payments and never the deposit, leaves the payments on record, and is
  refused after a refund. What's received leaves it out.
- The restorer's totals are the sums over the pledges that were loaded, and the list of balances has
  each of those on which something is due, and no other.
- Until a close, each of the orders that a part's pieces are shared among has its shipped ones. None
  gets any other until those ahead are filled, or more than it ordered, and no good piece is spare
  while one waits. The sharing is refused just when there are fewer good pieces than are shipped.
- After a batch, the remakes are exactly the awaited pieces that the maker has already tried. A
  remake batch is taken to retry those first. Only a good piece clears one, and only a reject adds
  one. However a batch is marked, each of its rejects is owed if a buyer is waiting for it.
- After a batch's void, a part's counts are the sums of the batches that were loaded, and its
  remakes are no more than their rejects. That the remakes are exactly as if only those had come is
  only tested.
- At a close, each line keeps its shipped pieces. Of the rest, in the order given, a set takes all
  that it lacks if they're left and otherwise none, and any other line takes what's left, up to its
  quantity. No piece is given out twice. Nobody ends with fewer than filling in line gave them,
  unless their set wasn't complete and can't be finished.
- Each order is then billed for just its pieces, which is no more than its lines came to at the
  start. All else that it paid is owed back or has been refunded, and with no pieces it's canceled.
- A line's ready pieces are those that are filled and not shipped, or none while its set is short.
  What's to pay is the shipped and ready pieces at the run's prices, less what's applied, or else 0.
- A parcel is refused for the first of `not_ready`, `split_set`, `no_address` and `not_paid` that
  applies, and for nothing else. One that's allowed takes no line past its filled pieces, finishes
  each set that it has a piece of, and is paid for along with those before it. Nobody who has
  nothing to pay is refused as `not_paid`.
- Any order can be handed over, and no other pledge can. It keeps its id, its run, its status and
  every cent. It loses its address if its collector changes, and only then.

The proofs stop at the SQL and the handlers. That the right rows are loaded, that the answers are
saved and sent, and when a request is refused for its run's or its pledge's status, are only tested.
So are which orders the packing list has, what a shipment's void undoes, and that a handover leaves
lines, pieces and places in line alone.
The compiler checks that a handler has locked a run before it writes parts, pledges, lines, batches
or shipments. That it's the right run, and was locked before those were read, is only tested.

## What the database checks
These are checked before each commit, whichever route made it. They aren't proved.
- Top prices, earned prices, sets and order totals.
- Each order's deposit has been paid, and each line is for a part of its pledge's own run.
- A run makes some part if it stands as started or closed, and none if it's open or canceled.
- No deposit is still held for a run that has started or been canceled, no more is refunded than was
  owed, and no update lowers a recorded deposit, payment, correction or refund.
- A pledge's corrections are no more than its payments.
- A part's good and rejected counts are the sums of its batches that aren't void, and until a close
  its orders are filled in line, apart from their shipped pieces.
- Its remakes are no more than were rejected, or than are awaited. Their exact count isn't checked.
- After a close, each total is for the pieces that were filled, each set has all of its pieces or
  none, and no line outside a set is short while a piece is spare or has gone to someone behind it,
  unless that one had been shipped by the close.
- A line's shipped pieces are the sum of its shipments that aren't void, and are all filled.
- A new shipment splits no set, and the pledge's money covers it and those before it.
- No batch or shipment is deleted, and the only change to one is to void it, once.
- A shipment is recorded under the collector who has its pledge at the time.
- A pledge has one collector. That only changes on an order, by an update that moves no money and
  leaves no address.
- No token is stored for account 1.

## What's only tested
- **Places in line, forecasts and packing lists.** src/agreement.tests takes two runs through random
  histories, on the server and on a plain model. After each step, they have to agree on whether it
  was accepted, and on every place, status, bill, forecast, total, packing list, address and
  shipment, and after a handover on who has which pledges. Its runs have four collectors and two parts.
- **That top prices, addresses and tracking are private.** src/privacy.tests plays each of seven
  scenes twice, with different ones for one collector, and fails if any route sends another
  collector anything different. In one, that other is handed the order, so its top prices are the
  same both times. It doesn't compare how long a reply takes.
- **Who may see or change what,** by calling every route as the wrong caller. That includes that
  only the restorer hands an order over, and that a new token ends the last one.
- **That no write is refused or held up by a write to another run.** src/busy.tests makes each kind
  of write slow, while other runs take theirs.
- **Races, crashes and retries,** in simulations of starts, cancels, closes, payments, batches,
  shipments, voids and handovers. src/repeats.tests also sends each deposit, payment, correction,
  refund, batch, shipment, void and close again at every later stage.

test/large_run.py takes the largest run, of 2,000 pledges of 20 lines, through two copies of the
server that are busy with other runs. slow/largest_run.sh takes it to each of its endings, in one of
which every order is shipped and then handed over. On four cores, its forecast or its whole packing
list took up to 0.4 s, a batch or its void 0.3 s, a shipment 0.04 s, a handover 0.01 s, and its start,
cancel or close 3 to 4.5 s, in about 40 MB. A shipment's void took 0.1 s, or 1.1 s if it moved
pieces to 20,000 lines.
