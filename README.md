# Short Run Parts Preorders

A restorer can only have an obsolete pinball part made again if enough collectors will buy it, and
the more of them there are, the less each piece costs. This service gathers the collectors'
conditional orders, works out how many pieces can be made at a price that all of their buyers
accept, and hands the pieces out in turn as they arrive. It keeps the books too, but the money
itself changes hands elsewhere, as does postage. It's an HTTP service with its data in Postgres.

## How it works
1. The restorer offers a **run** of one or more parts. Each part has the maker's price **tiers**,
   such as 90 each for 3 pieces or more, and 60 each for 10 or more.
2. A collector makes a **pledge**. It has a **line** for each part that they want, which gives a
   quantity and a **top price**, the most that they'll pay for one piece. Lines that are only wanted
   together form a **set**.
3. The collector sends a **deposit**, which is the run's percentage of the whole pledge at its top
   prices, rounded up to the cent. The pledge only counts once the restorer has recorded it.
4. The restorer watches the **forecast** of what would be made, and **starts** the run. That fixes
   each part's **run size** and price. A line whose price is met is **committed**, and the others
   are **left out**. A pledge with a committed line is now an **order**. Its deposit is **applied**
   to its bill, and what's left of the bill is its **balance**. Any deposit that isn't needed is
   owed back.
5. The maker delivers **batches** of good and rejected pieces. The good ones **fill** the orders,
   beginning with the earliest pledge, and each collector can see their place in the queue. A
   rejected piece that the maker has to replace is a **remake**.
6. A filled piece is **ready** to ship, unless the rest of its set hasn't come. Once it's paid for,
   the restorer sends a parcel, and records that as a **shipment**.

Things don't always go to plan. The restorer can **cancel** a run that has no good piece yet, and
all of its money is then owed back. If the maker stops partway, the restorer can **close** the run,
which bills each order for just the pieces that it gets. A batch or a shipment that was recorded by
mistake is **voided**, and mistaken money is taken back by a **correction**. If a collector sells
their machine, a **handover** gives their order to its new owner.

## Try it
You need `stet`, Postgres 14 or later, `openssl` and curl 7.82 or later. From the project's top,
this builds the service and starts it on a new, empty database:

    stet build
    export ADMIN_TOKEN=$(openssl rand -hex 16)
    DATA=$(mktemp -d) sh kit/bin/with-database tmp/main &
    until curl -sf 127.0.0.1:8080/healthz; do sleep 1; done

ADMIN_TOKEN signs in the admin, who is account 1 and the first restorer. In the same shell, offer a
run of ramps, and give Ann an account:

    api() { token=$1 route=$2; shift 2; curl -s -w '\n' "127.0.0.1:8080$route" -H "Authorization: Bearer $token" "$@"; }

    api $ADMIN_TOKEN /runs --json '{"title": "Fathom", "deposit_percent": 20, "parts": [{"name": "Ramp",
      "tiers": [{"min_quantity": 3, "unit_price": 90}, {"min_quantity": 10, "unit_price": 60}]}]}'
    api $ADMIN_TOKEN /accounts --json '{"name": "Ann", "role": "collector"}'
    ANN=$(api $ADMIN_TOKEN /accounts/2/token -X POST | cut -d '"' -f 4)

Ann pledges for three ramps at up to 100 each. Once her deposit of 60 has come, the forecast shows
a run of three at 90, and the restorer starts it:

    api $ANN /runs/1/pledges --json '{"lines": [{"part_id": 1, "quantity": 3, "top_price": 100}]}'
    api $ADMIN_TOKEN /pledges/1/deposit --json '{"amount": 60}'
    api $ADMIN_TOKEN /runs/1/forecast
    api $ADMIN_TOKEN '/runs/1/start?run_sizes=3' -X POST

The first batch has two good ramps and a bad one. Ann sees that two are filled, that she's next for
the third, and that her balance is 210. The restorer sees that balance, and one remake:

    api $ADMIN_TOKEN /parts/1/batches --json '{"good": 2, "rejected": 1}' -H 'Idempotency-Key: first-box'
    api $ANN /pledges/1
    api $ADMIN_TOKEN /runs/1/outstanding

Ann gives her address. The packing list says that her two ramps can go once she has paid 120 more,
so she does, and they're shipped:

    api $ANN /pledges/1/address --json '{"address": "1 Elm St, York"}'
    api $ADMIN_TOKEN /runs/1/packing
    api $ADMIN_TOKEN /pledges/1/payments --json '{"amount": 120}' -H 'Idempotency-Key: first-check'
    api $ADMIN_TOKEN /pledges/1/shipments --json '{"lines": [{"part_id": 1, "quantity": 2}]}' \
      -H 'Idempotency-Key: first-parcel'

When you're done, stop the service:

    kill $!

## Routes
| Anyone who's signed in | |
|-|-|
| `GET /runs`, `GET /runs/:id` | Lists the runs, or shows one with its parts, tiers and final prices. |
| `POST /runs/:id/pledges` | Pledges `lines` of `part_id`, `quantity` and `top_price`. Lines with the same `set_number` are a set. No top price may be below its part's cheapest tier. |
| `GET /pledges?run_id=`, `GET /pledges/:id` | Lists your pledges, or shows one with its money, its `address`, its places in the queue, what's `ready` and `shipped`, and what's `to_pay` for those pieces. The restorer sees everyone's. |
| `POST /pledges/:id/withdraw` | Withdraws your pledge, until its run starts. |
| `POST /pledges/:id/address` | Sets your pledge's `address`, at any time. The restorer may set anyone's. |
| `GET /pledges/:id/shipments` | Lists what has been sent to you for your pledge, and to where. The restorer sees all of anyone's. |

| The restorer | |
|-|-|
| `POST /accounts`, `POST /accounts/:id/token` | Adds a `collector` or a `restorer`, or gives them a new token, which ends their last. Only the admin does either for a restorer. |
| `GET /accounts` | Lists each account's `id`, `name` and `role`. |
| `POST /runs` | Offers a run. |
| `GET /runs/:id/forecast` | Shows what would be made, and at what prices, if the run started now. |
| `POST /runs/:id/start?run_sizes=` | Starts the run. Give it the forecast's run sizes, as in `4,2`, and it makes exactly those or gets `forecast_changed`. |
| `POST /runs/:id/cancel` | Cancels the run, and owes all of its money back. |
| `POST /runs/:id/close` | Ends a started run with the pieces that have come, and bills for just those. |
| `POST /pledges/:id/deposit`, `/payments`, `/refunds` | Records an `amount` that has changed hands. After a cancel or a close, a payment may exceed the balance, and the rest is owed back. |
| `POST /pledges/:id/corrections` | Takes a mistaken `amount` off the pledge's payments. If it has none and isn't an order, this takes back its whole deposit. |
| `POST /pledges/:id/handover` | Gives an order to the account `collector_id`, with its place, its pieces and its money. Its address is removed, and the new collector isn't shown the shipments that went to others. |
| `POST /parts/:id/batches`, `GET /parts/:id/batches` | Records `good` and `rejected` pieces, with `is_remake` if they replace rejects, and says who gets them. The `GET` lists the batches. |
| `POST /parts/:id/batches/:batch_id/void` | Takes a batch out of the counts and the fills, unless that leaves fewer good pieces than are shipped. It stays listed, with `is_void`. |
| `GET /runs/:id/packing` | Lists the orders that have pieces ready, with each one's address and what's `to_pay` first. |
| `POST /pledges/:id/shipments` | Records a parcel's `lines` of `part_id` and `quantity`, and any `tracking`. The pieces have to be ready and paid for. |
| `POST /pledges/:id/shipments/:shipment_id/void` | Counts a shipment's pieces as not shipped. It stays listed, with `is_void`. |
| `GET /runs/:id/outstanding` | Reports the balances, refunds and remakes that are due, and how many of each part are shipped. |

A list takes `limit`, and `after` with the last page's `next`. A payment, a correction, a refund, a
batch or a shipment needs a key, in the `Idempotency-Key` header, so that a retry isn't counted
twice. An error is `{"error": …}`, with a `code` if it's a conflict. NOTES.md has the finer rules.

## Running it for real
Set DATABASE_URL to your database, and HOSTS to the names that the service answers to. It listens
on HOST and PORT, which are 127.0.0.1 and 8080 by default. Any number of copies can share the
database. ADMIN_TOKEN is the admin's only token, so to replace it, restart with another.

Before you upgrade from a build that has no `GET /accounts`, stop every copy of it. Those can't read
a waiting pledge whose deposit was taken back, and let any restorer make another or take their
token. Afterward, have the admin look through that list, and replace each restorer's token.

## Limits
**Money**
- An order's deposit can't be corrected, nor can money that has been refunded.
- A refund is only recorded for all that's owed at that moment.
- A batch that's found wrong after a close stays on the bill.

**Shipping**
- A parcel is saved under the address and the collector of the moment when it's recorded, even if it
  went somewhere else.
- Voiding a shipment may pass its pieces to someone ahead, and it then can't be recorded again.

**Requests**
- A key holds for one caller and one day. An address or a handover that's repeated with no key is
  carried out again.
- A deposit needs no key, but send one. Once a deposit has been taken back, a repeat of it that has
  no key records it again.
- A start goes unchecked if `run_sizes` is misspelled, or is sent in the body.

**Operating it**
- A restorer who has been shut out may still hold tokens that they took for collectors. Each works
  until that collector is given a new one.
- An upgrade keeps a count of remakes that a build before 72000a9 got wrong.
- `/healthz` doesn't look at the database.

## What's proved
The compiler proves that the code which makes the decisions keeps these promises, for every input.
The proofs stop at the database and the routes. So it's only tested that this code is given the
right records, in the order of their pledges, and that its answers are saved and sent.

**The price is one that you accepted.** Nobody is committed above their top price, or billed for a
line that was left out. Each part is made in just the quantity that's committed, at the lowest price
that this quantity earns.

**Nobody is left out needlessly.** Only pledges whose deposits have come count toward a run, and a
line of theirs is only left out if no run could have included it. A set is committed together or
left out together. A top price is only turned away as too low if no run of any size could meet it.

**No money goes missing.** The right deposit is asked for, and at the start all of it is applied or
owed back. A pledge that's withdrawn or canceled is owed all that it paid and hasn't had back. The
restorer never keeps more than the bill, nobody is billed without their deposit, and nobody is
refunded more than they sent. The outstanding report adds up its pledges' money, and lists just
those on which something is due.

**A slip or a delay needn't spoil the books.** A deposit or a payment that has just been recorded
can be taken back, up to the limit on corrections in NOTES.md. A payment that was due is still taken
if the bill is lowered first, and the excess is owed back. Which pledges take such a late payment is
only tested.

**Pieces are handed out in turn.** Until a close, an order keeps its shipped pieces, and gets no
others before those ahead of it are filled. Nobody gets more than they ordered, no piece is promised
twice, and none is spare while someone waits for it.

**The maker is asked for the right remakes.** After a batch, the remakes are just the pieces that
the maker has tried and buyers still wait for. After a batch's void, the good and rejected counts
are those of the other batches, but the exact number of remakes is only tested.

**A close bills only for what you get.** Each order keeps its shipped pieces, and the rest are dealt
out in turn. Nobody gets part of a set, and a line only loses pieces if its set can't be finished.
No bill rises, and all that was paid beyond it is owed back or has been refunded.

**Only what's ready and paid for is shipped.** No piece goes twice, or without the rest of its set.
A parcel that keeps those rules and has an address is never refused, and paying what's `to_pay` is
enough for all that's ready.

**A handover changes no money.** Only an order can be handed over, and its old address is never left
with its new collector.

## What the database checks
Before it saves a change from any route, the database checks many of those promises again, such as
top prices, sets, totals, deposits, turns and shipments. It also refuses to erase a payment, a batch
or a shipment. These checks aren't proofs. The top of src/database.stet lists them.

## What's only tested
- **What you're shown.** Places in the queue, forecasts, packing lists and the report's counts of
  pieces are compared with a plain model after each step of random histories, as are which steps get
  refused and what a shipment's void or a handover leaves behind. Those histories have four
  collectors, and two runs of two parts (src/agreement.tests).
- **A start makes the run sizes that it names, or nothing.** That's tried in those histories, and in
  a race with a deposit's correction.
- **Top prices, addresses and tracking are private.** Seven scenes are each played twice, with
  different secrets for one collector, and no other collector may be sent anything different. Whoever
  is handed an order does see its top prices. How long a reply takes isn't compared
  (src/privacy.tests).
- **Each caller sees and changes only what they may.** Every route is called as the wrong caller.
  Tests also check that only the admin makes restorers, and that a new token ends the last one.
- **Races, crashes and retries leave the records right.** Simulations try them on starts, cancels,
  closes, money, batches, shipments, voids and handovers, and src/repeats.tests repeats requests at
  every later stage. The compiler checks that a route has locked a run before it changes that run's
  records, but that it's the right run, and was locked before they were read, is only tested.
- **A slow write to one run doesn't hold up another run** (src/busy.tests).
- **An older build's database still works** (src/upgrade.tests).

To check all of this yourself, run `stet prove --thorough`, and then `stet test --thorough --scripts`.

## How fast it is
test/large_run.py takes the largest run, of 2,000 pledges of 20 lines, through two copies of the
server that are busy with other runs. slow/largest_run.sh takes it to each of its endings, in one of
which every order is shipped and then handed over. On four cores, its forecast or its whole packing
list took up to 0.4 s, a batch or its void 0.3 s, a shipment 0.06 s, a handover 0.01 s, and its start,
cancel or close up to 4.6 s, in about 40 MB. A shipment's void took 0.1 s, or 1.1 s if it moved
pieces to 20,000 lines.
