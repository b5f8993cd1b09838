# Reviews

## 2027-01-09, of d8686c0
**No bug was found.** All of this was tried on the built server, with Postgres.

- 300 random runs of up to 130 steps, on two copies, against a separate model in Python. They had up
  to four parts, two sets in a pledge and deposits of 0 to 100%. Every refusal, place, fill, bill,
  remake, packing list and shipment agreed, through voids, handovers, cancels and closes.
- Odd input: NUL, emoji and invisible text, the largest numbers, fractions of a cent, misspelled and
  repeated fields, bad paging, and keys used again, also after a handover.
- The routes as a stranger, with a bad token and as the wrong collector, and a replaced token.
- 150 races of a handover with shipments, a repeated payment, an address, a batch's void, a close
  and both collectors' reads. Nothing counted twice, and no address reached the new collector.
- Runs of 2,000 pledges of 20 lines, with no sets, pairs and sets of one, and a run with 38,000
  withdrawn pledges. No request took much over 4 s. A server that was killed during a start left
  its run open, and it then started as usual.

Upgrading an older database, and a retry after its key's day is over, weren't tried.

### For the owner to decide
Each of these follows from NOTES.md, but could hurt someone. The worst are first.

1. **Some mistakes about money can't be mended.**
   - A deposit of 40 is recorded on the wrong pledge. A correction gets `wrong_amount`, so the pledge
     counts toward the run. If it's withdrawn, the books owe back 40 that never came.
   - A payment of 160 is recorded by mistake, a close lowers the bill from 200 to 100, and the 100
     that's shown as due is refunded. A correction then gets `already_refunded`, so the order stays
     paid in full.
2. **A batch that's found wrong after a close stays on the bill.** Two good pieces at 100 are
   recorded, and the run is closed. The void gets `not_started`, so the collector is billed 200 even
   if the pieces never came, and nothing can lower that.
3. **Money that crosses with a close or a cancel can't be recorded.** A payment for an order that
   has just been canceled gets `wrong_amount`, so nothing shows that it's owed back. A late deposit
   is taken, and is owed back.
4. **A restorer who's shut out can get back in.** One adds a second restorer and keeps its token.
   When the admin replaces the first one's token, the second takes a new one for it. No route lists
   the accounts, so the admin isn't shown the second.
5. **A parcel that's recorded after a handover is put down to the new collector.** Bo's parcel has
   gone, and his order is handed to Di. If it's recorded only now, or is voided and recorded again,
   it gets `no_address`. Once Di gives hers, it's saved as sent to her address, and she sees it with
   Bo's tracking number.
6. **A voided shipment can't always be recorded again.** Ann and then Bo order one ramp each, two
   batches of one come, Bo's is shipped, and a batch is voided. If his shipment is then voided, say
   to mend its tracking, his piece goes to Ann. Recording it again gets `not_ready`, and the packing
   list has Ann down for the ramp that Bo has.
7. **After a handover, neither collector can see a parcel that's on its way.** Bo gets 404, and Di's
   list is empty although her line has `shipped` 1. This is the open question in NOTES.md.
8. **A start can give away that someone's top price was too low.** With two pledges, the second
   moves from place 2 to 1, so the first either refused the price or hadn't paid their deposit.
9. **A busy run can hold up the others.** With 200 writes waiting on the largest run's start, a
   payment on another run took 3.2 s. None was refused.

## 2027-01-09, of fe6a142
**No bug was found.** This looked where the last review didn't, on the built server, with Postgres 15.

- Upgrades from each of the five earlier builds, and through all of them in turn, with random
  histories. What had been shown stayed the same, each write that was retried under its key got its
  first reply, and the old runs could be carried on. Two copies upgraded the largest run together
  in under a second.
- Keys that were aged past their day in the database, a dump and restore, and a new ADMIN_TOKEN.
- 100 runs from offer to refund, on two copies, while about 1,200 database connections were cut, 342
  of them just after a commit. With retries, each ended with the same report as an undisturbed run.
  The logs had no token, address or tracking.
- A copy that was frozen during a close. The other took a payment after 3 s, and the retried close
  counted it.
- 200 races of two starts with a cancel, a close, pledges, a withdrawal, money, a batch, a handover
  and reads. None got a 5xx, and the money added up.
- The largest run after 1,000 small ones, after other large ones, and with stale or empty table
  statistics. The slowest request was a start, at 5.2 s. One part had 3,000 batches, and one order
  863 parcels of 20 lines. Each parcel took longer than the last, and the 800th took 0.6 s.
- README.md's example as it's written, other HTTP methods, and odd paths.

A connection pooler, a failover and other versions of Postgres weren't tried.

### For the owner to decide
These are besides the nine above. The worst are first.

10. **An upgrade keeps a count of remakes that an early build got wrong.** On dad0cb5, a run of 10
    gets a batch of 4 good and 1 rejected, and then a remake batch of 3 good and 3 rejected. After an
    upgrade, the report still has 0 remakes, where NOTES.md and a new database have 3, so nobody is
    told to ask for them. It isn't counted as a bug, since the old build saved that number, and
    72000a9 chose to leave it. But only that commit says so. It matters only if a build from before
    then recorded real batches. Recording a spare reject and voiding it puts the count right.
11. **A start needn't match the forecast that the restorer just read.** The forecast has 3 ramps and
    a flap. A collector withdraws a ramp, and the start then replies 200 and makes only the flap. The
    ramp is dropped for good, and its other buyer has to pledge to a new run.
12. **A parcel can be saved under an address that it didn't go to.** The packing list says Old St,
    and the collector changes it to New St before the parcel is recorded. The shipment then says
    New St. This is like 5, but needs no handover.
13. **A late repeat with no key can undo a handover's work.** The restorer sets Bo's address, hands
    his order to Di, and sends the address again. Di then sees it, and it's where her parcel would
    go. Likewise, if the order has gone on to Cy, a repeat of the handover to Di takes it from him
    and removes his address. Neither route requires a key.
14. **A key only stops a repeat by the same restorer, within a day.** A payment of 50 counts again if
    a second restorer sends it under the same key, or the first does after 25 hours. No route lists
    a pledge's payments one by one, so a double is hard to spot. README.md gives only the day.
15. **It's hard to check who an order is going to.** Two accounts may both be named Ann, and one's
    name may be a space. No route looks an account up, and a handover's reply has no name. So a
    mistyped `collector_id` that exists shows the order to that account, and removes its address.
16. **`/healthz` replies 200 while the database is out of reach,** and other calls get 503.
