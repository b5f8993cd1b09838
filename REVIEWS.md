# Reviews

## 2027-01-09, of d8686c0
**No bug was found.** All of this was tried on the built server, with Postgres.

- 300 random runs of up to 130 steps, on two copies, against a separate model in Python. They had up
  to four parts, two sets in a pledge and deposits of 0 to 100%. Every refusal, place, fill, bill,
  remake, packing list and shipment agreed, through voids, handovers, cancels and closes.
- Odd input: NUL, emoji and invisible text, the largest numbers, fractions of a cent, misspelled and
  repeated fields, bad paging, and keys used again, also after a handover.
- The routes as a stranger, with a bad token and as the wrong collector, and a replaced token.
- 150 races of a handover with shipments, a repeated payment, an address, a batch's void, a close
  and both collectors' reads. Nothing counted twice, and no address reached the new collector.
- Runs of 2,000 pledges of 20 lines, with no sets, pairs and sets of one, and a run with 38,000
  withdrawn pledges. No request took much over 4 s. A server that was killed during a start left
  its run open, and it then started as usual.

Upgrading an older database, and a retry after its key's day is over, weren't tried.

### For the owner to decide
Each of these follows from NOTES.md, but could hurt someone. The worst are first.

1. **Some mistakes about money can't be mended.**
   - A deposit of 40 is recorded on the wrong pledge. A correction gets `wrong_amount`, so the pledge
     counts toward the run. If it's withdrawn, the books owe back 40 that never came.
   - A payment of 160 is recorded by mistake, a close lowers the bill from 200 to 100, and the 100
     that's shown as due is refunded. A correction then gets `already_refunded`, so the order stays
     paid in full.
2. **A batch that's found wrong after a close stays on the bill.** Two good pieces at 100 are
   recorded, and the run is closed. The void gets `not_started`, so the collector is billed 200 even
   if the pieces never came, and nothing can lower that.
3. **Money that crosses with a close or a cancel can't be recorded.** A payment for an order that
   has just been canceled gets `wrong_amount`, so nothing shows that it's owed back. A late deposit
   is taken, and is owed back.
4. **A restorer who's shut out can get back in.** One adds a second restorer and keeps its token.
   When the admin replaces the first one's token, the second takes a new one for it. No route lists
   the accounts, so the admin isn't shown the second.
5. **A parcel that's recorded after a handover is put down to the new collector.** Bo's parcel has
   gone, and his order is handed to Di. If it's recorded only now, or is voided and recorded again,
   it gets `no_address`. Once Di gives hers, it's saved as sent to her address, and she sees it with
   Bo's tracking number.
6. **A voided shipment can't always be recorded again.** Ann and then Bo order one ramp each, two
   batches of one come, Bo's is shipped, and a batch is voided. If his shipment is then voided, say
   to mend its tracking, his piece goes to Ann. Recording it again gets `not_ready`, and the packing
   list has Ann down for the ramp that Bo has.
7. **After a handover, neither collector can see a parcel that's on its way.** Bo gets 404, and Di's
   list is empty although her line has `shipped` 1. This is the open question in NOTES.md.
8. **A start can give away that someone's top price was too low.** With two pledges, the second
   moves from place 2 to 1, so the first either refused the price or hadn't paid their deposit.
9. **A busy run can hold up the others.** With 200 writes waiting on the largest run's start, a
   payment on another run took 3.2 s. None was refused.
