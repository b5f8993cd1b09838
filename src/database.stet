// The tables, and the rules that the database keeps whichever route writes to them.
//
// The steps below are a history, and some of its rules have been dropped since. Each of those is
// marked "Dropped". These are the rules and the named constraints that stand today, so keep this
// list true when you add a step.
//
// account
//   admin_has_no_stored_token            Account 1's token is only ever a setting.
// run
//   parts_follow_their_run               Its status agrees with whether parts are made or closed.
//   no_deposit_is_stranded               No pledge still waits once the run isn't open.
// part
//   part_price                           Lets a line refer to its part's price.
//   made_parts_have_a_price              It has a price if any are made, and only then.
//   price_is_earned                      Its size is what's committed, at the best price for that.
//   counts_are_its_valid_batches         Its counts are the sums of the batches that aren't void.
//   remakes_are_awaited_rejects          Remakes are no more than were rejected, or are awaited.
//   good_pieces_are_filled_or_spare      Its lines hold just the good pieces that buyers get.
//   unshipped_pieces_go_in_line          Only a shipment or a close puts a piece out of turn.
//   closed_parts_await_nothing           A close gives out only good pieces, and ends the remakes.
// pledge
//   one_pledge_each                      A collector has one waiting pledge in a run.
//   lines_are_for_its_own_run            Each line is for one of its run's parts.
//   sets_stay_together                   A set is committed whole or not at all.
//   closed_sets_are_whole                After a close, a set is filled whole or not at all.
//   deposit_is_whole                     The deposit has come in full or not at all.
//   orders_have_their_deposits           An order's deposit has come.
//   held_only_while_pledged              It has no total while it waits, and only then.
//   only_orders_are_charged              Its total is above 0 if it's an order, and only then.
//   total_is_for_its_pieces              The total is for what's committed, or filled at a close.
//   refunds_were_owed                    No more is refunded than came in beyond the total.
//   only_payments_are_corrected          No more is corrected than was recorded.
//   corrections_are_never_forgotten      What's corrected never falls.
//   money_stays_on_record                Recorded money never falls, but for a corrected deposit.
//   shipped_is_its_valid_shipments       What's shipped is the sum of shipments that aren't void.
//   only_orders_change_hands             A handover is of an order, with its money and no address.
// line
//   top_prices_can_be_met                A new line's top price is at least its cheapest tier.
//   within_top_price                     Its price is no more than its top price.
//   one_price_for_all                    Its price is its part's.
//   filled_as_ordered                    It's only filled if committed, and up to its quantity.
//   shipped_pieces_are_filled            No more is shipped than is filled.
// batch
//   a_batch_is_only_ever_voided          The only change is to void it, once.
//   a_batch_is_never_deleted
// shipment
//   shipments_go_to_their_collectors     A new one is under its pledge's collector.
//   a_shipment_only_changes_by_its_void  The only change is to void it, once.
//   a_shipment_is_never_deleted
// shipment_line
//   shipments_are_paid_for               The pledge's money covers a new one and those before it.
//   shipments_hold_whole_sets            A new one splits no set.
//   shipment_lines_never_change
//   shipment_lines_are_never_deleted
import server/db
import server/db_rules
import server/idempotency_sql

pub type Migrations {}

// At startup the server runs any of these that it hasn't run before. To change a table, add a step
// at the end, and never edit one that has run.
pub Migrations is db.Schema {
  steps = [
    // Another app has another id, so neither starts on the other's database. Only change it if you
    // copy this project to begin a new app.
    db.app_id("e07a60912523c492"),
    idempotency_sql.create_table,
    db.step(
      "create_account",
      """
        create table account (
          id bigserial primary key,
          name text not null,
          role text not null,
          token_hash bytea unique);
        insert into account (name, role) values ('admin', 'restorer')
        """,
    ),
    db.step(
      "create_run",
      """
        create table run (
          id bigserial primary key,
          title text not null,
          deposit_percent integer not null check (deposit_percent between 0 and 100),
          status text not null default 'open');
        create table part (
          id bigserial primary key,
          run_id bigint not null references run,
          name text not null,
          unique (run_id, name));
        create table tier (
          part_id bigint not null references part,
          min_quantity integer not null check (min_quantity > 0),
          unit_price numeric(14, 2) not null check (unit_price > 0),
          primary key (part_id, min_quantity))
        """,
    ),
    // Its refunds_were_owed is replaced, under the same name, in add_corrections.
    db.step(
      "create_pledge",
      """
        create table pledge (
          id bigserial primary key,
          run_id bigint not null references run,
          collector_id bigint not null references account,
          status text not null,
          deposit_asked numeric(14, 2) not null check (deposit_asked >= 0),
          deposit numeric(14, 2) not null,
          total numeric(14, 2) check (total >= 0),
          payments numeric(14, 2) not null check (payments >= 0),
          refunded numeric(14, 2) not null check (refunded >= 0),
          constraint deposit_is_whole check (deposit in (0, deposit_asked)),
          constraint held_only_while_pledged check ((status = 'pledged') = (total is null)),
          constraint only_orders_are_charged check ((status = 'ordered') = (coalesce(total, 0) > 0)),
          constraint refunds_were_owed check (
            refunded = 0 or (total is not null and refunded <= deposit + payments - total)));
        create index pledge_by_run on pledge (run_id, id);
        create index pledge_by_collector on pledge (collector_id, id);
        create unique index one_pledge_each on pledge (run_id, collector_id) where status = 'pledged';
        create table line (
          pledge_id bigint not null references pledge,
          part_id bigint not null references part,
          quantity integer not null check (quantity > 0),
          top_price numeric(14, 2) not null,
          set_number integer,
          primary key (pledge_id, part_id));
        create index line_by_part on line (part_id, pledge_id)
        """,
    ),
    db.step(
      "add_orders",
      """
        alter table part
          add run_size integer not null default 0,
          add unit_price numeric(14, 2),
          add constraint made_parts_have_a_price check ((run_size > 0) = (unit_price is not null)),
          add constraint part_price unique (id, unit_price);
        alter table line
          add unit_price numeric(14, 2),
          add constraint within_top_price check (unit_price <= top_price),
          add constraint one_price_for_all foreign key (part_id, unit_price) references part (id, unit_price);
        create index ordered_line on line (part_id, pledge_id) where unit_price is not null
        """,
    ),
    db_rules.always(
      "price_is_earned",
      "part",
      """
        run_size = (select coalesce(sum(quantity), 0) from line
          where part_id = part.id and unit_price is not null)
        and unit_price is not distinct from (select min(unit_price) from tier
          where part_id = part.id and min_quantity <= part.run_size)
        """,
    ),
    db_rules.always(
      "sets_stay_together",
      "pledge",
      """
        not exists (select 1 from line where pledge_id = pledge.id and set_number is not null
          group by set_number having count(unit_price) not in (0, count(*)))
        """,
    ),
    // Dropped. Today's rule is total_is_for_its_pieces.
    db_rules.always(
      "total_adds_up",
      "pledge",
      """
        coalesce(total, 0) = (select coalesce(sum(quantity * unit_price), 0) from line
          where pledge_id = pledge.id)
        """,
    ),
    db_rules.always(
      "no_deposit_is_stranded",
      "run",
      """
        status = 'open'
        or not exists (select 1 from pledge where run_id = run.id and status = 'pledged')
        """,
    ),
    db.step(
      "create_batch",
      """
        create table batch (
          id bigserial primary key,
          part_id bigint not null references part,
          good integer not null check (good >= 0),
          rejected integer not null check (rejected >= 0),
          is_remake boolean not null,
          received_at timestamptz not null default now());
        create index batch_by_part on batch (part_id, id);
        alter table part
          add good integer not null default 0,
          add rejected integer not null default 0,
          add remakes integer not null default 0;
        alter table line
          add filled integer not null default 0,
          add constraint filled_as_ordered check (
            filled = 0 or (unit_price is not null and filled between 0 and quantity))
        """,
    ),
    // Dropped. Today's rule is good_pieces_are_filled_or_spare.
    db_rules.always(
      "good_pieces_are_given_out",
      "part",
      """
        least(good, run_size) = (select coalesce(sum(filled), 0) from line
          where part_id = part.id and unit_price is not null)
        """,
    ),
    // Dropped. Today's rule is unshipped_pieces_go_in_line.
    db_rules.always(
      "nobody_jumps_the_line",
      "part",
      """
        (select coalesce(
            max(pledge_id) filter (where filled > 0) <= min(pledge_id) filter (where filled < quantity),
            true)
          from line where part_id = part.id and unit_price is not null)
        """,
    ),
    db.step(
      "require_deposits",
      """
        alter table pledge add constraint orders_have_their_deposits check (
          status <> 'ordered' or deposit = deposit_asked)
        """,
    ),
    db_rules.always(
      "lines_are_for_its_own_run",
      "pledge",
      """
        not exists (select 1 from line join part on part.id = line.part_id
          where line.pledge_id = pledge.id and part.run_id <> pledge.run_id)
        """,
    ),
    // Dropped. Today's rule is counts_are_its_valid_batches.
    db_rules.always(
      "counts_are_its_batches",
      "part",
      """
        good = (select coalesce(sum(batch.good), 0) from batch where batch.part_id = part.id)
        and rejected = (select coalesce(sum(batch.rejected), 0) from batch where batch.part_id = part.id)
        """,
    ),
    db.step(
      "limit_remakes",
      """
        alter table part add constraint remakes_are_awaited_rejects check (
          remakes between 0 and least(rejected, greatest(run_size - good, 0)))
        """,
    ),
    // Dropped. Today's rule is parts_follow_their_run.
    db_rules.always(
      "only_started_runs_make_parts",
      "run",
      "(status = 'started') = exists (select 1 from part where run_id = run.id and run_size > 0)",
    ),
    // Dropped. Today's rule is money_stays_on_record.
    db_rules.on_update(
      "money_is_never_forgotten",
      "pledge",
      """
        new.deposit_asked = old.deposit_asked and new.deposit >= old.deposit
        and new.payments >= old.payments and new.refunded >= old.refunded
        """,
    ),
    db.step(
      "admin_has_no_stored_token",
      """
        update account set token_hash = null where id = 1;
        alter table account add constraint admin_has_no_stored_token check (
          id <> 1 or token_hash is null)
        """,
    ),
    // An older build would count what was corrected, and wouldn't take a run's lock.
    db.step(
      "add_corrections",
      """
        alter table pledge
          add corrected numeric(14, 2) not null default 0,
          add constraint only_payments_are_corrected check (corrected between 0 and payments),
          drop constraint refunds_were_owed,
          add constraint refunds_were_owed check (
            refunded = 0 or (total is not null and refunded <= deposit + payments - corrected - total))
        """,
    ).block_rollback(),
    db_rules.on_update(
      "corrections_are_never_forgotten",
      "pledge",
      "new.corrected >= old.corrected",
    ),
    // An older build would list a void batch as if it counted.
    db.step("add_voids", "alter table batch add is_void boolean not null default false")
      .block_rollback(),
    db_rules.always(
      "counts_are_its_valid_batches",
      "part",
      """
        good = (select coalesce(sum(batch.good), 0) from batch
          where batch.part_id = part.id and not batch.is_void)
        and rejected = (select coalesce(sum(batch.rejected), 0) from batch
          where batch.part_id = part.id and not batch.is_void)
        """,
    ),
    db_rules.drop("counts_are_its_batches"),
    db_rules.on_update(
      "a_batch_is_only_ever_voided",
      "batch",
      """
        new.is_void and not old.is_void
        and (new.id, new.part_id, new.good, new.rejected, new.is_remake, new.received_at)
          = (old.id, old.part_id, old.good, old.rejected, old.is_remake, old.received_at)
        """,
    ),
    db_rules.on_delete("a_batch_is_never_deleted", "batch", "false"),
    // An older build can't read a closed run.
    db.step(
      "add_closes",
      """
        alter table part
          add taken integer,
          add constraint closed_parts_await_nothing check (taken is null or (taken <= good and remakes = 0))
        """,
    ).block_rollback(),
    db_rules.always(
      "parts_follow_their_run",
      "run",
      """
        (status in ('started', 'closed')) = exists (select 1 from part where run_id = run.id and run_size > 0)
        and not exists (select 1 from part
          where run_id = run.id and (taken is not null) <> (run.status = 'closed'))
        """,
    ),
    db_rules.drop("only_started_runs_make_parts"),
    db_rules.always(
      "total_is_for_its_pieces",
      "pledge",
      """
        coalesce(total, 0) = case when (select run.status from run where run.id = pledge.run_id) = 'closed'
          then (select coalesce(sum(filled * unit_price), 0) from line where pledge_id = pledge.id)
          else (select coalesce(sum(quantity * unit_price), 0) from line where pledge_id = pledge.id) end
        """,
    ),
    db_rules.drop("total_adds_up"),
    db_rules.always(
      "closed_sets_are_whole",
      "pledge",
      """
        (select run.status from run where run.id = pledge.run_id) <> 'closed'
        or not exists (select 1 from line where pledge_id = pledge.id and set_number is not null
          group by set_number having sum(filled) not in (0, sum(quantity)))
        """,
    ),
    db_rules.always(
      "good_pieces_are_filled_or_spare",
      "part",
      """
        coalesce(taken, least(good, run_size)) = (select coalesce(sum(filled), 0) from line
          where part_id = part.id and unit_price is not null)
        """,
    ),
    db_rules.drop("good_pieces_are_given_out"),
    // Dropped. Today's rule is unshipped_pieces_go_in_line.
    db_rules.always(
      "only_a_close_passes_over_a_set",
      "part",
      """
        (select coalesce(
            coalesce(max(pledge_id) filter (where filled > 0), 0)
              <= min(pledge_id) filter (where filled < quantity and (part.taken is null or set_number is null))
            and (sum(filled) = part.good
              or count(*) filter (where filled < quantity and set_number is null) = 0),
            true)
          from line where part_id = part.id and unit_price is not null)
        """,
    ),
    db_rules.drop("nobody_jumps_the_line"),
    db.step("add_addresses", "alter table pledge add address text"),
    // An older build would give a shipped piece to someone else.
    db.step(
      "add_shipped",
      """
        alter table line
          add shipped integer not null default 0,
          add constraint shipped_pieces_are_filled check (shipped between 0 and filled)
        """,
    ).block_rollback(),
    db.step(
      "add_shipped_at_close",
      "alter table line add shipped_at_close integer not null default 0",
    ),
    // While a line is short, no piece is spare, and those behind it have only their shipped pieces.
    // A close may pass over a set. It also settles the fills, so from then on the pieces that may
    // be out of turn are those that had been shipped when it came.
    db_rules.always(
      "unshipped_pieces_go_in_line",
      "part",
      """
        (select coalesce(
            coalesce(max(pledge_id) filter (
                where filled > case when part.taken is null then shipped else shipped_at_close end), 0)
              <= min(pledge_id) filter (where filled < quantity and (part.taken is null or set_number is null))
            and (sum(filled) = part.good
              or count(*) filter (where filled < quantity and set_number is null) = 0),
            true)
          from line where part_id = part.id and unit_price is not null)
        """,
    ),
    db_rules.drop("only_a_close_passes_over_a_set"),
    db.step(
      "create_shipment",
      """
        create table shipment (
          id bigserial primary key,
          pledge_id bigint not null references pledge,
          tracking text,
          address text not null,
          shipped_at timestamptz not null default clock_timestamp(),
          is_void boolean not null default false,
          unique (pledge_id, id));
        create table shipment_line (
          pledge_id bigint not null,
          shipment_id bigint not null,
          part_id bigint not null,
          quantity integer not null check (quantity > 0),
          primary key (pledge_id, shipment_id, part_id),
          foreign key (pledge_id, shipment_id) references shipment (pledge_id, id),
          foreign key (pledge_id, part_id) references line)
        """,
    ),
    db_rules.always(
      "shipped_is_its_valid_shipments",
      "pledge",
      """
        not exists (select 1 from line where line.pledge_id = pledge.id and line.shipped <> (
          select coalesce(sum(shipment_line.quantity), 0)
          from shipment_line join shipment on shipment.id = shipment_line.shipment_id
          where shipment_line.pledge_id = pledge.id and shipment.pledge_id = pledge.id
            and shipment_line.part_id = line.part_id and not shipment.is_void))
        """,
    ),
    // This is only checked as a shipment is added, since a correction may come after it.
    db_rules.on_insert(
      "shipments_are_paid_for",
      "shipment_line",
      """
        (select deposit + payments - corrected - refunded from pledge where id = new.pledge_id)
          >= (select sum(shipped * unit_price) from line where pledge_id = new.pledge_id)
        """,
    ),
    db_rules.on_insert(
      "shipments_hold_whole_sets",
      "shipment_line",
      """
        not exists (select 1 from line
          left join shipment_line on shipment_line.pledge_id = line.pledge_id
            and shipment_line.shipment_id = new.shipment_id and shipment_line.part_id = line.part_id
          where line.pledge_id = new.pledge_id and line.set_number is not null
          group by line.set_number having sum(shipment_line.quantity) <> sum(line.quantity))
        """,
    ),
    // Dropped. Today's rule is a_shipment_only_changes_by_its_void.
    db_rules.on_update(
      "a_shipment_is_only_ever_voided",
      "shipment",
      """
        new.is_void and not old.is_void and new.tracking is not distinct from old.tracking
        and (new.id, new.pledge_id, new.address, new.shipped_at)
          = (old.id, old.pledge_id, old.address, old.shipped_at)
        """,
    ),
    db_rules.on_delete("a_shipment_is_never_deleted", "shipment", "false"),
    db_rules.on_update("shipment_lines_never_change", "shipment_line", "false"),
    db_rules.on_delete("shipment_lines_are_never_deleted", "shipment_line", "false"),
    // This rule would refuse to have the new column filled in. It's put back below.
    db_rules.drop("a_shipment_is_only_ever_voided"),
    // An older build would show a shipment to whoever has its pledge now.
    db.step(
      "add_shipment_collectors",
      """
        alter table shipment add collector_id bigint;
        update shipment set collector_id = (select collector_id from pledge where id = shipment.pledge_id)
        """,
    ).block_rollback(),
    db.step("require_shipment_collectors", "alter table shipment alter collector_id set not null"),
    db_rules.on_update(
      "a_shipment_only_changes_by_its_void",
      "shipment",
      """
        new.is_void and not old.is_void and new.tracking is not distinct from old.tracking
        and (new.id, new.pledge_id, new.collector_id, new.address, new.shipped_at)
          = (old.id, old.pledge_id, old.collector_id, old.address, old.shipped_at)
        """,
    ),
    db_rules.on_insert(
      "shipments_go_to_their_collectors",
      "shipment",
      "new.collector_id = (select collector_id from pledge where id = new.pledge_id)",
    ),
    db_rules.on_update(
      "only_orders_change_hands",
      "pledge",
      """
        new.collector_id = old.collector_id
        or (old.status = 'ordered' and new.address is null
          and (new.id, new.run_id, new.status, new.deposit, new.total, new.payments, new.corrected, new.refunded)
            = (old.id, old.run_id, old.status, old.deposit, old.total, old.payments, old.corrected, old.refunded))
        """,
    ),
    // The other rules see one moment, so they'd allow a refund to be erased and then made again.
    // A deposit that's taken back stays on record, as a payment that has been corrected. An older
    // build can't read a waiting pledge that has one.
    db_rules.on_update(
      "money_stays_on_record",
      "pledge",
      """
        new.deposit_asked = old.deposit_asked
        and new.payments >= old.payments and new.refunded >= old.refunded
        and (new.deposit >= old.deposit
          or (old.status <> 'ordered' and old.payments = old.corrected
            and new.payments = old.payments + old.deposit and new.corrected = new.payments))
        """,
    ).block_rollback(),
    db_rules.drop("money_is_never_forgotten"),
    // This is only checked as a line is added, since an older build saved some that break it.
    db_rules.on_insert(
      "top_prices_can_be_met",
      "line",
      "exists (select 1 from tier where part_id = new.part_id and unit_price <= new.top_price)",
    ),
  ]
}
