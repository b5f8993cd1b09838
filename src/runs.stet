// The restorer offers a run of one or more parts, each with the maker's quote. Neither can be
// changed afterward, since collectors pledge on the strength of them.
import error
import json { Json }
import server/db { Page, Tx }
import server/http { Created, SignedIn, Staff }
import server/row
import server/row_ids { Id }
import server/verbs { Verbs }
import ./access { Part, PartTier, Parts, Run, RunStatus, Runs }
import ./decision { Quotes }
import ./money { Percent, Price }
import ./paging { Paging }
import ./quote { Quote, Tier }

pub fn add_routes(edit router: http.Router<Text>) {
  router.change("POST /runs", add_run)
  router.read("GET /runs", list_runs)
  router.query("GET /runs/:id", show_run)
}

pub const max_parts = 20

type Name = Text
  where 1 <= it.char_count() <= 200 and not it.is_blank(), "must have 1 to 200 characters"

data NewPart { name: Name, tiers: Quote }

type NewParts = List<NewPart>
  where 1 <= it.size <= max_parts and Set.of(it.map(part => part.name)).size == it.size,
    "must have 1 to 20 parts, with different names"

data NewRun is Json { title: Name, deposit_percent: Percent, parts: NewParts }

fn add_run(staff: Staff<Text>, edit tx: Tx, new: NewRun) -> Created<RunView> {
  id = row.required(tx.execute_one<Int>("""
    insert into {access.runs_for_staff(staff)} (title, deposit_percent)
    values ({new.title}, {new.deposit_percent}) returning id
    """))

  parts = access.parts_to_change(staff, access.lock_run(edit tx, id))
  for part in new.parts {
    part_id = row.required(tx.execute_one<Int>("""
      insert into {parts} (run_id, name) values ({id}, {part.name}) returning id
      """))

    _ = tx.insert_all(
      access.tiers_for_staff(staff),
      part.tiers.map(tier => PartTier { part_id, tier }),
    )
  }

  Created(view(edit tx, id))
}

fn list_runs(_: SignedIn<Text>, paging: Paging) -> Page<Run> {
  db.page<Run>(access.runs(), "id", paging.page())
}

fn show_run(_: SignedIn<Text>, edit tx: Tx, id: Int) -> RunView { view(edit tx, id) }

// Until the run starts, or if the part isn't made, its size is 0 and it has no price.
pub data PartView {
  id: Id<Parts>,
  name: Text,
  tiers: List<Tier>,
  run_size: Int,
  unit_price: Price?,
}

pub data RunView is Json {
  id: Id<Runs>,
  title: Text,
  deposit_percent: Percent,
  status: RunStatus,
  parts: List<PartView>,
}

pub fn view(edit tx: Tx, id: Int) -> RunView {
  run = find(edit tx, id)
  quotes = quotes_of(edit tx, id)
  parts = parts_of(edit tx, id).map(part => PartView {
    id: part.id,
    name: part.name,
    tiers: quotes[part.id.value],
    run_size: part.progress.run_size,
    unit_price: part.unit_price,
  })

  RunView {
    id: run.id,
    title: run.title,
    deposit_percent: run.deposit_percent,
    status: run.status,
    parts,
  }
}

pub fn find(edit tx: Tx, id: Int) -> Run { error.found(tx.find<Run>(access.runs(), id)) }

pub fn check_open(run: Run) {
  if run.status != :open {
    fail error.conflict("This run is no longer open.", code: "not_open")
  }
}

pub fn check_started(run: Run) {
  if run.status != :started {
    fail error.conflict("This run isn't being made.", code: "not_started")
  }
}

pub fn parts_of(edit tx: Tx, run_id: Int) -> List<Part> {
  tx.all<Part>("select * from {access.parts()} where run_id = {run_id} order by id")
}

pub fn quotes_of(edit tx: Tx, run_id: Int) -> Quotes {
  rows = tx.all<PartTier>("""
    select tier.* from {access.tiers()} join {access.parts()} on part.id = tier.part_id
    where part.run_id = {run_id} order by tier.part_id, tier.min_quantity
    """)

  var quotes = Map<Int, List<Tier>>()
  for each_row in rows {
    quotes.get_or_insert(each_row.part_id, []).push(each_row.tier)
  }

  quotes
}
