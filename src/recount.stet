// Loads only adjust the saved counts, so one slip would leave them wrong for good. This works them
// out again from all of the saved rows, and logs whether they agree. That's too slow to do at each
// commit. Each check is one statement, so it sees whole loads, and doesn't hold any up.
import clock { Timer }
import sql
import tasks
import server/db
import server/row
import ./access

// How many rows of each kind are wrong or missing.
pub data Mismatches {
  returned: Int = 0,
  job_parts: Int = 0,
  pairs: Int = 0,
  total: Int = 0,
  purchases: Int = 0,
}

// Recounts at startup, and then once a day.
pub fn run_daily() {
  while not tasks.is_canceled() {
    log(find_mismatches()) catch e {
      // An orderly stop cancels this task, and isn't worth an alert.
      if not tasks.is_canceled() { Log.line("recount: couldn't finish: {e}") }
    }

    _ = Timer.sleep(24h)
  }
}

fn log(found: Mismatches) {
  if found == Mismatches {} {
    Log.line("recount: the saved counts are right")
  } else {
    Log.line("recount: THE SAVED COUNTS ARE WRONG: {found}")
  }
}

pub fn find_mismatches() -> Mismatches {
  Mismatches {
    returned: wrong_returned_units(),
    job_parts: wrong_job_parts(),
    pairs: wrong_pairs(),
    total: wrong_total(),
    purchases: wrong_purchases(),
  }
}

fn wrong_returned_units() -> Int {
  row.required(db.one<Int>("""
    select count(*) from {access.receipt_lines()} left join (
      select receipt_id, sku, sum(quantity) as units from {access.return_lines()}
      group by receipt_id, sku
    ) given using (receipt_id, sku)
    where returned <> coalesce(units, 0)
    """))
}

// A job has just the types that were kept from its receipts, and whatever was kept is in a job.
fn wrong_job_parts() -> Int {
  row.required(db.one<Int>("""
    select count(*) from {access.job_parts()} full join (
      select distinct job_id, part_type
      from {access.receipt_lines()} join {access.parts()} using (sku)
      left join {access.job_receipts()} using (receipt_id)
      where returned < quantity
    ) kept using (job_id, part_type)
    where job_part.part_type is null or kept.part_type is null
    """))
}

// A pair whose last job has gone keeps its row, with zeros.
fn wrong_pairs() -> Int {
  row.required(db.one<Int>("""
    select count(*) from {access.pairs()} full join (
      select one.part_type as trigger, other.part_type as companion, count(*) as jobs,
        count(*) filter (where one.trip < other.trip) as came_back,
        count(*) filter (where cardinality(types) = 1) as alone
      from {repairs()} repair,
        unnest(types, trips) one (part_type, trip), unnest(types, trips) other (part_type, trip)
      group by one.part_type, other.part_type
    ) fresh using (trigger, companion)
    where (pair.jobs, pair.came_back, pair.alone) is distinct from
      (coalesce(fresh.jobs, 0), coalesce(fresh.came_back, 0), coalesce(fresh.alone, 0))
    """))
}

fn wrong_total() -> Int {
  row.required(db.one<Int>("""
    select count(*) from (
      select count(*), count(*) filter (where cardinality(types) = 1) from {repairs()} repair
      except select jobs, alone from {access.job_total()}
    ) missing
    """))
}

fn wrong_purchases() -> Int {
  row.required(db.one<Int>("""
    select count(*) from {access.purchases()} full join (
      select receipt_id, customer, vehicle, sold_at, part_type, min(sku collate "C") as sku
      from {access.receipt_lines()} join {access.parts()} using (sku)
      join {access.receipts()} on receipt.id = receipt_id
      where returned < quantity and customer is not null and vehicle is not null
      group by receipt_id, customer, vehicle, sold_at, part_type
    ) fresh using (receipt_id, part_type)
    where (purchase.customer, purchase.vehicle, purchase.sold_at, purchase.sku) is distinct from
      (fresh.customer, fresh.vehicle, fresh.sold_at, fresh.sku)
    """))
}

// A repair's part types and their trips, as two arrays in the same order.
data Repair is sql.Row { types: List<Text>, trips: List<Int> }

fn repairs() -> sql.Rows<Repair> {
  """
    select array_agg(part_type) as types, array_agg(trip) as trips
    from {access.jobs()} join {access.job_parts()} on job_id = job.id
    where is_repair group by job_id
    """
}
