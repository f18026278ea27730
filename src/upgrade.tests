import keys
import sql
import server/db { Schema }
import server/scenarios
import server/test_db
import ./database
import ./main
import ./recount { Mismatches }
import ./shop { job_of, report, stored }

with scenarios
with Keys, keys.KeyChecks = shop.test_keys()

// The migrations of the last release that knew nothing of exchanges.
const steps_before_exchanges = 17

// What that release saved. Ann came back for a gasket and swapped her pump. Bo's stock order took
// in a repair. Before them come 999 voided sales, so that the two aren't in the same batch.
const rows_before_exchanges: Sql = """
  insert into part_type select 't' || n, 'Other' from generate_series(1, 51) n;
  insert into part_type values ('pump', 'Pump'), ('gasket', 'Gasket');
  insert into part select code, code, name, false from part_type;

  insert into receipt select id, 'north', customer, vehicle, '2027-01-04'::timestamptz + hours * interval '1h'
  from (
    values ('a1', 'ann', 'civic', 0), ('a2', 'ann', 'civic', 6), ('a3', 'ann', 'civic', 24),
      ('b1', 'bo', null, 0), ('b2', 'bo', 'civic', 2), ('b3', 'bo', null, 6)
    union all select 'void' || n, 'al' || n, null, 0 from generate_series(1, 999) n
  ) sold (id, customer, vehicle, hours);
  insert into receipt_line values ('a2', 'gasket', 1), ('a3', 'pump', 1), ('b2', 'pump', 1), ('b3', 'gasket', 1);
  insert into receipt_line select 'b1', sku, 1 from part where name = 'Other';
  insert into receipt_line select id, 'pump', 1, 1 from receipt where id = 'a1' or id like 'void%';
  insert into return_line select receipt_id, receipt_id, sku, 1 from receipt_line where returned = 1;

  insert into job select id, branch, 'civic', sold_at, id = 'a2' from receipt where id in ('a2', 'b1');
  insert into job_receipt values ('a2', 'a2'), ('a3', 'a2'), ('b1', 'b1'), ('b2', 'b1'), ('b3', 'b1');
  insert into job_part values ('a2', 'gasket', 1), ('a2', 'pump', 2), ('b1', 'pump', 2), ('b1', 'gasket', 3);
  insert into job_part select 'b1', code, 1 from part_type where name = 'Other';
  insert into pair values ('gasket', 'gasket', 1, 0, 0), ('gasket', 'pump', 1, 1, 0),
    ('pump', 'gasket', 1, 0, 0), ('pump', 'pump', 1, 0, 0);
  update job_total set jobs = 1
  """

fn with_database_before_exchanges(scene: fn()) {
  steps = database.Migrations.steps[..steps_before_exchanges]
  test_db.run(main.main, steps, autostart: false, inserts: [rows_before_exchanges], scene)
}

fn expect_new_answers() {
  scenarios.wait_for(1m, () => scenarios.anonymous().get("/healthz").end is :status(200))
  expect job_of("a2") == "a2 a3 pump:1 gasket:2" and job_of("b2") == "b2 b3 pump:1 gasket:2"
  expect stored("select id, vehicle from job where not is_repair") == "b1 null"
  expect shop.recounted() == Mismatches {}
  shop.load_links("pump gasket", "t1")
  expect report("") == "north: gasket 2/2"
}

test "history that an earlier release loaded has the new answers from the first request" {
  with_database_before_exchanges(() => {
    scenarios.start([])
    expect_new_answers()
  })
}

test "an upgrade that's killed between two batches is finished at the next start" {
  with_database_before_exchanges(() => {
    scenarios.set_peer("sql", :slow(100ms))
    scenarios.start([])
    scenarios.wait_for(
      5m,
      () => stored("select trip from job_part where job_id = 'a2' and part_type = 'pump'") == "1",
    )
    scenarios.kill()
    expect stored("select id from outdated_receipt") == "b1"

    scenarios.set_peer("sql", :ok)
    scenarios.start([])
    expect_new_answers()
  })
}

test "purchases that an earlier release loaded come first without being sent again" {
  with_database_before_exchanges(() => {
    scenarios.start([])
    expect_new_answers()
    shop.load("parts", [shop.Part { sku: "any", part_type: "pump", is_universal: true }])
    shop.load("fitments", [shop.Fitment { sku: "pump", vehicle: "civic" }])
    expect shop.listed_parts("sku=gasket&vehicle=civic&customer=ann") == "pump (2027-01-05) any"
    expect shop.listed_parts("sku=gasket&vehicle=civic&customer=bo") == "pump (2027-01-04) any"
  })
}

// The migrations of the last release that took any number of receipts with no vehicle for a repair.
const steps_before_unnamed_limit = 23

// Each customer bought a pump, and then came back for gaskets. Ann has three receipts with no
// vehicle, and a fourth that she returned. Bo has four, and Cy has four after one for a civic.
const garage_rows: Sql = """
  insert into part_type values ('pump', 'Pump'), ('gasket', 'Gasket'), ('wiper', 'Wiper');
  insert into part select code, code, name, true from part_type;
  insert into receipt
  select customer || n, 'north', customer, null, '2027-01-04'::timestamptz + n * interval '1h'
  from (values ('ann', 4), ('bo', 4), ('cy', 5)) given (customer, receipts), generate_series(1, receipts) n;
  update receipt set vehicle = 'civic' where id = 'cy1';
  insert into receipt_line
  select id, case when id like '%1' then 'pump' else 'gasket' end, 1, (id = 'ann4')::int from receipt;
  insert into return_line values ('r', 'ann4', 'gasket', 1);

  insert into job select id, branch, vehicle, sold_at, true from receipt where id like '%1';
  insert into job_receipt select id, customer || 1 from receipt where id <> 'ann4';
  insert into job_part select id, 'pump', 1 from job union all select id, 'gasket', 2 from job;
  insert into pair values ('gasket', 'gasket', 3, 0, 0), ('gasket', 'pump', 3, 0, 0),
    ('pump', 'gasket', 3, 3, 0), ('pump', 'pump', 3, 0, 0);
  update job_total set jobs = 3
  """

const garage_purchase: Sql = """
  insert into purchase select id, customer, vehicle, sold_at, 'pump', 'pump' from receipt where id = 'cy1'
  """

test "jobs that an earlier release took for repairs are judged afresh" {
  step_count = each(steps_before_exchanges, steps_before_unnamed_limit)
  inserts: List<Sql> = if step_count == steps_before_exchanges {
    [garage_rows]
  } else {
    [garage_rows, garage_purchase]
  }

  test_db.run(main.main, database.Migrations.steps[..step_count], inserts: inserts, () => {
    expect stored("select id, is_repair from job order by id") == "ann1 t, bo1 f, cy1 f"
    expect shop.recounted() == Mismatches {}
    shop.load_links("pump gasket", "wiper")
    expect report("") == "north: gasket 1/1"
  })
}
