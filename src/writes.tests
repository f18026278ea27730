// How much a load writes. That's what makes it slow, and unlike its time, it's the same on any
// machine.
import keys
import server/scenarios
import server/test_db
import ./shop { Part, Receipt, load, morning, new_year, receipt, stored, with_catalog }

with scenarios
with Keys, keys.KeyChecks = shop.test_keys()

// From now on, `written` gets a table's name for each of its rows that's added, changed or deleted.
fn watch_writes() {
  shop.tamper("""
    do $$ declare name text; begin
      create table written (name text);
      create function note_write() returns trigger language plpgsql
        as 'begin insert into written values (tg_table_name); return null; end';
      foreach name in array array['job', 'job_receipt', 'job_part', 'pair', 'job_total'] loop
        execute format(
          'create trigger watch after insert or update or delete on %I for each row execute function note_write()',
          name);
      end loop;
    end $$
    """) catch e {
    panic("{e}")
  }
}

test "a best seller's new type is written to each count that it changes just once" {
  set_time_limit(5m)
  sales = List.filled_by(2100, i => receipt("r{i}", "c{i}", morning, "pump-1 towel-1"))
  with_catalog(() => {
    for batch in sales.chunks(1000) { load("receipts", batch) }
    watch_writes()
    load("parts", [Part { sku: "towel-1", part_type: "hose" }])

    // The towel and the hose each have a pair with themselves, and two with the pump.
    expect stored("select count(*) from written where name = 'pair'") == "6"
  })
}

fn count_job_writes() -> Text {
  stored("select count(*) from written where name like 'job%' and name <> 'job_total'")
}

// A garage's hourly receipts, each with a type of its own. They're all in one job.
fn load_job(size: Size, vehicle: Text?) {
  _ = shop.load_other_types(size)
  load(
    "receipts",
    List.filled_by(size, i => receipt("g{i}", "garage", new_year + 1h * i, "t{i}", vehicle)),
  )
}

test "a garage's sixteenth receipt with no vehicle doesn't rewrite the other fifteen" {
  with_catalog(() => {
    load_job(15, none)
    watch_writes()
    load("receipts", [receipt("new", "garage", new_year + 70h, "pump-1", vehicle: none)])
    expect count_job_writes() == "2"
  })
}

// Each row of the jobs' tables, with its table's name and key, and then the rest of it.
fn job_rows() -> Map<Text, Text> {
  rows = test_db.rows("""
    select 'job ' || id, job::text from job
    union all select 'receipt ' || job_receipt::text, '' from job_receipt
    union all select 'part ' || job_part::text, '' from job_part
    """)
  Map.of(
    rows,
    row => (
      copy (row[0] else panic("no column is null")),
      copy (row[1] else panic("no column is null")),
    ),
  )
}

type Change =
  | new_receipt
  | late_receipt
  | first_receipt
  | names_vehicle
  | returned
  | new_type
  | new_name

fn Change.make(self, vehicle: Text?) {
  sale = receipt("new", "garage", new_year + 70h, "pump-1", vehicle)
  match self {
    :new_receipt => load("receipts", [sale])
    :late_receipt => load("receipts", [Receipt { ..sale, sold_at: new_year + 90m }])
    :first_receipt => load("receipts", [Receipt { ..sale, sold_at: new_year - 1h }])
    :names_vehicle => load("receipts", [Receipt { ..sale, vehicle: "civic" }])
    :returned => load("returns", [shop.give_back("r", "g1", "t1")])
    :new_type => load("parts", [Part { sku: "t1", part_type: "pump" }])
    :new_name => load("parts", [Part { sku: "t1", part_type: "t1", name: "Renamed" }])
  }
}

test "a load writes only the rows of a job that end up different, however large the job is" {
  set_time_limit(5m)
  (size, change) = (each(3, 4, 40), each(Change.all))
  vehicle: Text? = each(none, "civic")
  with_catalog(() => {
    load_job(size, vehicle)
    before = job_rows()
    watch_writes()
    change.make(vehicle)
    after = job_rows()
    keys = Set.of(before.keys() + after.keys())
    expect count_job_writes() == "{keys.count(key => before.get(key) != after.get(key))}"
  })
}
