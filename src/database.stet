// The tables.
import server/db
import server/db_rules
import server/idempotency_sql

pub type Migrations {}

// At startup the server runs any of these that it hasn't run before. To change a table, add a step
// at the end, and never edit one that has run.
pub Migrations is db.Schema {
  steps = [
    // Another app has another id, so neither starts on the other's database. Only change it if you
    // copy this project to begin a new app.
    db.app_id("80425475f35cf08f"),
    idempotency_sql.create_table,
    db.step(
      "create_account",
      """
        create table account (
          id bigserial primary key,
          name text not null,
          role text not null,
          token_hash bytea unique);
        insert into account (name, role) values ('admin', 'admin')
        """,
    ),
    db.step(
      "create_load_lock",
      "create table load_lock (id int primary key); insert into load_lock values (1)",
    ),
    db.step(
      "create_part_type",
      "create table part_type (code text primary key, name text not null)",
    ),
    db.step(
      "create_part",
      """
        create table part (
          sku text primary key,
          part_type text not null references part_type,
          name text not null,
          is_universal boolean not null);
        create index universal_parts on part (part_type) where is_universal;
        create table fitment (
          vehicle text not null,
          sku text not null references part,
          primary key (vehicle, sku))
        """,
    ),
    db.step(
      "create_receipt",
      """
        create table receipt (
          id text primary key,
          branch text not null,
          customer text,
          vehicle text,
          sold_at timestamptz not null);
        create index receipts_by_customer on receipt (customer, sold_at);
        create table receipt_line (
          receipt_id text not null references receipt,
          sku text not null references part,
          quantity bigint not null check (quantity > 0),
          primary key (receipt_id, sku));
        create index receipt_lines_by_sku on receipt_line (sku)
        """,
    ),
    db.step(
      "create_return_line",
      """
        alter table receipt_line add returned bigint not null default 0,
          add constraint only_sold_parts_return check (returned between 0 and quantity);
        create table return_line (
          return_id text not null,
          receipt_id text not null,
          sku text not null,
          quantity bigint not null check (quantity > 0),
          primary key (return_id, sku),
          foreign key (receipt_id, sku) references receipt_line)
        """,
    ),
    db.step(
      "create_job",
      """
        create table job (
          id text primary key references receipt,
          branch text not null,
          vehicle text,
          started_at timestamptz not null);
        create table job_receipt (
          receipt_id text primary key references receipt,
          job_id text not null references job on delete cascade);
        create index receipts_by_job on job_receipt (job_id);
        create table job_part (
          job_id text not null references job on delete cascade,
          part_type text not null references part_type,
          trip bigint not null check (trip >= 1),
          constraint once_in_each_job primary key (job_id, part_type))
        """,
    ),
    db.step(
      "create_pair",
      """
        alter table job add is_repair boolean not null;
        create table pair (
          trigger text not null,
          companion text not null,
          jobs bigint not null,
          came_back bigint not null check (came_back between 0 and jobs),
          alone bigint not null check (alone between 0 and jobs),
          primary key (trigger, companion));
        create table job_total (
          id int primary key,
          jobs bigint not null,
          alone bigint not null check (alone between 0 and jobs));
        insert into job_total values (1, 0, 0)
        """,
    ),
    db.step(
      "index_jobs_for_reports",
      """
        create index jobs_by_time on job (started_at);
        create index jobs_by_branch on job (branch, started_at)
        """,
    ),
    db.step(
      "index_for_reminders",
      """
        create index parts_by_type on part (part_type, sku);
        create index totals_by_type on pair (trigger) where trigger = companion
        """,
    ),
    db.step(
      "index_returns_by_line",
      "create index concurrently if not exists returns_by_line on return_line (receipt_id, sku)",
    ),

    // A line's returned units are the sum of its returns. One `always` rule would say so too, but
    // would also be checked for each line that's sold, and so slow down every load of receipts.
    db_rules.on_update(
      "returned_units_add_up",
      "receipt_line",
      """
        new.returned = (
          select coalesce(sum(given.quantity), 0) from return_line given
          where given.receipt_id = new.receipt_id and given.sku = new.sku)
        """,
    ).ignorable(),

    // `between` makes Postgres use the line's key. Given `sku =`, it may read all of a SKU's sales.
    db_rules.on_insert(
      "return_is_on_its_line",
      "return_line",
      """
        (select sum(quantity) from return_line where receipt_id = new.receipt_id and sku = new.sku) = (
          select returned from receipt_line where receipt_id = new.receipt_id
            and (receipt_id, sku) between (new.receipt_id, new.sku) and (new.receipt_id, new.sku))
        """,
    ).ignorable(),
    db_rules.on_update("return_is_never_changed", "return_line", "false").ignorable(),
    db_rules.on_delete("return_is_never_deleted", "return_line", "false").ignorable(),

    // An older build would take a row that says "doesn't fit" for a fitment.
    db.step("add_fitment_fits", "alter table fitment add fits boolean not null default true")
      .block_rollback(),
    db.step(
      "index_misfits",
      "create index concurrently if not exists misfits on fitment (sku, vehicle) where not fits",
    ),
    db.step(
      "create_exchange",
      """
        create table exchange (
          receipt_id text primary key references receipt,
          replacement_id text not null references receipt);
        create index exchanges_by_replacement on exchange (replacement_id)
        """,
    ),

    // Lists the receipts that may be exchanges or stock orders, for upgrade.stet. An older build
    // would go on saving their jobs by its own rules.
    db.step(
      "create_outdated_receipt",
      """
        create table outdated_receipt (id text primary key, place bigint not null unique);
        insert into outdated_receipt
        select id, row_number() over (order by customer, sold_at) from receipt
        where customer is not null and id in (
          select receipt_id from receipt_line group by receipt_id
          having count(*) filter (where returned < quantity) not between 1 and 50)
        """,
    ).block_rollback(),

    // A type's pair with itself mutes everything because of that type.
    db.step(
      "create_mute",
      """
        create table mute (
          trigger text not null references part_type,
          companion text not null references part_type,
          primary key (trigger, companion))
        """,
    ),

    // An older build would load receipts and returns without keeping this table up to date.
    db.step(
      "create_purchase",
      """
        create table purchase (
          receipt_id text not null,
          customer text not null,
          vehicle text not null,
          sold_at timestamptz not null,
          part_type text not null,
          sku text not null,
          primary key (receipt_id, part_type));
        insert into purchase
        select id, customer, vehicle, sold_at, part_type, min(sku collate "C")
        from receipt join receipt_line on receipt_id = id join part using (sku)
        where customer is not null and vehicle is not null and returned < quantity
        group by id, part_type;
        create index latest_purchases
          on purchase (customer, vehicle, part_type, sold_at desc, sku collate "C")
        """,
    ).block_rollback(),

    // Lists the jobs that are no longer repairs, for upgrade.stet, after any receipts that are
    // still listed. An older build would go on taking such jobs for repairs.
    db.step(
      "outdate_jobs_with_no_vehicle",
      """
        insert into outdated_receipt
        select id, (select coalesce(max(place), 0) from outdated_receipt)
          + row_number() over (order by customer, sold_at)
        from receipt where id in (
          select job_id from job_receipt join receipt member on member.id = receipt_id
          where member.vehicle is null group by job_id having count(*) > 3)
        on conflict (id) do nothing
        """,
    ).block_rollback(),
  ]
}
