// Reads saved receipts as sales, along with the jobs that they were put in.
import sql { Row }
import server/db { Tx }
import ./access
import ./jobs { Job, Sale }

// A sale has no job if it was only just saved, or was returned in full.
pub data Entry { sale: Sale, job_id: Text? }

data SaleRow is Row {
  id: Text,
  branch: Text,
  customer: Text?,
  vehicle: Text?,
  sold_at: Moment,
  job_id: Text?,
  part_types: List<Text>,
  bought: List<Int>,
  returned: List<Int>,
}

fn SaleRow.entry(self) -> Entry {
  lines = List.filled_by(@part_types.size, index => jobs.Line {
    part_type: @part_types[index],
    bought: @bought[index],
    returned: @returned[index],
  })

  Entry {
    sale: Sale {
      id: @id,
      branch: @branch,
      customer: @customer,
      vehicle: @vehicle,
      sold_at: @sold_at,
      lines,
    },
    job_id: @job_id,
  }
}

// In order of customer, and then of time. The id breaks ties, so that the order of loading can't.
pub fn entries(edit tx: Tx, receipt_ids: [Text]) -> List<Entry> {
  // Each line looks up its own part. Given a join, a database that has no statistics yet reads the
  // whole catalog for each receipt.
  rows = tx.all<SaleRow>("""
    select receipt.*, job_receipt.job_id, lines.*
    from {access.receipts()}
    left join {access.job_receipts()} on job_receipt.receipt_id = receipt.id
    cross join lateral (
      select array_agg(quantity) as bought, array_agg(returned) as returned, array_agg(
        (select part_type from {access.parts()} where part.sku = receipt_line.sku)) as part_types
      from {access.receipt_lines()}
      where receipt_line.receipt_id = receipt.id group by receipt_line.receipt_id
    ) lines
    where receipt.id = any({receipt_ids})
    order by customer, sold_at, receipt.id collate "C"
    """)
  rows.map(row => row.entry())
}

pub fn sales(edit tx: Tx, receipt_ids: [Text]) -> List<Sale> {
  entries(edit tx, receipt_ids).map(entry => entry.sale)
}

// Rebuilds the jobs that began among one customer's `saved` entries, in the order that they
// started. Entries whose jobs began earlier are left out.
pub fn saved_jobs(saved: [Entry]) -> List<Job> {
  var found = Map<Text, Job>()
  for entry in saved {
    job_id = entry.job_id else continue
    if job_id == entry.sale.id {
      found[job_id] = Job.new(entry.sale)
    } else if edit found.get(job_id) is some(job) {
      job.add(entry.sale)
    }
  }

  found.values()
}

// The job that a purchase made `now` would continue.
pub fn open_job(edit tx: Tx, customer: Text, vehicle: Text?, now: Moment) -> Job? {
  recent_ids = tx.all<Text>("""
    select id from {access.receipts()}
    where customer = {customer} and sold_at between {now - jobs.window} and {now}
    """)
  recent = saved_jobs(entries(edit tx, recent_ids))
  recent[try jobs.find_open(recent, customer, vehicle, now)]
}
