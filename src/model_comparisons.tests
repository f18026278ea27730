// Asks the server for its answers, and expects the model's.
import json
import random { Rng }
import time { Date }
import ./model {
  BranchReport, JobView, Question, Reminder, Store, branches, forgotten_report, pair_counts, types,
}
import ./model_histories { random_sku, random_type, random_vehicle }
import ./shop { Receipt, admin, stored }

pub fn given_reminders(sale: Receipt) -> List<Reminder> {
  skus = sale.lines.map(line => "sku={line.sku}").join("&")
  reply =
    admin().get("/reminders?{skus}&vehicle={sale.vehicle else ""}&customer={sale.customer else ""}")
  json.decode<List<Reminder>>(reply.json_at("reminders")) catch e { panic("{e}") }
}

pub fn sale_now(skus: Str, vehicle: Text?, customer: Text? = none) -> Receipt {
  shop.receipt("now", customer, Clock.now(), skus, vehicle)
}

// Asks about every pair of types, and about a random sale to each customer.
pub fn compare_reminders(edit rng: Rng, store: Store) {
  var sales = List<Receipt>()
  for index, first in types {
    for second in types[index..] {
      for vehicle in ["civic", "f150"] { sales.push(sale_now("{first}-1 {second}-2", vehicle)) }
    }
  }

  for customer in 0..40 {
    sku = random_sku(edit rng, random_type(edit rng))
    sales.push(sale_now(sku, random_vehicle(edit rng), "c{customer}"))
  }

  jobs = store.jobs()
  for sale in sales { expect given_reminders(sale) == store.reminders(jobs, sale) }

  // The history has to be one in which the limit of three, the vehicle and the customer matter.
  expect store.reminders(jobs, sale_now("pump-1", "civic")).size == 3
  expect types.any(part_type => store.offers(part_type, "f150").is_empty())
  expect sales.any(
    sale => store.reminders(jobs, sale) != store.reminders(jobs, Receipt { ..sale, customer: none })
  )
}

pub fn compare_counts(store: Store) {
  jobs = store.jobs()
  expect stored("select * from pair where jobs > 0 order by 1, 2") == pair_counts(jobs)
  expect stored("select jobs, alone from job_total")
    == "{jobs.size} {jobs.count(job => job.size == 1)}"
}

// This is quicker than asking for each receipt's job.
pub fn compare_trips(store: Store) {
  rows = store.groups().sorted_by(group => group[0].id[..]).flat_map(group => {
    store.trips(group).map((part_type, trip) => "{group[0].id} {part_type} {trip}")
  })

  expect stored("select * from job_part order by 1, 2") == rows.join(", ")
}

pub fn compare_jobs(store: Store) {
  orders = store.orders().map(order => store.view([order]))
  jobs = orders + store.groups().map(group => store.view(group))
  for receipt in store.receipts {
    reply = admin().get("/job?receipt={receipt.id}")
    match jobs.first_where(job => job.receipts.has(receipt.id)) {
      some(job) => expect json.try_decode<JobView>(reply.body) == job
      none => expect reply.status() == 404
    }
  }
}

const whole_report = Question { branch: none, from: none, to: none, limit: 10 }

fn given_report(asked: Question) -> List<BranchReport> {
  from = asked.from.map(day => day.text()) else ""
  to = asked.to.map(day => day.text()) else ""
  query = "branch={asked.branch else ""}&from={from}&to={to}&limit={asked.limit}"
  reply = admin().get("/forgotten?{query}&order={asked.order}")
  json.decode<List<BranchReport>>(reply.json_at("branches")) catch e { panic("{e}") }
}

// Some jobs start at the very moment that the 25th begins, and some just as the 27th is over.
pub fn compare_reports(store: Store) {
  purchases = store.purchases()
  (from, to) = (Date.of(2027, 2, 25), Date.of(2027, 2, 27))
  expect not forgotten_report(purchases, whole_report).is_empty()
  for asked in [
    whole_report,
    Question { ..whole_report, limit: 1 },
    Question { ..whole_report, branch: "north" },
    Question { ..whole_report, order: "excess" },
    Question { ..whole_report, order: "excess", branch: "east", limit: 2 },
    Question { ..whole_report, from },
    Question { ..whole_report, to },
    Question { branch: "south", from, to: from, limit: 2 },
  ] {
    expect given_report(asked) == forgotten_report(purchases, asked)
  }
}

// Asks only for these sales' reminders and the whole report, so it's quick enough for every step.
pub fn compare_answers(store: Store, sales: [Receipt]) {
  jobs = store.jobs()
  for sale in sales { expect given_reminders(sale) == store.reminders(jobs, sale) }
  expect given_report(whole_report) == forgotten_report(store.purchases(), whole_report)
}
