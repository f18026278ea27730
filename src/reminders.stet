// What counter staff ask for during a sale.
import json { Json }
import sql { Row }
import server/db { Tx }
import server/http { SignedIn }
import server/row
import server/verbs { Verbs }
import ./access
import ./history
import ./inputs { Code }
import ./pairs
import ./ranking { Candidate, Evidence }

pub fn add_routes(edit router: http.Router<Text>) { router.query("GET /reminders", remind) }

const max_parts_shown = 10

type Skus = List<Code> where 1 <= it.size <= 1000
data Basket is http.Query { sku: Skus, vehicle: Code?, customer: Code? }

data Part is Json, Row { sku: Text, name: Text }

data Reminder is Json {
  part_type: Text,
  name: Text,
  because_of: Text,
  score: Int,
  evidence: Evidence,
  parts: List<Part>,
}

data Reminders is Json { reminders: List<Reminder> }

fn remind(_: SignedIn<Text>, edit tx: Tx, basket: Basket) -> Reminders {
  types = types_of(edit tx, basket.sku).union(already_bought(edit tx, basket))
  candidates = pairs.candidates(edit tx, types.keys())
  fitting = fitting_types(edit tx, basket.vehicle, candidates.map(candidate => candidate.companion))
  var reminders = List<Reminder>()
  for chosen in ranking.choose(candidates, types, fitting) {
    reminders.push(reminder_for(edit tx, chosen, basket.vehicle))
  }

  Reminders { reminders }
}

// Someone who is back for a gasket needs no second pump, but may need what else goes with the pump.
fn already_bought(edit tx: Tx, basket: Basket) -> Set<Text> {
  customer = basket.customer else return Set()
  job = history.open_job(edit tx, customer, basket.vehicle, Clock.now()) else return Set()
  job.kept_types()
}

// An unknown SKU is refused, since it could be of the very type that would be suggested.
fn types_of(edit tx: Tx, skus: [Code]) -> Set<Text> {
  rows = tx.all<TypedSku>("select sku, part_type from {access.parts()} where sku = any({skus})")
  loaded: Set<Text> = Set.of(rows.map(part => part.sku))
  if skus.find_where(sku => not loaded.has(sku)) is some(index) {
    fail inputs.not_loaded("sku[{index}]")
  }

  Set.of(rows.map(part => part.part_type))
}

data TypedSku is Row { sku: Text, part_type: Text }
data FittingPart is Row { sku: Text, part_type: Text, name: Text }

// With no vehicle, only universal parts are known to fit.
fn parts_that_fit(vehicle: Text?) -> sql.Rows<FittingPart> {
  """
    select sku, part_type, name from {access.parts()} where is_universal
    union all
    select sku, part_type, name from {access.parts()} join {access.fitments()} using (sku)
    where vehicle = {vehicle} and not is_universal
    """
}

fn fitting_types(edit tx: Tx, vehicle: Text?, types: [Text]) -> Set<Text> {
  Set.of(tx.all<Text>("""
    select distinct part_type from {parts_that_fit(vehicle)} fitting where part_type = any({types})
    """))
}

fn reminder_for(edit tx: Tx, chosen: Candidate, vehicle: Text?) -> Reminder {
  part_type = chosen.companion
  name =
    row.required(tx.one<Text>("select name from {access.part_types()} where code = {part_type}"))
  parts = tx.all<Part>("""
    select sku, name from {parts_that_fit(vehicle)} fitting where part_type = {part_type}
    order by sku limit {max_parts_shown}
    """)
  evidence = chosen.evidence
  Reminder { part_type, name, because_of: chosen.trigger, score: evidence.score(), evidence, parts }
}
