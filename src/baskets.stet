// What a customer is buying, as the part types that call for reminders and are never suggested.
import sql { Row }
import server/db { Tx }
import server/http
import ./access
import ./history
import ./inputs { Code }

pub type Skus = List<Code> where 1 <= it.size <= 1000
pub data Basket is http.Query { sku: Skus, vehicle: Code?, customer: Code? }

// The types of its SKUs, and of what the customer has already bought for the same repair.
pub fn Basket.part_types(self, edit tx: Tx) -> Set<Text> {
  on_the_counter = types_of(@sku, types_by_sku(edit tx, @sku))
  on_the_counter.union(already_bought(edit tx, self))
}

pub data TypedSku is Row { sku: Text, part_type: Text }

// The catalog's type for each of `skus` that it has.
pub fn types_by_sku(edit tx: Tx, skus: [Code]) -> List<TypedSku> {
  tx.all<TypedSku>("select sku, part_type from {access.parts()} where sku = any({skus})")
}

// An unknown SKU is refused, since it could be of the very type that would be suggested.
fn types_of(skus: [Code], rows: [TypedSku]) -> Set<Text> {
  claim succeeds == every sku in skus {
    any part in rows { part.sku == sku }
  }

  claim if succeeds {
    every part in rows { result.has(part.part_type) }
  }

  loaded: Set<Text> = Set.of(rows.map(part => part.sku))
  if skus.find_where(sku => not loaded.has(sku)) is some(index) {
    fail inputs.not_loaded("sku[{index}]")
  }

  Set.of(rows.map(part => part.part_type))
}

// Someone who is back for a gasket needs no second pump, but may need what else goes with the pump.
fn already_bought(edit tx: Tx, basket: Basket) -> Set<Text> {
  // No more than a repair's worth of types is ever added to a basket.
  claim if succeeds { result.size <= 50 }

  // Nor is anything from a job that may have several cars' parts.
  claim if succeeds and not result.is_empty() {
    any history.open_job(_, _, _, _) returned some(open) {
      open.sales.count(sale => sale.vehicle is none) <= 3
    }
  }

  customer = basket.customer else return Set()
  job = history.open_job(edit tx, customer, basket.vehicle, Clock.now()) else return Set()
  if job.is_repair() { job.kept_types() } else { Set() }
}
