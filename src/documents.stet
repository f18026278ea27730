// What receipts and returns have in common. Each has lines and an id of the store's, and is saved
// once however often it's sent.
import error
import json { Json }
import sql { Row }
import ./inputs { Code }

pub type Quantity = Int where 1 <= it <= 1_000_000
pub data Line is Json { sku: Code, quantity: Quantity }
pub type Lines = List<Line> where 1 <= it.size <= 1000

// The units of each SKU.
pub type Units = Map<Text, Int>

// A till may print one SKU on several lines.
pub fn units_of(lines: [Line]) -> Units {
  var units = Map<Text, Int>()
  for line in lines { units.get_or_insert(line.sku, 0) += line.quantity }
  units
}

// A saved document's lines, as two arrays in the same order.
pub data SavedLines is Row { skus: List<Text>, quantities: List<Int> }

pub fn SavedLines.units(self) -> Units {
  var units = Map<Text, Int>()
  for index, sku in @skus { units[sku] = @quantities[index] }
  units
}

pub data Loaded is Json { added: Int, already_loaded: Int }

// The error for a document that differs from the one that was saved under its id.
pub fn id_taken(field: Str) -> error.Error {
  error.with_field(
    error.conflict("was already loaded with other contents", code: "id_taken"),
    field,
  )
}
