// The types and checks that several kinds of request share.
import error

// One of the store's own identifiers, such as a SKU or a receipt's id. They're compared exactly,
// so the padding of a fixed-width export is refused, and can't make two parts out of one.
pub type Code = Text
  where 1 <= it.size <= 100 and it == it.trim() and is_storable(it),
    "must have 1 to 100 bytes, with no NUL, and no space at either end"

pub type Name = Text
  where 1 <= it.char_count() <= 200 and is_storable(it),
    "must have 1 to 200 characters, with no NUL"

// Postgres can't keep a NUL in a text, and its refusal doesn't say which field had one.
fn is_storable(text: Str) -> Bool { not text.has(0) }

// Refuses a list that has the same key twice, since there's no telling which item was meant.
pub fn refuse_repeats<K: Key + Copy>(list_name: Str, keys: [K]) {
  var seen = Set<K>()
  for index, key in keys {
    if seen.has(key) {
      repeated = error.bad_request("repeats an earlier item", code: "repeated")
      fail error.with_field(repeated, "{list_name}[{index}]")
    }

    seen.add(key)
  }
}

// The error for a field that names something that the service doesn't have.
pub fn not_loaded(field: Str) -> error.Error {
  error.with_field(error.new(422, "hasn't been loaded", code: "not_loaded"), field)
}

// Refuses a list if the `field` of one of its items, which are `codes`, isn't among `loaded`.
pub fn refuse_unknown(list_name: Str, field: Str, codes: [Text], loaded: Set<Text>) {
  if codes.find_where(code => not loaded.has(code)) is some(index) {
    fail not_loaded("{list_name}[{index}].{field}")
  }
}
