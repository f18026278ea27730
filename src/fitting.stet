// Which parts are known to fit a vehicle. `parts_that_fit` finds them, `Part.fits` states the rule
// for the claims, and `check_fit` holds each part that's read to that rule.
import sql { Row }
import server/db { Tx }
import ./access

// A part comes with the catalog's reason for offering it, so that a slip in the SQL can be caught.
pub data Part is Row {
  sku: Text,
  name: Text,
  part_type: Text,
  is_universal: Bool,
  listed_for: Text?,    // The vehicle in the fitment that found it.
  misfits: List<Text>,  // The vehicles that it was last said not to fit.
}

// It's universal, or has a fitment for the vehicle. If it's known not to fit some vehicle, the
// customer has named another.
pub spec fn Part.fits(self, vehicle: Text?) -> Bool {
  (@is_universal or (vehicle is some(code) and @listed_for == code))
    and every misfit in @misfits { vehicle is some(named) and named != misfit }
}

// Those of `types` that have a part that fits.
pub fn types_among(edit tx: Tx, types: [Text], vehicle: Text?) -> Set<Text> {
  Set.of(tx.all<Text>("""
    select distinct part_type from {parts_that_fit(vehicle)} fitting where part_type = any({types})
    """))
}

pub fn first_by_sku(edit tx: Tx, part_type: Text, vehicle: Text?, limit: Int) -> List<Part> {
  claim if succeeds {
    every part in result { part.fits(vehicle) }
  }

  parts = tx.all<Part>("""
    select * from {parts_that_fit(vehicle)} fitting where part_type = {part_type}
    order by sku limit {limit}
    """)
  for part in parts { check_fit(part, vehicle) }
  parts
}

// The part with this SKU, unless it isn't known to fit.
pub fn with_sku(edit tx: Tx, sku: Text, vehicle: Text?) -> Part? {
  claim if succeeds and result is some(part) { part.fits(vehicle) }

  part = try tx.one<Part>("select * from {parts_that_fit(vehicle)} fitting where sku = {sku}")
  check_fit(part, vehicle)
  part
}

fn check_fit(part: Part, vehicle: Text?) {
  claim part.fits(vehicle)

  has_reason = match vehicle {
    some(code) => (part.is_universal or part.listed_for == code) and not part.misfits.has(code)
    none => part.is_universal and part.misfits.is_empty()
  }

  if not has_reason { panic("the query finds only parts that fit") }
}

// With no vehicle, only universal parts can be known to fit.
fn parts_that_fit(vehicle: Text?) -> sql.Rows<Part> {
  // Each part looks up its own misfits. Given `not exists`, a database that has no statistics on
  // them yet reads them all for each part.
  """
    select found.*,
      array(select vehicle from {access.fitments()} where sku = found.sku and not fits) as misfits
    from (
      select part.*, null as listed_for from {access.parts()}
      where is_universal and (select min(vehicle) from {ruled_out(vehicle)} where sku = part.sku) is null
      union all
      select part.*, vehicle from {access.parts()} join {access.fitments()} using (sku)
      where vehicle = {vehicle} and fits and not is_universal
    ) found
    """
}

// The fitments that rule out a universal part. With no vehicle, it could be for any of them.
fn ruled_out(vehicle: Text?) -> sql.Rows<access.Fitments> {
  misfits = access.fitments().where("not fits")
  if vehicle is some(code) { misfits.where("vehicle = {code}") } else { misfits }
}
