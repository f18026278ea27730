// What counter staff ask for during a sale.
import json { Json }
import sql { Row }
import time { Date }
import server/db { Tx }
import server/http { SignedIn }
import server/row
import server/verbs { Verbs }
import ./access
import ./baskets { Basket }
import ./history
import ./pairs
import ./purchases
import ./ranking { Candidate, Evidence }

pub fn add_routes(edit router: http.Router<access.Bearer>) {
  router.query("GET /reminders", remind)
}

const max_parts_shown = 10

// A part comes with the catalog's reason for offering it, so that a slip in the SQL can be caught.
data Part {
  sku: Text,
  name: Text,
  part_type: Text = "",
  is_universal: Bool = false,
  listed_for: Text?,         // The vehicle in the fitment that found it.
  misfits: List<Text> = [],  // The vehicles that it was last said not to fit.
  last_bought: Date? = none,
  bought_by: Text? = none,  // The customer on that purchase.
}

Part is Row {
  skip last_bought
  skip bought_by
}

Part is Json {
  skip part_type
  skip is_universal
  skip listed_for
  skip misfits
  skip bought_by
}

fn Part.fits(self, vehicle: Text?) -> Bool {
  code = vehicle else return @is_universal and @misfits.is_empty()
  (@is_universal or @listed_for == code) and not @misfits.has(code)
}

data Reminder is Json {
  part_type: Text,
  name: Text,
  because_of: Text,
  score: Int,
  evidence: Evidence,
  parts: List<Part>,
}

data Reminders is Json { reminders: List<Reminder> }

spec fn Reminders.offers(self, part_type: Text) -> Bool {
  any reminder in @reminders { reminder.part_type == part_type }
}

// It lists some parts, and each is of its type, and is universal or has a fitment for the vehicle.
// If one is known not to fit some vehicle, the customer has named another.
spec fn Reminder.suits(self, vehicle: Text?) -> Bool {
  @parts.size > 0 and every part in @parts {
    part.part_type == @part_type
      and (part.is_universal or (vehicle is some(code) and part.listed_for == code))
      and every misfit in part.misfits { vehicle is some(named) and named != misfit }
  }
}

// It has ten parts at most, and none twice.
spec fn is_short_list(parts: [Part]) -> Bool {
  parts.size <= 10 and every later in 0..parts.size {
    every earlier in 0..later { parts[earlier].sku != parts[later].sku }
  }
}

// Only its first part can have a date, and only for the customer who bought it, with a vehicle.
spec fn Reminder.is_for(self, vehicle: Text?, customer: Text?) -> Bool {
  every index, part in @parts {
    if part.last_bought is not none {
      index == 0 and vehicle is not none and customer is not none and part.bought_by == customer
    }
  }
}

spec fn Reminder.shows(self, chosen: Candidate) -> Bool {
  @part_type == chosen.companion
    and @because_of == chosen.trigger
    and @evidence == chosen.evidence
    and @score == chosen.evidence.score()
}

fn remind(_: SignedIn<access.Bearer>, edit tx: Tx, basket: Basket) -> Reminders {
  claim if succeeds { result.reminders.size <= 3 }
  claim if succeeds {
    result.reminders.all(reminder => reminder.suits(basket.vehicle))
  }

  claim if succeeds {
    every reminder in result.reminders {
      is_short_list(reminder.parts) and reminder.is_for(basket.vehicle, basket.customer)
    }
  }

  claim if succeeds {
    any reminders_for(_, _, _, _) returned found { result == found }
  }

  // None has the type of a SKU in the basket, or of a part that was kept from the open repair.
  claim if succeeds {
    any baskets.types_by_sku(_, _) returned parts {
      every sku in basket.sku {
        any part in parts { part.sku == sku and not result.offers(part.part_type) }
      }
    }
  }

  claim if succeeds and basket.customer is some(customer) {
    any history.open_job(_, buyer, vehicle, _) returned open {
      buyer == customer
        and vehicle == basket.vehicle
        and if open is some(job) and job.is_repair() {
          every part_type in job.kept_types() { not result.offers(part_type) }
        }
    }
  }

  reminders_for(edit tx, basket.part_types(edit tx), basket.vehicle, basket.customer)
}

fn reminders_for(edit tx: Tx, types: Set<Text>, vehicle: Text?, customer: Text?) -> Reminders {
  claim if succeeds { result.reminders.size <= 3 }
  claim if succeeds {
    every reminder in result.reminders {
      reminder.suits(vehicle) and not types.has(reminder.part_type)
    }
  }

  claim if succeeds {
    every reminder in result.reminders {
      is_short_list(reminder.parts) and reminder.is_for(vehicle, customer)
    }
  }

  // The reply has just what was chosen, in its order, so what's proved of `choose` holds of it.
  claim if succeeds {
    any ranking.choose(_, _, _) returned chosen {
      result.reminders.size == chosen.size
        and every index, reminder in result.reminders { reminder.shows(chosen[index]) }
    }
  }

  // It's chosen from all that was read, and for this basket.
  claim before ranking.choose(given, basket, allowed) {
    basket == types
      and any pairs.candidates(_, triggers) returned rows {
        given == rows and triggers == types.keys()
      }
      and any fitting_types(_, named, _) returned found { allowed == found and named == vehicle }
  }

  // No purchase is read until the types have been chosen.
  claim before ranking.choose(_, _, _) { access.purchases never called }

  candidates = pairs.candidates(edit tx, types.keys())
  fitting = fitting_types(edit tx, vehicle, candidates.map(candidate => candidate.companion))
  best = ranking.choose(candidates, types, fitting)
  var reminders = List<Reminder>()
  for done, chosen in best {
    invariant reminders.size == done
    invariant every index, reminder in reminders {
      reminder.shows(best[index])
        and reminder.suits(vehicle)
        and is_short_list(reminder.parts)
        and reminder.is_for(vehicle, customer)
    }

    reminders.push(reminder_for(edit tx, chosen, vehicle, customer))
  }

  Reminders { reminders }
}

// The fitments that rule out a universal part. With no vehicle, it could be for any of them.
fn ruled_out(vehicle: Text?) -> sql.Rows<access.Fitments> {
  misfits = access.fitments().where("not fits")
  if vehicle is some(code) { misfits.where("vehicle = {code}") } else { misfits }
}

// With no vehicle, only universal parts can be known to fit.
fn parts_that_fit(vehicle: Text?) -> sql.Rows<Part> {
  // Each part looks up its own misfits. Given `not exists`, a database that has no statistics on
  // them yet reads them all for each part.
  """
    select found.*,
      array(select vehicle from {access.fitments()} where sku = found.sku and not fits) as misfits
    from (
      select part.*, null as listed_for from {access.parts()}
      where is_universal and (select min(vehicle) from {ruled_out(vehicle)} where sku = part.sku) is null
      union all
      select part.*, vehicle from {access.parts()} join {access.fitments()} using (sku)
      where vehicle = {vehicle} and fits and not is_universal
    ) found
    """
}

fn fitting_types(edit tx: Tx, vehicle: Text?, types: [Text]) -> Set<Text> {
  Set.of(tx.all<Text>("""
    select distinct part_type from {parts_that_fit(vehicle)} fitting where part_type = any({types})
    """))
}

fn reminder_for(edit tx: Tx, chosen: Candidate, vehicle: Text?, customer: Text?) -> Reminder {
  claim if succeeds { result.shows(chosen) and result.suits(vehicle) }
  claim if succeeds {
    is_short_list(result.parts) and result.is_for(vehicle, customer)
  }

  part_type = chosen.companion
  name =
    row.required(tx.one<Text>("select name from {access.part_types()} where code = {part_type}"))
  by_sku = first_parts_by_sku(edit tx, part_type, vehicle)
  parts = put_first(last_bought_part(edit tx, part_type, vehicle, customer), by_sku)
  if parts.is_empty() or parts.any(part => part.part_type != part_type or not part.fits(vehicle)) {
    panic("a chosen type has parts that fit, and the queries find only those")
  }

  evidence = chosen.evidence
  Reminder { part_type, name, because_of: chosen.trigger, score: evidence.score(), evidence, parts }
}

fn first_parts_by_sku(edit tx: Tx, part_type: Text, vehicle: Text?) -> List<Part> {
  claim if succeeds {
    is_short_list(result) and result.all(part => part.last_bought is none)
  }

  parts = tx.all<Part>("""
    select * from {parts_that_fit(vehicle)} fitting where part_type = {part_type}
    order by sku limit {max_parts_shown}
    """)
  if not can_be_listed(parts) or parts.any(part => part.last_bought is not none) {
    panic("the query has a limit, finds each part once, and reads no purchases")
  }

  parts
}

fn can_be_listed(parts: [Part]) -> Bool {
  claim result == is_short_list(parts)

  for done, part in parts {
    if parts[..done].any(earlier => earlier.sku == part.sku) { return false }
  }

  parts.size <= max_parts_shown
}

// Having bought a part doesn't show that it fits. If the last one doesn't, there's none to offer,
// since an older purchase isn't the one that they had last time.
fn last_bought_part(edit tx: Tx, part_type: Text, vehicle: Text?, customer: Text?) -> Part? {
  claim if succeeds and result is some(found) {
    any purchases.latest(_, _, _, _, _) returned some(bought) {
      bought.customer == customer
        and bought.vehicle == vehicle
        and found.bought_by == bought.customer
        and found.last_bought == time.date(bought.sold_at)
    }
  }

  purchase = try purchases.latest(edit tx, try customer, try vehicle, part_type, Clock.now())
  part =
    try tx.one<Part>("select * from {parts_that_fit(vehicle)} fitting where sku = {purchase.sku}")
  Part { ..part, last_bought: time.date(purchase.sold_at), bought_by: purchase.customer }
}

fn put_first(preferred: Part?, parts: [Part]) -> List<Part> {
  claim if is_short_list(parts) { is_short_list(result) }
  claim if preferred is some(part) { result.first() == part } else { result == parts }

  first = preferred else return parts
  [first] + parts.filter(part => part.sku != first.sku).first_items(max_parts_shown - 1)
}
