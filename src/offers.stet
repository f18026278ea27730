// The parts that a reminder lists: the one that the customer last bought, and then the rest by SKU.
import server/db { Tx }
import ./fitting
import ./purchases { Purchase }

const max_offers = 10

// A part to offer. If it's the one that the customer last bought, `purchase` says when.
pub data Offer { part: fitting.Part, purchase: Purchase? = none }

// All that's promised of a reminder's list. It has one to ten different parts, which are of its
// type and fit. Only the first can have a purchase, and that's this customer's for this vehicle.
pub spec fn are_right(offers: [Offer], part_type: Text, vehicle: Text?, customer: Text?) -> Bool {
  offers.size > 0 and is_short_list(offers) and every index, offer in offers {
    offer.part.part_type == part_type
      and offer.part.fits(vehicle)
      and if offer.purchase is some(bought) {
        index == 0 and bought.customer == customer and bought.vehicle == vehicle
      }
  }
}

// It has ten parts at most, and none twice.
spec fn is_short_list(offers: [Offer]) -> Bool {
  offers.size <= 10 and every later in 0..offers.size {
    every earlier in 0..later { offers[earlier].part.sku != offers[later].part.sku }
  }
}

// The type has to have a part that fits.
pub fn of_type(edit tx: Tx, part_type: Text, vehicle: Text?, customer: Text?) -> List<Offer> {
  claim if succeeds { are_right(result, part_type, vehicle, customer) }

  by_sku = fitting.first_by_sku(edit tx, part_type, vehicle, max_offers).map(part => Offer { part })
  check_short_list(by_sku)
  offers = put_first(last_bought(edit tx, part_type, vehicle, customer), by_sku)
  if offers.is_empty() or offers.any(offer => offer.part.part_type != part_type) {
    panic("a chosen type has parts that fit, and the queries find only that type's")
  }

  offers
}

fn check_short_list(offers: [Offer]) {
  claim is_short_list(offers)

  if offers.size > max_offers { panic("the query has a limit") }
  for done, offer in offers {
    if offers[..done].any(earlier => earlier.part.sku == offer.part.sku) {
      panic("the query finds each part once")
    }
  }
}

// Having bought a part doesn't show that it fits. If the last one doesn't, there's none to offer,
// since an older purchase isn't the one that they had last time.
fn last_bought(edit tx: Tx, part_type: Text, vehicle: Text?, customer: Text?) -> Offer? {
  claim if succeeds and result is some(offer) {
    any purchases.latest(_, _, _, _, _) returned some(bought) {
      offer.purchase == bought and bought.customer == customer and bought.vehicle == vehicle
    }
  }

  purchase = try purchases.latest(edit tx, try customer, try vehicle, part_type, Clock.now())
  Offer { part: try fitting.with_sku(edit tx, purchase.sku, vehicle), purchase }
}

fn put_first(preferred: Offer?, offers: [Offer]) -> List<Offer> {
  claim if is_short_list(offers) { is_short_list(result) }
  claim if preferred is some(offer) { result.first() == offer } else { result == offers }

  first = preferred else return offers
  [first] + offers.filter(offer => offer.part.sku != first.part.sku).first_items(max_offers - 1)
}
