// What counter staff ask for during a sale. baskets.stet says what the customer has, ranking.stet
// chooses the types to suggest, and offers.stet lists the parts of each.
import json { Json }
import time { Date }
import server/db { Tx }
import server/http { SignedIn }
import server/row
import server/verbs { Verbs }
import ./access
import ./baskets { Basket }
import ./fitting
import ./history
import ./links
import ./offers { Offer }
import ./ranking { Candidate, Evidence }

pub fn add_routes(edit router: http.Router<access.Bearer>) {
  router.query("GET /reminders", remind)
}

fn remind(_: SignedIn<access.Bearer>, edit tx: Tx, basket: Basket) -> Reminders {
  claim if succeeds { result.reminders.size <= 3 }

  // The reply shows just what was suggested for this vehicle and customer, in its order. So what's
  // claimed of `suggest` holds of it.
  claim if succeeds {
    any suggest(_, _, vehicle, customer) returned suggestions {
      vehicle == basket.vehicle
        and customer == basket.customer
        and result.reminders.size == suggestions.size
        and every index, reminder in result.reminders { reminder.shows(suggestions[index]) }
    }
  }

  // None has the type of a SKU in the basket, or of a part that was kept from the open repair.
  claim if succeeds {
    any baskets.types_by_sku(_, _) returned parts {
      every sku in basket.sku {
        any part in parts { part.sku == sku and not result.has_type(part.part_type) }
      }
    }
  }

  claim if succeeds and basket.customer is some(customer) {
    any history.open_job(_, buyer, vehicle, _) returned open {
      buyer == customer
        and vehicle == basket.vehicle
        and if open is some(job) and job.is_repair() {
          every part_type in job.kept_types() { not result.has_type(part_type) }
        }
    }
  }

  suggestions = suggest(edit tx, basket.part_types(edit tx), basket.vehicle, basket.customer)
  Reminders { reminders: suggestions.map(suggestion => suggestion.to_reminder()) }
}

// ## What to suggest

// A type that was chosen, with its name and its parts.
data Suggestion { chosen: Candidate, name: Text, offers: List<Offer> }

fn suggest(edit tx: Tx, types: Set<Text>, vehicle: Text?, customer: Text?) -> List<Suggestion> {
  claim if succeeds { result.size <= 3 }
  claim if succeeds {
    every suggestion in result {
      not types.has(suggestion.chosen.companion)
        and offers.are_right(suggestion.offers, suggestion.chosen.companion, vehicle, customer)
    }
  }

  // It has just what was chosen, in its order, so what's proved of `choose` holds of it.
  claim if succeeds {
    any ranking.choose(_, _, _) returned best {
      result.size == best.size
        and every index, suggestion in result { suggestion.chosen == best[index] }
    }
  }

  // It's chosen from all that was read, and for this basket.
  claim before ranking.choose(given, basket, allowed) {
    basket == types
      and any links.candidates(_, triggers) returned rows {
        given == rows and triggers == types.keys()
      }
      and any fitting.types_among(_, _, named) returned found {
        allowed == found and named == vehicle
      }
  }

  // No purchase is read until the types have been chosen.
  claim before ranking.choose(_, _, _) { access.purchases never called }

  candidates = links.candidates(edit tx, types.keys())
  companions = candidates.map(candidate => candidate.companion)
  best = ranking.choose(candidates, types, fitting.types_among(edit tx, companions, vehicle))
  var suggestions = List<Suggestion>()
  for done, chosen in best {
    invariant suggestions.size == done

    suggestions.push(Suggestion {
      chosen,
      name: name_of_type(edit tx, chosen.companion),
      offers: offers.of_type(edit tx, chosen.companion, vehicle, customer),
    })
  }

  suggestions
}

fn name_of_type(edit tx: Tx, code: Text) -> Text {
  row.required(tx.one<Text>("select name from {access.part_types()} where code = {code}"))
}

// ## The reply

data Reminders is Json { reminders: List<Reminder> }

data Reminder is Json {
  part_type: Text,
  name: Text,
  because_of: Text,
  score: Int,
  evidence: Evidence,
  parts: List<ListedPart>,
}

data ListedPart is Json { sku: Text, name: Text, last_bought: Date? }

fn Suggestion.to_reminder(self) -> Reminder {
  claim result.shows(self)

  Reminder {
    part_type: @chosen.companion,
    name: @name,
    because_of: @chosen.trigger,
    score: @chosen.evidence.score(),
    evidence: @chosen.evidence,
    parts: @offers.map(offer => ListedPart {
      sku: offer.part.sku,
      name: offer.part.name,
      last_bought: offer.purchase.map(bought => time.date(bought.sold_at)),
    }),
  }
}

spec fn Reminder.shows(self, suggestion: Suggestion) -> Bool {
  chosen = suggestion.chosen
  @part_type == chosen.companion
    and @because_of == chosen.trigger
    and @evidence == chosen.evidence
    and @score == chosen.evidence.score()
    and @parts.size == suggestion.offers.size
    and every index, part in @parts { part.shows(suggestion.offers[index]) }
}

spec fn ListedPart.shows(self, offer: Offer) -> Bool {
  @sku == offer.part.sku and match offer.purchase {
    some(bought) => @last_bought == time.date(bought.sold_at)
    none => @last_bought is none
  }
}

spec fn Reminders.has_type(self, part_type: Text) -> Bool {
  any reminder in @reminders { reminder.part_type == part_type }
}
