// The server has to agree with the model in model.tests, on histories that each strain one rule.
import keys
import random { Rng }
import server/scenarios
import ./model { types }
import ./model_comparisons {
  compare_answers, compare_counts, compare_jobs, compare_reminders, compare_reports, compare_trips,
  given_reminders, sale_now,
}
import ./model_histories {
  change_catalog, change_mute, first_day, load_more, load_other_repairs, new_store, put_fitment,
  put_mutes, put_part, put_receipts, put_returns, random_receipt, random_return, random_sku,
  random_type, random_vehicle, return_more,
}
import ./shop { Part, Receipt, Return, morning, new_year }

with scenarios
with Keys, keys.KeyChecks = shop.test_keys()

test "the server agrees with the model" {
  set_time_limit(5m)
  var rng = random.new(each(1, 2, 3, 4))
  shop.with_catalog(() => {
    var store = new_store()
    for _ in 0..25 {
      load_more(edit rng, edit store)
      compare_counts(store)
      change_catalog(edit rng, edit store)
      compare_counts(store)
    }

    compare_reminders(edit rng, store)
    compare_jobs(store)
    compare_reports(store)
  })
}

// A few customers buy a part or two at a time, and return nearly half of their receipts. So a
// replacement is often returned too, loses its type, or gives way to one that's loaded later.
test "after each change to a history that's full of exchanges, the trips are the model's" {
  set_time_limit(5m)
  (step, steps) = each((36h, 8), (24h, 20), (15m, 50))
  var rng = random.new(steps)
  shop.with_catalog(() => {
    var store = new_store()
    kits = ["pump-1", "gasket-1", "hose-3", "belt-1", "pump-2 hose-3", "gasket-2 belt-2"]
    for _ in 0..25 {
      first_id = store.receipts.size
      put_receipts(edit store, List.filled_by(3, i => Receipt {
        ..random_receipt(edit rng, first_id + i),
        customer: if (first_id + i) % 8 == 0 { none } else { "c{(first_id + i) % 2}" },
        sold_at: first_day + step * rng.below(steps),
        lines: shop.lines(kits[rng.below(kits.size)]),
      }))

      compare_trips(store)
      return_more(edit rng, edit store)
      compare_trips(store)
      put_part(edit store, Part { sku: "hose-3", part_type: random_type(edit rng) })
      compare_trips(store)
    }

    compare_counts(store)
    compare_jobs(store)
    load_other_repairs(edit store)
    compare_reports(store)
    expect store.receipts.count(each => store.replacement(each) is not none) >= 5
  })
}

// It has 49 to 52 types, so one return or one new type can decide whether it's a stock order.
fn random_order(edit rng: Rng, id: Int, others: Str) -> Receipt {
  usual = shop.lines("belt-1 hose-1 gasket-3 wiper-1").first_items(1 + rng.below(4))
  Receipt { ..random_receipt(edit rng, id), lines: usual + shop.lines(others) }
}

test "the server agrees with the model as receipts become stock orders, and cease to be" {
  set_time_limit(5m)
  var rng = random.new(each(1, 2))
  shop.with_catalog(() => {
    var store = new_store()
    put_fitment(edit store, shop.Fitment { sku: "hose-2", vehicle: "f150", fits: false })
    others = shop.load_other_types(48)
    for sku in others.words() { store.parts[sku] = Part { sku, part_type: sku } }
    for round in 0..20 {
      order = random_order(edit rng, store.receipts.size, others)
      load_more(edit rng, edit store, extra: [order])
      if round % 5 == 4 {
        put_part(edit store, Part {
          sku: "gasket-3",
          part_type: if round % 2 == 0 { "hose" } else { "gasket" },
        })

        compare_jobs(store)
      }
    }

    compare_counts(store)
    compare_reminders(edit rng, store)
    compare_reports(store)

    intact = store.orders().filter(each => not store.returns.any(refund => refund.id == each.id))
    refunds = intact.map(order => random_return(edit rng, order))
    put_returns(edit store, refunds, repeats: store.returns.size)
    compare_jobs(store)
  })
}

// Few of these receipts name a vehicle, and they come in no order. So a job often gets its fourth
// that names none, and loses it to a return or to an earlier job. Some jobs are still open.
test "after each change to garages that seldom name a vehicle, the answers are the model's" {
  set_time_limit(5m)
  var rng = random.new(each(1, 2, 3))
  shop.with_catalog(() => {
    var store = new_store()
    load_other_repairs(edit store)
    var restored = 0
    for _ in 0..25 {
      sales = List.filled_by(3, i => Receipt {
        ..random_receipt(edit rng, store.receipts.size + i),
        customer: "c{rng.below(6)}",
        vehicle: if rng.below(5) == 0 { random_vehicle(edit rng) } else { none },
        sold_at: first_day + 12h * rng.below(17),
        lines: shop.lines(["pump-1", "gasket-1", "belt-1", "wiper-1"][rng.below(4)]),
      })

      put_receipts(edit store, sales)
      compare_counts(store)
      earlier = store
      put_returns(edit store, [random_return(edit rng, sales[0])])
      compare_counts(store)
      compare_answers(store, List.filled_by(6, i => sale_now("pump-1", "civic", "c{i}")))

      repaired = store.repairs().flat_map(group => group)
      restored += earlier.groups()
        .count(group => not earlier.is_repair(group) and group.any(each => repaired.has(each)))
    }

    compare_jobs(store)
    expect restored > 0
  })
}

// A pump calls for four types, so the last is only suggested if another has no part left.
test "after each change to what fits, the reminders are the model's" {
  set_time_limit(5m)
  var rng = random.new(each(1, 2))
  shop.with_catalog(() => {
    var store = new_store()
    put_receipts(edit store, List.filled_by(20, i => {
      kit = if i < 8 { "pump-1 belt-1 coolant-1 gasket-1 hose-1" } else { "wiper-1" }
      shop.receipt("r{i}", "c{i}", morning, kit)
    }))

    jobs = store.jobs()
    vehicles: List<Text?> = [none, "civic", "f150", "golf"]
    for _ in 0..80 {
      part_type = types[rng.below(4)]
      sku = random_sku(edit rng, part_type)
      match random_vehicle(edit rng) {
        some(vehicle) =>
          put_fitment(edit store, shop.Fitment { sku, vehicle, fits: rng.below(2) == 0 })
        none => put_part(edit store, Part { sku, part_type, is_universal: rng.below(4) > 0 })
      }

      for sale in vehicles.map(vehicle => sale_now("pump-1", vehicle)) {
        expect given_reminders(sale) == store.reminders(jobs, sale)
      }
    }
  })
}

test "after each change to the mutes the answers are the model's, and lifting them leaves no trace" {
  set_time_limit(5m)
  var rng = random.new(each(1, 2))
  shop.with_catalog(() => {
    var store = new_store()
    baskets = ["pump-1", "gasket-1", "pump-1 gasket-1", "hose-1", "pump-1 hose-1"]
    for _ in 0..25 {
      for because_of in ["pump", "gasket"] { change_mute(edit rng, edit store, because_of) }
      load_more(edit rng, edit store)
      change_catalog(edit rng, edit store)
      compare_answers(store, baskets.map(skus => sale_now(skus, "civic")))
    }

    expect store.mutes.any(each => each.muted and each.part_type is none)
    lifts = Set.of(store.mutes.map(each => shop.Mute { ..each, muted: false })).keys()
    put_mutes(edit store, lifts)
    store.mutes.clear()  // The model now answers as a store that never had any.
    compare_answers(store, baskets.map(skus => sale_now(skus, "civic")))
    compare_counts(store)
    compare_jobs(store)
    compare_reports(store)
    expect given_reminders(sale_now("pump-1", "civic")).size == 3
  })
}

// Three regulars buy from thirty gaskets, often at the same moment, and sometimes in the future.
test "after each change to what regulars have bought, the parts are listed as in the model" {
  set_time_limit(5m)
  var rng = random.new(each(1, 2))
  shop.with_catalog(() => {
    var store = new_store()
    load_other_repairs(edit store)
    repairs =
      List.filled_by(20, i => shop.receipt("p{i}", "p{i}", morning, "pump-1 gasket-1 belt-1"))
    put_receipts(edit store, repairs, repeats: store.receipts.size)
    skus = List.filled_by(30, i => "{if i % 2 == 0 { "g" } else { "G" }}{i}")
    for sku in skus {
      put_part(edit store, Part { sku, part_type: "gasket", is_universal: true })
    }

    var promoted = 0, withheld = 0
    for _ in 0..30 {
      id = store.receipts.size
      sales = List.filled_by(3, i => Receipt {
        ..random_receipt(edit rng, id + i),
        customer: "c{i}",
        sold_at: first_day + 240h * (1 - rng.below(8)),
        lines: List.filled_by(3, _ => shop.Line {
          sku: skus[rng.below(skus.size)],
          quantity: 1 + rng.below(2),
        }),
      })

      put_receipts(edit store, sales)
      put_returns(edit store, [random_return(edit rng, sales[rng.below(3)])], repeats: 1)
      part_type = if rng.below(4) == 0 { "belt" } else { "gasket" }
      put_part(edit store, Part {
        sku: skus[rng.below(skus.size)],
        part_type,
        is_universal: rng.below(6) > 0,
      })

      put_fitment(edit store, shop.Fitment {
        sku: skus[rng.below(skus.size)],
        vehicle: "f150",
        fits: rng.below(2) == 0,
      })

      jobs = store.jobs()
      for sale in sales.map(each => sale_now("pump-1", each.vehicle, each.customer)) {
        expect given_reminders(sale) == store.reminders(jobs, sale)
        expect store.reminders(jobs, sale).any(each => each.part_type == "gasket")
        last = store.last_bought("gasket", sale) else continue
        match store.offers("gasket", sale.vehicle).find_where(offer => offer.sku == last.sku) {
          some(place) => if place >= 10 { promoted += 1 }
          none => withheld += 1
        }
      }
    }

    // The last gasket has sometimes to be beyond the first ten, and sometimes not to fit.
    expect promoted > 0 and withheld > 0
  })
}

// A garage buys every 30 hours, so its jobs have three receipts each.
fn garage_receipt(number: Int) -> Receipt {
  kits = ["pump-1 hose-3", "gasket-1 hose-3", "belt-1 hose-3", "hose-3"]
  shop.receipt("g{number}", "garage", new_year + 30h * number, kits[number % 4])
}

// A new type is applied to 1,000 receipts at a time, and here a job has some on both sides of that.
test "a change that reaches over a thousand receipts gives the model's counts" {
  set_time_limit(5m)
  shop.with_catalog(() => {
    var store = new_store()
    put_receipts(edit store, List.filled_by(1100, index => garage_receipt(index + 1)))
    put_part(edit store, Part { sku: "hose-3", part_type: "gasket" })
    compare_counts(store)

    // An earlier receipt moves the start of every job, and returning it moves them all back.
    earliest = garage_receipt(0)
    put_receipts(edit store, [earliest])
    compare_counts(store)

    put_returns(edit store, [Return { id: "r", receipt: earliest.id, lines: earliest.lines }])
    compare_counts(store)
    load_other_repairs(edit store)
    compare_reports(store)
  })
}

// A garage's jobs overlap, so a change can move many later ones, or none. Its receipts often tie.
test "changes anywhere in two garages' long histories give the model's jobs" {
  set_time_limit(5m)
  (step, steps) = each((72h, 12), (36h, 60), (24h, 150), (5h, 900))
  var rng = random.new(steps)
  shop.with_catalog(() => {
    var store = new_store()
    for batch_size in [200, 1, 1, 1, 1, 1, 1, 3, 3, 3, 10, 40] {
      first_id = store.receipts.size
      put_receipts(edit store, List.filled_by(batch_size, i => Receipt {
        ..random_receipt(edit rng, first_id + i),
        customer: if rng.below(4) == 0 { "small" } else { "large" },
        sold_at: first_day + step * rng.below(steps),
      }))

      compare_counts(store)
      return_more(edit rng, edit store)
      compare_counts(store)
      change_catalog(edit rng, edit store)
    }

    compare_counts(store)
    compare_jobs(store)
  })
}

// A busy hour ends a stretch of regrouping. With few other receipts, it's often just one old job or
// one new one that's open by then, and has to be followed further.
test "changes before a busy hour in quiet histories give the model's jobs" {
  set_time_limit(5m)
  var rng = random.new(each(1, 2))
  shop.with_catalog(() => {
    var store = new_store()
    var sales = List<Receipt>(), late = List<Receipt>()
    for number in 0..40 {
      customer = "c{number}"
      for i in 0..5 {
        sold_at = new_year + 20h * (1 + rng.below(9))
        sales.push(shop.receipt("p{number}-{i}", customer, sold_at, "pump-1"))
      }

      busy = new_year + 90h + 20h * rng.below(4)
      for i in 0..20 {
        sales.push(shop.receipt("w{number}-{i}", customer, busy + 3m * i, "wiper-2", "f150"))
      }

      late.push(shop.receipt("late{number}", customer, new_year, "belt-1"))
    }

    put_receipts(edit store, sales)
    put_receipts(edit store, late)
    compare_trips(store)

    put_returns(edit store, late.map(sale => shop.give_back(sale.id, sale.id, "belt-1")))
    compare_trips(store)
  })
}
