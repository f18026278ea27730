// Makes up histories, and gives each change to both the server and the model. The server gets them
// shuffled, in batches, and with repeats.
import random { Rng }
import ./model { Store, branches, types }
import ./shop { Part, Receipt, Return, load, morning, utc }

// ## Changes to both

pub fn put_part(edit store: Store, part: Part) {
  load("parts", [part])
  store.parts[part.sku] = part
}

pub fn put_fitment(edit store: Store, fitment: shop.Fitment) {
  load("fitments", [fitment])
  store.fits[(fitment.sku, fitment.vehicle)] = fitment.fits
}

// The server is also sent the last `repeats` of those that it already has.
pub fn put_receipts(edit store: Store, sales: [Receipt], repeats: Size = 0) {
  store.receipts.extend(sales)
  sent = store.receipts.last_items(sales.size + repeats)
  for batch in sent.chunks(1000) { load("receipts", batch) }
}

pub fn put_returns(edit store: Store, refunds: [Return], repeats: Size = 0) {
  store.returns.extend(refunds)
  load("returns", store.returns.last_items(refunds.size + repeats))
}

pub fn put_mutes(edit store: Store, mutes: [shop.Mute]) {
  store.mutes.extend(mutes)
  load("mutes", mutes)
}

// ## Random histories

// A scene begins a week later, with some jobs still open, and some receipts ahead of it.
pub const first_day = utc("2027-02-22 00:00")

pub fn random_type(edit rng: Rng) -> Text { types[rng.below(types.size)] }

pub fn random_sku(edit rng: Rng, part_type: Str) -> Text {
  "{part_type}-{if rng.below(12) == 0 { 3 } else { 1 + rng.below(2) }}"
}

pub fn random_vehicle(edit rng: Rng) -> Text? {
  vehicles: List<Text?> = [none, "civic", "civic", "f150"]
  vehicles[rng.below(4)]
}

// The times often tie, or are exactly at the end of a trip or of a job.
pub fn random_receipt(edit rng: Rng, id: Int) -> Receipt {
  customer = rng.below(40)
  kit = if customer % 3 == 0 { "pump gasket coolant hose belt towel" } else { "wiper towel" }
  var lines = List<shop.Line>()
  while lines.is_empty() {
    for part_type in kit.words() {
      if rng.below(3) > 0 {
        lines.push(shop.Line { sku: random_sku(edit rng, part_type), quantity: 1 + rng.below(2) })
      }
    }
  }

  Receipt {
    id: "r{id}",
    branch: branches[id % 3],
    customer: if customer < 3 { none } else { "c{customer}" },
    vehicle: random_vehicle(edit rng),
    sold_at: first_day + 36h * rng.below(6) + 30m * rng.below(3),
    lines,
  }
}

pub fn random_return(edit rng: Rng, receipt: Receipt) -> Return {
  one_unit: List<shop.Line> = [shop.Line { sku: receipt.lines[0].sku, quantity: 1 }]
  Return {
    id: receipt.id,
    receipt: receipt.id,
    lines: if rng.below(2) == 0 { receipt.lines } else { one_unit },
  }
}

// Loads a batch of twelve receipts, which has any `extra`, ten random ones and some repeats. Then
// it returns a few.
pub fn load_more(edit rng: Rng, edit store: Store, extra: [Receipt] = []) {
  first_id = store.receipts.size + extra.size
  sales = extra + List.filled_by(10, i => random_receipt(edit rng, first_id + i))
  put_receipts(edit store, sales, repeats: 12 - sales.size)
  return_more(edit rng, edit store)
}

// Loads a batch of three returns, of which up to two are new.
pub fn return_more(edit rng: Rng, edit store: Store) {
  var refunds = List<Return>()
  for _ in 0..2 {
    sold = store.receipts[rng.below(store.receipts.size)]
    if not (store.returns + refunds).any(refund => refund.id == sold.id) {
      refunds.push(random_return(edit rng, sold))
    }
  }

  put_returns(edit store, refunds, repeats: 3 - refunds.size)
}

// Links the types in a history whose repairs are too few, or too much alike, to have a report.
pub fn load_other_repairs(edit store: Store) {
  put_receipts(edit store, List.filled_by(200, i => {
    kit = if i < 5 { "pump-1 gasket-1 belt-1" } else { "wiper-1 towel-1" }
    shop.receipt("other{i}", "other{i}", morning, kit)
  }))
}

// Sets or lifts a mute because of a type. It's often one that was sent before.
pub fn change_mute(edit rng: Rng, edit store: Store, because_of: Str) {
  other = random_type(edit rng)
  part_type: Text? = if other == because_of { none } else { other }
  put_mutes(edit store, [shop.Mute { because_of, part_type, muted: rng.below(2) == 0 }])
}

// It starts from `shop.load_catalog`. Part 3 of each type sells rarely, so that it can change type
// without blurring the kits.
pub fn new_store() -> Store {
  var store = Store {}
  for part_type in types {
    for (sku, vehicle) in [("{part_type}-1", "civic"), ("{part_type}-2", "f150")] {
      store.parts[sku] = Part { sku, part_type }
      store.fits[(sku, vehicle)] = true
    }

    put_part(edit store, Part { sku: "{part_type}-3", part_type })
  }

  store
}

// Only the f150's fitments change, so every type goes on fitting the civic.
pub fn change_catalog(edit rng: Rng, edit store: Store) {
  put_part(edit store, Part {
    sku: "{random_type(edit rng)}-3",
    part_type: random_type(edit rng),
    is_universal: rng.below(3) == 0,
  })

  sku = random_sku(edit rng, random_type(edit rng))
  put_fitment(edit store, shop.Fitment { sku, vehicle: "f150", fits: rng.below(2) == 0 })
}
