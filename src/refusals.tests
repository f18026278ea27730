// What the database can't store has to be refused by its field, and never by the database.
import keys
import time
import server/scenarios
import ./shop { Receipt, admin, cy_buys, post, report, stored, with_walk_ins }

with scenarios
with Keys, keys.KeyChecks = shop.test_keys()

fn field_at_fault(reply: scenarios.Reply) -> Text {
  expect reply.status() == 400
  reply.text_at("field")
}

test "a NUL is refused by its field, and nothing in its batch is saved" {
  with_walk_ins(() => {
    padded = Receipt { ..cy_buys("b", 0h, "pump"), customer: "cy\u{0}\u{0}" }
    expect field_at_fault(post("receipts", [cy_buys("a", 0h, "pump"), padded]))
      == "receipts[1].customer"
    expect stored("select id from receipt where branch = 'south'") == ""

    expect field_at_fault(post("part_types", [shop.PartType { code: "belt", name: "Belt\u{0}" }]))
      == "part_types[0].name"
    expect field_at_fault(post("mutes", [shop.mute("pump\u{0}")])) == "mutes[0].because_of"
    expect field_at_fault(admin().get("/reminders?sku=pump&customer=cy%00")) == "customer"
  })
}

test "a report can be asked for the year 0000" {
  sold_at = time.parse("0000-06-01T09:00:00Z") else panic("it's a time")
  with_walk_ins(() => {
    shop.load("receipts", [
      Receipt { ..cy_buys("a", 0h, "pump"), sold_at },
      Receipt { ..cy_buys("b", 0h, "gasket"), sold_at: sold_at + 6h },
    ])
    expect report("from=0000-01-01&to=0000-12-31") == "south: gasket 1/1"
  })
}
