// Requests that are at a limit, misspelled, or hard for the database to store. A refusal has to
// name its field, and never come from the database.
import json
import keys
import server/scenarios
import ./shop { admin, afternoon, morning, post, receipt, report, stored }
import ./stores { with_walk_ins }

with scenarios
with Keys, keys.KeyChecks = shop.test_keys()

fn field_at_fault(reply: scenarios.Reply) -> Text {
  expect reply.status() == 400
  reply.text_at("field")
}

test "a batch, a code, a name and a report's limit may be at their limits, and no more" {
  sales = List.filled_by(1001, i => receipt("r{i}", none, morning, "pump"))
  longest = shop.PartType { code: "é".repeat(50), name: "é".repeat(200) }
  with_walk_ins(() => {
    expect field_at_fault(post("receipts", sales)) == "receipts"
    expect post("receipts", sales[..1000]).body == `{"added":1000,"already_loaded":0}`

    expect post("part_types", [longest]).int_at("saved") == 1
    expect field_at_fault(post("part_types", [shop.PartType { ..longest, code: "é".repeat(51) }]))
      == "part_types[0].code"
    expect field_at_fault(post("part_types", [shop.PartType { ..longest, name: "é".repeat(201) }]))
      == "part_types[0].name"

    expect admin().get("/forgotten?limit=1000").status() == 200
    expect field_at_fault(admin().get("/forgotten?limit=1001")) == "limit"
  })
}

test "an unknown name is ignored in a query, and refused in a body" {
  with_walk_ins(() => {
    shop.load("receipts", [
      receipt("a", "cy", morning, "pump", vehicle: none, branch: "south"),
      receipt("b", "cy", afternoon, "gasket", vehicle: none, branch: "south"),
    ])
    shop.load("fitments", [shop.Fitment { sku: "gasket", vehicle: "golf", fits: false }])
    expect shop.suggested("sku=pump&vehicle=civic") == "gasket"
    expect shop.suggested("sku=pump&vehicel=civic") == ""
    expect report("brnach=north") == "south: gasket 1/1"

    batch = json.object().put("receipts", [receipt("c", "cy", morning, "pump", branch: "south")])
    misspelled = batch.finish().replace("vehicle", "vehicel")
    expect field_at_fault(admin().post("/receipts", misspelled)) == "receipts[0].vehicel"
  })
}

test "a NUL is refused by its field, and nothing in its batch is saved" {
  with_walk_ins(() => {
    good = receipt("a", "cy", morning, "pump", vehicle: none, branch: "south")
    padded = shop.Receipt { ..good, id: "b", customer: "cy\u{0}\u{0}" }
    expect field_at_fault(post("receipts", [good, padded])) == "receipts[1].customer"
    expect stored("select id from receipt where branch = 'south'") == ""

    expect field_at_fault(post("part_types", [shop.PartType { code: "belt", name: "Belt\u{0}" }]))
      == "part_types[0].name"
    expect field_at_fault(post("mutes", [shop.mute("pump\u{0}")])) == "mutes[0].because_of"
    expect field_at_fault(admin().get("/reminders?sku=pump&customer=cy%00")) == "customer"
  })
}

// A good request to each route that takes any text. Each text is followed by its field, as <field>.
const requests: List<(Text, Text)> = [
  ("/reminders?sku=pump&sku=bulb<sku>&vehicle=v<vehicle>&customer=cy<customer>", ""),
  (
    "/forgotten?branch=north<branch>&from=2026-01-01<from>&to=2026-12-31<to>&order=excess<order>",
    "",
  ),
  ("/job?receipt=walk-in0<receipt>", ""),
  ("/accounts", `{"name":"Al<name>","role":"counter<role>"}`),
  (
    "/part-types",
    `{"part_types":[{"code":"t<part_types[0].code>","name":"T<part_types[0].name>"}]}`,
  ),
  (
    "/parts",
    `{"parts":[{"sku":"s<parts[0].sku>","part_type":"pump<parts[0].part_type>",`
      + `"name":"S<parts[0].name>"}]}`,
  ),
  (
    "/fitments",
    `{"fitments":[{"sku":"pump<fitments[0].sku>","vehicle":"v<fitments[0].vehicle>"}]}`,
  ),
  (
    "/receipts",
    `{"receipts":[{"id":"a<receipts[0].id>","branch":"b<receipts[0].branch>",`
      + `"customer":"c<receipts[0].customer>","vehicle":"v<receipts[0].vehicle>",`
      + `"sold_at":"2026-03-02T09:00:00Z<receipts[0].sold_at>",`
      + `"lines":[{"sku":"pump<receipts[0].lines[0].sku>","quantity":1}]}]}`,
  ),
  (
    "/returns",
    `{"returns":[{"id":"r<returns[0].id>","receipt":"walk-in0<returns[0].receipt>",`
      + `"lines":[{"sku":"pump<returns[0].lines[0].sku>","quantity":1}]}]}`,
  ),
  (
    "/mutes",
    `{"mutes":[{"because_of":"pump<mutes[0].because_of>","part_type":"bulb<mutes[0].part_type>"}]}`,
  ),
]

fn fields_in(request: Str) -> List<Text> {
  request.split('<').list()[1..].map(rest => copy rest.cut('>').0)
}

// Puts `extra` at the end of one field's text, and takes out all the names of fields.
fn filled_in(request: Str, field: Str, extra: Str) -> Text {
  var filled = request.replace("<{field}>", extra)
  for other in fields_in(request) { filled = filled.replace("<{other}>", "") }
  filled
}

fn send_with_extra(path: Str, body: Str, field: Str, extra: Str) -> scenarios.Reply {
  if body.is_empty() {
    return admin().get(filled_in(path, field, extra.percent_encode()))
  }

  admin().post(path, filled_in(body, field, extra.replace("\u{0}", `\u0000`)))
}

test "a NUL in any text of any request gets 400 with that field" {
  with_walk_ins(() => {
    for (path, body) in requests {
      for field in fields_in(path + body) {
        for extra in ["\u{0}", "\u{0}x"] {
          expect field_at_fault(send_with_extra(path, body, field, extra)) == field
        }
      }

      expect send_with_extra(path, body, "", "").status() is 200 | 201
    }
  })
}
