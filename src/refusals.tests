// Requests that are at a limit, misspelled, or hard for the database to store. A refusal has to
// name its field, and never come from the database.
import json
import keys
import server/scenarios
import ./shop { admin, afternoon, morning, post, receipt, report, stored, utc }
import ./stores { with_walk_ins }

with scenarios
with Keys, keys.KeyChecks = shop.test_keys()

fn field_at_fault(reply: scenarios.Reply) -> Text {
  expect reply.status() == 400
  reply.text_at("field")
}

test "a batch, a code, a name and a report's limit may be at their limits, and no more" {
  sales = List.filled_by(1001, i => receipt("r{i}", none, morning, "pump"))
  longest = shop.PartType { code: "é".repeat(50), name: "é".repeat(200) }
  with_walk_ins(() => {
    expect field_at_fault(post("receipts", sales)) == "receipts"
    expect post("receipts", sales[..1000]).body == `{"added":1000,"already_loaded":0}`

    expect post("part_types", [longest]).int_at("saved") == 1
    expect field_at_fault(post("part_types", [shop.PartType { ..longest, code: "é".repeat(51) }]))
      == "part_types[0].code"
    expect field_at_fault(post("part_types", [shop.PartType { ..longest, name: "é".repeat(201) }]))
      == "part_types[0].name"

    expect admin().get("/forgotten?limit=1000").status() == 200
    expect field_at_fault(admin().get("/forgotten?limit=1001")) == "limit"
  })
}

test "an unknown name is ignored in a query, and refused in a body" {
  with_walk_ins(() => {
    shop.load("receipts", [
      receipt("a", "cy", morning, "pump", vehicle: none, branch: "south"),
      receipt("b", "cy", afternoon, "gasket", vehicle: none, branch: "south"),
    ])
    shop.load("fitments", [shop.Fitment { sku: "gasket", vehicle: "golf", fits: false }])
    expect shop.suggested("sku=pump&vehicle=civic") == "gasket"
    expect shop.suggested("sku=pump&vehicel=civic") == ""
    expect report("brnach=north") == "south: gasket 1/1"

    batch = json.object().put("receipts", [receipt("c", "cy", morning, "pump", branch: "south")])
    misspelled = batch.finish().replace("vehicle", "vehicel")
    expect field_at_fault(admin().post("/receipts", misspelled)) == "receipts[0].vehicel"
  })
}

test "a NUL is refused by its field, and nothing in its batch is saved" {
  with_walk_ins(() => {
    good = receipt("a", "cy", morning, "pump", vehicle: none, branch: "south")
    padded = shop.Receipt { ..good, id: "b", customer: "cy\u{0}\u{0}" }
    expect field_at_fault(post("receipts", [good, padded])) == "receipts[1].customer"
    expect stored("select id from receipt where branch = 'south'") == ""

    expect field_at_fault(post("part_types", [shop.PartType { code: "belt", name: "Belt\u{0}" }]))
      == "part_types[0].name"
    expect field_at_fault(post("mutes", [shop.mute("pump\u{0}")])) == "mutes[0].because_of"
    expect field_at_fault(admin().get("/reminders?sku=pump&customer=cy%00")) == "customer"
  })
}

test "a report can be asked for the year 0000" {
  sold_at = utc("0000-06-01 09:00")
  with_walk_ins(() => {
    shop.load("receipts", [
      receipt("a", "cy", sold_at, "pump", vehicle: none, branch: "south"),
      receipt("b", "cy", sold_at + 6h, "gasket", vehicle: none, branch: "south"),
    ])
    expect report("from=0000-01-01&to=0000-12-31") == "south: gasket 1/1"
  })
}

// A good request to each route that takes any text. Each text is followed by its field, as <field>.
const requests: List<(Text, Text)> = [
  ("/reminders?sku=pump&sku=bulb<sku>&vehicle=v<vehicle>&customer=cy<customer>", ""),
  (
    "/forgotten?branch=north<branch>&from=2026-01-01<from>&to=2026-12-31<to>&order=excess<order>",
    "",
  ),
  ("/job?receipt=walk-in0<receipt>", ""),
  ("/accounts", `{"name":"Al<name>","role":"counter<role>"}`),
  (
    "/part-types",
    `{"part_types":[{"code":"t<part_types[0].code>","name":"T<part_types[0].name>"}]}`,
  ),
  (
    "/parts",
    `{"parts":[{"sku":"s<parts[0].sku>","part_type":"pump<parts[0].part_type>",`
      + `"name":"S<parts[0].name>"}]}`,
  ),
  (
    "/fitments",
    `{"fitments":[{"sku":"pump<fitments[0].sku>","vehicle":"v<fitments[0].vehicle>"}]}`,
  ),
  (
    "/receipts",
    `{"receipts":[{"id":"a<receipts[0].id>","branch":"b<receipts[0].branch>",`
      + `"customer":"c<receipts[0].customer>","vehicle":"v<receipts[0].vehicle>",`
      + `"sold_at":"2026-03-02T09:00:00Z<receipts[0].sold_at>",`
      + `"lines":[{"sku":"pump<receipts[0].lines[0].sku>","quantity":1}]}]}`,
  ),
  (
    "/returns",
    `{"returns":[{"id":"r<returns[0].id>","receipt":"walk-in0<returns[0].receipt>",`
      + `"lines":[{"sku":"pump<returns[0].lines[0].sku>","quantity":1}]}]}`,
  ),
  (
    "/mutes",
    `{"mutes":[{"because_of":"pump<mutes[0].because_of>","part_type":"bulb<mutes[0].part_type>"}]}`,
  ),
]

fn fields_in(request: Str) -> List<Text> {
  request.split('<').list()[1..].map(rest => copy rest.cut('>').0)
}

// Puts `extra` at the end of one field's text, and takes out all the names of fields.
fn filled_in(request: Str, field: Str, extra: Str) -> Text {
  var filled = request.replace("<{field}>", extra)
  for other in fields_in(request) { filled = filled.replace("<{other}>", "") }
  filled
}

fn send(path: Str, body: Str, field: Str, extra: Str) -> scenarios.Reply {
  if body.is_empty() {
    return admin().get(filled_in(path, field, extra.percent_encode()))
  }

  admin().post(path, filled_in(body, field, extra.replace("\u{0}", `\u0000`)))
}

test "a NUL in any text of any request gets 400 with that field" {
  with_walk_ins(() => {
    for (path, body) in requests {
      for field in fields_in(path + body) {
        for extra in ["\u{0}", "\u{0}x"] {
          expect field_at_fault(send(path, body, field, extra)) == field
        }
      }

      expect send(path, body, "", "").status() is 200 | 201
    }
  })
}

const odd_days: List<Text> = [
  "0000-01-01", "0000-02-29", "0000-12-31", "0001-01-01", "1582-10-10", "1969-12-31", "9999-12-31",
]

// Two jobs start at the day's two ends, and two just outside it. Only the first has a comeback.
test "a report on any day that a receipt can have counts just that day's jobs" {
  day = odd_days[each(0..odd_days.size)]
  midnight = utc("{day} 00:00")
  with_walk_ins(() => {
    shop.load("receipts", [
      receipt("a", "cy", midnight, "pump", vehicle: none, branch: "south"),
      receipt("b", "cy", midnight + 6h, "gasket", vehicle: none, branch: "south"),
    ])

    // The offsets reach the moments before 0000 and after 9999.
    for sold_at in ["00:00:59.999+00:01", "23:59:59.999Z", "23:59:00-00:01"] {
      walk_in = receipt(sold_at, none, midnight, "gasket", vehicle: none, branch: "south")
      shop.load("receipts", [walk_in.redated("{day}T{sold_at}")])
    }

    expect report("from={day}&to={day}") == "south: gasket 1/2"
    expect report("from={day}") == "south: gasket 1/3" and report("to={day}") == "south: gasket 1/3"
  })
}
