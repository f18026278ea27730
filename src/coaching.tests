// The owner's cases for muting and the report, which each start from one store of three branches.
import keys
import server/scenarios
import ./shop { Receipt, admin, lift, load, mute, receipt, utc }

with scenarios
with Keys, keys.KeyChecks = shop.test_keys()

// The jobs such as n1 to n4, each with a receipt at 09:00, and any other six hours later.
fn jobs(branch: Str, from: Int, to: Int, first: Str, later: Str = "") -> List<Receipt> {
  var sales = List<Receipt>()
  start = utc(if branch == "south" { "2027-01-05 09:00" } else { "2027-01-04 09:00" })
  for number in from..=to {
    id = "{branch.first_bytes(1)}{number}"
    sales.push(receipt(id, id, start, first, vehicle: none, branch))
    if not later.is_empty() {
      sales.push(receipt("{id}-later", id, start + 6h, later, vehicle: none, branch))
    }
  }

  sales
}

fn load_all_but_east() {
  parts = [("P", "pump"), ("G", "gasket"), ("C", "coolant"), ("W", "wiper"), ("T", "towel")]
  load("part_types", parts.map(((_, code)) => shop.PartType { code, name: code.upper_ascii() }))
  load("parts", parts.map(((sku, part_type)) => shop.Part { sku, part_type, is_universal: true }))
  load(
    "receipts",
    jobs("north", 1, 4, "P C", "G")
      + jobs("north", 5, 6, "P", "G T")
      + jobs("north", 7, 8, "P G", "C")
      + jobs("north", 9, 9, "C", "P G")
      + jobs("south", 1, 1, "P", "G")
      + jobs("south", 2, 7, "P G", "C")
      + jobs("south", 8, 9, "P G"),
  )
}

fn load_east() {
  load("receipts", jobs("east", 0, 0, "W", "P G") + jobs("east", 1, 100, "W T"))
}

fn with_store(scene: fn()) {
  shop.with_server(() => {
    load_all_but_east()
    load_east()
    scene()
  })
}

// The first reminder, as in "gasket because of pump, 1736".
fn best_reminder(query: Str) -> Text {
  reply = admin().get("/reminders?{query}")
  "{reply.text_at("reminders.0.part_type")} because of {reply.text_at("reminders.0.because_of")}, "
    + "{reply.int_at("reminders.0.score")}"
}

// A line for each part in the report, as in `whole_report`.
fn report(query: Str) -> List<Text> {
  reply = admin().get("/forgotten?{query}")
  shop.items(reply, "branches").flat_map(branch => shop.items(reply, "{branch}.parts").map(part => {
    after = shop.items(reply, "{part}.after").map(cause => describe_cause(reply, cause))
    "{reply.text_at("{branch}.branch")} {reply.text_at("{part}.part_type")} {rate(reply, part)}"
      + ", elsewhere {rate(reply, "{part}.elsewhere")}, excess {reply.int_at("{part}.excess")}"
      + ": {after.join(", ")}"
  }))
}

fn rate(reply: scenarios.Reply, path: Str) -> Text {
  "{reply.int_at("{path}.forgotten")}/{reply.int_at("{path}.jobs")}"
}

fn describe_cause(reply: scenarios.Reply, path: Str) -> Text {
  ids = shop.items(reply, "{path}.receipts").map(id => reply.text_at(id))
  "{reply.text_at("{path}.part_type")} {reply.int_at("{path}.forgotten")} ({ids.join(" ")})"
}

const whole_report: List<Text> = [
  "north gasket 7/9, elsewhere 1/10, excess 6: pump 6 (n1 n2 n3), coolant 1 (n9)",
  "north coolant 2/7, elsewhere 6/6, excess -5: gasket 2 (n7 n8)",
  "north pump 1/9, elsewhere 0/10, excess 1: coolant 1 (n9)",
  "south coolant 6/6, elsewhere 2/7, excess 4: gasket 6 (s2 s3 s4)",
  "south gasket 1/9, elsewhere 7/10, excess -6: pump 1 (s1)",
]

test "the report is empty until there are links, and then has just what's called for" {
  shop.with_server(() => {
    load_all_but_east()
    expect admin().get("/forgotten").json_at("branches") == "[]"
    load_east()
    expect report("") == whole_report
  })
}

test "a branch, a limit and an order pick parts, and leave their figures alone" {
  with_store(() => {
    expect report("branch=north&limit=2") == whole_report[..2]
    expect report("branch=north&limit=2&order=excess") == [whole_report[0], whole_report[2]]
    expect report("order=forgotten") == whole_report
    for bad in ["worst", "Excess", ""] {
      expect admin().get("/forgotten?order={bad}").status() == 400
    }

    expect admin().get("/forgotten?branch=south&limit=1").json_at("branches")
      == `[{"branch":"south","parts":[{"part_type":"coolant","name":"COOLANT","forgotten":6,"jobs":6,`
        + `"after":[{"part_type":"gasket","name":"GASKET","forgotten":6,"receipts":["s2","s3","s4"]}],`
        + `"elsewhere":{"forgotten":2,"jobs":7},"excess":4}]}]`
  })
}

test "dates narrow the other branches too, but not the links" {
  with_store(() => {
    expect report("from=2027-01-05") == [
      "south coolant 6/6, elsewhere 0/0, excess 0: gasket 6 (s2 s3 s4)",
      "south gasket 1/9, elsewhere 0/0, excess 0: pump 1 (s1)",
    ]
  })
}

test "a part whose cause is muted is put down to the next, or isn't forgotten" {
  with_store(() => {
    load("mutes", [mute("pump", "gasket")])
    expect report("")[0] == "north gasket 5/9, elsewhere 0/10, excess 5: coolant 5 (n1 n2 n3)"
    expect report("")[1..] == whole_report[1..4]
  })
}

test "a part that's returned is neither forgotten nor a cause" {
  with_store(() => {
    load("returns", [shop.give_back("a", "n1", "P"), shop.give_back("b", "n2-later", "G")])
    expect report("")[0]
      == "north gasket 6/8, elsewhere 1/10, excess 5: pump 4 (n3 n4 n5), coolant 2 (n1 n9)"
  })
}

test "a part is offered because of another type, until that pair is muted too" {
  with_store(() => {
    expect best_reminder("sku=P&sku=C") == "gasket because of coolant, 1769"
    load("mutes", [mute("coolant", "gasket")])
    expect best_reminder("sku=P&sku=C") == "gasket because of pump, 1736"
    expect admin().get("/reminders?sku=P&sku=C").json_at("reminders.0")
      == admin().get("/reminders?sku=P").json_at("reminders.0")

    load("mutes", [mute("pump", "gasket")])
    expect shop.suggested("sku=P&sku=C") == "" and shop.suggested("sku=G") == "C P"
    expect report("") == whole_report[1..4]
  })
}

test "a mute of everything and a mute of one pair outlast a restart, and are lifted separately" {
  with_store(() => {
    load("mutes", [mute("coolant", "pump"), mute("coolant")])
    scenarios.kill()
    scenarios.start([])
    expect admin().get("/mutes").json_at("mutes")
      == `[{"because_of":"coolant"},{"because_of":"coolant","part_type":"pump"}]`
    expect shop.suggested("sku=C") == "" and shop.suggested("sku=P") == "G C"
    expect shop.report("branch=north") == "north: gasket 6/9, coolant 2/7"

    load("mutes", [lift("coolant")])
    expect shop.suggested("sku=C") == "G"
    load("mutes", [lift("coolant", "pump")])
    expect shop.suggested("sku=C") == "G P" and report("") == whole_report
  })
}
