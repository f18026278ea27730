// Helpers that run the real server beside an empty database, on a simulated network and clock.
import json { Json }
import keys { FakeKeys }
import sql
import time
import server/db { Schema }
import server/scenarios { Reply, TestClient, as_user }
import server/test_db
import ./access { Role }
import ./database
import ./main
import ./recount { Mismatches }

const admin_token: Str = "the admin's token for tests"

// The test database accepts any client, so its password is empty.
pub fn test_keys() -> FakeKeys {
  FakeKeys.with_keys([("DATABASE_URL", "".bytes), ("ADMIN_TOKEN", admin_token.bytes)])
}

// A row gets slower to update each time in one transaction, so a load that kept writing a count
// would take the square of its size. No scene changes enough pairs to have to save them in parts.
const counts_are_written_once: Sql = """
  do $$ begin
    create function refuse_rewrite() returns trigger language plpgsql
      as 'begin raise exception ''a count was written twice in one transaction''; end';
    create trigger written_once before update on pair for each row
      when (old.xmin = pg_current_xact_id()::xid) execute function refuse_rewrite();
    create trigger written_once before update on job_total for each row
      when (old.xmin = pg_current_xact_id()::xid) execute function refuse_rewrite();
  end $$
  """

// Whatever a scene does, it has to leave counts that a recount agrees with.
pub fn with_server(scene: fn()) {
  with_unchecked_server(() => {
    tamper(counts_are_written_once) catch e { panic("{e}") }
    scene()
    expect recounted() == Mismatches {}
  })
}

pub fn with_unchecked_server(scene: fn()) {
  test_db.run(main.main, database.Migrations.steps, scene)
}

pub fn recounted() -> Mismatches {
  with db.Pool = db.new_pool(), db.Db = test_db.of_scene() {
    recount.find_mismatches() catch e { panic("{e}") }
  }
}

// Writes to the database behind the server's back.
pub fn tamper(statement: Sql) {
  with db.Pool = db.new_pool(), db.Db = test_db.of_scene() {
    db.transaction(tx => tx.execute(db.unchecked(statement)))
  }
}

fn with_token(name: Str, token: Str) -> TestClient {
  as_user(name).with_header("authorization", "Bearer {token}")
}

pub fn admin() -> TestClient { with_token("admin", admin_token) }

pub fn hire(role: Role) -> TestClient {
  body = json.object().put("name", role.name).put("role", role).finish()
  issue_token(admin().post("/accounts", body).int_at("id"), role.name)
}

// A client with a new token for an account.
pub fn issue_token(account: Int, name: Str = "holder") -> TestClient {
  with_token(name, admin().post("/accounts/{account}/token", "").text_at("token"))
}

// Posts a batch, such as "part_types", to its route.
pub fn post<T: Json>(list_name: Str, items: [T]) -> Reply {
  admin().post("/{list_name.replace("_", "-")}", json.object().put(list_name, items).finish())
}

pub fn load<T: Json>(list_name: Str, items: [T]) { expect post(list_name, items).status() == 200 }

// The status, the code and the field of an error.
pub fn refusal(reply: Reply) -> Text {
  "{reply.status()} {reply.text_at("code")} {reply.text_at("field")}"
}

// The result of a query, with spaces between its columns and commas between its rows.
pub fn stored(query: Sql) -> Text {
  test_db.rows(query).map(row => row.map(cell => copy (cell else "null")).join(" ")).join(", ")
}

// ## The catalog

pub data PartType is Json { code: Text, name: Text }

pub data Part is Json {
  sku: Text,
  part_type: Text,
  name: Text = "A part",
  is_universal: Bool = false,
}

pub data Fitment is Json { sku: Text, vehicle: Text, fits: Bool = true }

// Each type has a part such as "pump-1", which fits a civic, and "pump-2", which fits an f150.
pub fn load_catalog() {
  types = ["pump", "gasket", "coolant", "belt", "hose", "wiper", "towel"]
  load("part_types", types.map(code => PartType { code, name: code.upper_ascii() }))
  for (number, vehicle) in [(1, "civic"), (2, "f150")] {
    load("parts", types.map(code => Part { sku: "{code}-{number}", part_type: code }))
    load("fitments", types.map(code => Fitment { sku: "{code}-{number}", vehicle }))
  }
}

// Adds the types t0, t1 and so on, each with one part of the same code. Returns the SKUs, as words.
pub fn load_other_types(count: Size) -> Text {
  codes = List.filled_by(count, i => "t{i}")
  load("part_types", codes.map(code => PartType { code, name: code }))
  load("parts", codes.map(code => Part { sku: code, part_type: code }))
  codes.join(" ")
}

// Adds a type for each word, with one universal part of the same code.
pub fn load_universal_parts(codes: Str) {
  load("part_types", codes.words().map(code => PartType { code, name: code }))
  load("parts", codes.words().map(code => Part { sku: code, part_type: code, is_universal: true }))
}

pub fn with_catalog(scene: fn()) {
  with_server(() => {
    load_catalog()
    scene()
  })
}

// ## Sales

pub data Line is Json { sku: Text, quantity: Int }

pub data Receipt is Json {
  id: Text,
  branch: Text = "north",
  customer: Text?,
  vehicle: Text?,
  sold_at: Moment,
  lines: List<Line>,
}

// One line for each word, as in "pump-1 gasket-1".
pub fn lines(skus: Str) -> List<Line> { skus.words().map(sku => Line { sku, quantity: 1 }) }

// A time in UTC, as in "2027-01-04 09:00".
pub fn utc(day_and_time: Str) -> Moment {
  time.parse("{day_and_time.replace(" ", "T")}:00Z") else panic("it's a day and a time")
}

// Three times on one day, two months before a scene's clock starts.
pub const new_year = utc("2027-01-01 00:00")
pub const morning = utc("2027-01-01 09:00")
pub const afternoon = utc("2027-01-01 15:00")

// A receipt for one unit of each word in `skus`. With no customer, it's a walk-in's.
pub fn receipt(
  id: Str,
  customer: Text?,
  sold_at: Moment,
  skus: Str,
  vehicle: Text? = "civic",
  branch: Str = "north",
) -> Receipt {
  Receipt { id, branch, customer, vehicle, sold_at, lines: lines(skus) }
}

// The receipt with another time, which is sent exactly as it's written, with its offset and digits.
pub fn Receipt.redated(self, sold_at: Str) -> json.Tree {
  var sent = json.decode<json.Tree>(json.encode(self)) catch e { panic("{e}") }
  _ = sent.put("sold_at", :text(sold_at))
  sent
}

// Loads enough one-trip repairs at a branch of their own for the types of `kit` to be linked.
pub fn load_links(kit: Str, unrelated: Str) {
  load("receipts", List.filled_by(100, i => {
    skus = if i < 10 { kit } else { unrelated }
    receipt("link{i}", "link{i}", new_year, skus, branch: "depot")
  }))
}

pub data Return is Json { id: Text, receipt: Text, lines: List<Line> }

pub fn give_back(id: Str, receipt_id: Str, skus: Str) -> Return {
  Return { id, receipt: receipt_id, lines: lines(skus) }
}

// ## Mutes

pub data Mute is Json { because_of: Text, part_type: Text?, muted: Bool }

pub fn mute(because_of: Str, part_type: Text? = none) -> Mute {
  Mute { because_of, part_type, muted: true }
}

pub fn lift(because_of: Str, part_type: Text? = none) -> Mute {
  Mute { because_of, part_type, muted: false }
}

// ## Answers

// The path of each item of a list in a reply.
pub fn items(reply: Reply, list: Str) -> List<Text> {
  List.filled_by(reply.int_at("{list}.size"), i => "{list}.{i}")
}

// The SKUs that are suggested, in order.
pub fn suggested(query: Str) -> Text {
  reply = admin().get("/reminders?{query}")
  parts = items(reply, "reminders").flat_map(reminder => items(reply, "{reminder}.parts"))
  parts.map(part => reply.text_at("{part}.sku")).join(" ")
}

// Each reminder's parts, with any `last_bought`, as in "C1 C2, G12 (2026-03-02) G01".
pub fn listed_parts(query: Str) -> Text {
  reply = admin().get("/reminders?{query}")
  lists = items(reply, "reminders").map(reminder => items(reply, "{reminder}.parts").map(part => {
    sku = reply.text_at("{part}.sku")
    if not reply.json_at(part).contains("last_bought") { return sku }
    "{sku} ({reply.text_at("{part}.last_bought")})"
  }))

  lists.map(parts => parts.join(" ")).join(", ")
}

// The receipts and the parts of a receipt's job, as in "a b pump:1 gasket:2".
pub fn job_of(receipt_id: Str) -> Text {
  job = admin().get("/job?receipt={receipt_id}")
  receipts = items(job, "receipts").map(id => job.text_at(id))
  parts = items(job, "parts").map(part => {
    "{job.text_at("{part}.part_type")}:{job.int_at("{part}.trip")}"
  })

  (receipts + parts).join(" ")
}

// The forgotten parts, as in "north: gasket 2/3, belt 1/1; south: hose 1/1".
pub fn report(query: Str) -> Text {
  reply = admin().get("/forgotten?{query}")
  branches = items(reply, "branches").map(branch => {
    parts = items(reply, "{branch}.parts").map(part => {
      (forgotten, jobs) = (reply.int_at("{part}.forgotten"), reply.int_at("{part}.jobs"))
      "{reply.text_at("{part}.part_type")} {forgotten}/{jobs}"
    })

    "{reply.text_at("{branch}.branch")}: {parts.join(", ")}"
  })

  branches.join("; ")
}

// A line for each forgotten part, as in
// "north coolant 2/7, elsewhere 6/6, excess -5: gasket 2 (n7 n8)".
pub fn detailed_report(query: Str) -> List<Text> {
  reply = admin().get("/forgotten?{query}")
  items(reply, "branches").flat_map(branch => items(reply, "{branch}.parts").map(part => {
    after = items(reply, "{part}.after").map(cause => describe_cause(reply, cause))
    "{reply.text_at("{branch}.branch")} {reply.text_at("{part}.part_type")} {rate(reply, part)}"
      + ", elsewhere {rate(reply, "{part}.elsewhere")}, excess {reply.int_at("{part}.excess")}"
      + ": {after.join(", ")}"
  }))
}

fn rate(reply: Reply, path: Str) -> Text {
  "{reply.int_at("{path}.forgotten")}/{reply.int_at("{path}.jobs")}"
}

fn describe_cause(reply: Reply, path: Str) -> Text {
  ids = items(reply, "{path}.receipts").map(id => reply.text_at(id))
  "{reply.text_at("{path}.part_type")} {reply.int_at("{path}.forgotten")} ({ids.join(" ")})"
}
