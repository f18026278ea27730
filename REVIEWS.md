# Reviews

## 2027-01-08, at 5addc51

Three bugs. Two need a chain's history, and the third is small. I found no wrong count, wrong part or lost data.
Times are from one copy with default settings, sharing four cores with `stet run`'s Postgres 15.

### Bugs, worst first

The first two use test/shop.py's made-up store: `load_catalog(500)`, and `repair(rng, n, 500)` for each repair,
oldest first. Its customers are spread over 40 branches, and all of its towels are one universal part, `TOWEL`.

**1. While managers read their reports, the counter gets no reminders.**
- Input: load 300,000 repairs (390,000 receipts). Forty managers, each with their own token, ask for
  `GET /forgotten?branch=bN` at once. A second later, a counter asks `GET /reminders?sku=main0.0&vehicle=v0`.
- Right answer: the reminders, while the customer is still there. They take about 10 ms otherwise, and a report
  alone takes 4 s. SPEC.md has staff get reminders "for each sale", and even a ten-minute load mustn't hold them up.
- What it did: the reminder waited 30 s and got 504, in both of two runs. With 15 managers it took 16 s, and with
  8 it took 0.2 s. A till's receipt waited 39 s behind the forty. Every report got 200, and so did `/healthz`.

**2. A best-selling part's type can't be corrected, and trying stops every till's loads for ten minutes.**
- Input: load 1,000,000 repairs (1.3 million receipts, of which 450,000 have `TOWEL`). Then send `POST /parts`
  with that one part and another `part_type`.
- Right answer: `{"saved": 1}`. NOTES.md says that a part that's sent again replaces the old one, and that its past
  sales follow. One part is the smallest batch that there is, so the store can't split it to meet the time limit.
- What it did: it ran for 600 s, got 503 "it can't be done now", and the part kept its old type. A receipt that was
  sent meanwhile waited 595 s. Loading the whole history had taken 587 s. At 300,000 repairs, changing the
  same part's type worked, in 218 s.

**3. A batch with a NUL in it is refused without saying where.**
- Input: `POST /receipts` with a good receipt, and then one whose `customer` is `"cy\u0000\u0000"`, as from a
  padded export. A part type's `name` does the same.
- Right answer: 400 with `"field": "receipts[1].customer"`. README.md says "A refusal names the `field` at fault",
  and padding with spaces gets just that.
- What it did: 400 `{"error": "a value is invalid"}`, which leaves up to 1,000 receipts to search.

### For the owner to decide

README.md or NOTES.md allows each of these. I saw each happen, and each could hurt a user.

- **A regular's part is left out, with no hint, unless it's known to fit** (the open question in NOTES.md). The
  ticket says "even if it wouldn't be listed today". With G12 bought and then G13, which has no fitment, neither has
  `last_bought`. Nor does G12 if it's on one receipt with a G01 that has no fitment, since G01 wins the tie.
- **A voided sale can get a branch blamed.** A pump is voided, and two days later a pump and its gasket are bought
  together. The gasket is reported as forgotten. That also happens if the voided receipt was a stock order of
  61 types with a pump among them, which doesn't sit well with rule 8.
- **So can a missed exchange.** A pump is bought with no vehicle named, then a gasket for the civic, and then the
  pump is swapped on a receipt for the civic. The report says that the pump was forgotten, after the gasket.
- **Gloves can outrank a repair's own part.** Every repair has towels, and 70% have gloves, whatever the repair.
  A basket with towels and a repair's main part gets gloves first (700), and then its partner (500). SPEC.md rules
  out suggesting on popularity alone. A manager can mute towels, but has to notice first.
- **One SKU that isn't loaded yet gets the whole basket 422,** so that sale has no reminders.

### What I tried, and found right

- A model of my own, written from README.md, on 20 random histories of about 1,000 receipts. They had ties, gaps of
  exactly 30 minutes and 72 hours, stock orders, exchanges, new types, misfits and mutes. They were sent shuffled,
  many of them twice, by four callers to two copies while others read. Every job, report figure, reminder and
  `last_bought` that I compared agreed.
- Codes with quotes, commas, backslashes, newlines, emoji and `NULL`. Times from year 0000 to 9999, with offsets,
  nanoseconds and a leap second. Empty and repeated parameters. Each role, and a stranger, on each route.
- Killing the server during a load and sending it again. Upgrading from the build before this ticket, which gave the
  answers of a fresh load from the newest receipt back. The older build then refused to start.
- 400,000 parts with 3 million fitments, where reminders took 0.05 to 0.5 s. Naming a customer made no clear
  difference, even for a garage with 100,000 receipts.
