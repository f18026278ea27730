# Reviews

## 2027-01-08, at 5addc51

Three bugs. Two need a chain's history, and the third is small. I found no wrong count, wrong part or lost data.
Times are from one copy with default settings, sharing four cores with `stet run`'s Postgres 15.

### Bugs, worst first

The first two use test/shop.py's made-up store: `load_catalog(500)`, and `repair(rng, n, 500)` for each repair,
oldest first. Its customers are spread over 40 branches, and all of its towels are one universal part, `TOWEL`.

**1. While managers read their reports, the counter gets no reminders.**
- Input: load 300,000 repairs (390,000 receipts). Forty managers, each with their own token, ask for
  `GET /forgotten?branch=bN` at once. A second later, a counter asks `GET /reminders?sku=main0.0&vehicle=v0`.
- Right answer: the reminders, while the customer is still there. They take about 10 ms otherwise, and a report
  alone takes 4 s. SPEC.md has staff get reminders "for each sale", and even a ten-minute load mustn't hold them up.
- What it did: the reminder waited 30 s and got 504, in both of two runs. With 15 managers it took 16 s, and with
  8 it took 0.2 s. A till's receipt waited 39 s behind the forty. Every report got 200, and so did `/healthz`.

**2. A best-selling part's type can't be corrected, and trying stops every till's loads for ten minutes.**
- Input: load 1,000,000 repairs (1.3 million receipts, of which 450,000 have `TOWEL`). Then send `POST /parts`
  with that one part and another `part_type`.
- Right answer: `{"saved": 1}`. NOTES.md says that a part that's sent again replaces the old one, and that its past
  sales follow. One part is the smallest batch that there is, so the store can't split it to meet the time limit.
- What it did: it ran for 600 s, got 503 "it can't be done now", and the part kept its old type. A receipt that was
  sent meanwhile waited 595 s. Loading the whole history had taken 587 s. At 300,000 repairs, changing the
  same part's type worked, in 218 s.

**3. A batch with a NUL in it is refused without saying where.**
- Input: `POST /receipts` with a good receipt, and then one whose `customer` is `"cy\u0000\u0000"`, as from a
  padded export. A part type's `name` does the same.
- Right answer: 400 with `"field": "receipts[1].customer"`. README.md says "A refusal names the `field` at fault",
  and padding with spaces gets just that.
- What it did: 400 `{"error": "a value is invalid"}`, which leaves up to 1,000 receipts to search.

### For the owner to decide

README.md or NOTES.md allows each of these. I saw each happen, and each could hurt a user.

- **A regular's part is left out, with no hint, unless it's known to fit** (the open question in NOTES.md). The
  ticket says "even if it wouldn't be listed today". With G12 bought and then G13, which has no fitment, neither has
  `last_bought`. Nor does G12 if it's on one receipt with a G01 that has no fitment, since G01 wins the tie.
- **A voided sale can get a branch blamed.** A pump is voided, and two days later a pump and its gasket are bought
  together. The gasket is reported as forgotten. That also happens if the voided receipt was a stock order of
  61 types with a pump among them, which doesn't sit well with rule 8.
- **So can a missed exchange.** A pump is bought with no vehicle named, then a gasket for the civic, and then the
  pump is swapped on a receipt for the civic. The report says that the pump was forgotten, after the gasket.
- **Gloves can outrank a repair's own part.** Every repair has towels, and 70% have gloves, whatever the repair.
  A basket with towels and a repair's main part gets gloves first (700), and then its partner (500). SPEC.md rules
  out suggesting on popularity alone. A manager can mute towels, but has to notice first.
- **One SKU that isn't loaded yet gets the whole basket 422,** so that sale has no reminders.

### What I tried, and found right

- A model of my own, written from README.md, on 20 random histories of about 1,000 receipts. They had ties, gaps of
  exactly 30 minutes and 72 hours, stock orders, exchanges, new types, misfits and mutes. They were sent shuffled,
  many of them twice, by four callers to two copies while others read. Every job, report figure, reminder and
  `last_bought` that I compared agreed.
- Codes with quotes, commas, backslashes, newlines, emoji and `NULL`. Times from year 0000 to 9999, with offsets,
  nanoseconds and a leap second. Empty and repeated parameters. Each role, and a stranger, on each route.
- Killing the server during a load and sending it again. Upgrading from the build before this ticket, which gave the
  answers of a fresh load from the newest receipt back. The older build then refused to start.
- 400,000 parts with 3 million fitments, where reminders took 0.05 to 0.5 s. Naming a customer made no clear
  difference, even for a garage with 100,000 receipts.

## 2027-01-08, second review, at 6d4178e

Two more bugs, both with garages that leave out the optional `vehicle`. I found no lost data. The code is as the
review above saw it, so I didn't try its three bugs again. Times are from one copy, sharing four cores with Postgres 15.

### Bugs, worst first

**1. Once garages buy without naming vehicles, towels are suggested on popularity alone, ahead of the right part.**
- Input: 200 repairs, each a main part that needs its seal 60% of the time. Towels go on 20% of receipts, whatever
  the repair. Half of the receipts are walk-ins', and half are from 20 garages that each buy for five repairs a day.
  Nobody forgets anything. With test/shop.py's `load` and `receipt`:

      rng, types = random.Random(1), [f"{role}{k}" for k in range(200) for role in ("main", "seal")] + ["towel"]
      load("part_types", [{"code": t, "name": t} for t in types])
      load("parts", [{"sku": t, "part_type": t, "name": t, "is_universal": True} for t in types])
      def basket():
          k = rng.randrange(200)
          return [f"main{k}"] + [f"seal{k}"] * (rng.random() < 0.6) + ["towel"] * (rng.random() < 0.2)
      for d in range(180):
          load("receipts", [receipt(f"w{d}.{w}", d * 1440 + w * 4, basket()) for w in range(100)] + [
              receipt(f"g{d}.{g}.{i}", d * 1440 + i * 100, basket(), customer=f"garage{g}")
              for g in range(20) for i in range(5)])

  Then ask `GET /reminders?sku=main0`, as for a walk-in, and `GET /forgotten`.
- Right answer: `seal0` alone, and an empty report. That's what the same sales give when each garage's receipt names
  its own vehicle. SPEC.md says "An item that sells with everything is never suggested on popularity alone", as
  does rule 3. Towels are on 22% of `main0`'s receipts and 20% of all, and the basket has no towels in it.
- What it did: `towel` (798), then `seal0` (615), then `main110` (170), which never shared a receipt with `main0`.
  Towels came first for 114 of the 200 main parts, and all 200 were offered another repair's part. The report's top
  item was towels, "forgotten" 781 times, and the other nine were main parts.
- Two other seeds put towels first for 80 and 79. With five garages and an eighth of the receipts, towels weren't
  offered, but ten main parts still got another repair's part. With two garages, only the report was wrong.

**2. Such a history loads at a ninth of the speed that README.md gives.**
- Input: the same kind of store with 1,000 repairs, drawn as `int(1000 * rng.random() ** 2)`, and 40 branches. Each
  day has 5,000 walk-ins and five receipts for each of 1,000 garages. Load ten days, oldest first, 1,000 to a batch.
- Right answer: under a minute. README.md says "about 2,000 a second", and with vehicles named it took 50 s.
- What it did: the 100,000 receipts took 449 s, in one run. At that rate, this chain's year would take four and
  a half hours, where README.md suggests half an hour.

### For the owner to decide

I saw each of these happen. README.md or NOTES.md allows the first two, and says nothing of the others.

- **A stock order of 50 types or fewer is taken for a repair.** A garage restocks 40 types, gaskets among them, with
  no vehicle. Next day its pump for a golf gets no gasket reminder. If the order had pumps and no gaskets, next
  day's gasket for a golf is reported as forgotten, at the branch that sold the stock.
- **Two cars of one model are one repair,** since `vehicle` is the fitment's code. A garage that bought a pump and
  gasket for a `civic-2014` yesterday gets no gasket reminder with today's pump for another.
- **A misspelled query parameter is ignored,** though a misspelled JSON field gets 400. `vehicel=` gets 200 and
  is answered as if no vehicle were named, and `/forgotten?brnach=` gets 200 too.
- **One account can be too busy for a late receipt.** With 20,000 receipts in 72 hours, each for its own vehicle, one
  more that was dated near their start got 500, for the CPU limit. With 6,000 it took 0.8 s. I doubt that any store
  has such a customer.

### What I tried, and found right

- Upgrading 40,700 receipts and 3,014 returns from 4d56876, the release before exchanges, with two copies starting
  at once. Every job, count, exchange, purchase and answer equaled a fresh load's.
- `pg_dump` and `pg_restore`, and then cutting the database's connections twelve times during loads. Each cut load
  got 503, and after resending, the jobs and counts equaled those of a copy that was left alone.
- 22,000 reminders while a part's fitment and type kept changing. Each was right for one state or the other.
- Reminders and reports with 400 tills queued behind a load, and the same report 30 times running. Reminders for
  an account with 20,000 receipts in the last 72 hours (under a second), and with a million pairs of types.
- 1,000 returns at once, against 1,000 garages' daily stock orders of 100 lines (11 s).
- Resending times finer than a microsecond, idempotency keys, odd account ids, nulls, repeated JSON keys, broken
  UTF-8, empty batches and the largest quantities. One blemish: `/forgotten?from=0000-01-01` gets 400 with no
  `field`, though a receipt may have that date.
