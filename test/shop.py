"""Starts the built server and makes up stores for it. The scripts in test/ and slow/ share this.

There are two stores, with the same catalog and the same kind of repairs:
- In the plain one, from `load_catalog` and `repair`, five branches sell parts that each fit one vehicle. A script
  loads its receipts itself, so it can shuffle them, time them or send them from several tills.
- The chain, from `load_chain`, is for two strains that the plain one can't give. It has forty branches, so that
  forty managers each have a report, and its towels are all one part, so that one SKU is on a third of its receipts.
"""
import collections
import contextlib
import datetime
import json
import os
import pathlib
import random
import subprocess
import time
import urllib.error
import urllib.parse
import urllib.request
from concurrent.futures import ThreadPoolExecutor

TOKEN = "the-admin-token-for-scripts"
PORT = int(os.environ["PORT"])
KIT = ["main", "seal", "fluid", "bolt"]
VEHICLES = 20


def call(path, body=None, port=PORT, read=json.load):
    data = None if body is None else json.dumps(body, separators=(",", ":")).encode()
    headers = {"authorization": f"Bearer {TOKEN}", "content-type": "application/json"}
    request = urllib.request.Request(f"http://127.0.0.1:{port}{path}", data, headers)
    try:
        with urllib.request.urlopen(request, timeout=600) as reply:
            return read(reply)
    except urllib.error.HTTPError as refusal:
        raise AssertionError(f"{path[:60]}: {refusal.code} {refusal.read()}") from None


@contextlib.contextmanager
def server(port=PORT):
    settings = {**os.environ, "ADMIN_TOKEN": TOKEN, "PORT": str(port)}
    with open(f"server-{port}.log", "w") as log:
        process = subprocess.Popen([os.environ["PROGRAM"]], env=settings, stderr=log)
    try:
        for _ in range(300):
            with contextlib.suppress(OSError), urllib.request.urlopen(f"http://127.0.0.1:{port}/healthz"):
                break
            time.sleep(0.1)
        yield
    finally:
        process.terminate()
        process.wait()


def check_counts():
    """Starts another copy of the server, and waits for the result of its recount."""
    log = pathlib.Path(f"server-{PORT + 2}.log")
    with server(PORT + 2):
        for _ in range(3000):
            if "recount:" in log.read_text():
                break
            time.sleep(0.1)
    assert "recount: the saved counts are right" in log.read_text(), log.read_text()


def psql(*arguments):
    return ["psql", os.environ["DATABASE_URL"], "-XAtq", *arguments]


RowsRead = collections.namedtuple("RowsRead", "by_scan by_index")


def rows_read():
    """How many rows the database has read so far. Stop the server first."""
    time.sleep(1)  # A connection reports its statistics as it ends.
    query = """select (select sum(seq_tup_read) from pg_stat_user_tables),
        (select sum(idx_tup_read) from pg_stat_user_indexes)"""
    return RowsRead(*map(int, subprocess.check_output(psql("-c", query)).split(b"|")))


@contextlib.contextmanager
def timed(what):
    start = time.monotonic()
    yield
    print(f"{time.monotonic() - start:8.3f} s  {what}", flush=True)


def load(name, items, per_batch=1000, port=PORT):
    for start in range(0, len(items), per_batch):
        call("/" + name.replace("_", "-"), {name: items[start : start + per_batch]}, port)


def lines(skus):
    return [{"sku": sku, "quantity": 1} for sku in skus]


def receipt(id, minutes, skus, branch="north", **fields):
    sold_at = datetime.datetime(2024, 1, 1) + datetime.timedelta(minutes=minutes)
    return {"id": id, "branch": branch, "sold_at": sold_at.isoformat() + "Z", "lines": lines(skus), **fields}


def give_back(receipts, line_count=None):
    """Returns each receipt in full, or just that many of its lines. A return has its receipt's id."""
    load("returns", [{"id": each["id"], "receipt": each["id"], "lines": each["lines"][:line_count]} for each in receipts])


def suggested(skus, **query):
    reply = call("/reminders?" + urllib.parse.urlencode({"sku": skus, **query}, doseq=True))
    return [reminder["part_type"] for reminder in reply["reminders"]]


def load_catalog(kits):
    """Each kit has four types. The part "seal7.3" is kit 7's seal for the vehicle "v3"."""
    types = [f"{role}{kit}" for kit in range(kits) for role in KIT] + ["towel"]
    fits = [(code, vehicle) for code in types for vehicle in range(VEHICLES)]
    load("part_types", [{"code": code, "name": code} for code in types])
    load("parts", [{"sku": f"{code}.{v}", "part_type": code, "name": code} for code, v in fits], 10_000)
    load("fitments", [{"sku": f"{code}.{v}", "vehicle": f"v{v}"} for code, v in fits], 20_000)


def repair(rng, number, kits):
    """One job's receipts. Fluid sells more often than seals, but half of the seals are forgotten."""
    kit, vehicle = int(kits * rng.random() ** 2), rng.randrange(VEHICLES)
    who = {"customer": f"c{number % 50_000}", "vehicle": f"v{vehicle}", "branch": f"b{number % 5}"}
    chances = {f"main{kit}": 1, f"fluid{kit}": 0.7, f"bolt{kit}": 0.3, "towel": 0.45}
    skus = [f"{code}.{vehicle}" for code, chance in chances.items() if rng.random() < chance]
    seal, luck = [f"seal{kit}.{vehicle}"], rng.random()
    yield receipt(f"r{number}", number, skus + (seal if luck < 0.3 else []), **who)
    if luck > 0.7:
        yield receipt(f"r{number}b", number + 240, seal, **who)


def load_chain(repairs, kits=500):
    """Loads a catalog, and the repairs of 40 branches. All of their towels are one universal part, TOWEL."""
    rng = random.Random(1)
    history = []
    for number in range(repairs):
        for each in repair(rng, number, kits):
            skus = ["TOWEL" if line["sku"].startswith("towel") else line["sku"] for line in each["lines"]]
            history.append({**each, "branch": f"b{number % 40}", "lines": lines(skus)})
    load_catalog(kits)
    load("parts", [{"sku": "TOWEL", "part_type": "towel", "name": "Towels", "is_universal": True}])
    with timed(f"{len(history):,} receipts"):
        load("receipts", history)


def check_counter_during(reports):
    """Asks for all the reports at once. Until they're answered, a reminder or a receipt may take a second at most."""
    waits = {"reminder": [], "receipt": []}
    with timed(f"{len(reports)} reports at once"), ThreadPoolExecutor(len(reports)) as managers:
        # Parsing a large reply would stop all of this script's threads for seconds.
        replies = [managers.submit(call, path, read=lambda reply: reply.read()) for path in reports]
        while not all(reply.done() for reply in replies):
            start = time.monotonic()
            suggested(["main0.0"], vehicle="v0")
            reminded = time.monotonic()
            load("receipts", [receipt(f"till{start}", 0, ["towel.0"])])
            waits["reminder"].append(reminded - start)
            waits["receipt"].append(time.monotonic() - reminded)
            time.sleep(0.1)
        for reply in replies:
            reply.result()
    for kind, times in waits.items():
        print(f"{max(times):8.3f} s  the slowest {kind} of {len(times)} meanwhile", flush=True)
    assert max(map(max, waits.values())) < 1
