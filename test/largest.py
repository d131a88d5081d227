#!/usr/bin/env python3
"""Runs the built server on twelve prototypes, and then on the largest fleet that its quotas allow."""
import concurrent.futures, datetime, itertools, json, os, random, subprocess, time, urllib.error, urllib.request

TOKEN = "a token for this script alone"
TODAY = datetime.datetime.now(datetime.timezone.utc).date()


def call(method, path, body=None, status=200):
    request = urllib.request.Request(
        os.environ["URL"] + path,
        data=None if body is None else json.dumps(body).encode(),
        headers={"Authorization": f"Bearer {TOKEN}", "Content-Type": "application/json"},
        method=method,
    )
    began = time.monotonic()
    try:
        reply = urllib.request.urlopen(request, timeout=60)
    except urllib.error.HTTPError as refusal:
        reply = refusal
    text = reply.read()
    print(f"{time.monotonic() - began:6.2f}s {reply.status} {method} {path[:50]}", flush=True)
    assert reply.status == status, text
    return json.loads(text) if text else None


def stock(parts):
    """Adds (serial, kind, revision, unplugs, unit, slot, bin) rows, faster than a request each."""
    rows = "".join(",".join(str(cell or "") for cell in part) + "\n" for part in parts)
    script = f"""
        begin;
        create temp table new (
          serial text, kind text, revision text, unplugs int, unit text, slot text, bin text);
        copy new from stdin csv;\n{rows}\\.
        insert into part select serial, kind, revision, false, coalesce(unplugs, 0), unit, slot, bin, false from new;
        insert into history
          select serial, 1, 'added', revision, false, coalesce(unplugs, 0), unit, slot, bin, false, '', 1, 'admin' from new;
        analyze;
        commit;
    """
    psql = ["psql", "-q", "-v", "ON_ERROR_STOP=1", os.environ["DATABASE_URL"]]
    subprocess.run(psql, input=script, text=True, check=True)


def day(offset):
    return str(TODAY + datetime.timedelta(days=offset))


def plan(units, days=400):
    return call("GET", f"/plan?by={day(days)}&bin=bench&" + "&".join(f"unit={unit}" for unit in units))


def add_design(name, slots, units):
    call("POST", "/designs", {"name": name, "slots": slots}, 201)
    for unit in units:
        call("POST", "/units", {"name": unit, "design": name}, 201)


def twelve_prototypes():
    """Three empty units have to be built from nine working ones, whose parts are worn at random."""
    rng = random.Random(1)
    units = [f"P{n}" for n in range(12)]
    for n in range(40):
        call("POST", "/kinds", {"name": f"k{n}", "unplug_limit": 20}, 201)
    slots = [
        {"name": f"s{n}", "kind": f"k{n}", "revisions": ["A"], "behind": [f"s{n // 8}"] if n else []}
        for n in range(40)
    ]
    add_design("evt", slots, units)
    stock([(f"{u}-{n}", f"k{n}", "A", rng.randrange(20), u, f"s{n}", None) for u in units[3:] for n in range(40)])

    answer = plan(units[:3])
    assert len({hole["unit"] for hole in answer["holes"]}) == 3 and len(answer["steps"]) == 240
    for step in answer["steps"]:
        assert call("POST", "/moves", step["move"], 201)["warnings"] == []
    assert all(call("GET", f"/units/{unit}")["is_working"] for unit in units[:3])


def a_busy_day():
    """Eight engineers take stock of parts and scrap them, all at once."""
    def work(n):
        bench = {"type": "bin", "bin": "bench"}
        call("POST", "/parts", {"serial": f"busy{n}", "kind": "k0", "revision": "A", "place": bench}, 201)
        call("POST", "/moves", {"part": f"busy{n}", "from": bench, "to": {"type": "scrap"}}, 201)

    with concurrent.futures.ThreadPoolExecutor(8) as pool:
        list(pool.map(work, range(80)))
    assert len(call("GET", "/parts?is_scrapped=true")["items"]) == 80


def largest_fleet():
    """Each of 100 slots is behind all before it, and takes 50 revisions of the one kind."""
    rng = random.Random(2)
    units = [f"U{n}" for n in range(88)]
    call("POST", "/kinds", {"name": "cell", "unplug_limit": 20}, 201)
    slots = [
        {
            "name": f"s{n}",
            "kind": "cell",
            "revisions": [f"r{r}" for r in range(n, n + 50)],
            "behind": [f"s{n - 1}"] if n else [],
        }
        for n in range(100)
    ]
    add_design("deep", slots, units)
    call("POST", "/units", {"name": "extra", "design": "deep"}, 409)

    installed = [
        (f"{u}-{n}", "cell", f"r{n + rng.randrange(50)}", rng.randrange(20), u, f"s{n}", None)
        for u in units[40:] for n in range(100)
    ]
    spares = [(f"x{n}", "cell", f"old{n}", 0, None, None, "bench") for n in range(20_000 - 360 - len(installed))]
    stock(installed + spares)
    part = {"serial": "extra", "kind": "cell", "revision": "r0", "place": {"type": "bin", "bin": "bench"}}
    call("POST", "/parts", part, 409)

    for n, unit in enumerate(units[40:]):
        call("POST", "/reservations", {"unit": unit, "first_day": day(1), "last_day": day(1 + n)}, 201)
    held = {"unit": "U0", "first_day": day(300), "last_day": day(301)}
    for _ in range(50):
        call("POST", "/reservations", held, 201)
    call("POST", "/reservations", held, 409)

    assert len(call("GET", "/units")["items"]) == 100
    assert len(call("GET", "/designs/deep")["slots"][99]["behind"]) == 99
    assert len(call("GET", "/parts?bin=bench")["items"]) == 200
    assert len(plan(units[:1])["holes"]) == 100
    assert len(plan(units[:40])["holes"]) == 4_000
    assert len(plan(units[:20] + units[60:])["holes"]) == 2_000
    assert len(plan(units)["obstacles"]) == 4_000

    move = {"part": "U40-0", "from": {"type": "unit", "unit": "U40", "slot": "s0"}, "to": {"type": "scrap"}}
    assert call("POST", "/moves", move, 201)["warnings"] == ["reserved_unit"]


def at_the_quota():
    """Starts one part short of it. Only what would put one too many in use is refused."""
    bench, scrap = {"type": "bin", "bin": "bench"}, {"type": "scrap"}
    slot = {"type": "unit", "unit": "U0", "slot": "s0"}
    serials = (f"last{n}" for n in itertools.count())

    def add(place, status):
        serial = next(serials)
        call("POST", "/parts", {"serial": serial, "kind": "cell", "revision": "r0", "place": place}, status)
        return serial

    for here, there in [(bench, slot), (slot, bench)]:
        add(scrap, 201)
        last = add(here, 201)
        add(there, 409)
        add(scrap, 201)
        call("PATCH", f"/parts/{last}", {"is_faulty": True}, 204)
        call("POST", "/moves", {"part": last, "from": here, "to": there}, 201)
        call("POST", "/moves", {"part": last, "from": there, "to": scrap}, 201)


server = subprocess.Popen([os.environ["PROGRAM"]], env={**os.environ, "ADMIN_TOKEN": TOKEN})
try:
    for _ in range(300):
        try:
            urllib.request.urlopen(os.environ["URL"] + "/healthz", timeout=5)
            break
        except OSError:
            time.sleep(0.1)

    call("POST", "/bins", {"name": "bench"}, 201)
    twelve_prototypes()
    a_busy_day()
    largest_fleet()
    at_the_quota()
finally:
    server.terminate()
    server.wait()
