#!/usr/bin/env python3
"""Runs two copies of the built server on twelve prototypes, and then on the largest fleet that its quotas allow."""
import concurrent.futures, datetime, itertools, os, random, subprocess

from helpers.service import BENCH, SCRAP, call, send, slot, two_copies

TODAY = datetime.datetime.now(datetime.timezone.utc).date()


def sql(script):
    psql = ["psql", "-q", "-v", "ON_ERROR_STOP=1", os.environ["DATABASE_URL"]]
    subprocess.run(psql, input=script, text=True, check=True)


def stock(parts):
    """Adds (serial, kind, revision, unplugs, unit, slot, bin) rows, faster than a request each."""
    rows = "".join(",".join(str(cell or "") for cell in part) + "\n" for part in parts)
    sql(f"""
        begin;
        create temp table new (
          serial text, kind text, revision text, unplugs int, unit text, slot text, bin text);
        copy new from stdin csv;\n{rows}\\.
        insert into part select serial, kind, revision, false, coalesce(unplugs, 0), unit, slot, bin, false from new;
        insert into history
          select serial, 1, 'added', revision, false, coalesce(unplugs, 0), unit, slot, bin, false, '', 1, 'admin' from new;
        analyze;
        commit;
    """)


def day(offset):
    return str(TODAY + datetime.timedelta(days=offset))


def plan(units, days=400):
    return call(200, "GET", f"/plan?by={day(days)}&bin=bench&" + "&".join(f"unit={unit}" for unit in units))


def job(units, status=201, copy=0):
    return call(status, "POST", "/jobs", {"units": units, "by": day(400), "bin": "bench"}, copy=copy)


def change_date(of_job, days, status=200):
    return call(status, "PATCH", f"/jobs/{of_job['id']}", {"by": day(days)})


def cancel(jobs):
    for each in jobs:
        call(204, "DELETE", f"/jobs/{each['id']}")


def race_for_jobs(wishes):
    """Asks for them all at once, on both copies. No two may get the same part or unit."""
    with concurrent.futures.ThreadPoolExecutor(len(wishes)) as pool:
        jobs = list(pool.map(lambda n: job(wishes[n], copy=n % 2), range(len(wishes))))

    moves = [[step["move"] for step in each["steps"]] for each in jobs]
    used = [{name for m in each for name in (m["part"], m["from"].get("unit"), m["to"].get("unit")) if name} for each in moves]
    assert all(a.isdisjoint(b) for a, b in itertools.combinations(used, 2))
    return jobs


def race_for_donors(unit, donors):
    """One copy puts off the donors' demonstration, as the other accepts a job that waits for it."""
    shown = change_date(job(donors), 1)
    with concurrent.futures.ThreadPoolExecutor(2) as pool:
        put_off = pool.submit(send, "PATCH", f"/jobs/{shown['id']}", {"by": day(400)})
        status, waiting = pool.submit(send, "POST", "/jobs", {"units": [unit], "by": day(400), "bin": "bench"}, copy=1).result()

    assert (put_off.result()[0], status) in [(200, 409), (409, 201)]
    cancel([shown, waiting] if status == 201 else [shown])


def add_design(name, slots, units):
    call(201, "POST", "/designs", {"name": name, "slots": slots})
    for unit in units:
        call(201, "POST", "/units", {"name": unit, "design": name})


def twelve_prototypes():
    """Three empty units have to be built from nine working ones, whose parts are worn at random."""
    rng = random.Random(1)
    units = [f"P{n}" for n in range(12)]
    for n in range(40):
        call(201, "POST", "/kinds", {"name": f"k{n}", "unplug_limit": 20})
    slots = [
        {"name": f"s{n}", "kind": f"k{n}", "revisions": ["A"], "behind": [f"s{n // 8}"] if n else []}
        for n in range(40)
    ]
    add_design("evt", slots, units)
    stock([(f"{u}-{n}", f"k{n}", "A", rng.randrange(20), u, f"s{n}", None) for u in units[3:] for n in range(40)])

    for _ in range(5):
        cancel(race_for_jobs([[unit] for unit in units[:3]]))
        race_for_donors(units[0], units[3:])

    answer = plan(units[:3])
    assert len({hole["unit"] for hole in answer["holes"]}) == 3 and len(answer["steps"]) == 240
    for step in answer["steps"]:
        assert call(201, "POST", "/moves", step["move"])["warnings"] == []
    assert all(call(200, "GET", f"/units/{unit}")["is_working"] for unit in units[:3])


def a_busy_day():
    """Eight engineers take stock of parts and scrap them, all at once."""
    def work(n):
        call(201, "POST", "/parts", {"serial": f"busy{n}", "kind": "k0", "revision": "A", "place": BENCH})
        call(201, "POST", "/moves", {"part": f"busy{n}", "from": BENCH, "to": SCRAP})

    with concurrent.futures.ThreadPoolExecutor(8) as pool:
        list(pool.map(work, range(80)))
    assert len(call(200, "GET", "/parts?is_scrapped=true")["items"]) == 80


def largest_fleet():
    """Each of 100 slots is behind all before it, and takes 50 revisions of the one kind."""
    rng = random.Random(2)
    units = [f"U{n}" for n in range(88)]
    call(201, "POST", "/kinds", {"name": "cell", "unplug_limit": 20})
    slots = [
        {
            "name": f"s{n}",
            "kind": "cell",
            "revisions": [f"r{r}" for r in range(n, n + 50)],
            "behind": [f"s{n - 1}"] if n else [],
        }
        for n in range(100)
    ]
    add_design("deep", slots, units)
    call(409, "POST", "/units", {"name": "extra", "design": "deep"})

    installed = [
        (f"{u}-{n}", "cell", f"r{n + rng.randrange(50)}", rng.randrange(20), u, f"s{n}", None)
        for u in units[40:] for n in range(100)
    ]
    spares = [(f"x{n}", "cell", f"old{n}", 0, None, None, "bench") for n in range(20_000 - 360 - len(installed))]
    stock(installed + spares)
    part = {"serial": "extra", "kind": "cell", "revision": "r0", "place": BENCH}
    call(409, "POST", "/parts", part)

    for n, unit in enumerate(units[40:]):
        call(201, "POST", "/reservations", {"unit": unit, "first_day": day(1), "last_day": day(1 + n)})
    reservation = {"unit": "U0", "first_day": day(300), "last_day": day(301)}
    for _ in range(50):
        call(201, "POST", "/reservations", reservation)
    call(409, "POST", "/reservations", reservation)

    assert len(call(200, "GET", "/units")["items"]) == 100
    assert len(call(200, "GET", "/designs/deep")["slots"][99]["behind"]) == 99
    assert len(call(200, "GET", "/parts?bin=bench")["items"]) == 200
    assert len(plan(units[:1])["holes"]) == 100
    assert len(plan(units[:40])["holes"]) == 4_000
    assert len(plan(units[:20] + units[60:])["holes"]) == 2_000
    assert len(plan(units)["obstacles"]) == 4_000

    largest_jobs(units)
    deepest_loose_ends(units)

    move = {"part": "U40-0", "from": slot("U40", "s0"), "to": SCRAP}
    assert call(201, "POST", "/moves", move)["warnings"] == ["reserved_unit"]


def largest_jobs(units):
    """The first 40 of the units are empty, and the others are reserved, at first."""
    largest = job(units[:40])
    assert len(largest["steps"]) == 8_000 and call(200, "GET", f"/jobs/{largest['id']}") == largest
    assert call(409, "POST", f"/jobs/{largest['id']}/steps/1")["code"] == "too_early"
    assert sum(len(unit["held_by"]) for unit in call(200, "GET", "/units")["items"]) == 80
    assert all(part["held_by"] for part in call(200, "GET", "/parts?unit=U40")["items"])
    assert len(plan(units)["obstacles"]) == 80
    assert change_date(largest, 401) == {**largest, "by": day(401)}
    assert change_date(largest, 1, 409)["code"] == "too_early"
    cancel([largest])

    for reservation in call(200, "GET", "/reservations")["items"]:
        if reservation["unit"] != "U40":
            call(204, "DELETE", f"/reservations/{reservation['id']}")

    jobs = race_for_jobs([units[:20], units[20:40]])
    for each in jobs:
        assert call(201, "POST", f"/jobs/{each['id']}/steps/1")["warnings"] == []
        assert call(201, "POST", "/moves", each["steps"][1]["move"], copy=1)["warnings"] == []

    sql(f"""
        insert into job (units, donors, last_day, bin, day, step_count)
        select array['P0', 'P1', 'P2'], '{{}}', '{day(400)}', 'bench', '{day(0)}', 0 from generate_series(1, 197);
    """)
    job(["P0"])
    assert job(["P0"], 409)["code"] == "over_quota"
    for n, each in enumerate(jobs):
        assert change_date(each, 401 + n)["state"] == "open"
    assert [each["state"] for each in call(200, "GET", "/jobs")["items"]].count("open") == 2
    cancel(jobs)


def deepest_loose_ends(units):
    """A done job holds every working unit, and a second job is cancelled with 99 covers off one of them."""
    working = [unit["name"] for unit in call(200, "GET", "/units")["items"] if unit["is_working"] and unit["name"] in units]
    shown, opened = job(working), working[-1]
    assert shown["state"] == "done" and "problem" not in shown

    call(204, "PATCH", f"/parts/{opened}-99", {"is_faulty": True})
    call(204, "PATCH", "/parts/x0", {"revision": "r148"})
    mending = job([opened])
    for number in range(1, 100):
        call(201, "POST", f"/jobs/{mending['id']}/steps/{number}")
    cancel([mending])

    covers = {move["part"] for move in call(200, "GET", f"/jobs/{mending['id']}")["loose_ends"]}
    assert len(covers) == 99
    assert covers.isdisjoint(step["move"]["part"] for step in plan(units[:1], days=401)["steps"])
    closing = plan([opened])
    assert closing["holes"] == [] and len(closing["steps"]) == 101

    problem = call(200, "GET", f"/jobs/{shown['id']}")["problem"]
    listed = call(200, "GET", "/jobs")
    listed = listed["items"] + call(200, "GET", f"/jobs?after={listed['next']}")["items"]
    assert problem.startswith(opened) and [each["problem"] for each in listed if "problem" in each] == [problem]
    cancel([shown])


def at_the_quota():
    """Starts one part short of it. Only what would put one too many in use is refused."""
    free_slot = slot("U0", "s0")
    serials = (f"last{n}" for n in itertools.count())

    def add(place, status):
        serial = next(serials)
        call(status, "POST", "/parts", {"serial": serial, "kind": "cell", "revision": "r0", "place": place})
        return serial

    for here, there in [(BENCH, free_slot), (free_slot, BENCH)]:
        add(SCRAP, 201)
        last = add(here, 201)
        add(there, 409)
        add(SCRAP, 201)
        call(204, "PATCH", f"/parts/{last}", {"is_faulty": True})
        call(201, "POST", "/moves", {"part": last, "from": here, "to": there})
        call(201, "POST", "/moves", {"part": last, "from": there, "to": SCRAP})


with two_copies():
    call(201, "POST", "/bins", {"name": "bench"})
    twelve_prototypes()
    a_busy_day()
    largest_fleet()
    at_the_quota()
