"""Builds large fleets, and asks for their plans and jobs."""
import concurrent.futures, datetime, itertools, os, random, subprocess

from .service import call

TODAY = datetime.datetime.now(datetime.timezone.utc).date()
PROTOTYPES = [f"P{n}" for n in range(12)]
DEEP = [f"U{n}" for n in range(88)]


def day(offset):
    return str(TODAY + datetime.timedelta(days=offset))


def sql(script):
    psql = ["psql", "-q", "-v", "ON_ERROR_STOP=1", os.environ["DATABASE_URL"]]
    subprocess.run(psql, input=script, text=True, check=True)


def stock(parts):
    """Adds (serial, kind, revision, unplugs, unit, slot, bin) rows, faster than a request each."""
    rows = "".join(",".join(str(cell or "") for cell in part) + "\n" for part in parts)
    sql(f"""
        begin;
        create temp table new (
          serial text, kind text, revision text, unplugs int, unit text, slot text, bin text);
        copy new from stdin csv;\n{rows}\\.
        insert into part select serial, kind, revision, false, coalesce(unplugs, 0), unit, slot, bin, false from new;
        insert into history
          select serial, 1, 'added', revision, false, coalesce(unplugs, 0), unit, slot, bin, false, '', 1, 'admin' from new;
        analyze;
        commit;
    """)


def add_design(name, slots, units):
    call(201, "POST", "/designs", {"name": name, "slots": slots})
    for unit in units:
        call(201, "POST", "/units", {"name": unit, "design": name})


def add_prototypes():
    """The bench, and PROTOTYPES, of 40 slots. The first three are empty, and the others' parts are worn at random."""
    rng = random.Random(1)
    call(201, "POST", "/bins", {"name": "bench"})
    for n in range(40):
        call(201, "POST", "/kinds", {"name": f"k{n}", "unplug_limit": 20})
    slots = [
        {"name": f"s{n}", "kind": f"k{n}", "revisions": ["A"], "behind": [f"s{n // 8}"] if n else []}
        for n in range(40)
    ]
    add_design("evt", slots, PROTOTYPES)
    stock([(f"{u}-{n}", f"k{n}", "A", rng.randrange(20), u, f"s{n}", None) for u in PROTOTYPES[3:] for n in range(40)])


def add_largest_fleet():
    """100 units and 20,000 parts: the prototypes, the DEEP units, and spares that suit nothing.

    The first 40 deep units are empty, and the others work. Each of their 100 slots is behind all
    before it, and takes 50 revisions of the one kind.
    """
    add_prototypes()
    rng = random.Random(2)
    call(201, "POST", "/kinds", {"name": "cell", "unplug_limit": 20})
    slots = [
        {
            "name": f"s{n}",
            "kind": "cell",
            "revisions": [f"r{r}" for r in range(n, n + 50)],
            "behind": [f"s{n - 1}"] if n else [],
        }
        for n in range(100)
    ]
    add_design("deep", slots, DEEP)

    installed = [
        (f"{u}-{n}", "cell", f"r{n + rng.randrange(50)}", rng.randrange(20), u, f"s{n}", None)
        for u in DEEP[40:] for n in range(100)
    ]
    spares = [(f"x{n}", "cell", f"old{n}", 0, None, None, "bench") for n in range(20_000 - 360 - len(installed))]
    stock(installed + spares)


def reserve(unit, first, last, status=201):
    call(status, "POST", "/reservations", {"unit": unit, "first_day": day(first), "last_day": day(last)})


def book_tests():
    """Each working deep unit has a test that ends on a day of its own, and U0 has all that it may."""
    for n, unit in enumerate(DEEP[40:]):
        reserve(unit, 1, 1 + n)
    for _ in range(50):
        reserve("U0", 300, 301)


def add_done_jobs(count, is_cancelled=False):
    """They're for three of the working prototypes."""
    sql(f"""
        insert into job (units, donors, last_day, bin, day, step_count, is_cancelled)
        select array['P3', 'P4', 'P5'], '{{}}', '{day(400)}', 'bench', '{day(0)}', 0, {is_cancelled}
        from generate_series(1, {count});
    """)


def plan(units, days=400):
    return call(200, "GET", f"/plan?by={day(days)}&bin=bench&" + "&".join(f"unit={unit}" for unit in units))


def job(units, status=201, copy=0):
    return call(status, "POST", "/jobs", {"units": units, "by": day(400), "bin": "bench"}, copy=copy)


def change_date(of_job, days, status=200):
    return call(status, "PATCH", f"/jobs/{of_job['id']}", {"by": day(days)})


def cancel(jobs):
    for each in jobs:
        call(204, "DELETE", f"/jobs/{each['id']}")


def race_for_jobs(wishes):
    """Asks for them all at once, on both copies. No two may get the same part or unit."""
    with concurrent.futures.ThreadPoolExecutor(len(wishes)) as pool:
        jobs = list(pool.map(lambda n: job(wishes[n], copy=n % 2), range(len(wishes))))

    moves = [[step["move"] for step in each["steps"]] for each in jobs]
    used = [{name for m in each for name in (m["part"], m["from"].get("unit"), m["to"].get("unit")) if name} for each in moves]
    assert all(a.isdisjoint(b) for a, b in itertools.combinations(used, 2))
    return jobs
