#!/usr/bin/env python3
"""Fills vessels to their quotas through the built server, and checks their reports.

In the first, every compartment is essential, and the lowest paths run the vessel's whole length,
which makes the largest reply and the most repairs to weigh. In the second, the machinery is as far
from the leak as it can be, so the plan has the most places to stop the water. The first is also
copied to a sister.
"""
import http.client
import json
import os
import random
import subprocess
import time

COMPARTMENTS, OPENINGS = 1_000, 10_000
ADMIN = "the-admin-token-of-this-test"


def call(token, method, path, body=None, status=200):
    headers = {"authorization": f"Bearer {token}", "content-type": "application/json"}
    connection.request(method, path, body and json.dumps(body), headers)
    reply = connection.getresponse()
    text = reply.read()
    assert reply.status == status, (method, path, reply.status, text[:200])
    return json.loads(text) if text else None


def timed_get(token, path):
    start = time.monotonic()
    reply = call(token, "GET", path)
    print(f"GET {path}: {time.monotonic() - start:.2f} s, with parsing")
    return reply


def get_plan(token, path):
    start = time.monotonic()
    plan = timed_get(token, path)
    assert time.monotonic() - start < 2, f"{path} took over 2 seconds"
    assert all(job["job"] == "repair" for job in plan["jobs"])
    wet = plan["still_floods"] and [it["compartment_id"] for it in plan["still_floods"]]
    return [job["opening_id"] for job in plan["jobs"]], wet


def connect():
    for _ in range(600):
        try:
            attempt = http.client.HTTPConnection("127.0.0.1", int(os.environ["PORT"]), timeout=60)
            attempt.connect()
            return attempt
        except ConnectionRefusedError:
            time.sleep(0.1)
    raise TimeoutError("the server didn't start")


def add_person(role):
    account = call(ADMIN, "POST", "/accounts", {"name": role, "role": role}, 201)["id"]
    return account, call(ADMIN, "POST", f"/accounts/{account}/token", status=201)["token"]


def add_vessel():
    _, owner = add_person("owner")
    surveyor_id, surveyor = add_person("surveyor")
    url = f"/vessels/{call(owner, 'POST', '/vessels', {'name': 'Largest'}, 201)['id']}"
    call(owner, "PUT", f"{url}/parties/{surveyor_id}", status=204)
    return url, owner, surveyor


def insert_holes(url, name, height, ends):
    """Adds a hole between each pair in `ends`, and returns their ids. A request each is slow."""
    rows = ",".join(f"({a}, {b})" for a, b in ends)
    statement = f"""
        insert into opening
          (vessel_id, name, kind, compartment_a, compartment_b, height_mm, condition)
        select {url.split('/')[-1]}, '{name}', 'hole', a, b, {height}, 'open'
        from (values {rows}) ends (a, b) returning id"""
    psql = ["psql", "-XAtq", "-v", "ON_ERROR_STOP=1", os.environ["DATABASE_URL"]]
    return [int(id) for id in subprocess.check_output(psql, input=statement.encode()).split()]


def list_all(token, path):
    page = call(token, "GET", f"{path}?limit=500")
    items = page["items"]
    while page.get("next"):
        page = call(token, "GET", f"{path}?limit=500&after={page['next']}")
        items += page["items"]
    return items


def with_ids(value, rooms, holes):
    """Returns a reply with each compartment's and opening's id replaced by its copy's."""
    if isinstance(value, list):
        return [with_ids(item, rooms, holes) for item in value]
    if not isinstance(value, dict):
        return value
    ids = {"leak": rooms, "compartment_id": rooms, "into_compartment_id": rooms, "opening_id": holes}
    return {key: ids[key].get(it) if key in ids else with_ids(it, rooms, holes)
            for key, it in value.items()}


def check_copy(url, owner, surveyor):
    sister = f"/vessels/{call(owner, 'POST', '/vessels', {'name': 'Sister'}, 201)['id']}"
    surveyor_id = call(owner, "GET", f"{url}/parties")["items"][1]["id"]
    call(owner, "PUT", f"{sister}/parties/{surveyor_id}", status=204)

    start = time.monotonic()
    counts = call(surveyor, "POST", f"{sister}/copy", {"from": int(url.split("/")[-1])})
    seconds = time.monotonic() - start
    print(f"POST {sister}/copy: {seconds:.2f} s")
    assert seconds < 5, "the copy took over 5 seconds"
    assert counts == {"compartments": COMPARTMENTS, "openings": OPENINGS}

    def new_ids(path):
        old, new = ([it["id"] for it in list_all(owner, f"{at}/{path}")] for at in (url, sister))
        assert len(new) == counts[path] and not set(old) & set(new)
        return dict(zip(old, new))

    rooms, holes = new_ids("compartments"), new_ids("openings")
    leak = min(rooms)
    for report in ["findings?leak={}", "ranking?leak={}", "ranking"]:
        expected = with_ids(call(owner, "GET", f"{url}/{report.format(leak)}"), rooms, holes)
        assert call(owner, "GET", f"{sister}/{report.format(rooms[leak])}") == expected, report

    hole = dict(name="One more", kind="hole", height_mm=0,
                compartment_a=rooms[leak], compartment_b=rooms[max(rooms)])
    for path, body in [("compartments", {"name": "One more"}), ("openings", hole)]:
        assert call(surveyor, "POST", f"{sister}/{path}", body, 409)["code"] == "over_quota"


def check_largest_vessel():
    url, owner, surveyor = add_vessel()

    def add_compartment(number, status=201):
        name = str(number).ljust(200, "⚓")
        body = {"name": name, "essential_machinery": name}
        return call(surveyor, "POST", f"{url}/compartments", body, status).get("id")

    def add_hole(a, b, height, status=201):
        body = {"name": "⚓" * 200, "kind": "hole", "height_mm": height,
                "compartment_a": ids[a], "compartment_b": ids[b]}
        return call(surveyor, "POST", f"{url}/openings", body, status).get("id")

    ids = [add_compartment(number) for number in range(COMPARTMENTS)]
    add_compartment(COMPARTMENTS, status=409)

    # Each of these is compared with every other compartment's name.
    last = str(COMPARTMENTS - 1).ljust(200, "⚓")
    refusal = call(surveyor, "PATCH", f"{url}/compartments/{ids[0]}", {"name": last}, 409)
    assert refusal["error"] == f'compartment {ids[-1]} is already named "{last}"'
    call(surveyor, "PATCH", f"{url}/compartments/{ids[0]}", {"name": "⚓" * 200})

    # The bulkhead after compartment n has a hole at n mm. All the others are at 5,000 mm, and the
    # first of them joins the vessel's two ends, so there's a way around every low hole.
    chain = [add_hole(n, n + 1, n) for n in range(COMPARTMENTS - 1)]
    add_hole(0, COMPARTMENTS - 1, 5_000)
    rng = random.Random(1)
    ends = [rng.sample(ids, 2) for _ in range(OPENINGS - COMPARTMENTS - 1)]
    insert_holes(url, "⚓" * 200, 5_000, ends)
    add_hole(*rng.sample(range(COMPARTMENTS), 2), 5_000)
    add_hole(0, 1, 0, status=409)

    found = timed_get(owner, f"{url}/findings?leak={ids[0]}")["compartments"]
    assert [finding["flood_height_mm"] for finding in found] == list(range(COMPARTMENTS - 1))
    assert [step["opening_id"] for step in found[-1]["path"]] == chain

    def rises(path):
        repairs = timed_get(owner, path)["repairs"]
        assert len(repairs) == OPENINGS
        return {it["opening_id"]: it["gain"]["rise_mm"] for it in repairs if it["gain"]["rise_mm"]}

    # Sealing hole n lifts each compartment beyond it to 5,000 mm. Over the whole vessel, it does so
    # for each of the n + 1 compartments before it, and in both directions.
    beyond = [sum(5_000 - height for height in range(n, len(chain))) for n in range(len(chain))]
    assert rises(f"{url}/ranking?leak={ids[0]}") == dict(zip(chain, beyond))
    overall = {hole: 2 * (n + 1) * beyond[n] for n, hole in enumerate(chain)}
    assert rises(f"{url}/ranking") == overall

    check_copy(url, owner, surveyor)

    # Under the high holes there's no way around, so sealing hole n parts it from all beyond it.
    call(surveyor, "PUT", f"{url}/water", {"height_mm": 4_999})
    repairs = timed_get(owner, f"{url}/ranking?leak={ids[0]}")["repairs"]
    assert [it["opening_id"] for it in repairs[:len(chain)]] == chain
    removed = [it["gain"]["threats_removed"] for it in repairs]
    assert removed == list(range(len(chain), 0, -1)) + [0] * (OPENINGS - len(chain))
    assert get_plan(owner, f"{url}/plan?leak={ids[0]}") == ([chain[0]], [])
    jobs, _ = get_plan(owner, f"{url}/plan?water_mm=5000")
    assert len(jobs) == OPENINGS


def check_longest_plan():
    url, owner, surveyor = add_vessel()

    def add(path, **body):
        return call(surveyor, "POST", f"{url}/{path}", body, 201)["id"]

    ids = [add("compartments", name=f"Hold {number}") for number in range(1, COMPARTMENTS)]
    ids.append(add("compartments", name="Engine room", essential_machinery="Engine"))

    # `holes[n]` join the nth compartment to the next, counting from 1.
    holes = {}
    places = [n for n in range(1, COMPARTMENTS) for _ in range(9 if n in (400, 700) else 10)]
    for n, hole in zip(places, insert_holes(url, "Hole", 100, [ids[n - 1:n + 1] for n in places])):
        holes.setdefault(n, []).append(hole)

    call(surveyor, "PUT", f"{url}/water", {"height_mm": 100})
    assert get_plan(owner, f"{url}/plan?leak={ids[0]}") == (holes[400], ids[1:400])
    assert get_plan(owner, f"{url}/plan") == (holes[COMPARTMENTS - 1], None)


server = subprocess.Popen([os.environ["PROGRAM"]], env={**os.environ, "ADMIN_TOKEN": ADMIN})
try:
    connection = connect()
    check_largest_vessel()
    check_longest_plan()
finally:
    server.terminate()
    server.wait()
