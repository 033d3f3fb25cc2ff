#!/usr/bin/env python3
"""Commissions a substation of the largest size, through two copies of the server at once."""
import csv, io, os
from concurrent.futures import ThreadPoolExecutor
from service import call, hire, log_in, serving

MAX_VALVES = 1000

# These valves are corrected, and later withdrawn. slow/largest_substation.sh makes it all but one.
MISTAKEN = range(MAX_VALVES - int(os.environ.get("MISTAKES", 101)), MAX_VALVES)


def commission():
    admin = log_in("root")
    technicians = [hire(admin, "ann"), hire(admin, "bo")]
    station = f"/substations/{call(201, 'POST', '/substations', admin, {'name': '🔧' * 100})['id']}"

    def valve(number):
        return {"tag": f"{number:🔧>100}", "design_kv": 100000, "tolerance_permille": 0}

    def measure(id, copy):
        reading = {"pressure_drop_pa": 1000, "flow_lph": 10_000_000}
        path, key = f"{station}/valves/{id}/readings", f"{id:k>30000}"
        assert call(201, "POST", path, technicians[id % 2], reading, copy, key)["is_within_tolerance"]

    def add_and_measure(number):
        entered = dict(valve(number), tag=f"{number:🔩>100}") if number in MISTAKEN else valve(number)
        id = call(201, "POST", f"{station}/valves", admin, entered, number)["id"]
        if number in MISTAKEN:
            call(204, "PUT", f"{station}/valves/{id}", admin, valve(number), number + 1)
        measure(id, number)
        return id

    with ThreadPoolExecutor(4) as pool:
        ids = list(pool.map(add_and_measure, range(MAX_VALVES)))
    assert call(409, "POST", f"{station}/valves", admin, valve(MAX_VALVES))["code"] == "full"

    # Each reading is retried at the other copy, and no change was lost or repeated between them.
    for number, id in enumerate(ids):
        measure(id, number + 1)
    seen = {"revision": call(200, "GET", station, technicians[0])["revision"]}
    assert seen["revision"] == 2 * MAX_VALVES + len(MISTAKEN)

    pages = [call(200, "GET", f"{station}/corrections", technicians[0])]
    while pages[-1].get("next"):
        pages.append(call(200, "GET", f"{station}/corrections?after={pages[-1]['next']}", admin))
    corrected = [(item["valve_id"], item["now"]) for page in pages for item in page["items"]]
    assert sorted(corrected) == sorted((ids[number], valve(number)) for number in MISTAKEN)

    def confirm(copy):
        return call(201, "POST", f"{station}/confirmations", technicians[copy], seen, copy)

    with ThreadPoolExecutor(2) as pool:
        assert sorted(reply["is_signed_off"] for reply in pool.map(confirm, [0, 1])) == [False, True]

    def record():
        return list(csv.DictReader(io.StringIO(call(200, "GET", f"{station}/record.csv", admin))))

    def sheet(number):
        return call(200, "GET", f"{station}/sign-offs/{number}/record.csv", admin, copy=1)

    def changes(number):
        return call(200, "GET", f"{station}/sign-offs/{number}/changes", technicians[0])["valves"]

    rows, first_sheet = record(), call(200, "GET", f"{station}/record.csv", admin)
    assert len({row["Valve"] for row in rows}) == len(rows) == MAX_VALVES
    for row in rows:
        assert row["Derived Kv (m³/h)"] == "100000.000000"
        assert {row["First confirmed by"], row["Second confirmed by"]} == {"ann", "bo"}

    # Those that are withdrawn still count towards the limit.
    withdrawn = [ids[number] for number in MISTAKEN]

    def withdraw(id):
        call(204, "POST", f"{station}/valves/{id}/withdraw", admin, {"reason": f"{id:🔧>100}"}, id)

    with ThreadPoolExecutor(4) as pool:
        list(pool.map(withdraw, withdrawn))
    assert call(409, "POST", f"{station}/valves", admin, valve(1))["code"] == "full"

    # Bo's confirmation is voided at one copy, and so Ann's at the other isn't the second.
    seen = {"revision": 2 * MAX_VALVES + 2 * len(MISTAKEN)}
    confirm(1)
    bo = next(one for one in call(200, "GET", "/accounts", admin)["items"] if one["name"] == "bo")
    for verb in ["disable", "enable"]:
        call(204, "POST", f"/accounts/{bo['id']}/{verb}", admin, copy=1)
    technicians[1] = log_in("bo")
    assert [confirm(copy)["is_signed_off"] for copy in [0, 1]] == [False, True]

    reasons = [f"{id:🔧>100}" if id in withdrawn else "" for id in sorted(ids)]
    assert [row["Withdrawn because"] for row in record()] == reasons

    # The first sign-off is as it was, and every withdrawal is a change since.
    assert sheet(1) == first_sheet and sheet(2) == call(200, "GET", f"{station}/record.csv", admin)
    assert [change["now"]["id"] for change in changes(1)] == sorted(withdrawn)
    assert changes(2) == []
    first, second = call(200, "GET", f"{station}/sign-offs", admin)["items"]
    assert first["reopened"]["cause"] == "withdrawal" and "reopened" not in second

    # A rename reaches the record at the other copy, and no sheet.
    second_sheet = sheet(2)
    call(204, "PUT", station, admin, {"name": "🔩" * 100}, copy=1)
    assert [row["Substation"] for row in record()] == ["🔩" * 100] * MAX_VALVES
    assert sheet(1) == first_sheet and sheet(2) == second_sheet

    # A session that one copy ends is over at the other too.
    lost, held = technicians[0], log_in("ann")
    call(200, "GET", "/sessions", lost, copy=1)
    call(204, "DELETE", "/sessions/others", held, copy=0)
    call(401, "GET", "/sessions", lost, copy=1)
    call(200, "GET", "/sessions", held, copy=1)


with serving(0), serving(1):
    commission()
