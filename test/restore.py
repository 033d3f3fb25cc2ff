#!/usr/bin/env python3
"""Backs up and restores as README.md says, and checks that nobody comes back in by the backup."""
import subprocess
from service import PASSWORD, blocks_in_readme, call, hire, log_in, serving

BACK_UP, RESTORE = blocks_in_readme("Backing up and restoring", "sh")


def run(commands):
    subprocess.run(["sh", "-ec", commands], check=True)


def read_valve(token):
    reading = {"pressure_drop_pa": 10_000, "flow_lph": 800}
    return call(201, "POST", "/substations/1/valves/1/readings", token, reading, key="k1")


def invite(by, name):
    return call(201, "POST", "/accounts", by, {"name": name, "role": "technician"})["code"]


def everything(token):
    paths = ["", "/readings", "/corrections", "/sign-offs", "/sign-offs/1/record.csv"]
    return [call(200, "GET", f"/substations/1{path}", token) for path in paths]


with serving():
    admin = log_in("root")
    lost, held, bo = hire(admin, "ann"), log_in("ann"), hire(admin, "bo")
    code = invite(admin, "cy")
    call(201, "POST", "/substations", admin, {"name": "Åsen"})
    valve = {"tag": "BV-1", "design_kv": 2.5, "tolerance_permille": 100}
    call(201, "POST", "/substations/1/valves", admin, dict(valve, tag="BV-0"))
    call(204, "PUT", "/substations/1/valves/1", admin, valve)
    verdict = read_valve(lost)
    for tablet in [held, bo]:
        call(201, "POST", "/substations/1/confirmations", tablet, {"revision": 3})
    backed_up = everything(admin)

    run(BACK_UP)
    call(204, "DELETE", "/sessions/others", held)
    call(401, "GET", "/sessions", lost)

# A script may not create a database, so it empties its own.
run('psql "$DATABASE_URL" -c "drop owned by current_user"')
run(RESTORE)

with serving():
    for tablet in [lost, held, bo, admin]:
        call(401, "GET", "/sessions", tablet)
    assert call(403, "POST", "/join", body={"code": code, "password": PASSWORD})["code"] == "bad_code"

    admin, ann = log_in("root"), log_in("ann")
    assert read_valve(ann) == verdict
    assert everything(admin) == backed_up
    hire(admin, "cy")

# Only the first start ends the sessions.
with serving():
    call(200, "GET", "/sessions", ann)
