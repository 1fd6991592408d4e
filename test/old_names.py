#!/usr/bin/env python3
"""Starts the built server on names that an earlier release saved, and that would now be refused.

old_names.zip is the data of the build at d2a5f87, with an admin and a liaison called BO. It has two
areas, called DOGGER and TWIN, and an operator and a campaign whose names begin with U+202E.
"""
import datetime
import pathlib
import tempfile
import zipfile

from built_server import serving, sign_in

BO, DOGGER, TWIN = "\u202earoC\u202c", "\u202eDogger Bank", "Dogger Bank\u2800"


def check_request(bo):
    old_day, new_day = (str(datetime.date.today() + datetime.timedelta(n)) for n in (3, 4))
    plan = {
        "title": "Piling",
        "operator_id": bo.call("operators/list")[0]["id"],
        "area_id": bo.call("areas/list")[0]["id"],
        "day": old_day,
        "points": 60,
        "days_earlier": 0,
        "days_later": 1,
    }
    bo.call("plans/add", plan=plan)
    work = bo.call("plans/add", plan=plan)
    bo.call("requests/ask", seen=bo.call("plans/one", id=work), to=new_day, note="")
    assert bo.call("request_log/list")[0]["asker"] == BO


def update(client, kind, listed, status=200, **fields):
    change = {"was": listed["details"], "now": {**listed["details"], **fields}}
    client.call(f"{kind}/update", status=status, id=listed["id"], change=change)


def check_edits(cora):
    for area in cora.call("areas/list"):
        update(cora, "areas", area, status=400, name="\u202eMoray Firth")
        update(cora, "areas", area, allowance=80)
    areas = {it["details"]["name"]: it["details"]["allowance"] for it in cora.call("areas/list")}
    assert areas == {DOGGER: 80, TWIN: 80}

    update(cora, "operators", cora.call("operators/list")[0], contact="Lars")
    operator = cora.call("operators/list")[0]["details"]
    assert (operator["name"], operator["contact"]) == ("\u202eNorthwind", "Lars")


def check_renaming(bo):
    """A form can be sent with the name as it was, and then with a fair one."""
    campaign = bo.call("campaigns/list")[0]
    for name in (campaign["name"], "Survey"):
        change = {"was": campaign["name"], "now": name}
        assert bo.call("campaigns/rename", id=campaign["id"], change=change) == name
    for name in (BO, "Bo"):
        assert bo.call("account/rename", change={"was": BO, "now": name}) == name


with tempfile.TemporaryDirectory() as folder:
    zipfile.ZipFile(pathlib.Path(__file__).with_suffix(".zip")).extractall(f"{folder}/data")
    with serving(folder):
        liaison = sign_in("bo@example.com")
        check_request(liaison)
        check_edits(sign_in())
        check_renaming(liaison)
