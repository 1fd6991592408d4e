#!/usr/bin/env python3
"""Gives the built server several busy years of work, and checks what the main screens are sent."""
import collections
import datetime
import json
import random
import tempfile

from built_server import serving, sign_in

AREAS, OPERATORS, DAYS, PIECES_OF_WORK, ALLOWANCE = 6, 40, 1000, 6000, 150
REQUESTS_FOR_ONE_DAY = 1000
CAMPAIGN_DAYS, JOINED_DAYS = 180, 820


def enter_work(client):
    """Returns the points that were entered, by area id and day."""
    areas = [
        client.call("areas/add", details={"name": f"Area {n}", "allowance": ALLOWANCE})
        for n in range(AREAS)
    ]
    blank = {"contact": "", "phone": "", "email": None, "notes": ""}
    operators = [
        client.call("operators/add", details={"name": f"Operator {n}", **blank})
        for n in range(OPERATORS)
    ]
    draw, loads = random.Random(1), collections.Counter()
    for n in range(PIECES_OF_WORK):
        plan = {
            "title": f"Work {n}",
            "operator_id": draw.choice(operators),
            "area_id": draw.choice(areas),
            "day": str(datetime.date.today() + datetime.timedelta(3 + draw.randrange(DAYS))),
            "points": draw.randint(10, 90),
            "days_earlier": draw.choice([0, 2, 30]),
            "days_later": draw.choice([0, 2, 30]),
        }
        client.call("plans/add", plan=plan)
        loads[plan["area_id"], plan["day"]] += plan["points"]
    return loads


def check(client, loads):
    unresolved = client.timed("days/overview", start=None)["unresolved"]
    found = {(day["area_id"], day["day"]): day["load"]["planned"] for day in unresolved}
    assert found and found == {key: load for key, load in loads.items() if load > ALLOWANCE}

    moves = [move for call in client.timed("call_list/get")["calls"] for move in call["to_ask"]]
    assert len(moves) == sum(day["standing"] == "to_ask" for day in unresolved) > 0
    for move in moves:
        plan = move["item"]["plan"]
        assert loads[plan["area_id"], move["to"]] + plan["points"] <= ALLOWANCE

    assert len(client.timed("plans/list", since=None)) == PIECES_OF_WORK


def check_warning(client):
    """Has many requests fill one day, and then puts work there, with each of them confirmed.

    Returns that work's plan, and the requests.
    """
    area = client.call("areas/add", details={"name": "Crowded", "allowance": REQUESTS_FOR_ONE_DAY})
    old_day, new_day = (str(datetime.date.today() + datetime.timedelta(n)) for n in (3, 4))
    plan = {
        "title": "Small",
        "operator_id": client.call("operators/list")[0]["id"],
        "area_id": area,
        "day": old_day,
        "points": 1,
        "days_earlier": 0,
        "days_later": 1,
    }
    client.call("plans/add", plan={**plan, "points": REQUESTS_FOR_ONE_DAY})
    for _ in range(REQUESTS_FOR_ONE_DAY):
        item = client.call("plans/one", id=client.call("plans/add", plan=plan))
        client.call("requests/ask", seen=item, to=new_day, note="")

    plan["day"] = new_day
    warning = client.timed("held_room/warning", id=None, plan=plan)
    holds = [request["hold"] for request in warning["requests"]]
    assert len(holds) == REQUESTS_FOR_ONE_DAY
    refusal = client.timed("plans/add", status=400, plan=plan, confirmed=holds[:-1])
    assert "takes_held_room" in json.dumps(refusal)
    client.timed("plans/add", plan=plan, confirmed=holds)
    return plan, holds


def check_offer(client, crowded, holds):
    """Has work cross the longest reach to the day that those requests fill, by an offer."""
    def day(offset):
        return str(datetime.date.fromisoformat(crowded["day"]) + datetime.timedelta(offset))

    plan = {**crowded, "day": day(60), "days_earlier": 60, "days_later": 0}
    client.call("plans/add", plan={**plan, "points": REQUESTS_FOR_ONE_DAY})
    work = client.call("plans/add", plan=plan)
    client.call("requests/ask", seen=client.call("plans/one", id=work), to=day(59), note="")

    load = client.timed("requests/load_if_offered", id=work, day=day(0))
    assert (load["planned"], load["held"]) == (2, REQUESTS_FOR_ONE_DAY)
    offer = {"seen": client.call("plans/one", id=work), "outcome": {"offered": day(0)}, "note": ""}
    refusal = client.timed("requests/close", status=400, **offer, confirmed=holds[:-1])
    assert "takes_held_room" in json.dumps(refusal)
    client.timed("requests/close", **offer, confirmed=holds)
    assert client.call("days/summary", area_id=plan["area_id"], day=day(0))["load"] == load
    assert client.timed("request_log/list")[0]["outcome"] == offer["outcome"]


def check_campaign(client):
    """Enters the longest campaign among the other work, adds to it, slips it and calls it off."""
    def day(offset):
        return str(datetime.date.today() + datetime.timedelta(3 + offset))

    terms = {
        "operator_id": client.call("operators/list")[0]["id"],
        "area_id": client.call("areas/list")[0]["id"],
        "points": 60,
        "days_earlier": 30,
        "days_later": 30,
    }
    span = {"first_day": day(0), "last_day": day(CAMPAIGN_DAYS - 1), "left_out": []}
    campaign = client.timed("campaigns/add", entered={"name": "Long", **terms, **span})
    count = CAMPAIGN_DAYS + JOINED_DAYS
    for n in range(CAMPAIGN_DAYS, count):
        plan = {"title": "Joined", "day": day(n), "campaign_id": campaign, **terms}
        client.call("plans/add", plan=plan)

    def change(action):
        """Returns the days on which the campaign then works."""
        chosen = {"campaign_id": campaign, "start": day(0), "action": action}
        shown = client.timed("campaign_changes/preview", change=chosen)
        assert len(shown["pieces"]) == count and shown["overloads"]
        client.timed("campaign_changes/save", change=chosen, seen=shown["pieces"])
        items = [piece["item"] for piece in client.timed("campaigns/one", id=campaign)["pieces"]]
        return [item["plan"]["day"] for item in items if not item["is_canceled"]]

    slipped = change({"slip": 60})
    assert slipped == [day(n + 60) for n in range(count)]
    for call in client.timed("call_list/get")["calls"]:
        for move in call["to_ask"]:
            assert "campaign" not in move["item"] or move["to"] not in slipped
    assert change("call_off") == []


with tempfile.TemporaryDirectory() as folder, serving(folder):
    admin = sign_in()
    check(admin, enter_work(admin))
    check_campaign(admin)
    check_offer(admin, *check_warning(admin))
