#!/usr/bin/env python3
"""Runs the built server on the largest requests, at a plant with a very large stock."""
import json
import os
import subprocess
import time
import urllib.error
import urllib.request
from concurrent.futures import ThreadPoolExecutor

URL = os.environ["URL"]
ADMIN = "the admin's token for this script"
DELIVERIES = 30
CLAIMS = 1_200
NIGHT = "2027-03-01"
slowest = {}


def call(token, method, path, body=None):
    data = None if body is None else json.dumps(body).encode()
    headers = {"authorization": f"Bearer {token}", "content-type": "application/json"}
    began = time.monotonic()
    try:
        with urllib.request.urlopen(urllib.request.Request(URL + path, data, headers, method=method)) as reply:
            text = reply.read()
    except urllib.error.HTTPError as refusal:
        raise AssertionError(f"{method} {path}: {refusal.code} {refusal.read()}") from None
    route = method + " " + "/".join(":id" if part[:1].isdigit() else part for part in path.split("?")[0].split("/"))
    slowest[route] = max(slowest.get(route, 0), time.monotonic() - began)
    return json.loads(text) if text else None


def wait_for_server():
    for _ in range(600):
        try:
            return urllib.request.urlopen(URL + "/healthz").close()
        except OSError:
            time.sleep(0.1)
    raise AssertionError("the server didn't start")


def add_account(role, **more):
    account = call(ADMIN, "POST", "/accounts", {"name": role, "role": role, **more})
    return call(ADMIN, "POST", f"/accounts/{account['id']}/token")["token"]


def full_reel(number):
    return {
        "label": f"{number:0100}", "width_mm": 400, "gross_g": 404_000, "wrapper_g": 12_000,
        "core_g": 8_000, "full_diameter_mm": 1100, "core_diameter_mm": 100, "length_mm": 20_000_000,
    }


def check_plan(plan):
    promised = {}
    for edition in plan["editions"]:
        reel_ids = [reel["id"] for web in edition["webs"] for reel in web["reels"]]
        assert len(reel_ids) == len(set(reel_ids))
        for web in edition["webs"]:
            length = sum(reel["length_mm"] for reel in web["reels"])
            assert length == (web["needed_mm"] if edition["status"] == "assigned" else 0)
            for reel in web["reels"]:
                promised[reel["id"]] = promised.get(reel["id"], 0) + reel["length_mm"]
    assert max(promised.values()) <= 19_900_000
    assert {edition["status"] for edition in plan["editions"]} == {"assigned", "short"}


def claims_with(buyer, query):
    page = call(buyer, "GET", f"/claims?{query}")
    claims = page["items"]
    while page.get("next"):
        assert len(page["items"]) == 100
        page = call(buyer, "GET", f"/claims?{query}&after={page['next']}")
        claims += page["items"]
    return [claim["delivery_id"] for claim in reversed(claims)]


def pursue_damage(buyer, press):
    """Follows the largest delivery that isn't heavy, with every reel ruined in transit."""
    plant_id = call(ADMIN, "POST", "/plants", {"name": "East", "press": press})["id"]
    plant = f"/plants/{plant_id}"
    keeper = add_account("storekeeper", plant_id=plant_id)
    mill_id = call(buyer, "POST", "/mills", {"name": "River"})["id"]
    order = {"mill_id": mill_id, "reference": "A", "gsm": 48, "price_per_tonne": 100_000_000}
    order_id = call(buyer, "POST", "/orders", order)["id"]
    reels = [full_reel(2_000_000 + at) for at in range(1000)]
    body = {"order_id": order_id, "reference": "note", "received_on": NIGHT, "reels": reels}
    delivery = call(keeper, "POST", f"{plant}/deliveries", body)
    assert claims_with(buyer, f"mill_id={mill_id}") == []

    for reel in delivery["reels"]:
        call(keeper, "POST", f"{plant}/reels/{reel['id']}/damage", {"cause": "transit", "diameter_mm": 100})
    assert claims_with(buyer, f"mill_id={mill_id}&status=unsent") == [delivery["id"]]
    heading = {"mill_id": mill_id, "reference": "1", "dated": NIGHT}
    [line] = call(buyer, "POST", "/letters", heading)["lines"]
    assert (line["overweight_g"], line["damaged_g"], line["amount"]) == (0, 384_000_000, 384 * 100_000_000)

    call(buyer, "POST", "/credits", {**heading, "lines": [{"delivery_id": delivery["id"], "amount": line["amount"]}]})
    [river] = call(buyer, "GET", f"/yields?mill_id={mill_id}")["mills"]
    assert river["net_cost"] == 20 * 100_000_000  # Only the wrappers and cores are left to pay for.


def pursue_unlike_reels(buyer, press):
    """Follows the largest heavy delivery, with each reel of its own weight and ruined in transit."""
    plant_id = call(ADMIN, "POST", "/plants", {"name": "West", "press": press})["id"]
    plant = f"/plants/{plant_id}"
    keeper = add_account("storekeeper", plant_id=plant_id)
    mill_id = call(buyer, "POST", "/mills", {"name": "Sound"})["id"]
    order = {"mill_id": mill_id, "reference": "A", "gsm": 45, "price_per_tonne": 100_000_000}
    order_id = call(buyer, "POST", "/orders", order)["id"]
    reels = [{**full_reel(3_000_000 + at), "gross_g": 300_000 + at * 1000} for at in range(1000)]
    body = {"order_id": order_id, "reference": "note", "received_on": NIGHT, "reels": reels}
    for reel in call(keeper, "POST", f"{plant}/deliveries", body)["reels"]:
        call(keeper, "POST", f"{plant}/reels/{reel['id']}/damage", {"cause": "transit", "diameter_mm": 100})

    [line] = call(buyer, "POST", "/letters", {"mill_id": mill_id, "reference": "1", "dated": NIGHT})["lines"]
    assert line["damaged_g"] == 360_000_000 and line["amount"] == line["paper_g"] * 100


def pursue_claims(buyer, press):
    """Follows a mill that has more claims than the server works out at once, each for 14.40."""
    plant_id = call(ADMIN, "POST", "/plants", {"name": "South", "press": press})["id"]
    plant = f"/plants/{plant_id}"
    keeper = add_account("storekeeper", plant_id=plant_id)
    mill_id = call(buyer, "POST", "/mills", {"name": "Lake"})["id"]
    order = {"mill_id": mill_id, "reference": "A", "gsm": 45, "price_per_tonne": 600}
    order_id = call(buyer, "POST", "/orders", order)["id"]

    def deliver(number):
        reels = [full_reel(1_000_000 + number)]
        body = {"order_id": order_id, "reference": "n" * 100, "received_on": NIGHT, "reels": reels}
        return call(keeper, "POST", f"{plant}/deliveries", body)

    def record(path, reference, **more):
        return call(buyer, "POST", path, {"mill_id": mill_id, "reference": reference, "dated": NIGHT, **more})

    deliveries = [deliver(number) for number in range(CLAIMS)]
    ids = [delivery["id"] for delivery in deliveries]
    assert record("/letters", "L1", delivery_ids=ids[-1000:])["total"] == 14_400
    assert claims_with(buyer, f"mill_id={mill_id}&status=unsent") == ids[:-1000]
    rest = record("/letters", "L2")
    assert [line["delivery_id"] for line in rest["lines"]] == ids[:-1000]

    paid = ids[:500] + ids[-500:]
    note = record("/credits", "N1", lines=[{"delivery_id": id, "amount": 14.4} for id in paid])
    assert note["total"] == 14_400 and call(buyer, "GET", f"/credits/{note['id']}") == note
    assert claims_with(buyer, "status=settled") == paid
    record("/credits", "N2", lines=[{"delivery_id": id, "amount": 14.4} for id in ids[500:600]])
    for delivery in (deliveries[0], deliveries[-1]):
        call(keeper, "POST", f"{plant}/reels/{delivery['reels'][0]['id']}/scrap")
    [lake] = call(buyer, "GET", f"/yields?mill_id={mill_id}")["mills"]
    assert (lake["cost"], lake["net_cost"]) == (484.8, 456)

    call(buyer, "PUT", f"/claims/{ids[1]}/dropped")
    assert claims_with(buyer, "status=dropped") == [ids[1]]
    call(keeper, "DELETE", f"{plant}/deliveries/{ids[3]}")
    call(buyer, "PUT", f"/orders/{order_id}/price", {"price_per_tonne": 500})
    correction = record("/letters", "L3", delivery_ids=[])
    assert [line["change"] for line in correction["lines"]] == [-14.4 if id == ids[3] else -2.4 for id in ids]
    assert claims_with(buyer, "status=overstated") == []
    assert call(buyer, "GET", f"/letters/{rest['id']}") == rest


def run():
    press = {"page_width_mm": 400, "cutoff_mm": 500, "pages_across": 1, "stub_mm": 100_000}
    plant_id = call(ADMIN, "POST", "/plants", {"name": "North", "press": press})["id"]
    plant = f"/plants/{plant_id}"
    buyer = add_account("purchasing")
    keeper = add_account("storekeeper", plant_id=plant_id)
    crew = add_account("crew", plant_id=plant_id)
    mill = call(buyer, "POST", "/mills", {"name": "Fjord"})
    order = {"mill_id": mill["id"], "reference": "A", "gsm": 45, "price_per_tonne": 600}
    order_id = call(buyer, "POST", "/orders", order)["id"]

    def deliver(number):
        reels = [full_reel(number * 1000 + at) for at in range(1000)]
        body = {"order_id": order_id, "reference": "note", "received_on": NIGHT, "reels": reels}
        return call(keeper, "POST", f"{plant}/deliveries", body)["id"]

    for number in range(DELIVERIES):
        deliver(number)

    # A full night of editions with 100 webs each. Every fourth needs more paper than there is.
    for number in range(200):
        copies = 10_000_000 if number % 4 == 3 else 50_000
        edition = {"night": NIGHT, "name": f"district {number}", "pages": 200, "copies": copies}
        call(crew, "POST", f"{plant}/editions", edition)

    plan = call(keeper, "POST", f"{plant}/nights/{NIGHT}/plan")
    check_plan(plan)

    def print_from(web):
        reel_id = web["reels"][0]["id"]
        mounting = call(crew, "POST", f"{plant}/mountings", {"reel_id": reel_id, "web_id": web["id"]})
        report = {"diameter_mm": 500, "good_copies": 31_000, "spoiled": {"startup": 900}}
        call(crew, "POST", f"{plant}/mountings/{mounting['id']}/dismount", report)
        call(crew, "PUT", f"{plant}/mountings/{mounting['id']}/counts", {"good_copies": 31_000})
        call(crew, "POST", f"{plant}/reels/{reel_id}/damage", {"cause": "pressroom", "diameter_mm": 490})
        call(crew, "POST", f"{plant}/reels/{reel_id}/measurement", {"diameter_mm": 495})

    with ThreadPoolExecutor(2) as crews:
        list(crews.map(print_from, plan["editions"][0]["webs"][:2]))

    call(keeper, "DELETE", f"{plant}/deliveries/{deliver(DELIVERIES)}")
    call(crew, "POST", f"{plant}/editions/{plan['editions'][0]['id']}/close")
    check_plan(call(crew, "GET", f"{plant}/nights/{NIGHT}/plan"))
    assert len(call(crew, "GET", f"{plant}/reels")["items"]) == 100

    call(buyer, "PUT", f"/orders/{order_id}/price", {"price_per_tonne": 100_000_000})
    [fjord] = call(buyer, "GET", "/yields")["mills"]
    assert sum(fjord["account_g"].values()) == fjord["delivered_g"] == DELIVERIES * 1000 * 404_000
    assert fjord["good_pages"] == 2 * 31_000 * 2
    assert fjord["good_m2_per_tonne"] == round(2 * 31_000 * 400 * 500 / fjord["used_g"])
    claims = call(buyer, "GET", "/claims")["items"]
    assert [claim["amount"] for claim in claims] == [24 * 100_000_000] * DELIVERIES
    letter = call(buyer, "POST", "/letters", {"mill_id": mill["id"], "reference": "L1", "dated": NIGHT})
    assert letter["total"] == 24 * 100_000_000 * DELIVERIES
    pursue_claims(buyer, press)
    with ThreadPoolExecutor(2) as plants:
        list(plants.map(lambda pursue: pursue(buyer, press), [pursue_damage, pursue_unlike_reels]))


server = subprocess.Popen([os.environ["PROGRAM"]], env={**os.environ, "ADMIN_TOKEN": ADMIN})
try:
    wait_for_server()
    run()
finally:
    server.terminate()
    server.wait()
    for route, seconds in slowest.items():
        print(f"{seconds:6.2f} s  {route}")
