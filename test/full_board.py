#!/usr/bin/env python3
"""Lists 2,003 cars on the built server, sends it the costliest searches, floods it, and lines
up backups on one car from 80 buyers at once."""
import datetime
import json
import os
import re
import subprocess
import time
import urllib.error
import urllib.request
import uuid
from collections import Counter
from concurrent.futures import ThreadPoolExecutor

CARS = 2003
CARS_PER_ACCOUNT = 25
MOST_SECONDS = 2  # A search takes about a hundredth of this. Without its limit, one took 16.


def wait_for(find):
    deadline = time.monotonic() + 20
    while not (found := find()):
        assert time.monotonic() < deadline, "gave up waiting for the server"
        time.sleep(0.01)
    return found


def is_up():
    try:
        return urllib.request.urlopen(os.environ["URL"] + "/healthz", timeout=5).status == 200
    except OSError:
        return False


def call(headers, export, **arguments):
    request = urllib.request.Request(
        f"{os.environ['URL']}/_calls/{export}",
        json.dumps(arguments).encode(),
        {"Content-Type": "application/json", "Idempotency-Key": str(uuid.uuid4()), **headers},
    )
    try:
        return urllib.request.urlopen(request, timeout=30)
    except urllib.error.HTTPError as refusal:
        return refusal


def mailed_code(email):
    with open("server.log") as log:
        found = re.search(re.escape(email) + r".*?mail: +(\w{4}-\w{4}-\w{4})\n", log.read(), re.S)
    return found and found[1]


def joined(number):
    """Returns the headers of a new member."""
    form = {"name": "Seller", "email": f"seller-{number}@example.com", "password": "a-password"}
    call({}, "account/join", **form)
    reply = call({}, "account/join", **form, code=wait_for(lambda: mailed_code(form["email"])))
    assert reply.status == 200, reply.read()
    return {"Cookie": reply.headers["Set-Cookie"].split(";")[0]}


def fill_board():
    flight = str(datetime.date.today() + datetime.timedelta(days=30))
    name = "é" * 39 + "a"  # as long as a name may be, with the match at its end
    advert = {
        "car": {"make": name, "model": name, "year": 2019, "kilometers": 1},
        "area": name,
        "description": "",
        "asking_price": 1,
        "departure": {"flight": flight, "last_safe_day": flight, "daily_rental": 1},
    }
    ids, sellers = [], []
    for listed in range(CARS):
        if listed % CARS_PER_ACCOUNT == 0:
            sellers.append(joined(1 + listed // CARS_PER_ACCOUNT))
        reply = call(sellers[-1], "listings/add", advert=advert)
        assert reply.status == 200, reply.read()
        ids.append(json.load(reply))
    return sellers, ids


def search(member, words):
    start = time.monotonic()
    answer = json.load(call(member, "board/find", search={"words": words}))
    seconds = time.monotonic() - start
    print(f"a search of {len(words):,} characters took {seconds:.3f} s")
    assert seconds < MOST_SECONDS
    return answer


def flood(buyer, ids):
    """Offers on every car, eight at a time, and then writes to each seller who got an offer."""
    shown = json.load(call(buyer, "listings/one", id=ids[-1]))
    terms = {"price": 1, "handover": shown["advert"]["departure"]["last_safe_day"]}

    def offer(car):
        return call(buyer, "negotiations/open", car_id=car, seen=shown["showing"], terms=terms).status

    def write(car):
        return call(buyer, "chat/send", car_id=car, buyer_id=buyer_id, text="😀" * 1000).status

    with ThreadPoolExecutor(8) as pool:
        assert Counter(pool.map(offer, ids)) == {200: 100, 400: CARS - 100}
        positions = [it["position"] for it in json.load(call(buyer, "activity/buying"))]
        buyer_id = positions[0]["buyer_id"]
        assert Counter(pool.map(write, [it["car_id"] for it in positions] * 4)) == {200: 300, 400: 100}


def mail_count(subject):
    with open("server.log") as log:
        return len(re.findall(f"mail: not sent, to .*{subject}", log.read()))


def line_up_backups(seller, buyer, others, car):
    """Has every other member make a backup while the seller moves their flight. The buyer's
    call-off then frees them all."""

    def offer(member):
        shown = json.load(call(member, "listings/one", id=car))
        terms = {"price": 1, "handover": shown["advert"]["departure"]["last_safe_day"]}
        return call(member, "negotiations/open", car_id=car, seen=shown["showing"], terms=terms).status

    def decide(member, kind):
        mine = json.load(call(buyer, "listings/one", id=car))["my_negotiation"]
        assert call(member, "negotiations/decide", seen=mine["position"], kind=kind).status == 200

    def put_off_flight():
        was = json.load(call(seller, "listings/one", id=car))["advert"]
        day = datetime.date.fromisoformat(was["departure"]["flight"]) + datetime.timedelta(days=1)
        now = {**was, "departure": {**was["departure"], "flight": str(day), "last_safe_day": str(day)}}
        reply = call(seller, "listings/update", id=car, change={"was": was, "now": now})
        assert reply.status == 200 and json.load(reply) == now

    assert offer(buyer) == 200
    decide(seller, "accept")
    assert call(seller, "backups/turn_on", car_id=car).status == 200
    last_page = json.load(call(buyer, "board/find", search={"page": CARS}))
    assert last_page["cards"][-1]["id"] == car and last_page["promised"] == 1
    with ThreadPoolExecutor(8) as pool:
        statuses = pool.map(offer, others)
        for _ in range(20):
            put_off_flight()
        assert set(statuses) == {200}
    decide(buyer, "call_off")
    assert json.load(call(seller, "activity/waiting"))["selling"] == len(others)
    wait_for(lambda: mail_count("The car is back on sale") == len(others))


settings = {**os.environ, "SMTP": "log"}
with open("server.log", "w") as log:
    server = subprocess.Popen([os.environ["PROGRAM"]], env=settings, stdout=log, stderr=log)
try:
    wait_for(is_up)
    sellers, ids = fill_board()
    member = sellers[-1]
    assert search(member, "a " * 50)["total"] == CARS
    assert search(member, " " * 100)["total"] == CARS
    assert "Search for up to 100 characters." in search(member, "a " * 100_000)["message"]
    line_up_backups(sellers[0], joined(len(sellers) + 1), sellers[1:], ids[0])
    flood(joined(0), ids)
finally:
    server.terminate()
    server.wait()
