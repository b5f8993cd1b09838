#!/usr/bin/env python3
"""Takes the largest run through two copies of the built server, which share a database.

Pledges of 20 lines arrive several at a time, and 180 of them drop out one by one, each because of
the last, which is close to the longest that a decision can take. The run is then filled and
closed, or canceled if ENDING is "cancel", while other runs come and go. If it's "ship", nobody
drops out, and every order is paid and shipped before the close, and handed to one buyer after it.
"""
import itertools
import json
import os
import subprocess
import threading
import time
import urllib.error
import urllib.request
import uuid
from concurrent.futures import ThreadPoolExecutor
from contextlib import contextmanager
from decimal import Decimal

ENDING = os.environ.get("ENDING", "close")
PLEDGES, PARTS, QUANTITY = 2000, 20, 400
DROPOUTS = 0 if ENDING == "ship" else 180
BUYERS = PLEDGES - DROPOUTS
TOP_PRICE = 100_000
OTHER_CALLERS = 4
PORTS = [int(os.environ["PORT"]) + i for i in range(2)]
ADMIN_ID = 1
RESTORER = uuid.uuid4().hex


def send(method, path, body=None, token=RESTORER, copy=0):
    request = urllib.request.Request(
        f"http://127.0.0.1:{PORTS[copy % 2]}{path}",
        data=None if body is None else json.dumps(body).encode(),
        method=method,
        headers={
            "authorization": f"Bearer {token}",
            "content-type": "application/json",
            "idempotency-key": uuid.uuid4().hex,
        },
    )
    try:
        reply = urllib.request.urlopen(request, timeout=60)
    except urllib.error.HTTPError as refusal:
        reply = refusal
    with reply:
        return reply.status, reply.read()


def call(method, path, body=None, status=200, **options):
    got, text = send(method, path, body, **options)
    assert got == status, (method, path, got, text)
    return json.loads(text, parse_float=Decimal)


@contextmanager
def timed(what):
    began = time.monotonic()
    yield
    print(f"{what}: {time.monotonic() - began:.2f} s", flush=True)


def wait_until_up(copy):
    for _ in range(600):
        try:
            if send("GET", "/healthz", copy=copy)[0] == 200:
                return
        except OSError:
            pass
        time.sleep(0.1)
    raise SystemExit("the server didn't start")


def price_held_out_for(dropout):
    return 1000 + dropout // PARTS


def tiers_for(part):
    """Each dropout holds out for a tier that's lost when the one before them leaves."""
    return [{"min_quantity": 1, "unit_price": TOP_PRICE}] + [
        {"min_quantity": (PLEDGES - n) * QUANTITY + 1, "unit_price": price_held_out_for(n)}
        for n in reversed(range(part, DROPOUTS, PARTS))
    ]


def lines_for(n):
    lines = [
        {"part_id": part + 1, "quantity": QUANTITY, "top_price": TOP_PRICE, "set_number": 1}
        for part in range(PARTS)
    ]
    if n < DROPOUTS:
        lines[n % PARTS]["top_price"] = price_held_out_for(n)
    return {"lines": lines}


def add_collector(n):
    added = call("POST", "/accounts", {"name": f"collector {n}", "role": "collector"}, 201, copy=n)
    return call("POST", f"/accounts/{added['id']}/token", status=201, copy=n)["token"]


def back(n, token):
    pledge = call("POST", "/runs/1/pledges", lines_for(n), 201, token=token, copy=n)
    deposit = {"amount": float(pledge["money"]["deposit_due"])}
    call("POST", f"/pledges/{pledge['id']}/deposit", deposit, copy=n + 1)
    return pledge["id"]


def void_first_batch(part_id):
    batches = f"/parts/{part_id}/batches"
    return call("POST", f"{batches}/{call('GET', batches)['items'][0]['id']}/void")


def take_small_run_through(n):
    """Makes each kind of write, on a run of its own."""
    token = add_collector(n)
    parts = [{"name": "flap", "tiers": [{"min_quantity": 1, "unit_price": 10}]}]
    run = call("POST", "/runs", {"title": "Small", "deposit_percent": 10, "parts": parts}, 201)
    path, part_id = f"/runs/{run['id']}", run["parts"][0]["id"]
    wanted = {"lines": [{"part_id": part_id, "quantity": 1, "top_price": 10}]}

    def back_it():
        id = call("POST", f"{path}/pledges", wanted, 201, token=token, copy=n)["id"]
        call("POST", f"/pledges/{id}/deposit", {"amount": 1}, copy=n + 1)
        return f"/pledges/{id}"

    first = back_it()
    call("POST", f"{first}/withdraw", token=token, copy=n)
    call("POST", f"{first}/refunds", {"amount": 1})
    second = back_it()
    call("POST", f"{path}/start", copy=n)
    call("POST", f"{second}/payments", {"amount": 9})
    call("POST", f"{second}/corrections", {"amount": 1})
    call("POST", f"/parts/{part_id}/batches", {"good": 1}, 201)
    call("POST", f"{second}/address", {"address": "1 Elm St"}, token=token, copy=n)
    call("POST", f"{second}/payments", {"amount": 1})
    sent = call("POST", f"{second}/shipments", {"lines": [{"part_id": part_id, "quantity": 1}]}, 201)
    call("POST", f"{second}/handover", {"collector_id": ADMIN_ID}, copy=n)
    if n % 2:
        call("POST", f"{second}/shipments/{sent['id']}/void")
        void_first_batch(part_id)
        call("POST", f"{path}/cancel")
    else:
        call("POST", f"{path}/close")


@contextmanager
def busy_with_other_runs():
    """Neither their writes nor the large run's may be refused because of the other's."""
    is_over = threading.Event()

    def keep_busy(first):
        slowest = 0
        for n in itertools.count(first):
            began = time.monotonic()
            take_small_run_through(n)
            slowest = max(slowest, time.monotonic() - began)
            if is_over.is_set():
                return slowest

    with ThreadPoolExecutor(OTHER_CALLERS) as background:
        traffic = [background.submit(keep_busy, n) for n in range(OTHER_CALLERS)]
        try:
            yield
        finally:
            is_over.set()
        print(f"slowest small run: {max(caller.result() for caller in traffic):.2f} s")


def gather_pledges(pool):
    parts = [{"name": f"part {part}", "tiers": tiers_for(part)} for part in range(PARTS)]
    call("POST", "/runs", {"title": "Largest", "deposit_percent": 10, "parts": parts}, 201)
    with timed("accounts"):
        tokens = list(pool.map(add_collector, range(PLEDGES + 1)))
    with timed("the list of accounts"):
        assert [one["id"] for one in read_list("/accounts")] == list(range(1, PLEDGES + 3))
    with timed("pledges and deposits"):
        ids = list(pool.map(back, range(PLEDGES), tokens))
    refusal = call("POST", "/runs/1/pledges", lines_for(PLEDGES), 409, token=tokens[-1])
    assert refusal["code"] == "run_full"

    too_low = lines_for(PLEDGES)
    too_low["lines"][-1]["top_price"] = 999.99
    refusal = call("POST", "/runs/1/pledges", too_low, 400, token=tokens[-1])
    assert refusal["code"] == "below_every_tier"
    return ids, tokens


def read_list(path, token=RESTORER):
    page = call("GET", path, token=token)
    items = page["items"]
    while page.get("next"):
        page = call("GET", f"{path}?after={page['next']}", token=token)
        items += page["items"]
    return items


def read_packing_list():
    return read_list("/runs/1/packing")


def make_ready_to_ship(order):
    """Returns the path and the body for a shipment of all that's ready."""
    path = f"/pledges/{order['pledge_id']}"
    call("POST", f"{path}/address", {"address": "é" * 500}, copy=order["pledge_id"])
    call("POST", f"{path}/payments", {"amount": float(order["to_pay"])})
    lines = [{"part_id": line["part_id"], "quantity": line["ready"]} for line in order["lines"]]
    return f"{path}/shipments", {"lines": lines, "tracking": "é" * 100}


def ship_twice_at_once(pool, order):
    path, parcel = make_ready_to_ship(order)
    won, lost = sorted(pool.map(lambda copy: send("POST", path, parcel, copy=copy), range(2)))
    assert (won[0], lost[0], json.loads(lost[1])["code"]) == (201, 409, "not_ready"), (won, lost)
    with timed("that shipment's void"):
        assert call("POST", f"{path}/{json.loads(won[1])['id']}/void")["is_void"]
    with timed("the same shipment again"):
        call("POST", path, parcel, 201)
    assert [one["is_void"] for one in call("GET", path)["items"]] == [True, False]


def hand_over_twice_at_once(pool, id, tokens):
    """`tokens` are those of the order's collector, and then of two others who have orders."""
    path = f"/pledges/{id}"
    order, report = call("GET", path), call("GET", "/runs/1/outstanding")
    accounts = [call("GET", "/pledges", token=token)["items"][0]["collector_id"] for token in tokens]

    def hand_to(n):
        call("POST", f"{path}/handover", {"collector_id": accounts[n]}, copy=n)

    list(pool.map(hand_to, [1, 2]))
    statuses = [send("GET", path, token=token)[0] for token in tokens]
    assert statuses in ([404, 200, 404], [404, 404, 200]), statuses
    with timed("a handover"):
        hand_to(0)
    assert call("GET", path, token=tokens[0]) == order
    assert call("GET", "/runs/1/outstanding") == report


def hand_every_order_to_one(pool, in_line):
    buyer = call("POST", "/accounts", {"name": "buyer", "role": "collector"}, 201)["id"]
    token = call("POST", f"/accounts/{buyer}/token", status=201)["token"]
    report = call("GET", "/runs/1/outstanding")

    def hand_over(id):
        call("POST", f"/pledges/{id}/handover", {"collector_id": buyer}, copy=id)

    with timed("every order's handover"):
        list(pool.map(hand_over, in_line))
    assert call("GET", "/runs/1/outstanding") == report
    with timed("their buyer's list of pledges"):
        assert [one["id"] for one in read_list("/pledges", token)] == in_line

    path = f"/pledges/{in_line[-1]}"
    with timed("their buyer's list of shipments"):
        assert read_list(f"{path}/shipments", token) == []
    assert "address" not in call("GET", path, token=token)
    call("POST", f"{path}/shipments/{read_list(f'{path}/shipments')[-1]['id']}/void")
    call("POST", f"{path}/address", {"address": "9 Oak St"}, token=token)
    parcel = {"lines": [{"part_id": part + 1, "quantity": QUANTITY} for part in range(PARTS)]}
    sent = call("POST", f"{path}/shipments", parcel, 201)
    with timed("the same list, with a shipment of their own"):
        assert read_list(f"{path}/shipments", token) == [sent]


def ship_every_order(pool, in_line):
    with timed("the whole packing list"):
        orders = read_packing_list()
    assert [order["pledge_id"] for order in orders] == in_line
    assert all([line["ready"] for line in order["lines"]] == [QUANTITY] * PARTS for order in orders)
    ship_twice_at_once(pool, orders.pop())

    def pay_and_ship(order):
        call("POST", *make_ready_to_ship(order), 201, copy=order["pledge_id"])

    with timed("every other order's address, payment and shipment"):
        list(pool.map(pay_and_ship, orders))
    with timed("the empty packing list"):
        assert read_packing_list() == []
    with timed("close"):
        assert call("POST", "/runs/1/close")["status"] == "closed"
    with timed("outstanding"):
        report = call("GET", "/runs/1/outstanding")
    for part in report["parts"]:
        assert (part["shipped"], part["spare"]) == (PLEDGES * QUANTITY, 7), part
    assert report["money"]["applied"] == PLEDGES * PARTS * QUANTITY * TOP_PRICE
    assert report["balances"] == []


def start_without_a_deposit(start, id):
    """The deposit is taken back after the forecast that `start` names, and then recorded again."""
    path = f"/pledges/{id}"
    deposit = {"amount": float(call("GET", path)["money"]["received"])}
    with timed("a deposit's correction"):
        assert call("POST", f"{path}/corrections", deposit, copy=1)["money"]["received"] == 0
    with timed("a start that's refused"):
        assert call("POST", start, status=409)["code"] == "forecast_changed"
    call("POST", f"{path}/deposit", deposit, copy=1)


def pay_too_late(pool, id):
    """A canceled order's balance is recorded on both copies at once, and only fits once."""
    path, whole = f"/pledges/{id}", PARTS * QUANTITY * TOP_PRICE
    balance = {"amount": whole * 9 // 10}
    with timed("a late payment, twice at once"):
        replies = pool.map(lambda copy: send("POST", f"{path}/payments", balance, copy=copy), range(2))
        assert sorted(status for status, _ in replies) == [200, 409]
    assert call("GET", path)["money"]["refund_due"] == whole


def start_run(last_id):
    """Returns the money that has been received, which is every deposit."""
    with timed("forecast"):
        forecast = call("GET", "/runs/1/forecast")
    start = "/runs/1/start?run_sizes=" + ",".join(str(part["run_size"]) for part in forecast["parts"])
    start_without_a_deposit(start, last_id)
    with timed("start"):
        started = call("POST", start)
    for part in forecast["parts"] + started["parts"]:
        assert (part["run_size"], part["unit_price"]) == (BUYERS * QUANTITY, TOP_PRICE), part

    with timed("outstanding"):
        report = call("GET", "/runs/1/outstanding")
    money = report["money"]
    assert money["total"] == BUYERS * PARTS * QUANTITY * TOP_PRICE
    assert money["applied"] == money["total"] / 10
    assert money["applied"] + money["refund_due"] == money["received"]
    assert sum(1 for balance in report["balances"] if balance["refund_due"]) == DROPOUTS
    return money["received"]


def check_last_place(id, token):
    with timed("last place in line"):
        last = call("GET", f"/pledges/{id}", token=token)
    assert last["lines"][0]["place"] == {"number": BUYERS, "pieces_ahead": (BUYERS - 1) * QUANTITY}


def fill_every_order(in_line, part_id):
    batch = call("POST", f"/parts/{part_id}/batches", {"good": BUYERS * QUANTITY + 7}, 201)
    assert batch["fills"] == [{"pledge_id": id, "pieces": QUANTITY} for id in in_line]
    assert batch["spare"] == 7


def fill_at_once(pool, in_line, part_ids):
    list(pool.map(lambda part_id: fill_every_order(in_line, part_id), part_ids))


def fill_first_part_twice(in_line):
    with timed("one batch that fills every order"):
        fill_every_order(in_line, 1)
    with timed("its void"):
        assert void_first_batch(1) == {"to_come": BUYERS * QUANTITY, "remakes": 0, "spare": 0}
    with timed("the same batch again"):
        fill_every_order(in_line, 1)


# Each ending is given the orders' ids, from the front of the line, and the money that was received.


def end_by_canceling(pool, in_line, received):
    with timed("cancel"):
        call("POST", "/runs/1/cancel")
    assert call("GET", "/runs/1/outstanding")["money"]["refund_due"] == received
    pay_too_late(pool, in_line[-1])


def end_by_shipping(pool, in_line, _received):
    fill_first_part_twice(in_line)
    fill_at_once(pool, in_line, range(2, PARTS))
    with timed("a packing list with no whole set"):
        assert read_packing_list() == []
    fill_every_order(in_line, PARTS)
    ship_every_order(pool, in_line)
    hand_every_order_to_one(pool, in_line)


def end_by_closing(pool, in_line, received):
    fill_first_part_twice(in_line)
    with timed("16 batches at once"):
        batch = {"good": 150, "rejected": 1}
        list(pool.map(lambda n: call("POST", "/parts/2/batches", batch, 201, copy=n), range(16)))
    filled = [call("GET", f"/pledges/{id}")["lines"][1]["filled"] for id in in_line[:7]]
    assert filled == [QUANTITY] * 6 + [0], filled
    assert call("GET", "/runs/1/outstanding")["parts"][1]["remakes"] == 16

    # Only six sets can be finished, so the close takes back the pieces of almost every line.
    with timed("the other parts, at once"):
        fill_at_once(pool, in_line, range(3, PARTS + 1))
    with timed("packing list"):
        orders = read_packing_list()
    assert [order["pledge_id"] for order in orders] == in_line[:6]
    with timed("one order's payment and two shipments at once"):
        ship_twice_at_once(pool, orders[-1])
    with timed("close"):
        assert call("POST", "/runs/1/close")["status"] == "closed"
    report = call("GET", "/runs/1/outstanding")
    over = (BUYERS - 6) * QUANTITY + 7
    assert [part["spare"] for part in report["parts"]] == [over, 0] + [over] * (PARTS - 2)
    assert report["money"]["total"] == 6 * PARTS * QUANTITY * TOP_PRICE
    assert report["money"]["refund_due"] == received - report["money"]["total"] / 10
    assert [one["pledge_id"] for one in report["balances"] if one["balance_due"]] == in_line[:5]
    assert [part["shipped"] for part in report["parts"]] == [QUANTITY] * PARTS
    pay_too_late(pool, in_line[-1])


ENDINGS = {"cancel": end_by_canceling, "ship": end_by_shipping, "close": end_by_closing}


def take_large_run_through(pool):
    ids, tokens = gather_pledges(pool)
    token_of, in_line = dict(zip(ids, tokens)), sorted(ids[DROPOUTS:])
    with busy_with_other_runs():
        received = start_run(ids[-1])
        check_last_place(in_line[-1], token_of[in_line[-1]])
        hand_over_twice_at_once(pool, in_line[0], [token_of[id] for id in in_line[:3]])
        ENDINGS[ENDING](pool, in_line, received)


servers = [
    subprocess.Popen(
        [os.environ["PROGRAM"]], env={**os.environ, "PORT": str(port), "ADMIN_TOKEN": RESTORER}
    )
    for port in PORTS
]
try:
    for copy in range(2):
        wait_until_up(copy)
    with ThreadPoolExecutor(8) as pool:
        take_large_run_through(pool)
finally:
    for server in servers:
        server.terminate()
        server.wait()
