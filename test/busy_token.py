#!/usr/bin/env python3
"""Ends tokens whose holders keep writing, on two copies of the built server."""
import contextlib, itertools, json, re, socket, threading, time

from helpers.service import ADMIN, BENCH, PORTS, SCRAP, call, slot, two_copies


def encode(token, method, path, body=None):
    text = "" if body is None else json.dumps(body)
    return (
        f"{method} {path} HTTP/1.1\r\nhost: 127.0.0.1\r\nauthorization: Bearer {token}\r\n"
        f"content-type: application/json\r\ncontent-length: {len(text)}\r\n\r\n{text}"
    ).encode()


def send_raw(connection, request):
    """Returns the status. Python's own client is too slow to keep the server's writes overlapping."""
    connection.sendall(request)
    reply = b""
    while more := connection.recv(65_536):
        reply += more
        head, gap, body = reply.partition(b"\r\n\r\n")
        length = re.search(rb"content-length: (\d+)", head, re.IGNORECASE)
        if gap and len(body) == (int(length[1]) if length else 0):
            return int(head[9:12])
    raise ConnectionError("the server hung up")


def add_account(role):
    account = call(201, "POST", "/accounts", {"name": "Bo", "role": role})["id"]
    return account, call(201, "POST", f"/accounts/{account}/token")["token"]


def add_workshop():
    """README.md's two units, and the camera C3 on the bench."""
    slots = [
        {"name": "lid", "kind": "lid", "revisions": ["A"]},
        {"name": "camera", "kind": "camera", "revisions": ["B", "C"], "behind": ["lid"]},
    ]
    for path, body in [
        ("/bins", {"name": "bench"}),
        ("/kinds", {"name": "lid"}),
        ("/kinds", {"name": "camera", "unplug_limit": 10}),
        ("/designs", {"name": "evt", "slots": slots}),
        ("/units", {"name": "P1", "design": "evt"}),
        ("/units", {"name": "P2", "design": "evt"}),
        ("/parts", {"serial": "L1", "kind": "lid", "revision": "A", "place": slot("P1", "lid")}),
        ("/parts", {"serial": "L2", "kind": "lid", "revision": "A", "place": slot("P2", "lid")}),
        ("/parts", {"serial": "C2", "kind": "camera", "revision": "B", "place": slot("P2", "camera")}),
        ("/parts", {"serial": "C3", "kind": "camera", "revision": "B", "place": BENCH}),
    ]:
        call(201, "POST", path, body)


@contextlib.contextmanager
def kept_busy(token, request, connections, copy):
    """Each connection sends the request again as soon as it's answered. Yields the statuses so far."""
    statuses, stop, deadline = set(), threading.Event(), time.monotonic() + 40
    encoded = encode(token, *request)

    def keep_sending():
        with socket.create_connection(("127.0.0.1", PORTS[copy]), timeout=60) as connection:
            while not stop.is_set() and time.monotonic() < deadline:
                statuses.add(send_raw(connection, encoded))

    threads = [threading.Thread(target=keep_sending) for _ in range(connections)]
    for thread in threads:
        thread.start()
    try:
        while not statuses and time.monotonic() < deadline:
            time.sleep(0.01)
        yield statuses
    finally:
        stop.set()
        for thread in threads:
            thread.join()


def end(account, token, ending, by=ADMIN):
    """It has to be done within 5 s, and the old token can't then scrap C3."""
    began = time.monotonic()
    if ending == "close":
        call(204, "DELETE", f"/accounts/{account}", token=by)
    else:
        call(201, "POST", f"/accounts/{account}/token", token=by)
    assert time.monotonic() - began < 5

    for copy in range(2):
        call(401, "POST", "/moves", {"part": "C3", "from": BENCH, "to": SCRAP}, token, copy)
    assert call(200, "GET", "/parts/C3")["place"] == BENCH


def an_engineer_keeps_being_refused(request):
    for ending, (connections, copy) in itertools.product(["close", "replace"], [(16, 0), (32, 0), (16, 1)]):
        print(f"{request[1]} on {connections} connections to copy {copy}:")
        account, token = add_account("engineer")
        with kept_busy(token, request, connections, copy) as statuses:
            time.sleep(1)
            assert statuses == {409}, statuses
            end(account, token, ending)
        assert statuses <= {409, 401}, statuses


def a_lead_keeps_writing():
    """Some of these are saved, and conflict with each other or with the ending. Another lead ends the token."""
    _, other_lead = add_account("lead")
    bystander, _ = add_account("engineer")
    requests = [
        ("POST", "/accounts", {"name": "Bo", "role": "lead"}),
        ("POST", f"/accounts/{bystander}/token"),
        ("DELETE", f"/accounts/{bystander}"),
        ("PATCH", "/parts/L1", {"note": "again"}),
        ("POST", "/jobs", {"units": ["P2"], "by": "9999-12-31", "bin": "bench"}),
        ("GET", "/units"),
    ]
    for request, (ending, connections, copy) in itertools.product(requests, [("close", 128, 0), ("replace", 32, 1)]):
        print(f"{request[0]} {request[1]} on {connections} connections to copy {copy}:")
        account, token = add_account("lead")
        with kept_busy(token, request, connections, copy):
            time.sleep(0.5)
            end(account, token, ending, by=other_lead)


with two_copies():
    add_workshop()
    an_engineer_keeps_being_refused(("POST", "/moves", {"part": "C2", "from": slot("P2", "camera"), "to": BENCH}))
    call(201, "POST", "/jobs", {"units": ["P1"], "by": "9999-12-31", "bin": "bench"})
    an_engineer_keeps_being_refused(("POST", "/jobs/1/steps/2"))
    call(204, "DELETE", "/jobs/1")
    a_lead_keeps_writing()
