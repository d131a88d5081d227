"""Runs two copies of the built server on the script's own empty database, and calls them."""
import contextlib, http.client, json, os, subprocess, time

ADMIN = "a token for these scripts alone"
PORTS = [int(os.environ["PORT"]) + n for n in range(2)]
BENCH = {"type": "bin", "bin": "bench"}
SCRAP = {"type": "scrap"}


def slot(unit, name):
    return {"type": "unit", "unit": unit, "slot": name}


def send(method, path, body=None, token=ADMIN, copy=0):
    """Returns the status and the reply, and prints how long they took."""
    headers = {"Authorization": f"Bearer {token}", "Content-Type": "application/json"}
    began = time.monotonic()
    with contextlib.closing(http.client.HTTPConnection("127.0.0.1", PORTS[copy], timeout=60)) as connection:
        connection.request(method, path, None if body is None else json.dumps(body).encode(), headers)
        reply = connection.getresponse()
        text = reply.read()
    print(f"{time.monotonic() - began:6.2f}s {reply.status} {method} {path[:50]}", flush=True)
    return reply.status, json.loads(text) if text else None


def call(status, method, path, body=None, token=ADMIN, copy=0):
    """Returns the reply, which has to have that status."""
    answered, reply = send(method, path, body, token, copy)
    assert answered == status, (method, path, answered, reply)
    return reply


def wait_for(port):
    for _ in range(300):
        with contextlib.suppress(OSError), contextlib.closing(http.client.HTTPConnection("127.0.0.1", port, timeout=5)) as connection:
            connection.request("GET", "/healthz")
            if connection.getresponse().status == 200:
                return
        time.sleep(0.1)
    raise TimeoutError(f"the copy on port {port} didn't start")


@contextlib.contextmanager
def two_copies():
    """A log has a line for each refusal, so only its end is shown, and only after a failure."""
    logs = [open(f"copy-{port}.log", "w") for port in PORTS]
    servers = [
        subprocess.Popen([os.environ["PROGRAM"]], env={**os.environ, "ADMIN_TOKEN": ADMIN, "PORT": str(port)}, stderr=log)
        for port, log in zip(PORTS, logs)
    ]
    try:
        for port in PORTS:
            wait_for(port)
        yield
    except Exception:
        for log in logs:
            with open(log.name) as written:
                print(*written.readlines()[-20:], sep="")
        raise
    finally:
        for server in servers:
            server.terminate()
            server.wait()
