"""Starts the built program, and calls it as its admin or as someone else."""
import contextlib
import datetime
import json
import math
import os
import subprocess
import time
import urllib.error
import urllib.request

ADMIN = "an admin's token for scripts".replace(" ", "-")
PORT = int(os.environ["PORT"])


def days_ago(days):
    return str(datetime.datetime.now(datetime.timezone.utc).date() - datetime.timedelta(days))


def call(method, path, body=None, token=ADMIN, port=PORT, status=None, key=None):
    """Returns the reply's JSON. Its status has to be `status`, or in it, or else a 2xx."""
    request = urllib.request.Request(
        f"http://127.0.0.1:{port}{path}",
        None if body is None else json.dumps(body).encode(),
        {"authorization": f"Bearer {token}", "content-type": "application/json"},
        method=method,
    )
    if key:
        request.add_header("idempotency-key", key)
    try:
        reply = urllib.request.urlopen(request, timeout=60)
    except urllib.error.HTTPError as refusal:
        reply = refusal
    text = reply.read()
    expected = [status] if isinstance(status, int) else status or range(200, 300)
    assert reply.status in expected, f"{method} {path}: {reply.status} {text}"
    return json.loads(text)


def timer(max_seconds=math.inf):
    """Returns a `call` that prints how long it took, and fails if that's `max_seconds` or more."""

    def timed(method, path, *rest, **options):
        start = time.monotonic()
        reply = call(method, path, *rest, **options)
        seconds = time.monotonic() - start
        print(f"{seconds:6.3f} s  {method} {path}", flush=True)
        assert seconds < max_seconds, f"{method} {path} took {seconds:.0f} s"
        return reply

    return timed


@contextlib.contextmanager
def running(port=PORT):
    settings = {**os.environ, "ADMIN_TOKEN": ADMIN, "PORT": str(port)}
    server = subprocess.Popen([os.environ["PROGRAM"]], env=settings)
    try:
        deadline = time.monotonic() + 60
        while True:
            try:
                urllib.request.urlopen(f"http://127.0.0.1:{port}/healthz", timeout=5)
                break
            except OSError:
                assert server.poll() is None and time.monotonic() < deadline, "it didn't start"
                time.sleep(0.1)
        yield
    finally:
        server.terminate()
        server.wait()


def run_sql(statements):
    psql = ["psql", os.environ["DATABASE_URL"], "-q", "-v", "ON_ERROR_STOP=1"]
    subprocess.run(psql, input=statements, text=True, check=True)


def add_pumps(name="Pumps", part_number="P-100"):
    terms = {"return_days": 365, "damaged_refund_percent": 50, "scrap_refund_percent": 0}
    family = call("POST", "/families", {"name": name, "terms": terms})["id"]
    call("POST", "/parts", {"part_number": part_number, "family_id": family})
    return family


def add_dealer(name):
    dealer = call("POST", "/accounts", {"name": name, "role": "dealer"})["id"]
    return dealer, call("POST", f"/accounts/{dealer}/token")["token"]
