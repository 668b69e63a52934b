"""Starts the built server for a script, and calls it as the admin."""
import contextlib
import json
import os
import subprocess
import time
import urllib.error
import urllib.request
from decimal import Decimal

TOKEN = "a token for the scripts"


def is_healthy():
    """The server says that it isn't once any of its cores has been held up for a second."""
    try:
        urllib.request.urlopen(os.environ["URL"] + "/healthz", timeout=1)
        return True
    except OSError:
        return False


@contextlib.contextmanager
def server():
    process = subprocess.Popen([os.environ["PROGRAM"]], env=os.environ | {"ADMIN_TOKEN": TOKEN})
    try:
        for _ in range(300):
            if is_healthy():
                break
            time.sleep(0.1)
        yield
    finally:
        process.terminate()
        process.wait()


def call(method, path, body=None, status=200):
    request = urllib.request.Request(
        os.environ["URL"] + path,
        None if body is None else json.dumps(body, separators=(",", ":")).encode(),
        {"Authorization": f"Bearer {TOKEN}", "Content-Type": "application/json"},
        method=method,
    )
    began = time.monotonic()
    try:
        reply = urllib.request.urlopen(request)
    except urllib.error.HTTPError as refusal:
        reply = refusal
    text = reply.read()
    print(f"{time.monotonic() - began:5.1f} s  {method} {path}", flush=True)
    assert reply.status == status, (reply.status, text[:500])
    return json.loads(text, parse_float=Decimal) if text else None


def spot(x, y, z):
    return {"x": x, "y": y, "z": z}
