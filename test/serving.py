"""Starts the built server for a script, and calls it as the admin."""
import contextlib
import json
import os
import subprocess
import threading
import time
import urllib.error
import urllib.request
from concurrent.futures import ThreadPoolExecutor
from decimal import Decimal

TOKEN = "a token for the scripts"


def is_healthy():
    """The server says that it isn't once any of its cores has been held up for a second."""
    try:
        urllib.request.urlopen(os.environ["URL"] + "/healthz", timeout=1)
        return True
    except OSError:
        return False


def longest_outage(is_over):
    """Watches until `is_over` is set, and returns the most seconds in a row of bad health."""
    longest, last_healthy = 0, time.monotonic()
    while not is_over.wait(0.2):
        if is_healthy():
            last_healthy = time.monotonic()
        longest = max(longest, time.monotonic() - last_healthy)
    return longest


@contextlib.contextmanager
def server():
    """Fails if anything that the script sends keeps the server from its other callers."""
    process = subprocess.Popen([os.environ["PROGRAM"]], env=os.environ | {"ADMIN_TOKEN": TOKEN})
    try:
        for _ in range(300):
            if is_healthy():
                break
            time.sleep(0.1)
        with ThreadPoolExecutor() as threads:
            is_over = threading.Event()
            outage = threads.submit(longest_outage, is_over)
            try:
                yield
            finally:
                is_over.set()
                assert outage.result() < 3, f"unhealthy for {outage.result():.1f} s"
    finally:
        process.terminate()
        process.wait()


def call(method, path, body=None, status=200):
    request = urllib.request.Request(
        os.environ["URL"] + path,
        None if body is None else json.dumps(body, separators=(",", ":")).encode(),
        {"Authorization": f"Bearer {TOKEN}", "Content-Type": "application/json"},
        method=method,
    )
    began = time.monotonic()
    try:
        reply = urllib.request.urlopen(request)
    except urllib.error.HTTPError as refusal:
        reply = refusal
    text = reply.read()
    print(f"{time.monotonic() - began:5.1f} s  {method} {path}", flush=True)
    assert reply.status == status, (reply.status, text[:500])
    return json.loads(text, parse_float=Decimal) if text else None
