# What the scripts here share: starting the built server, and calling its exports.
import contextlib
import http.cookiejar
import json
import os
import pathlib
import subprocess
import sys
import time
import urllib.error
import urllib.request
import uuid

URL = os.environ["URL"]


def new_browser():
    cookies = urllib.request.HTTPCookieProcessor(http.cookiejar.CookieJar())
    return urllib.request.build_opener(urllib.request.ProxyHandler({}), cookies)


def call(browser, export, **arguments):
    headers = {"Content-Type": "application/json", "Idempotency-Key": str(uuid.uuid4())}
    request = urllib.request.Request(f"{URL}/_calls/{export}", json.dumps(arguments).encode(), headers)
    try:
        return browser.open(request, timeout=30).read().decode()
    except urllib.error.HTTPError as refusal:
        sys.exit(f"{export} was refused: {refusal.read().decode()}")


def wait_for(what, find):
    deadline = time.monotonic() + 30
    while time.monotonic() < deadline:
        if found := find():
            return found
        time.sleep(0.1)
    sys.exit(f"{what} never came. The server's log:\n{read_log()}")


def read_log():
    return pathlib.Path("server.log").read_text(encoding="utf-8")


def is_serving():
    try:
        return new_browser().open(f"{URL}/healthz", timeout=5).status == 200
    except OSError:
        return False


@contextlib.contextmanager
def serving(settings):
    with open("server.log", "w") as log:
        environment = {**settings, "PORT": os.environ["PORT"]}
        server = subprocess.Popen([os.environ["PROGRAM"]], env=environment, stdout=log, stderr=log)

    try:
        wait_for("The server", is_serving)
        yield
    finally:
        server.terminate()
        server.wait()
