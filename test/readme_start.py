#!/usr/bin/env python3
# Starts the built server with the settings in README.md's own command, and does what README.md says
# comes next: the admin signs in, invites someone, and finds their link in the server's log.
import http.cookiejar
import json
import os
import pathlib
import re
import subprocess
import sys
import time
import urllib.error
import urllib.request
import uuid

URL = os.environ["URL"]
PASSWORD = "a-password"


def readme_settings():
    readme = (pathlib.Path(__file__).parent.parent / "README.md").read_text(encoding="utf-8")
    [command] = re.findall(r"^    (.*) tmp/main\b", readme, re.MULTILINE)
    return dict(word.replace("…", PASSWORD).split("=") for word in command.split())


def new_browser():
    cookies = urllib.request.HTTPCookieProcessor(http.cookiejar.CookieJar())
    return urllib.request.build_opener(urllib.request.ProxyHandler({}), cookies)


def call(browser, export, **arguments):
    headers = {"Content-Type": "application/json", "Idempotency-Key": str(uuid.uuid4())}
    request = urllib.request.Request(f"{URL}/_calls/{export}", json.dumps(arguments).encode(), headers)
    try:
        return browser.open(request, timeout=30).read().decode()
    except urllib.error.HTTPError as refusal:
        sys.exit(f"{export} was refused: {refusal.read().decode()}")


def wait_for(what, find):
    deadline = time.monotonic() + 30
    while time.monotonic() < deadline:
        if found := find():
            return found
        time.sleep(0.1)
    sys.exit(f"{what} never came. The server's log:\n{read_log()}")


def read_log():
    return pathlib.Path("server.log").read_text(encoding="utf-8")


def is_serving():
    try:
        return new_browser().open(f"{URL}/healthz", timeout=5).status == 200
    except OSError:
        return False


settings = readme_settings()
with open("server.log", "w") as log:
    environment = {**settings, "PORT": os.environ["PORT"]}
    server = subprocess.Popen([os.environ["PROGRAM"]], env=environment, stdout=log, stderr=log)

try:
    wait_for("The server", is_serving)
    admin, guest = new_browser(), new_browser()
    call(admin, "account/sign_in", email=settings["ADMIN_EMAIL"], password=settings["ADMIN_PASSWORD"])
    call(admin, "people/invite", name="Cora", email="cora@example.com", post={"role": "curator", "lab": None})

    link = re.compile(re.escape(URL) + r"/reset#([\w.-]+)")
    code = wait_for("The invitation", lambda: link.search(read_log()))[1]
    call(guest, "reset/set_password", code=code, password=PASSWORD)
    call(guest, "account/sign_in", email="cora@example.com", password=PASSWORD)
    me = call(guest, "account/me")
    if json.loads(me)["title"] != "Curator":
        sys.exit(f"The invited curator is {me}")
finally:
    server.terminate()
    server.wait()
