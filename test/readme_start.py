#!/usr/bin/env python3
# Starts the built server with the settings in README.md's own command, and begins a real vault as it
# says: the admin signs in, invites someone, and finds their link in the server's log.
import json
import pathlib
import re
import sys

from built_server import URL, call, new_browser, read_log, serving, wait_for

PASSWORD = "a-password"


def readme_settings():
    readme = (pathlib.Path(__file__).parent.parent / "README.md").read_text(encoding="utf-8")
    [command] = re.findall(r"^    (.*) tmp/main\b", readme, re.MULTILINE)
    return dict(word.split("=") for word in command.split())


settings = readme_settings()
with serving(settings):
    admin, guest = new_browser(), new_browser()
    call(admin, "account/sign_in", email=settings["ADMIN_EMAIL"], password=settings["ADMIN_PASSWORD"])
    call(admin, "people/invite", name="Cora", email="cora@example.com", post={"role": "curator", "lab": None})

    link = re.compile(re.escape(URL) + r"/reset#([\w.-]+)")
    code = wait_for("The invitation", lambda: link.search(read_log()))[1]
    call(guest, "reset/set_password", code=code, password=PASSWORD)
    call(guest, "account/sign_in", email="cora@example.com", password=PASSWORD)
    me = call(guest, "account/me")
    if json.loads(me)["title"] != "Curator":
        sys.exit(f"The invited curator is {me}")
