#!/usr/bin/env python3
# Data that an earlier release saved has to open, and read as it did. saved_data/data.zip is the data
# folder that the release of 9 January 2027 left after a short story on each of six lines, and
# answers.jsonl is what that release then told a curator. Don't make either again with a later build.
import json
import os
import pathlib
import sys
import zipfile

from built_server import call, new_browser, serving

SAVED = pathlib.Path(__file__).parent / "saved_data"

# These change once a line falls due for a test, so answers.jsonl leaves them out.
DEPENDS_ON_TODAY = {"stage", "wait", "actions", "reason_to_wait"}

# That release didn't send these.
ADDED_SINCE = {"own_promise"}


def comparable(answer):
    if isinstance(answer, dict):
        left_out = DEPENDS_ON_TODAY | ADDED_SINCE
        return {name: comparable(part) for name, part in answer.items() if name not in left_out}
    return [comparable(item) for item in answer] if isinstance(answer, list) else answer


os.umask(0o077)
zipfile.ZipFile(SAVED / "data.zip").extractall("data")
with serving({"TZ": "UTC", "DATA_THERE": "1"}):
    curator = new_browser()
    call(curator, "account/sign_in", email="cora@example.com", password="a-password")
    for line in (SAVED / "answers.jsonl").read_text(encoding="utf-8").splitlines():
        saved = json.loads(line)
        answer = comparable(json.loads(call(curator, saved["call"], **saved["arguments"])))
        if answer != saved["answer"]:
            sys.exit(f"{saved['call']} {saved['arguments']} was\n{saved['answer']}\nand is now\n{answer}")
