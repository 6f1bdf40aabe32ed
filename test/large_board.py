#!/usr/bin/env python3
"""Runs the built server with a board of the largest notices allowed, and times what people ask."""
import json
import os
import subprocess
import time
import urllib.request
import uuid

URL = os.environ["URL"].rstrip("/")
NOTICES = 50
OTHER_LANGUAGES = "zulu xhosa afrikaans sepedi tswana sotho tsonga swati venda ndebele".split()
LONGEST = "Call 0800 555 012.  " * 99 + "Or else call 10111.."
MOST_LINES = "011 555 0123" + "/4" * 994
LONGEST_TRANSLATION = LONGEST * 2
MOST_LINES_TRANSLATED = MOST_LINES + "/4" * 1000
MOST_GAPS = "0 1 " * 500
assert len(LONGEST) == len(MOST_LINES) == len(MOST_GAPS) == 2000
assert len(LONGEST_TRANSLATION) == len(MOST_LINES_TRANSLATED) == 4000

cookie = ""


def call(name, **arguments):
    global cookie
    headers = {
        "content-type": "application/json",
        "cookie": cookie,
        "idempotency-key": str(uuid.uuid4()),
        "origin": URL,
    }
    request = urllib.request.Request(f"{URL}/_calls/{name}", json.dumps(arguments).encode(), headers)
    with urllib.request.urlopen(request, timeout=30) as reply:
        cookie = (reply.headers["set-cookie"] or cookie).split(";")[0]
        return json.loads(reply.read() or "null")


def timed(name, **arguments):
    began = time.monotonic()
    result = call(name, **arguments)
    print(f"{name}: {1000 * (time.monotonic() - began):.0f} ms")
    return result


def wait_until_up():
    for _ in range(300):
        try:
            return urllib.request.urlopen(f"{URL}/healthz").close()
        except OSError:
            time.sleep(0.1)
    raise SystemExit("The server didn't start.")


def translation(job, language, text):
    basis = {"language": language, "source": job["original"]["version"], "replaces": job.get("current")}
    return {"paragraph_id": job["id"], "basis": basis, "text": text}


def check_large_board():
    call("account/sign_in", email="admin@example.com", password="a-password")
    body = "\n".join([LONGEST] * 40)
    for _ in range(NOTICES):
        notice_id = call("desk/create", language="english", heading=LONGEST, body=body)
        call("desk/publish", seen=call("desk/outline", id=notice_id))

    job = timed("worksheets/open", id=notice_id, language="zulu")["jobs"][40]
    timed("translating/save", id=notice_id, **translation(job, "zulu", LONGEST_TRANSLATION))

    passages = timed("board/notice", id=notice_id, ranking=["zulu"])["body"]
    assert [passage["language"] for passage in passages] == ["english"] * 39 + ["zulu"]
    assert passages[39]["text"] == LONGEST_TRANSLATION
    assert len(timed("board/previews", ranking=["zulu"])) == NOTICES
    assert len(timed("backlog/list")["gaps"]) == NOTICES * 41 * 10 - 1


def check_fully_translated_draft():
    body = "\n".join([LONGEST] * 40)
    notice_id = call("desk/create", language="english", heading=LONGEST, body=body)
    for language in OTHER_LANGUAGES:
        for job in call("worksheets/open", id=notice_id, language=language)["jobs"]:
            call("translating/save", id=notice_id, **translation(job, language, LONGEST_TRANSLATION))

    timed("desk/open", seen=call("desk/outline", id=notice_id))
    call("readers/rank", ranking=["venda"])
    assert timed("desk/reach", id=notice_id) == {"readers": 1, "can_read_all": 1}
    timed("desk/close", id=notice_id)

    latest = {"goes_up": "9999-12-31T23:58:00", "comes_down": "9999-12-31T23:59:00"}
    timed("scheduling/set_times", seen=call("desk/outline", id=notice_id), times={"was": {}, "now": latest})
    assert timed("desk/list")[0]["times"] == latest

    timed("desk/publish", seen=call("desk/outline", id=notice_id))
    passages = timed("board/notice", id=notice_id, ranking=["venda"])["body"]
    assert [passage["text"] for passage in passages] == [LONGEST_TRANSLATION] * 40
    timed("desk/take_down", seen=call("desk/outline", id=notice_id))


def check_offer_among_most_matches():
    """Every paragraph that has been saved so far has this text."""
    notice_id = call("desk/create", language="english", heading=LONGEST, body="")
    job = call("worksheets/open", id=notice_id, language="venda")["jobs"][0]
    shown = job["original"]["version"]
    offer = timed("offers/find", id=notice_id, paragraph_id=job["id"], shown=shown, language="venda")
    assert (offer["text"], offer["title"]) == (LONGEST_TRANSLATION, LONGEST)


def check_crafted(original, translated):
    notice_id = call("desk/create", language="english", heading=original, body="")
    call("desk/publish", seen=call("desk/outline", id=notice_id))
    job = call("worksheets/open", id=notice_id, language="zulu")["jobs"][0]
    timed("translating/save", id=notice_id, **translation(job, "zulu", translated))
    assert timed("board/notice", id=notice_id, ranking=["zulu"])["heading"]["language"] == "zulu"


settings = {**os.environ, "ADMIN_EMAIL": "admin@example.com", "ADMIN_PASSWORD": "a-password"}
with subprocess.Popen([os.environ["PROGRAM"]], env=settings) as server:
    try:
        wait_until_up()
        check_large_board()
        check_fully_translated_draft()
        check_offer_among_most_matches()
        check_crafted(MOST_LINES, MOST_LINES_TRANSLATED)
        check_crafted(MOST_GAPS, MOST_GAPS * 2)
    finally:
        server.terminate()
