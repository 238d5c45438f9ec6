#!/usr/bin/env python3
"""Runs a day's worth of the largest corrections through the built server, and prints the times."""
import json, os, re, subprocess, time, urllib.error, urllib.request

POSITIONS, ROUNDS, PASSWORD = 30, 64, "a-long-test-password"


def client():
    opener = urllib.request.build_opener(
        urllib.request.ProxyHandler({}), urllib.request.HTTPCookieProcessor())

    def call(route, **arguments):
        request = urllib.request.Request(
            f"{os.environ['URL']}/_calls/{route}",
            json.dumps(arguments, ensure_ascii=False).encode(),
            {"content-type": "application/json", "origin": os.environ["URL"]})
        return json.loads(opener.open(request, timeout=30).read() or "null")

    return call


def eventually(step):
    for _ in range(300):
        try:
            return step()
        except (urllib.error.URLError, IndexError):
            time.sleep(0.1)
    return step()


def timed(call, route, **arguments):
    start = time.monotonic()
    result = call(route, **arguments)
    print(f"{route}: {(time.monotonic() - start) * 1000:.0f} ms")
    return result


def longest_job(year):
    dates = {"start_month": 1, "start_year": 1950, "end_month": 12, "end_year": year}
    return {"employer": "𝔸" * 100, "title": "𝔹" * 100, "dates": dates}


def play():
    rita, ann = client(), client()
    eventually(lambda: rita("account/sign_in", email="rita@example.com", password=PASSWORD))
    candidate = {"name": "Ann", "email": "ann@example.com"}
    check = rita("checks/open", candidate=candidate, vacancy="Cook")
    ann("account/join", **candidate, password=PASSWORD, code=None)
    code = eventually(lambda: re.findall(r"(\w{4}-\w{4}-\w{4})\b", open("server.log").read())[0])
    timed(ann, "account/join", **candidate, password=PASSWORD, code=code)

    def send():
        ann("history/send", check_id=check, seen=ann("history/get", check_id=check)["entries"])

    ids = [ann("history/add", check_id=check, job=longest_job(1950)) for _ in range(POSITIONS)]
    send()
    expected = []
    for year in range(1950, 1950 + ROUNDS):
        before, after = longest_job(year), longest_job(year + 1)
        rita("checks/send_back", id=check, note="")
        for position in ids:
            ann("history/update", id=position, change={"was": before, "now": after})
        send()
        expected.append([{"before": before, "after": after}] * POSITIONS)

    timed(rita, "checks/send_back", id=check, note="")
    report = timed(rita, "report/get", id=check)
    assert [correction["changed"] for correction in report["corrections"]] == expected
    timed(rita, "overview/get", is_closed=False)
    rita("checks/set_closed", id=check, is_closed=True)
    timed(rita, "checks/delete", id=check)


settings = {"ADMIN_EMAIL": "rita@example.com", "ADMIN_PASSWORD": PASSWORD, "SMTP": "log", "DATA": "data"}
with open("server.log", "w") as log:
    server = subprocess.Popen([os.environ["PROGRAM"]], env=os.environ | settings, stdout=log, stderr=log)
try:
    play()
finally:
    server.terminate()
    server.wait()
