#!/usr/bin/env python3
"""Runs the largest corrections and the largest check through the built server, and prints the times."""
import json, os, re, subprocess, time, urllib.error, urllib.request

POSITIONS, ROUNDS, PASSWORD = 30, 64, "a-long-test-password"


def client():
    opener = urllib.request.build_opener(
        urllib.request.ProxyHandler({}), urllib.request.HTTPCookieProcessor())

    def call(route, **arguments):
        request = urllib.request.Request(
            f"{os.environ['URL']}/_calls/{route}",
            json.dumps(arguments, ensure_ascii=False).encode(),
            {"content-type": "application/json", "origin": os.environ["URL"]})
        return json.loads(opener.open(request, timeout=30).read() or "null")

    return call


def eventually(step):
    for _ in range(300):
        try:
            return step()
        except (urllib.error.URLError, IndexError):
            time.sleep(0.1)
    return step()


def timed(call, route, **arguments):
    start = time.monotonic()
    result = call(route, **arguments)
    print(f"{route}: {(time.monotonic() - start) * 1000:.0f} ms")
    return result


def longest_job(year):
    dates = {"start_month": 1, "start_year": 1950, "end_month": 12, "end_year": year}
    return {"employer": "𝔸" * 100, "title": "𝔹" * 100, "dates": dates}


def joined(contact):
    def codes():
        return re.findall(r"(\w{4}-\w{4}-\w{4})\b", open("server.log", errors="replace").read())

    call, seen = client(), len(codes())
    call("account/join", **contact, password=PASSWORD, code=None)
    call("account/join", **contact, password=PASSWORD, code=eventually(lambda: codes()[seen]))
    return call


def play_corrections(rita):
    candidate = {"name": "Ann", "email": "ann@example.com"}
    check = rita("checks/open", candidate=candidate, vacancy="Cook")
    ann = joined(candidate)

    def send():
        ann("history/send", check_id=check, seen=ann("history/get", check_id=check)["entries"])

    ids = [ann("history/add", check_id=check, job=longest_job(1950)) for _ in range(POSITIONS)]
    send()
    expected = []
    for year in range(1950, 1950 + ROUNDS):
        before, after = longest_job(year), longest_job(year + 1)
        rita("checks/send_back", id=check, note="")
        for position in ids:
            ann("history/update", id=position, change={"was": before, "now": after})
        send()
        expected.append([{"before": before, "after": after}] * POSITIONS)

    timed(rita, "checks/send_back", id=check, note="")
    report = timed(rita, "report/get", id=check)
    assert [correction["changed"] for correction in report["corrections"]] == expected
    assert timed(rita, "overview/get", is_closed=False)["summaries"][0]["is_history_changed"]
    rita("checks/set_closed", id=check, is_closed=True)
    timed(rita, "checks/delete", id=check)


def play_suggestions(rita):
    """Every position has ten suggestions, reminders and references, a tick, and its own long employer."""
    candidate = {"name": "Bea", "email": "bea@example.com"}
    check = rita("checks/open", candidate=candidate, vacancy="Cook")
    bea = joined(candidate)
    for number in range(POSITIONS):
        bea("history/add", check_id=check, job=longest_job(2020) | {"employer": "Ǻ" * 98 + str(number)})
    entries = bea("history/get", check_id=check)["entries"]
    bea("history/send", check_id=check, seen=entries)

    def each(call, route, all_arguments):
        *first, last = all_arguments
        return [call(route, **arguments) for arguments in first] + [timed(call, route, **last)]

    positions = [{"position_id": entry["id"]} for entry in entries]
    people = [{"name": "ℂ" * 100, "email": f"person{number}@example.com"} for number in range(10)]
    pairs = [(entry, person) for entry in entries for person in people]
    each(rita, "names/ask", positions)
    assert timed(bea, "inbox/list")[0]["progress"] == "to_do"
    each(bea, "names/have_nobody_else", positions)
    adding = [{"position_id": entry["id"], "person": person, "relationship": "boss"} for entry, person in pairs]
    suggestions = each(bea, "suggestions/add", adding)
    timed(bea, "suggestions/remove", id=suggestions.pop())
    suggestions.append(bea("suggestions/add", **adding[-1]))
    requests = each(rita, "requests/ask", [{"about": entry, "referee": people[0]} for entry in entries])
    requests += each(rita, "requests/ask_suggested", [
        {"about": entry, "suggestion_id": id}
        for (entry, person), id in zip(pairs, suggestions) if person != people[0]])
    each(rita, "reminders/to_referee", [{"id": id} for id in requests])
    each(bea, "reminders/from_candidate", [{"id": id} for id in requests])
    reminded = timed(bea, "history/get", check_id=check)["referees"]
    assert sorted(it["id"] for it in reminded if it["reminded_at"]) == sorted(requests)

    given = {"dates": longest_job(1959)["dates"], "relationship": "boss", "rating": 4, "comment": ""}
    for referee in map(joined, people):
        for task in referee("inbox/list"):
            referee("references/give", id=task["id"], change={"was": None, "now": given})
    each(bea, "holds/set_ticked", [position | {"is_ticked": True} for position in positions])

    report = timed(rita, "report/get", id=check)
    assert (report["answered"], report["covered_by_boss"], report["covered_independently"]) == (300, 120, 0)
    assert [(len(it["suggestions"]), it["is_on_hold"]) for it in report["leads"].values()] == [(10, True)] * 30
    assert timed(bea, "history/get", check_id=check)["leads"] == report["leads"]
    timed(rita, "overview/get", is_closed=False)
    rita("checks/set_closed", id=check, is_closed=True)
    timed(rita, "checks/delete", id=check)


def play_marks(rita):
    """All 300 referees are typed in, and every employer is a long respelling of the same name."""
    candidate = {"name": "Cat", "email": "cat@example.com"}
    check = rita("checks/open", candidate=candidate, vacancy="Cook")
    cat = joined(candidate)
    for number in range(POSITIONS):
        employer = "İ" * number + "ı" * (98 - number) + "\u202e’"
        cat("history/add", check_id=check, job=longest_job(2020) | {"employer": employer})
    first, *rest = entries = cat("history/get", check_id=check)["entries"]
    cat("history/send", check_id=check, seen=entries)

    people = [{"name": "ע" * 100, "email": f"typed{number}@example.com"} for number in range(10)]
    pick = cat("suggestions/add", position_id=rest[0]["id"], person=people[0], relationship="boss")
    rita("requests/ask", about=first, referee=people[0])
    cat("suggestions/remove", id=pick)
    _, *asking, last = [{"about": entry, "referee": person} for entry in entries for person in people]
    for arguments in asking:
        rita("requests/ask", **arguments)
    timed(rita, "requests/ask", **last)
    cat("holds/set_ticked", position_id=first["id"], is_ticked=True)

    report = timed(rita, "report/get", id=check)
    marks = [[it["origin"] for it in position["referees"]] for position in report["positions"]]
    assert marks == [["suggested"] + ["independent"] * 9] * POSITIONS
    assert all(it["is_on_hold"] for it in report["leads"].values())


def play():
    rita = client()
    eventually(lambda: rita("account/sign_in", email="rita@example.com", password=PASSWORD))
    play_corrections(rita)
    play_suggestions(rita)
    play_marks(rita)


settings = {"ADMIN_EMAIL": "rita@example.com", "ADMIN_PASSWORD": PASSWORD, "SMTP": "log", "DATA": "data"}
with open("server.log", "w") as log:
    server = subprocess.Popen([os.environ["PROGRAM"]], env=os.environ | settings, stdout=log, stderr=log)
try:
    play()
finally:
    server.terminate()
    server.wait()
