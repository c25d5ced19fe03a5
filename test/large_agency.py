#!/usr/bin/env python3
"""Runs the built server with years of a large agency's deals, and a proposal of the largest size.

It prints how long the main calls take, and fails if one is refused or gives the wrong hours.
"""
import http.cookiejar, json, os, subprocess, time, urllib.error, urllib.request

PEOPLE, DEALS, MAX_RESERVATIONS, MAX_OPEN = 80, 900, 200, 200
URL = os.environ["URL"]
browser = urllib.request.build_opener(
    urllib.request.ProxyHandler({}), urllib.request.HTTPCookieProcessor(http.cookiejar.CookieJar())
)
slowest = {}


def call(path, **arguments):
    headers = {"content-type": "application/json", "origin": URL}
    request = urllib.request.Request(f"{URL}/_calls/{path}", json.dumps(arguments).encode(), headers)
    began = time.monotonic()
    try:
        return json.load(browser.open(request, timeout=60))
    finally:
        slowest[path] = max(slowest.get(path, 0), time.monotonic() - began)


def expect_refusal(words, make_call):
    try:
        make_call()
    except urllib.error.HTTPError as refusal:
        assert words in refusal.read().decode()
    else:
        raise SystemExit(f"nothing was refused with: {words}")


def sign_in():
    for _ in range(300):
        try:
            return call("account/sign_in", email="dee@example.com", password="a-password")
        except urllib.error.URLError:
            time.sleep(0.1)
    raise SystemExit("the server didn't start")


def pitch(kind="alone", other_id="", copies=None):
    link = {"kind": kind, "other_id": other_id}
    return call("proposals/add", new={"brief": {"title": "Deal", "client": "Acme"}, "link": link, "copies": copies})


def reserve(deal, person, first, weeks, hours):
    wanted = {"person_id": person, "span": {"first": first, "weeks": weeks}, "hours": hours}
    call("reservations/add", proposal_id=deal, wanted=wanted)


def sign(deal):
    call("decisions/sign", seen=call("decisions/outlook", id=deal)["deal"])


def pass_on(deal, line, person, first, weeks):
    passed = {"person_id": person, "span": {"first": first, "weeks": weeks}, "hours": 1}
    call("cover/pass", proposal_id=deal, seen=line, passed=passed)


def find_cover(largest, people, now):
    """Lists everyone for two years, and gives someone two years off with cover for all their work."""
    line = call("reservations/of", proposal_id=largest)["lines"][0]
    absent, span = line["reservation"]["person_id"], line["reservation"]["span"]
    others = [person for person in people if person != absent]
    other_cover = [{"person_id": others[n % len(others)], "span": span, "hours": 1} for n in range(MAX_RESERVATIONS)]
    need = {"proposal_id": largest, "line_id": line["id"], "span": span, "hours": 1, "other_cover": other_cover}
    assert len(call("substitutes/list", need=need)) == len(others)
    expect_refusal("would make 202", lambda: pass_on(largest, line, others[0], now + 1, 1))
    pass_on(largest, line, others[0], now, 104)

    busiest = pitch()
    for n in range(MAX_RESERVATIONS):
        reserve(busiest, absent, now + n % 100, 1, 1)
    sign(busiest)
    covers = [
        {"proposal_id": it["proposal_id"], "seen": it["line"], "person_id": others[n % len(others)], "hours": it["line"]["reservation"]["hours"]}
        for n, it in enumerate(call("hours/commitments", id=absent))
    ]
    assert len(covers) > MAX_RESERVATIONS
    off = {"span": span, "hours": 0}
    expect_refusal("but only 0 h", lambda: call("hours/add_time_off", id=absent, off=off, covers=covers[1:]))
    call("hours/add_time_off", id=absent, off=off, covers=covers)
    assert call("hours/commitments", id=absent) == []


def move_phases(people, now):
    """Moves the longest line of phases that a lead could have, each with the most reservations."""
    source = pitch()
    for n in range(MAX_RESERVATIONS):
        reserve(source, people[n % PEOPLE], now + n % 50, 104, 1)
    line = [pitch(copies=source)]
    while len(line) < MAX_OPEN:
        line.append(pitch(copies=source))  # Linked afterwards, since a later phase's copy would start too far ahead.
        typed = {"was": {"kind": "alone", "other_id": ""}, "now": {"kind": "later_phase", "other_id": line[-2]}}
        call("links/change", id=line[-1], seen={"before": None, "after": line[-2]}, typed=typed)
    expect_refusal("start in the next two years", lambda: pitch("later_phase", line[-1], copies=source))
    assert call("moves/past_hours", proposal_id=line[0]) == []
    reserved = lambda deal: call("reservations/of", proposal_id=deal)["lines"]
    stamps = call("moves/later_phases", proposal_id=line[0])["stamps"]
    move = lambda start: call(
        "moves/move_dates", proposal_id=line[0], start=start,
        seen_lines=reserved(line[0]), seen_phases=stamps, seen_past_hours={}, moves_past=False,
    )

    expect_refusal("Deal would have hours that start more than 104", lambda: move(now + 60))
    move(now + 2)
    expect_refusal("Its later phases have changed", lambda: move(now + 3))
    starts = [phase["start"] for phase in call("moves/later_phases", proposal_id=line[0])["moving"]]
    assert starts == [now + 2] * (MAX_OPEN - 1)
    assert reserved(line[-1]) == reserved(line[0]) != reserved(source)


def run():
    sign_in()
    now = call("workload/team")["this_week"] + 1  # so that the week may turn while this runs
    newcomer = {"name": "Mia", "job": "Designer", "weekly_hours": 40}
    people = [call("people/add_freelancer", newcomer=newcomer) for _ in range(PEOPLE)]

    # A third of the deals are signed, a third dropped and a third open.
    families = []
    for n in range(DEALS // 3):
        deal = pitch()
        for k in range(5):
            reserve(deal, people[(n * 5 + k) % PEOPLE], now + n % 90, 12, 2)
        pitch("alternative", deal, copies=deal)
        pitch("later_phase", deal, copies=deal)
        families.append(deal)
    for deal in families:
        sign(deal)

    before = call("workload/team", **{"from": now})["people"]
    largest = pitch()
    for n in range(MAX_RESERVATIONS):
        reserve(largest, people[n % PEOPLE], now, 104, 1)
    expect_refusal("up to 200 reservations", lambda: reserve(largest, people[0], now, 1, 1))
    pitch("later_phase", largest)
    expect_refusal("Deal, led by Director", lambda: call("proposals/delete", seen=call("proposals/one", id=largest)))
    call("impact/of", id=largest)
    call("proposals/list")
    sign(largest)

    after = call("workload/team", **{"from": now})["people"]
    certain = lambda team: sum(person["weeks"][0]["certain"] for person in team)
    assert certain(after) - certain(before) == MAX_RESERVATIONS

    find_cover(largest, people, now)
    assert certain(call("workload/team", **{"from": now})["people"]) == certain(after) + 2

    longest = {"title": "é" * 100, "client": "é" * 100, "notes": "é" * 4000}
    change = {"was": call("proposals/one", id=largest)["brief"], "now": longest}
    assert call("proposals/describe", id=largest, change=change) == longest

    invitation = {"newcomer": {**newcomer, "name": "é" * 100}, "email": "cy@example.com", "role": "lead"}
    call("people/invite", **invitation)
    expect_refusal("has already been invited", lambda: call("people/invite", **invitation))
    invitee = next(it for it in call("people/list") if it["name"] == "é" * 100)
    call("people/resend_invitation", id=invitee["id"])

    move_phases(people, now)


settings = {**os.environ, "ADMIN_EMAIL": "dee@example.com", "ADMIN_PASSWORD": "a-password", "SMTP": "log"}
server = subprocess.Popen([os.environ["PROGRAM"]], env=settings, stderr=subprocess.DEVNULL)
try:
    run()
finally:
    server.terminate()
    server.wait()
for path, seconds in slowest.items():
    print(f"{path}: at most {seconds * 1000:.0f} ms")
