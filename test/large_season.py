#!/usr/bin/env python3
"""Takes a large season through a whole review and its closing on the built server, and then kills it.

Every size is at its limit, apart from the numbers of matches and of requests. With --full, a season
is filled with matches, and another has 100,000 requests.
"""
import concurrent.futures
import contextlib
import json
import os
import random
import subprocess
import sys
import time
import urllib.error
import urllib.parse
import urllib.request

IS_FULL = "--full" in sys.argv
MATCHES = 500_000 if IS_FULL else 60_000
ASKED_ABOUT = 50_000 if IS_FULL else 1_000
PLAYERS, ANNULLED, PRIZES, BATCH = 50_000, 10_000, 1_000, 1_000
FAULT = {"server": "s" * 64, "began": "2027-01-01T10:00:00Z", "ended": "2027-01-01T10:30:00Z"}
APPROVALS, INCIDENTS, TRIES, SLACK = 40, 200, 10, 4
PASSWORD = "a long password"
slowest = {}


@contextlib.contextmanager
def running_server():
    env = {**os.environ, "ADMIN_NAME": "root", "ADMIN_PASSWORD": PASSWORD}
    with subprocess.Popen([os.environ["PROGRAM"]], env=env, stdout=subprocess.PIPE) as server:
        try:
            assert server.stdout.readline(), "the server didn't start"
            yield
        finally:
            server.kill()


def call(token, method, path, body=None):
    headers = {"Content-Type": "application/json"}
    if token:
        headers["Authorization"] = f"Bearer {token}"
    data = None if body is None else json.dumps(body).encode()
    request = urllib.request.Request(os.environ["URL"] + path, data, headers, method=method)
    began = time.monotonic()
    try:
        reply = urllib.request.urlopen(request, timeout=60).read()
    except urllib.error.HTTPError as refusal:
        raise Refused(json.load(refusal)["error"]) from None
    route = method + " " + path.split("?")[0].split("/")[-1]
    slowest[route] = max(slowest.get(route, 0), time.monotonic() - began)
    return json.loads(reply)


class Refused(Exception):
    pass


def refusal(*request):
    try:
        call(*request)
    except Refused as refused:
        return str(refused)


def member(admin, name, role):
    joined = call(None, "POST", "/join", {"name": name, "password": PASSWORD})
    call(admin, "PUT", f"/members/{joined['id']}/role", {"role": role})
    return joined["token"]


def long_id(number):
    return f"{number:064}"


def make_match(number, player, opponent, outcome):
    sides = {"player": long_id(player), "opponent": long_id(opponent)}
    return {"id": long_id(number), **FAULT, **sides, "outcome": outcome}


def fresh_replay(matches):
    ratings = {}
    for match in matches:
        first, second = ratings.get(match["player"], 1500), ratings.get(match["opponent"], 1500)
        score = {"win": 1, "draw": 0.5, "loss": 0}[match["outcome"]]
        gain = round(32 * (score - 1 / (1 + 10 ** ((second - first) / 400))))
        ratings[match["player"]], ratings[match["opponent"]] = first + gain, second - gain
    return ratings


def every_item(token, path):
    cursor = ""
    while cursor is not None:
        page = call(token, "GET", f"{path}?limit=1000&from={cursor}")
        yield from page["items"]
        cursor = page["next"]


def served_ratings(token, season):
    rows = every_item(token, f"/seasons/{season}/standings")
    return {row["player"]: row["rating"] for row in rows}


def approved_incident(staff, season, prizes, matches, tiers=None):
    """Makes a season of these matches, and returns the path of an incident over the first ones."""
    divisions = [{"name": long_id(n), "from": 1450 + n} for n in range(100)]
    terms = {"divisions": divisions, "prize_places": prizes, "objection_hours": 1}
    if tiers:
        terms["prize_tiers"] = tiers
    call(staff["admin"], "PUT", f"/seasons/{season}", terms)
    for at in range(0, len(matches), BATCH):
        call(staff["game"], "POST", f"/seasons/{season}/matches", {"matches": matches[at:at + BATCH]})
    return approve_another(staff, season, matches)


def confirm_another(staff, season, matches):
    opened = call(staff["support"], "POST", "/incidents", {"season": season, "summary": "é" * 2000})
    path = f"/incidents/{opened['id']}"
    findings = {"fault": FAULT, "matches": [match["id"] for match in matches[:ANNULLED]]}
    call(staff["engineer"], "POST", f"{path}/confirmation", findings)
    return path


def approve_another(staff, season, matches):
    path = confirm_another(staff, season, matches)
    changes = call(staff["director"], "GET", f"{path}/effect")["changes"]
    call(staff["director"], "POST", f"{path}/approvals", {"prizes": changes["prizes"]})
    return path


def group_many_requests(staff):
    matches = [make_match(n, 0, 1, "win") for n in range(BATCH)]
    incident = approved_incident(staff, "busy", 1, matches)
    player, longest = member(staff["admin"], "player", {"player": long_id(0)}), "🎮" * 2000
    asked = [{"season": "busy", "match_id": match["id"], "reason": longest} for match in matches]
    ids = [call(player, "POST", "/requests", body)["id"] for body in asked]
    grouped = call(staff["support"], "POST", f"{incident}/requests", {"requests": ids})
    assert grouped["requests"] == BATCH
    assert [row["id"] for row in every_item(player, "/requests")] == ids

    [notice] = every_item(player, "/notices")
    call(player, "POST", f"/notices/{notice['id']}/objection", {"statement": longest})
    ruling = {"verdict": "upheld", "reason": longest}
    call(staff["director"], "POST", f"/notices/{notice['id']}/ruling", ruling)


def leave_many_objections_over(staff, matches):
    """Everyone who would lose a prize objects at length, and their incident is opened again."""
    director, longest = staff["director"], "🎮" * 2000
    account = call(None, "POST", "/join", {"name": "everyone", "password": PASSWORD})

    def notices_of(incident):
        return [row for row in every_item(director, "/notices") if incident.endswith(row["incident"])]

    first = approved_incident(staff, "reopened", PRIZES, matches)
    earlier = {row["loss"]["player"]: row["id"] for row in notices_of(first)}
    for player, notice in earlier.items():
        call(staff["admin"], "PUT", f"/members/{account['id']}/role", {"role": {"player": player}})
        call(account["token"], "POST", f"/notices/{notice}/objection", {"statement": longest})
    call(director, "POST", f"{first}/rejection", {"reason": longest})

    later = notices_of(approve_another(staff, "reopened", matches))
    assert len(later) == len(earlier) > PRIZES // 4
    for row in later:
        assert row["left_over"] == [{"notice": earlier[row["loss"]["player"]], "statement": longest}]
    ruling = {"verdict": "overruled", "reason": longest}
    assert refusal(director, "POST", f"/notices/{later[0]['id']}/ruling", ruling) == "objection_period"

    # Annulling just one of those matches costs few of them anything, so its approval answers the rest.
    narrow = confirm_another(staff, "reopened", matches[:1])
    effect = call(director, "GET", f"{narrow}/effect")
    prizes = effect["changes"]["prizes"]
    losers = {move["player"] for move in prizes if move["before"] and (move["after"] or PRIZES + 1) > move["before"]}
    listed = [{"notice": notice, "player": player, "statement": longest}
              for player, notice in earlier.items() if player not in losers]
    assert effect["left_over"] == listed and len(listed) > PRIZES // 4
    ids = [item["notice"] for item in listed]
    approved = call(director, "POST", f"{narrow}/approvals", {"prizes": prizes, "left_over": ids[::-1]})
    assert approved["approvals"][0]["left_over"] == ids


def seconds(*request):
    began = time.monotonic()
    call(*request)
    return time.monotonic() - began


def best_time(token, path):
    return min(seconds(token, "GET", path) for _ in range(TRIES))


def approve_many_times(staff, matches):
    """While play goes on, an incident is approved again and again, and its record grows long."""
    game, director = staff["game"], staff["director"]
    incident = approved_incident(staff, "live", PRIZES, matches[:2 * ANNULLED])
    notices_at_first = best_time(game, "/notices?limit=1000")
    approvals = []
    for at in range(2 * ANNULLED, 2 * ANNULLED + APPROVALS * 100, 100):
        call(game, "POST", "/seasons/live/matches", {"matches": matches[at:at + 100]})
        agreed = {"prizes": call(director, "GET", f"{incident}/effect")["changes"]["prizes"]}
        approvals.append(seconds(director, "POST", f"{incident}/approvals", agreed))

    # These compare times with each other, so that they hold on a slow machine. An approval has to
    # work out the effect, and to save and send the whole record.
    once_through = best_time(director, f"{incident}/effect") + best_time(director, incident)
    notices = best_time(game, "/notices?limit=1000")
    assert notices < SLACK * notices_at_first, (notices, notices_at_first)
    assert min(approvals[-TRIES:]) < SLACK * once_through, (approvals, once_through)


def search_among_many_requests(staff):
    """Both players ask about every match of a season, and at length about its largest page."""
    support, reasons = staff["support"], ["🎮" * 2000] * BATCH + ["Lag"] * (ASKED_ABOUT - BATCH)
    matches = [make_match(n, 1, 0, "win") for n in range(ASKED_ABOUT)]
    incident = approved_incident(staff, "asked", 0, matches)
    players = [member(staff["admin"], f"asker{n}", {"player": long_id(n)}) for n in [1, 0]]
    search = "/seasons/asked/matches?" + urllib.parse.urlencode({**FAULT, "limit": BATCH})
    unasked, with_none = call(support, "GET", search), best_time(support, search)

    def ask(match, reason):
        body = {"season": "asked", "match_id": match["id"], "reason": reason}
        return [call(player, "POST", "/requests", body)["id"] for player in players]

    with concurrent.futures.ThreadPoolExecutor() as pool:
        ids = list(pool.map(ask, matches, reasons))[:BATCH]
    for one_side in zip(*ids):
        call(support, "POST", f"{incident}/requests", {"requests": one_side})

    # The store ends a page early if its items are large, and the requests mustn't bring that about.
    page = call(support, "GET", search)
    assert len(page["items"]) == BATCH and page["next"] == unasked["next"]
    assert [[row["id"] for row in item["requests"]] for item in page["items"]] == ids
    assert {row["status"] for item in page["items"] for row in item["requests"]} == {"in_review"}
    with_many = best_time(support, search)
    assert with_many < SLACK * with_none, (with_many, with_none)

    # Their own incident is rejected, but the last of many others has confirmed the same matches.
    call(staff["director"], "POST", f"{incident}/rejection", {"reason": "No fault"})
    for _ in range(INCIDENTS):
        call(support, "POST", "/incidents", {"season": "asked", "summary": "Lag"})
    confirm_another(staff, "asked", matches)
    page = call(support, "GET", search)
    assert {row["status"] for item in page["items"] for row in item["requests"]} == {"in_review"}
    among_incidents = best_time(support, search)
    assert among_incidents < SLACK * with_none, (among_incidents, with_none)


def close_season(staff, season, matches):
    """Goes as far toward the awards as a script can, since it can't wait out the time to ask."""
    game, director, path = staff["game"], staff["director"], f"/seasons/{season}"
    assert call(game, "POST", f"{path}/closing")["status"] == "closed"
    repeats = matches[:BATCH]
    assert call(game, "POST", f"{path}/matches", {"matches": repeats}) == {"added": 0, "repeated": BATCH}
    one_new = repeats[1:] + [make_match(MATCHES, 0, 1, "win")]
    assert refusal(game, "POST", f"{path}/matches", {"matches": one_new}) == "season_closed"

    awards = call(game, "GET", f"{path}/awards")["awards"]
    best = call(game, "GET", f"{path}/standings?limit={PRIZES}")["items"]
    assert awards == [{"player": row["player"], "prize": row["prize"]} for row in best if row["has_prize"]]
    assert refusal(director, "POST", f"{path}/awards", {"awards": awards}) == "request_period"
    return awards


def main():
    rng = random.Random(1)
    pairs = [(n % PLAYERS, (n + rng.randrange(1, PLAYERS)) % PLAYERS) for n in range(MATCHES)]
    matches = [make_match(n, *pair, rng.choice(["win", "draw", "loss"])) for n, pair in enumerate(pairs)]

    with running_server():
        admin = call(None, "POST", "/login", {"name": "root", "password": PASSWORD})["token"]
        staff = {role: member(admin, role, role) for role in ["game", "support", "engineer"]}
        staff.update(admin=admin, director=member(admin, "director", {"approver": "director"}))
        game, support = staff["game"], staff["support"]
        approve_many_times(staff, matches)
        group_many_requests(staff)
        search_among_many_requests(staff)
        leave_many_objections_over(staff, matches[:PLAYERS])

        # A script can't wait out an objection period, so the prizes have a season of their own.
        most_tiers = list(range(1, PRIZES + 1))
        contested = approved_incident(staff, "prizes", PRIZES, matches[:PLAYERS], most_tiers)
        assert refusal(support, "POST", f"{contested}/annulment") == "objection_period"
        assert call(game, "GET", "/notices?limit=1000")["items"]
        one_more_player = {"matches": [make_match(MATCHES, 0, PLAYERS, "win")]}
        assert refusal(game, "POST", "/seasons/prizes/matches", one_more_player) == "season_full"

        incident = approved_incident(staff, "full", 0, matches)
        if IS_FULL:
            one_more_match = {"matches": [make_match(MATCHES, 0, 1, "win")]}
            assert refusal(game, "POST", "/seasons/full/matches", one_more_match) == "season_full"
        elsewhere = f"server=other&began={FAULT['began']}&ended={FAULT['ended']}"
        assert call(support, "GET", f"/seasons/full/matches?{elsewhere}")["items"] == []

        # Other writers have to wait for the annulment, but neither they nor it may be refused.
        prize_matches = matches[:PLAYERS]
        with concurrent.futures.ThreadPoolExecutor() as pool:
            annulment = pool.submit(call, support, "POST", f"{incident}/annulment")
            while not annulment.done():
                prize_matches.append(matches[len(prize_matches)])
                call(game, "POST", "/seasons/prizes/matches", {"matches": prize_matches[-1:]})
        assert annulment.result()["status"] == "annulled"
        assert [award["prize"] for award in close_season(staff, "prizes", matches)] == most_tiers
        assert close_season(staff, "full", matches) == []

    with running_server():
        assert served_ratings(game, "full") == fresh_replay(matches[ANNULLED:])
        assert served_ratings(game, "prizes") == fresh_replay(prize_matches)
        assert call(support, "GET", f"{incident}/effect")["changes"]["divisions"]
        assert refusal(game, "POST", "/seasons/full/closing") == "season_closed"
        assert len(call(support, "GET", "/incidents?season=prizes&status=undecided")["items"]) == 1

    for route, seconds in slowest.items():
        print(f"{seconds:6.3f} s  {route}")


main()
