#!/usr/bin/env python3
"""Fills two members' quotas in turn. The second mustn't be able to tell that the first has."""
import json
import os
import pathlib
import subprocess
import urllib.error
import urllib.request

RULES = pathlib.Path(__file__).resolve().parent.parent / "examples" / "rules.json"
QUOTA = 128 << 20
opener = urllib.request.build_opener(urllib.request.ProxyHandler({}))


def call(method, path, body=None, **headers):
    headers = {name.replace("_", "-"): value for name, value in headers.items()}
    headers["content-type"] = "application/json"
    data = body and json.dumps(body).encode()
    request = urllib.request.Request(os.environ["URL"] + path, data, headers, method=method)
    try:
        reply = opener.open(request, timeout=60)
    except urllib.error.HTTPError as refusal:
        reply = refusal
    return reply.status, reply.read()


def join(name):
    _, text = call("POST", "/join", {"name": name, "password": "a long password"})
    return "Bearer " + json.loads(text)["token"]


def submission(rule_set, places):
    """Its verdict takes about 28 KB with no places, and each place nearly doubles that."""
    either = [{"text": "b", "manuscripts": ["A"]}, {"text": "d", "manuscripts": ["B"]}]
    lines = [["út"] + [either] * places] + [["†" * 399 + "b"]] * 3
    stanza = {"manuscripts": ["A", "B"], "lines": lines}
    return {"rule_set": rule_set, "meter": "dróttkvætt", "stanza": stanza, "mix_manuscripts": True}


def fill(token, rule_set):
    """Saves ever smaller verdicts until none fits. Returns each one's size, and each refusal."""
    outcomes, sizes = [], []

    def save(places):
        status, text = call("POST", "/verdicts", submission(rule_set, places),
                            authorization=token, idempotency_key=f"key-{len(outcomes)}")
        if status == 201:
            sizes.append(len(text.partition(b'"verdict":')[2]) - len("}"))
        else:
            assert status == 409 and b"too much room" in text, (status, text[:300])
        outcomes.append(sizes[-1] if status == 201 else text)
        return status == 201

    assert save(0)
    for places in [9, 6, 3, 0]:
        while save(places):
            assert sum(sizes) <= QUOTA, sizes
    assert sum(sizes) + sizes[0] > QUOTA, "the smallest verdict was refused, though it had room"
    return outcomes


server = subprocess.Popen([os.environ["PROGRAM"]], stdout=subprocess.PIPE)
try:
    assert server.stdout.readline(), "the server didn't start"
    ann, bo = join("ann"), join("bo")
    rules = json.loads(RULES.read_text(encoding="utf-8"))
    rule_set = json.loads(call("POST", "/rule-sets", rules, authorization=ann)[1])["id"]
    alone = fill(ann, rule_set)
    print(alone)
    assert fill(bo, rule_set) == alone

    # Deleting a verdict makes room for its owner, and for nobody else.
    oldest = json.loads(call("GET", "/verdicts", authorization=ann)[1])["items"][-1]["id"]
    assert call("DELETE", "/verdicts/" + oldest, authorization=ann)[0] == 204
    for token, expected in [(bo, 409), (ann, 201)]:
        status, _ = call("POST", "/verdicts", submission(rule_set, 0), authorization=token)
        assert status == expected, status
finally:
    server.kill()
