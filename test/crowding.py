#!/usr/bin/env python3
"""Has Ann take all that she can of a small server. Bo has to be served as before."""
import json
import os
import pathlib
import subprocess
import time
import urllib.error
import urllib.request
from concurrent.futures import ThreadPoolExecutor

EXAMPLES = pathlib.Path(__file__).resolve().parent.parent / "examples"
LINE = {"syllables": {"min": 0, "max": 9}}
opener = urllib.request.build_opener(urllib.request.ProxyHandler({}))


def call(token, method, path, body=None, key=None):
    headers = {"content-type": "application/json"}
    if token:
        headers["authorization"] = "Bearer " + token
    if key:
        headers["idempotency-key"] = key
    data = body and json.dumps(body, ensure_ascii=False, separators=(",", ":")).encode()
    request = urllib.request.Request(os.environ["URL"] + path, data, headers, method=method)
    try:
        reply = opener.open(request, timeout=60)
    except urllib.error.HTTPError as refusal:
        reply = refusal
    text = reply.read()
    return reply.status, text and json.loads(text)


def expect(status, reply):
    assert reply[0] == status, str(reply)[:300]
    return reply[1]


def example(name):
    return json.loads((EXAMPLES / name).read_text(encoding="utf-8"))


def join(name):
    return expect(200, call(None, "POST", "/join", {"name": name, "password": "a long password"}))


def mixed(rule_set, places, other_lines):
    """A stanza that mixes in 2 ** places ways."""
    either = [{"text": "b", "manuscripts": ["A"]}, {"text": "d", "manuscripts": ["B"]}]
    stanza = {"manuscripts": ["A", "B"], "lines": [[either] * places] + other_lines}
    return {"rule_set": rule_set, "meter": "dróttkvætt", "stanza": stanza, "mix_manuscripts": True}


def expect_bo_is_served(key):
    first = expect(201, call(bo, "POST", "/verdicts", stanza, key))
    assert expect(201, call(bo, "POST", "/verdicts", stanza, key)) == first


def try_saving_and_deleting():
    """Her quota is never full, but these verdicts add up to over half of the memory."""
    large = mixed(stanza["rule_set"], 5, [["†" * 399 + "b"]] * 3)
    for i in range(400):
        saved = expect(201, call(ann, "POST", "/verdicts", large, f"key-{i}"))
        expect(204, call(ann, "DELETE", "/verdicts/" + saved["id"]))
    expect_bo_is_served("after deleting")


def rules_with(meters=None, **sounds):
    meter = {"name": "dróttkvætt", "odd_lines": LINE, "even_lines": LINE}
    return {"title": "t", "sounds": {"vowels": ["a"], **sounds}, "meters": meters or [meter]}


def largest_rules():
    """For each list that can be long, a rule set that fills a request with its shortest items."""
    rhyming = {**LINE, "rhyme": {"kinds": ["full"] * 9_000}}
    return [
        rules_with(vowels=["a"] * 16_000),
        rules_with(equivalents=[["b", "b"]] * 6_500),
        rules_with(equivalents=[["b"] * 16_000]),
        rules_with(clusters=["b"] * 16_000),
        rules_with(long_sounds=["a"] * 16_000),
        rules_with(compounds=["a-a"] * 10_800),
        rules_with(unstressed_words=["a"] * 16_000),
        rules_with(unstressed_words=["a"], elidable_words=["a"] * 16_000),
        rules_with([{"name": str(i), "odd_lines": LINE, "even_lines": LINE} for i in range(600)]),
        rules_with([{"name": "m", "odd_lines": rhyming, "even_lines": LINE}]),
    ]


def try_revising(rules, key):
    """She's stopped by her own quota, with the server still working, and can withdraw it all."""
    path = "/rule-sets/" + expect(201, call(ann, "POST", "/rule-sets", rules))["id"]
    while (reply := call(ann, "PUT", path, rules))[0] == 200:
        pass
    expect(409, reply)
    expect_bo_is_served(key)
    expect(204, call(ann, "DELETE", path))


def try_submitting_at_once():
    """Each of her stanzas takes seconds. His are judged before the first of hers is done."""
    # The longest vowel sets the cost. Her last stanza waits for three, and gets 429 after 20 s.
    slow_rules = rules_with(vowels=["a", "bbba"])
    rule_set = expect(201, call(ann, "POST", "/rule-sets", slow_rules))["id"]
    slow = mixed(rule_set, 10, [["ð" * 400]] * 31)
    with ThreadPoolExecutor(4) as pool:
        hers = [pool.submit(call, ann, "POST", "/verdicts", slow) for _ in range(4)]
        time.sleep(0.3)
        for i in range(4):
            expect_bo_is_served(f"while she waits {i}")
        assert not any(it.done() for it in hers), "Bo had to wait for Ann"
    for it in hers:
        expect(422, it.result())

    # Taking turns doesn't refuse a researcher who sends a whole saga's stanzas at once.
    with ThreadPoolExecutor(100) as pool:
        for reply in pool.map(lambda _: call(bo, "POST", "/verdicts", stanza), range(100)):
            expect(201, reply)


environment = {**os.environ, "STET_MEMORY": "512M"}
server = subprocess.Popen([os.environ["PROGRAM"]], stdout=subprocess.PIPE, env=environment)
try:
    assert server.stdout.readline(), "the server didn't start"
    ann, bo = join("ann")["token"], join("bo")["token"]
    published = expect(201, call(bo, "POST", "/rule-sets", example("rules.json")))
    stanza = {**example("stanza.json"), "rule_set": published["id"]}
    try_submitting_at_once()
    try_saving_and_deleting()
    for i, rules in enumerate(largest_rules()):
        try_revising(rules, f"after revising {i}")
finally:
    server.kill()
