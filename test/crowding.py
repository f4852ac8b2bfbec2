#!/usr/bin/env python3
"""Has Ann take all that she can of a small server. Bo has to be served as before."""
import time
from concurrent.futures import ThreadPoolExecutor

from service import (either, example, expect, expect_json, join, publish, receive, running, send,
                     submission)

LINE = {"syllables": {"min": 0, "max": 9}}


def submit(status, token, body, key=None):
    return expect_json(status, send(token, "POST", "/verdicts", body, key))


def mixed(rule_set, places, other_lines):
    """A stanza that mixes in 2 ** places ways."""
    return submission(rule_set, [[either("b", "d")] * places] + other_lines)


def expect_bo_is_served(key):
    first = submit(201, bo, stanza, key)
    assert submit(201, bo, stanza, key) == first


def try_saving_and_deleting():
    """Her quota is never full, but these verdicts add up to over half of the memory."""
    large = mixed(stanza["rule_set"], 5, [["†" * 399 + "b"]] * 3)
    for i in range(400):
        saved = submit(201, ann, large, f"key-{i}")
        expect(204, send(ann, "DELETE", "/verdicts/" + saved["id"]))
    expect_bo_is_served("after deleting")


def rules_with(meters=None, **sounds):
    meter = {"name": "dróttkvætt", "odd_lines": LINE, "even_lines": LINE}
    return {"title": "t", "sounds": {"vowels": ["a"], **sounds}, "meters": meters or [meter]}


def largest_rules():
    """For each list that can be long, a rule set that fills a request with its shortest items."""
    rhyming = {**LINE, "rhyme": {"kinds": ["full"] * 9_000}}
    return [
        rules_with(vowels=["a"] * 16_000),
        rules_with(equivalents=[["b", "b"]] * 6_500),
        rules_with(equivalents=[["b"] * 16_000]),
        rules_with(clusters=["b"] * 16_000),
        rules_with(long_sounds=["a"] * 16_000),
        rules_with(compounds=["a-a"] * 10_800),
        rules_with(unstressed_words=["a"] * 16_000),
        rules_with(unstressed_words=["a"], elidable_words=["a"] * 16_000),
        rules_with([{"name": str(i), "odd_lines": LINE, "even_lines": LINE} for i in range(600)]),
        rules_with([{"name": "m", "odd_lines": rhyming, "even_lines": LINE}]),
    ]


def try_revising(rules, key):
    """She's stopped by her own quota, with the server still working, and can withdraw it all."""
    path = "/rule-sets/" + publish(ann, rules)
    while (reply := receive(send(ann, "PUT", path, rules)))[0] == 200:
        pass
    assert reply[0] == 409, str(reply)[:300]
    expect_bo_is_served(key)
    expect(204, send(ann, "DELETE", path))


def try_submitting_at_once():
    """Each of her stanzas takes seconds. His are judged before the first of hers is done."""
    # The longest vowel sets the cost. Her last stanza waits for three, and gets 429 after 20 s.
    slow_rules = rules_with(vowels=["a", "bbba"])
    rule_set = publish(ann, slow_rules)
    slow = mixed(rule_set, 10, [["ð" * 400]] * 31)
    with ThreadPoolExecutor(4) as pool:
        hers = [pool.submit(submit, 422, ann, slow) for _ in range(4)]
        time.sleep(0.3)
        for i in range(4):
            expect_bo_is_served(f"while she waits {i}")
        assert not any(it.done() for it in hers), "Bo had to wait for Ann"
    for it in hers:
        it.result()

    # Taking turns doesn't refuse a researcher who sends a whole saga's stanzas at once.
    with ThreadPoolExecutor(100) as pool:
        list(pool.map(lambda _: submit(201, bo, stanza), range(100)))


with running(STET_MEMORY="512M"):
    ann, bo = join("ann"), join("bo")
    stanza = {**example("stanza.json"), "rule_set": publish(bo, example("rules.json"))}
    try_submitting_at_once()
    try_saving_and_deleting()
    for i, rules in enumerate(largest_rules()):
        try_revising(rules, f"after revising {i}")
