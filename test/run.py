#!/usr/bin/env python3
"""Runs the built server on the README's example and on the largest requests that it allows."""
import json
import os
import subprocess
import sys
import time

from service import (EXAMPLES, either, example, expect, expect_json, join, running, send,
                     submission)


def post(path, body, status=201):
    """Prints how large the reply is and how long it took."""
    began = time.monotonic()
    text = expect(status, send(ann, "POST", path, body))
    print(f"POST {path}: {len(text)} bytes, {time.monotonic() - began:.2f} s")
    return json.loads(text)


def submit(rule_set, lines, status=201, **options):
    return post("/verdicts", submission(rule_set, lines, **options), status)


def try_example(rule_set):
    saved = post("/verdicts", {**example("stanza.json"), "rule_set": rule_set})
    printed = subprocess.run([sys.executable, EXAMPLES / "ranking.py"], input=json.dumps(saved),
                             capture_output=True, text=True, check=True).stdout
    assert printed.splitlines() == [
        "1  A  breaks no rule",
        "1  C  breaks no rule",
        "3  B  breaks alliteration in line 2",
    ], printed
    return saved


def try_best_mixtures(rule_set, lines, full):
    """Asks for three, compares that with the full ranking, and returns how many are listed."""
    third = [it for it in full if not it["reading"]["manuscripts"]][2]
    listed = [it for it in full if it["reading"]["manuscripts"] or it["rank"] <= third["rank"]]
    verdict = submit(rule_set, lines, best_mixtures=3)["verdict"]
    print(f"{len(listed)} of {len(full)} readings are listed")
    assert verdict["ranking"] == listed
    assert verdict["mixtures_left_out"] == len(full) - len(listed)
    return len(listed)


def try_most_readings(rule_set):
    lines = [[either("Þél", "Él"), "høggr stórt fyr stáli"]] * 10 + [["út með éla meitli"]] * 2
    saved = submit(rule_set, lines)
    assert len(saved["verdict"]["ranking"]) == 1024

    # These variants make no difference to the meter, so no mixture is worse than another.
    assert try_best_mixtures(rule_set, lines, saved["verdict"]["ranking"]) == 1024

    names = [str(i) for i in range(100)]
    place = [{"text": "Þél" + "l" * int(name), "manuscripts": [name]} for name in names]
    lines = [[place, "høggr stórt fyr stáli"]] + [["út með éla meitli"]] * 31
    assert len(submit(rule_set, lines, manuscripts=names, mix=False)["verdict"]["ranking"]) == 100
    return saved


def try_scanning(rule_set):
    odd = [either("Klofinn", "Klofit"), "spyr ek hjálm fyrir hilmis"]
    even = [either("hjarar", "hjǫrs"), "egg duga seggir"]
    lines = [odd, even] * 3 + [[either("en", "ok"), either("svalbúinn", "svalbúin"), "selju"],
                               [either("sverfr", "svarf"), "eirar", either("vanr", "vanar"), "þeiri"]]
    began = time.monotonic()
    ranking = submit(rule_set, lines)["verdict"]["ranking"]
    assert time.monotonic() - began < 3, "eight ordinary lines took too long"
    assert len(ranking) == 1024 and ranking[0]["reading"]["breaches"] == []
    assert try_best_mixtures(rule_set, lines, ranking) < 1024

    # Each of six syllables could be counted, resolved or elided, in every line.
    freest = "ala ama ana ara asa ata á"
    lines = [[freest] + [either("b", "d")] * 5] * 2
    assert len(submit(rule_set, lines)["verdict"]["ranking"]) == 1024
    for options in {}, {"best_mixtures": 1}:
        refusal = submit(rule_set, lines + [[freest]] * 30, status=422, **options)
        assert "16 MiB" in refusal["message"]

    # A dictionary of compounds fills the request, and so does a single one.
    rules = example("rules.json")
    parts = [onset + vowel + "l" for onset in "bdfghjklmnprstvz" for vowel in "aeiou"]
    for compounds in [f"{a}-{b}" for a in parts for b in parts], ["a-" * 31_000 + "a", "zul-zul"]:
        rules["sounds"]["compounds"] = compounds
        large = post("/rule-sets", rules)["id"]
        saved = submit(large, [["zulzul"] + [either("b", "d")] * 10, ["a" * 32]])
        syllables = saved["verdict"]["ranking"][0]["reading"]["lines"][0]["syllables"]
        assert [it["span"]["letters"] for it in syllables] == ["zul", "zul"], syllables


def try_costliest(rule_set):
    places = [either("b", "d")] * 10

    # Every syllable rhymes with every other.
    lines = [places] + [["bat " * 32]] * 31
    assert submit(rule_set, lines, status=422)["error"] == "too_large"

    # Each line has as many pieces as it can, and mixes in as many ways as a whole stanza may.
    crowded = places + [""] * 380
    assert len(submit(rule_set, [crowded, ["út"]])["verdict"]["ranking"]) == 1024
    began = time.monotonic()
    assert submit(rule_set, [crowded] * 32, status=422)["error"] == "too_large"
    assert time.monotonic() - began < 5, "the mixtures were made before they were counted"

    # The longest lines are matched against the longest spellings, in the largest rule set.
    rules = example("rules.json")
    rules["sounds"]["equivalents"].append(["ð" * 39 + "d", "d"])
    rules["sounds"]["clusters"].append("ð" * 39 + "b")
    rules["sounds"]["unstressed_words"] += [f"{i:012b}".translate({48: "a", 49: "t"}) for i in range(4096)]
    large = post("/rule-sets", rules)["id"]
    lines = [places] + [["ð" * 399 + "a"]] * 31
    assert submit(large, lines, status=422)["error"] == "too_large"

    # Only the last letter of a full request is unknown.
    lines = [[either("ð" * 400, "†" * 399 + "b")]] * 30 + [["ð" * 400], ["ð" * 399 + "ꜳ"]]
    refusal = submit(large, lines, mix=False, status=400)
    assert refusal["field"] == "stanza.lines[31][0]" and '"ꜳ"' in refusal["message"], refusal


def try_most_meters():
    """Each rhyme has room only in the longest line, so every shorter one is tried first."""
    rhyme = {"kinds": ["full"], "first": [-1, *range(31, 14, -1)], "second": [32]}
    line = {"syllables": {"min": 0, "max": 32}, "rhyme": rhyme}
    meters = [{"name": str(i), "odd_lines": line, "even_lines": line} for i in range(200)]
    post("/rule-sets", {"title": "t", "sounds": {"vowels": ["a"]}, "meters": meters})


def try_empty_join_code():
    """A scene can't test this, since it drops a variable that's empty."""
    ended = subprocess.run([os.environ["PROGRAM"]], env={**os.environ, "JOIN_CODE": ""},
                           capture_output=True, timeout=20)
    assert ended.returncode == 2 and b"JOIN_CODE" in ended.stderr and not ended.stdout, ended


try_empty_join_code()
with running():
    ann = join("ann")
    rule_set = post("/rule-sets", example("rules.json"))["id"]
    verdicts = [try_example(rule_set), try_most_readings(rule_set)]
    try_scanning(rule_set)
    try_costliest(rule_set)
    try_most_meters()

# That server was killed, so these verdicts are really on the disk.
with running() as server:
    for saved in verdicts:
        assert expect_json(200, send(ann, "GET", "/verdicts/" + saved["id"])) == saved

    server.terminate()
    assert server.wait(20) == 0, "the server didn't stop cleanly"
