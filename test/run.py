#!/usr/bin/env python3
"""Runs the built server on the README's example and on the largest requests that it allows."""
import json
import os
import pathlib
import subprocess
import time
import urllib.error
import urllib.request

EXAMPLES = pathlib.Path(__file__).resolve().parent.parent / "examples"
opener = urllib.request.build_opener(urllib.request.ProxyHandler({}))
headers = {"content-type": "application/json"}


def start():
    server = subprocess.Popen([os.environ["PROGRAM"]], stdout=subprocess.PIPE)
    assert server.stdout.readline(), "the server didn't start"
    return server


def call(method, path, body=None, expect=200):
    data = body and json.dumps(body, ensure_ascii=False, separators=(",", ":")).encode()
    request = urllib.request.Request(os.environ["URL"] + path, data, headers, method=method)
    began = time.monotonic()
    try:
        reply = opener.open(request, timeout=60)
    except urllib.error.HTTPError as refusal:
        reply = refusal
    text = reply.read()
    print(f"{method} {path}: {len(data or '')} bytes in, {len(text)} out,",
          f"{time.monotonic() - began:.2f} s")
    assert reply.status == expect, (reply.status, text[:300])
    return text and json.loads(text)


def example(name):
    return json.loads((EXAMPLES / name).read_text(encoding="utf-8"))


def submit(rule_set, lines, manuscripts="AB", mix=True, expect=201, **options):
    stanza = {"manuscripts": list(manuscripts), "lines": lines}
    body = {"rule_set": rule_set, "meter": "dróttkvætt", "stanza": stanza, "mix_manuscripts": mix}
    return call("POST", "/verdicts", {**body, **options}, expect)


def either(in_a, in_b):
    return [{"text": in_a, "manuscripts": ["A"]}, {"text": in_b, "manuscripts": ["B"]}]


def try_example(rule_set):
    saved = call("POST", "/verdicts", {**example("stanza.json"), "rule_set": rule_set}, 201)
    ranking = [
        (it["rank"], it["reading"]["manuscripts"], [b["rule"] for b in it["reading"]["breaches"]])
        for it in saved["verdict"]["ranking"]
    ]
    assert ranking == [(1, ["A"], []), (1, ["C"], []), (3, ["B"], ["alliteration"])], ranking
    return saved


def try_best_mixtures(rule_set, lines, full):
    """Asks for three, compares that with the full ranking, and returns how many are listed."""
    third = [it for it in full if not it["reading"]["manuscripts"]][2]
    listed = [it for it in full if it["reading"]["manuscripts"] or it["rank"] <= third["rank"]]
    verdict = submit(rule_set, lines, best_mixtures=3)["verdict"]
    print(f"{len(listed)} of {len(full)} readings are listed")
    assert verdict["ranking"] == listed
    assert verdict["mixtures_left_out"] == len(full) - len(listed)
    return len(listed)


def try_most_readings(rule_set):
    lines = [[either("Þél", "Él"), "høggr stórt fyr stáli"]] * 10 + [["út með éla meitli"]] * 2
    saved = submit(rule_set, lines)
    assert len(saved["verdict"]["ranking"]) == 1024

    # These variants make no difference to the meter, so no mixture is worse than another.
    assert try_best_mixtures(rule_set, lines, saved["verdict"]["ranking"]) == 1024

    names = [str(i) for i in range(100)]
    place = [{"text": "Þél" + "l" * int(name), "manuscripts": [name]} for name in names]
    lines = [[place, "høggr stórt fyr stáli"]] + [["út með éla meitli"]] * 31
    assert len(submit(rule_set, lines, names, mix=False)["verdict"]["ranking"]) == 100
    return saved


def try_scanning(rule_set):
    odd = [either("Klofinn", "Klofit"), "spyr ek hjálm fyrir hilmis"]
    even = [either("hjarar", "hjǫrs"), "egg duga seggir"]
    lines = [odd, even] * 3 + [[either("en", "ok"), either("svalbúinn", "svalbúin"), "selju"],
                               [either("sverfr", "svarf"), "eirar", either("vanr", "vanar"), "þeiri"]]
    began = time.monotonic()
    ranking = submit(rule_set, lines)["verdict"]["ranking"]
    assert time.monotonic() - began < 3, "eight ordinary lines took too long"
    assert len(ranking) == 1024 and ranking[0]["reading"]["breaches"] == []
    assert try_best_mixtures(rule_set, lines, ranking) < 1024

    # Each of six syllables could be counted, resolved or elided, in every line.
    freest = "ala ama ana ara asa ata á"
    lines = [[freest] + [either("b", "d")] * 5] * 2
    assert len(submit(rule_set, lines)["verdict"]["ranking"]) == 1024
    for options in {}, {"best_mixtures": 1}:
        refusal = submit(rule_set, lines + [[freest]] * 30, expect=422, **options)
        assert "16 MiB" in refusal["message"]

    # A dictionary of compounds fills the request, and so does a single one.
    rules = example("rules.json")
    parts = [onset + vowel + "l" for onset in "bdfghjklmnprstvz" for vowel in "aeiou"]
    for compounds in [f"{a}-{b}" for a in parts for b in parts], ["a-" * 31_000 + "a", "zul-zul"]:
        rules["sounds"]["compounds"] = compounds
        large = call("POST", "/rule-sets", rules, 201)["id"]
        saved = submit(large, [["zulzul"] + [either("b", "d")] * 10, ["a" * 32]])
        syllables = saved["verdict"]["ranking"][0]["reading"]["lines"][0]["syllables"]
        assert [it["span"]["letters"] for it in syllables] == ["zul", "zul"], syllables


def try_costliest(rule_set):
    places = [either("b", "d")] * 10

    # Every syllable rhymes with every other.
    lines = [places] + [["bat " * 32]] * 31
    assert submit(rule_set, lines, expect=422)["error"] == "too_large"

    # Each line has as many pieces as it can, and mixes in as many ways as a whole stanza may.
    crowded = places + [""] * 380
    assert len(submit(rule_set, [crowded, ["út"]])["verdict"]["ranking"]) == 1024
    began = time.monotonic()
    assert submit(rule_set, [crowded] * 32, expect=422)["error"] == "too_large"
    assert time.monotonic() - began < 5, "the mixtures were made before they were counted"

    # The longest lines are matched against the longest spellings, in the largest rule set.
    rules = example("rules.json")
    rules["sounds"]["equivalents"].append(["ð" * 39 + "d", "d"])
    rules["sounds"]["clusters"].append("ð" * 39 + "b")
    rules["sounds"]["unstressed_words"] += [f"{i:012b}".translate({48: "a", 49: "t"}) for i in range(4096)]
    large = call("POST", "/rule-sets", rules, 201)["id"]
    lines = [places] + [["ð" * 399 + "a"]] * 31
    assert submit(large, lines, expect=422)["error"] == "too_large"

    # Only the last letter of a full request is unknown.
    lines = [[either("ð" * 400, "†" * 399 + "b")]] * 30 + [["ð" * 400], ["ð" * 399 + "ꜳ"]]
    refusal = submit(large, lines, mix=False, expect=400)
    assert refusal["field"] == "stanza.lines[31][0]" and '"ꜳ"' in refusal["message"], refusal


def try_most_meters():
    """Each rhyme has room only in the longest line, so every shorter one is tried first."""
    rhyme = {"kinds": ["full"], "first": [-1, *range(31, 14, -1)], "second": [32]}
    line = {"syllables": {"min": 0, "max": 32}, "rhyme": rhyme}
    meters = [{"name": str(i), "odd_lines": line, "even_lines": line} for i in range(200)]
    call("POST", "/rule-sets", {"title": "t", "sounds": {"vowels": ["a"]}, "meters": meters}, 201)


def try_empty_join_code():
    """A scene can't test this, since it drops a variable that's empty."""
    ended = subprocess.run([os.environ["PROGRAM"]], env={**os.environ, "JOIN_CODE": ""},
                           capture_output=True, timeout=20)
    assert ended.returncode == 2 and b"JOIN_CODE" in ended.stderr and not ended.stdout, ended


try_empty_join_code()
server = start()
try:
    token = call("POST", "/join", {"name": "ann", "password": "a long password"})["token"]
    headers["authorization"] = "Bearer " + token
    rule_set = call("POST", "/rule-sets", example("rules.json"), 201)["id"]
    verdicts = [try_example(rule_set), try_most_readings(rule_set)]
    try_scanning(rule_set)
    try_costliest(rule_set)
    try_most_meters()

    # The verdicts are really on the disk.
    server.kill()
    server.wait()
    server = start()
    for saved in verdicts:
        assert call("GET", "/verdicts/" + saved["id"]) == saved

    server.terminate()
    assert server.wait(20) == 0, "the server didn't stop cleanly"
finally:
    server.kill()
