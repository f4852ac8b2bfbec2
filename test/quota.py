#!/usr/bin/env python3
"""Fills two members' quotas in turn. The second mustn't be able to tell that the first has."""
from service import (either, example, expect, expect_json, join, publish, receive, running, send,
                     submission)

QUOTA = 128 << 20


def submit(token, rule_set, places, key=None):
    """Its verdict takes about 28 KB with no places, and each place nearly doubles that."""
    lines = [["út"] + [either("b", "d")] * places] + [["†" * 399 + "b"]] * 3
    return send(token, "POST", "/verdicts", submission(rule_set, lines), key)


def fill(token, rule_set):
    """Saves ever smaller verdicts until none fits. Returns each one's size, and each refusal."""
    outcomes, sizes = [], []

    def save(places):
        status, text = receive(submit(token, rule_set, places, f"key-{len(outcomes)}"))
        if status == 201:
            sizes.append(len(text.partition(b'"verdict":')[2]) - len("}"))
        else:
            assert status == 409 and b"too much room" in text, (status, text[:300])
        outcomes.append(sizes[-1] if status == 201 else text)
        return status == 201

    assert save(0)
    for places in [9, 6, 3, 0]:
        while save(places):
            assert sum(sizes) <= QUOTA, sizes
    assert sum(sizes) + sizes[0] > QUOTA, "the smallest verdict was refused, though it had room"
    return outcomes


with running():
    ann, bo = join("ann"), join("bo")
    rule_set = publish(ann, example("rules.json"))
    alone = fill(ann, rule_set)
    print(alone)
    assert fill(bo, rule_set) == alone

    # Deleting a verdict makes room for its owner, and for nobody else.
    oldest = expect_json(200, send(ann, "GET", "/verdicts"))["items"][-1]["id"]
    expect(204, send(ann, "DELETE", "/verdicts/" + oldest))
    expect(409, submit(bo, rule_set, 0))
    expect(201, submit(ann, rule_set, 0))
