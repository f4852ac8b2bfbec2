#!/usr/bin/env python3
"""Has Ann ask a small server for large replies and read none. Bo has to be served as before."""
import contextlib
import http.client
import select
import tempfile
import time

from service import either, example, expect, expect_json, join, publish, running, send, submission

# Each x/y is a place where A has x and B has y, so there are 1,024 readings.
STORM = [
    "Þél/Þel høggr stórt/hart fyr stáli", "stafnkvígs á veg/haf jafnan",
    "út með éla/éli meitli", "andærr jǫtunn/jǫfurr vandar",
    "en svalbúinn/svalbúin selju", "sverfr eirar/ýrar vanr þeiri",
    "Gestils ǫlpt/ǫld með gustum", "gandr of/um stál fyr/fyrir brandi",
]

# Another pair of lines would pass the limit on findings.
LARGEST = STORM + ["út með éla meitli", "andærr jǫtunn vandar"] * 4


def verdict_paths(token):
    items = expect_json(200, send(token, "GET", "/verdicts"))["items"]
    return ["/verdicts/" + it["id"] for it in items]


def piece(word):
    return either(*word.split("/")) if "/" in word else word


class Scene:
    """Ann and Bo have each saved one stanza's verdict, and Ann did so under a key."""

    def __init__(self, lines):
        self.ann, self.bo = join("ann"), join("bo")
        rule_set = publish(self.bo, example("rules.json"))
        pieces = [[piece(word) for word in line.split()] for line in lines]
        self.submission = submission(rule_set, pieces)
        self.hers = expect(201, self.repeat())
        self.his = expect(201, self.submit(self.bo))

    def submit(self, token, key=None):
        return send(token, "POST", "/verdicts", self.submission, key)

    def repeat(self):
        return self.submit(self.ann, "her-key")

    def expect_bo_is_served(self):
        expect(201, self.submit(self.bo))
        new, first = verdict_paths(self.bo)
        assert expect(200, send(self.bo, "GET", first)) == self.his
        expect(204, send(self.bo, "DELETE", new))


@contextlib.contextmanager
def new_scene(lines):
    with tempfile.TemporaryDirectory(dir=".") as data, running(STET_MEMORY="512M", DATA=data):
        yield Scene(lines)


def try_forty_repeats():
    with new_scene(STORM) as scene:
        unread = [scene.repeat() for _ in range(40)]
        for seconds in 3, 12:
            time.sleep(seconds)
            scene.expect_bo_is_served()
        for connection in unread:
            connection.close()
        assert expect(201, scene.repeat()) == scene.hers
        assert len(verdict_paths(scene.ann)) == 1


def answered(connection):
    """Waits for the reply to begin, and reads none of it."""
    assert select.select([connection.sock], [], [], 60)[0], "there was no reply"
    return connection


def repeating(scene):
    return [answered(scene.repeat()) for _ in range(30)]


def saving_and_deleting(scene):
    """These aren't repeats, and her quota is never full."""
    unread = []
    for _ in range(30):
        unread.append(answered(scene.submit(scene.ann)))
        for path in verdict_paths(scene.ann)[:-1]:
            expect(204, send(scene.ann, "DELETE", path))
    return unread


def showing(scene):
    [path] = verdict_paths(scene.ann)
    return [send(scene.ann, "GET", path) for _ in range(400)]


def try_largest(ask):
    """However she asks for them, her unread replies add up to more than the server could hold."""
    with new_scene(LARGEST) as scene:
        unread = ask(scene)
        for _ in range(5):
            scene.expect_bo_is_served()
        for connection in unread:
            connection.close()
        assert expect(201, scene.repeat()) == scene.hers


def try_interruptions():
    with new_scene(LARGEST) as scene:
        # Part of a deleted verdict can't be taken for the whole of it.
        [path] = verdict_paths(scene.ann)
        begun = answered(send(scene.ann, "GET", path))
        expect(204, send(scene.ann, "DELETE", path))
        try:
            expect(200, begun)
            assert False, "the reply wasn't cut off"
        except http.client.IncompleteRead as cut:
            assert scene.hers.startswith(cut.partial)

        # Her stanzas take turns, so she hangs up on the others before they've been judged.
        waiting = [scene.submit(scene.ann) for _ in range(3)]
        select.select([it.sock for it in waiting], [], [], 60)
        for connection in waiting:
            connection.close()
        expect(201, scene.submit(scene.ann))
        assert len(verdict_paths(scene.ann)) == 4


try_interruptions()
try_forty_repeats()
for way in repeating, saving_and_deleting, showing:
    try_largest(way)
