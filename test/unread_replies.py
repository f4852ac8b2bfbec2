#!/usr/bin/env python3
"""Has Ann ask a small server for large replies and read none. Bo has to be served as before."""
import contextlib
import http.client
import json
import os
import pathlib
import select
import subprocess
import tempfile
import time

RULES = pathlib.Path(__file__).resolve().parent.parent / "examples" / "rules.json"

# Each x/y is a place where A has x and B has y, so there are 1,024 readings.
STORM = [
    "Þél/Þel høggr stórt/hart fyr stáli", "stafnkvígs á veg/haf jafnan",
    "út með éla/éli meitli", "andærr jǫtunn/jǫfurr vandar",
    "en svalbúinn/svalbúin selju", "sverfr eirar/ýrar vanr þeiri",
    "Gestils ǫlpt/ǫld með gustum", "gandr of/um stál fyr/fyrir brandi",
]

# Another pair of lines would pass the limit on findings.
LARGEST = STORM + ["út með éla meitli", "andærr jǫtunn vandar"] * 4


def send(token, method, path, body=None, key=None):
    headers = {"content-type": "application/json"}
    if token:
        headers["authorization"] = "Bearer " + token
    if key:
        headers["idempotency-key"] = key
    connection = http.client.HTTPConnection("127.0.0.1", int(os.environ["PORT"]), timeout=60)
    connection.request(method, path, body and json.dumps(body).encode(), headers)
    return connection


def expect(status, connection):
    with contextlib.closing(connection):
        reply = connection.getresponse()
        text = reply.read()
    assert reply.status == status, (reply.status, text[:300])
    return text


def join(name):
    login = {"name": name, "password": "a long password"}
    return json.loads(expect(200, send(None, "POST", "/join", login)))["token"]


def verdict_paths(token):
    items = json.loads(expect(200, send(token, "GET", "/verdicts")))["items"]
    return ["/verdicts/" + it["id"] for it in items]


def piece(word):
    variants = [{"text": text, "manuscripts": [name]} for text, name in zip(word.split("/"), "AB")]
    return variants if "/" in word else word


class Scene:
    """Ann and Bo have each saved one stanza's verdict, and Ann did so under a key."""

    def __init__(self, lines):
        self.ann, self.bo = join("ann"), join("bo")
        rules = json.loads(RULES.read_text(encoding="utf-8"))
        rule_set = json.loads(expect(201, send(self.bo, "POST", "/rule-sets", rules)))["id"]
        pieces = [[piece(word) for word in line.split()] for line in lines]
        self.submission = {"rule_set": rule_set, "meter": "dróttkvætt", "mix_manuscripts": True,
                           "stanza": {"manuscripts": ["A", "B"], "lines": pieces}}
        self.hers = expect(201, self.repeat())
        self.his = expect(201, self.submit(self.bo))

    def submit(self, token, key=None):
        return send(token, "POST", "/verdicts", self.submission, key)

    def repeat(self):
        return self.submit(self.ann, "her-key")

    def expect_bo_is_served(self):
        expect(201, self.submit(self.bo))
        new, first = verdict_paths(self.bo)
        assert expect(200, send(self.bo, "GET", first)) == self.his
        expect(204, send(self.bo, "DELETE", new))


@contextlib.contextmanager
def new_scene(lines):
    with tempfile.TemporaryDirectory(dir=".") as data:
        environment = {**os.environ, "STET_MEMORY": "512M", "DATA": data}
        server = subprocess.Popen([os.environ["PROGRAM"]], stdout=subprocess.PIPE, env=environment)
        try:
            assert server.stdout.readline(), "the server didn't start"
            yield Scene(lines)
        finally:
            server.kill()
            server.wait()


def try_forty_repeats():
    with new_scene(STORM) as scene:
        unread = [scene.repeat() for _ in range(40)]
        for seconds in 3, 12:
            time.sleep(seconds)
            scene.expect_bo_is_served()
        for connection in unread:
            connection.close()
        assert expect(201, scene.repeat()) == scene.hers
        assert len(verdict_paths(scene.ann)) == 1


def answered(connection):
    """Waits for the reply to begin, and reads none of it."""
    assert select.select([connection.sock], [], [], 60)[0], "there was no reply"
    return connection


def repeating(scene):
    return [answered(scene.repeat()) for _ in range(30)]


def saving_and_deleting(scene):
    """These aren't repeats, and her quota is never full."""
    unread = []
    for _ in range(30):
        unread.append(answered(scene.submit(scene.ann)))
        for path in verdict_paths(scene.ann)[:-1]:
            expect(204, send(scene.ann, "DELETE", path))
    return unread


def showing(scene):
    [path] = verdict_paths(scene.ann)
    return [send(scene.ann, "GET", path) for _ in range(400)]


def try_largest(ask):
    """However she asks for them, her unread replies add up to more than the server could hold."""
    with new_scene(LARGEST) as scene:
        unread = ask(scene)
        for _ in range(5):
            scene.expect_bo_is_served()
        for connection in unread:
            connection.close()
        assert expect(201, scene.repeat()) == scene.hers


def try_interruptions():
    with new_scene(LARGEST) as scene:
        # Part of a deleted verdict can't be taken for the whole of it.
        [path] = verdict_paths(scene.ann)
        begun = answered(send(scene.ann, "GET", path))
        expect(204, send(scene.ann, "DELETE", path))
        try:
            expect(200, begun)
            assert False, "the reply wasn't cut off"
        except http.client.IncompleteRead as cut:
            assert scene.hers.startswith(cut.partial)

        # Her stanzas take turns, so she hangs up on the others before they've been judged.
        waiting = [scene.submit(scene.ann) for _ in range(3)]
        select.select([it.sock for it in waiting], [], [], 60)
        for connection in waiting:
            connection.close()
        expect(201, scene.submit(scene.ann))
        assert len(verdict_paths(scene.ann)) == 4


try_interruptions()
try_forty_repeats()
for way in repeating, saving_and_deleting, showing:
    try_largest(way)
