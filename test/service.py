"""What the scripts in this folder share: starting the built server, and calling it."""
import contextlib
import http.client
import json
import os
import pathlib
import subprocess

EXAMPLES = pathlib.Path(__file__).resolve().parent.parent / "examples"


@contextlib.contextmanager
def running(**settings):
    """Runs the server with those environment variables, and kills it afterward."""
    environment = {**os.environ, **settings}
    server = subprocess.Popen([os.environ["PROGRAM"]], stdout=subprocess.PIPE, env=environment)
    try:
        assert server.stdout.readline(), "the server didn't start"
        yield server
    finally:
        server.kill()
        server.wait()


def send(token, method, path, body=None, key=None):
    """Sends a request, and returns its connection with the reply unread."""
    headers = {"content-type": "application/json"}
    if token:
        headers["authorization"] = "Bearer " + token
    if key:
        headers["idempotency-key"] = key
    data = body and json.dumps(body, ensure_ascii=False, separators=(",", ":")).encode()
    connection = http.client.HTTPConnection("127.0.0.1", int(os.environ["PORT"]), timeout=60)
    connection.request(method, path, data, headers)
    return connection


def receive(connection):
    """Returns the reply's status and its bytes."""
    with contextlib.closing(connection):
        reply = connection.getresponse()
        return reply.status, reply.read()


def expect(status, connection):
    """Returns the bytes of a reply that has to have that status."""
    actual, text = receive(connection)
    assert actual == status, (actual, text[:300])
    return text


def expect_json(status, connection):
    return json.loads(expect(status, connection))


def join(name):
    """Returns the new member's token."""
    login = {"name": name, "password": "a long password"}
    return expect_json(200, send(None, "POST", "/join", login))["token"]


def publish(token, rules):
    """Returns the new rule set's id."""
    return expect_json(201, send(token, "POST", "/rule-sets", rules))["id"]


def example(name):
    return json.loads((EXAMPLES / name).read_text(encoding="utf-8"))


def either(in_a, in_b):
    """A place where the manuscripts A and B differ."""
    return [{"text": in_a, "manuscripts": ["A"]}, {"text": in_b, "manuscripts": ["B"]}]


def submission(rule_set, lines, manuscripts="AB", mix=True, **options):
    stanza = {"manuscripts": list(manuscripts), "lines": lines}
    return {"rule_set": rule_set, "meter": "dróttkvætt", "stanza": stanza,
            "mix_manuscripts": mix, **options}
