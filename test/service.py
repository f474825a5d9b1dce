"""Starts the built program and calls it, for the scripts in this folder."""
import contextlib
import http.client
import json
import os
import subprocess
import time
from concurrent.futures import ThreadPoolExecutor

ADMIN_TOKEN = "the-admins-token"
TRACKS = ("sound", "picture")


def for_each(action, items):
    with ThreadPoolExecutor(6) as pool:
        return list(pool.map(action, items))


def original(duration_ms):
    return {"type": "original", "duration_ms": duration_ms}


def excerpt(clip_id, start_ms, end_ms):
    return {"type": "excerpt", "clip_id": clip_id, "start_ms": start_ms, "end_ms": end_ms}


def span(track, start_ms, end_ms):
    return {"track": track, "start_ms": start_ms, "end_ms": end_ms}


class Server:
    def __init__(self, port):
        self.port = port

    def exchange(self, method, path, body=None, token=None, key=None):
        """Returns the reply's status, body and headers."""
        headers = {"content-type": "application/json"}
        if token:
            headers["authorization"] = f"Bearer {token}"
        if key:
            headers["idempotency-key"] = key
        with contextlib.closing(http.client.HTTPConnection("127.0.0.1", self.port, 130)) as link:
            link.request(method, path, None if body is None else json.dumps(body), headers)
            reply = link.getresponse()
            return reply.status, json.load(reply), reply.headers

    def call(self, method, path, body=None, token=None, key=None):
        return self.exchange(method, path, body, token, key)[:2]

    def get(self, path):
        status, reply = self.call("GET", path, token=ADMIN_TOKEN)
        assert status == 200, (path, status, reply)
        return reply

    def post(self, path, body, token, key=None):
        status, reply = self.call("POST", path, body, token, key)
        assert status == 201, (path, status, reply)
        return reply

    def items(self, path):
        """Reads every page of a list. The path has to have a query already."""
        page = self.get(path)
        items = page["items"]
        while "next" in page:
            page = self.get(f"{path}&after={page['next']}")
            items += page["items"]
        return items

    def add_account(self, name, role):
        account = self.post("/accounts", {"name": name, "role": role}, ADMIN_TOKEN)
        return self.post(f"/accounts/{account['id']}/token", None, ADMIN_TOKEN)["token"]

    def add_creator(self, name):
        return self.add_account(name, "creator")

    def try_publishing(self, token, both):
        return self.call("POST", "/clips", {"title": "t", "sound": both, "picture": both}, token)

    def publish(self, token, both):
        status, reply = self.try_publishing(token, both)
        assert status == 201, (status, reply)
        return reply["id"]

    def try_removing(self, clip_id, spans, **more):
        body = {"spans": spans, **more}
        return self.call("POST", f"/clips/{clip_id}/removals", body, ADMIN_TOKEN)

    def remove(self, clip_id, spans):
        for at in range(0, len(spans), 1000):
            status, reply = self.try_removing(clip_id, spans[at : at + 1000])
            assert status == 201, (status, reply)

    def withdraw(self, token, clip_id, track, start_ms, end_ms, key=None):
        passage = {"track": track, "start_ms": start_ms, "end_ms": end_ms}
        return self.post(f"/clips/{clip_id}/withdrawals", passage, token, key)


@contextlib.contextmanager
def running(copy=0, program=None, **more):
    port = int(os.environ["PORT"]) + copy
    settings = {**os.environ, "PORT": str(port), "ADMIN_TOKEN": ADMIN_TOKEN, **more}
    with open(f"server-{copy}.log", "w") as log:
        command = [program or os.environ["PROGRAM"]]
        process = subprocess.Popen(command, env=settings, stdout=log, stderr=log)
    try:
        server = Server(port)
        while process.poll() is None:  # It may have a large database to migrate first.
            with contextlib.suppress(ConnectionError):
                server.get("/withdrawals")
                break
            time.sleep(0.1)
        yield server
    finally:
        process.terminate()
        process.wait()
