"""Starts the built server, and calls it as its admin."""
import contextlib
import datetime
import http.client
import json
import os
import subprocess
import time

PORT = int(os.environ["PORT"])
URL = f"http://127.0.0.1:{PORT}"
ADMIN = {"email": "admin@example.com", "password": "a-long-password"}
cookie = ""


def send(path, arguments, status=200):
    connection = http.client.HTTPConnection("127.0.0.1", PORT, timeout=60)
    headers = {"content-type": "application/json", "cookie": cookie}
    connection.request("POST", f"/_calls/{path}", json.dumps(arguments), headers)
    reply = connection.getresponse()
    body = reply.read()
    connection.close()
    assert reply.status == status, (path, reply.status, body)
    return reply, json.loads(body)


def call(path, **arguments):
    return send(path, arguments)[1]


def sign_in():
    global cookie
    for _ in range(300):
        try:
            cookie = send("account/sign_in", ADMIN)[0].getheader("set-cookie").split(";")[0]
            return
        except ConnectionError:
            time.sleep(0.1)
    raise SystemExit("the server didn't start")


def days_ago(count):
    return str(datetime.date.today() - datetime.timedelta(days=count))


@contextlib.contextmanager
def running():
    settings = {"ADMIN_EMAIL": ADMIN["email"], "ADMIN_PASSWORD": ADMIN["password"], "DATA": "data"}
    with open("server.log", "w") as log:
        server = subprocess.Popen(os.environ["PROGRAM"], env=os.environ | settings, stdout=log, stderr=log)
        try:
            sign_in()
            yield
        finally:
            server.terminate()
            server.wait()
