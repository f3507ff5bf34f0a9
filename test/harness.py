"""What the scripts share. It starts the built server, and calls it as the page would."""
import contextlib
import http.cookiejar
import json
import os
import re
import subprocess
import time
import urllib.request

URL = os.environ["URL"].rstrip("/")


class Person:
    def __init__(self, name):
        self.name = name
        self.login = {"email": f"{name}@example.com", "password": "a-password"}
        self.cookies = http.cookiejar.CookieJar()
        cookies = urllib.request.HTTPCookieProcessor(self.cookies)
        self.browser = urllib.request.build_opener(cookies, urllib.request.ProxyHandler({}))

    def call(self, export, **arguments):
        headers = {"content-type": "application/json", "origin": URL}
        request = urllib.request.Request(
            f"{URL}/_calls/{export}", json.dumps(arguments).encode(), headers
        )
        with self.browser.open(request, timeout=60) as reply:
            return json.load(reply)

    def start_joining(self):
        self.call("account/join", name=self.name, **self.login)

    def finish_joining(self):
        code = wait_for_log(rf'to "{self.name}@.*?mail: +(\w+-\w+-\w+)\n')[1]
        self.call("account/join", name=self.name, code=code, **self.login)


def wait_for_log(pattern):
    for _ in range(1200):
        with open("server.log") as log:
            if found := re.search(pattern, log.read(), re.DOTALL):
                return found
        time.sleep(0.05)
    raise TimeoutError(f"the server never logged {pattern}")


def move_on(host, evening, export):
    host.call(export, seen=host.call("rounds/overview", id=evening)["progress"])


@contextlib.contextmanager
def serving():
    settings = {"SMTP": "log", "ADMIN_EMAIL": "admin@example.com", "ADMIN_PASSWORD": "a-password"}
    with open("server.log", "w") as output:
        server = subprocess.Popen(
            [os.environ["PROGRAM"]], env=os.environ | settings, stdout=output, stderr=output
        )
    try:
        wait_for_log(r"ready \d+")
        yield
    finally:
        server.terminate()
        server.wait()
