"""What the scripts share. It starts the built server, and runs evenings on it as the page would."""
import concurrent.futures
import contextlib
import http.cookiejar
import json
import os
import pathlib
import re
import subprocess
import time
import urllib.request
import zipfile

URL = os.environ["URL"].rstrip("/")
DETAILS = {"title": "Spring Mixer", "venue": "The Hall", "date": "2999-01-01", "starts": "19:30"}


class Person:
    def __init__(self, name):
        self.name = name
        self.login = {"email": f"{name}@example.com", "password": "a-password"}
        self.cookies = http.cookiejar.CookieJar()
        cookies = urllib.request.HTTPCookieProcessor(self.cookies)
        self.browser = urllib.request.build_opener(cookies, urllib.request.ProxyHandler({}))

    def call(self, export, **arguments):
        headers = {"content-type": "application/json", "origin": URL}
        request = urllib.request.Request(
            f"{URL}/_calls/{export}", json.dumps(arguments).encode(), headers
        )
        with self.browser.open(request, timeout=60) as reply:
            return json.load(reply)

    def start_joining(self):
        self.call("account/join", name=self.name, **self.login)

    def finish_joining(self):
        code = wait_for_log(rf'to "{self.name}@.*?mail: +(\w+-\w+-\w+)\n')[1]
        self.call("account/join", name=self.name, code=code, **self.login)


class Evening:
    """An evening, as its host runs it."""

    def __init__(self, host, evening_id):
        self.host, self.id = host, evening_id

    @classmethod
    def planned(cls, host, **details):
        return cls(host, host.call("planning/plan", details=DETAILS | details))

    def call(self, export, **arguments):
        return self.host.call(export, id=self.id, **arguments)

    def sign_up(self, guests, entry_of=lambda guest: {}):
        """Unless `entry_of` says otherwise, each has their own name and no contact details."""

        def sign_up_one(guest):
            entry = {"tag": {"name": guest.name}, "contact": {}} | entry_of(guest)
            guest.call("tickets/sign_up", id=self.id, entry=entry)

        all_at_once(sign_up_one, guests)

    def admit(self, guests, entry_of=lambda guest: {}):
        """Signs them up, and checks in everyone who is expected."""
        self.sign_up(guests, entry_of)
        for row in self.guest_list():
            if row["presence"] == "expected":
                self.check_in(row["id"])

    def guest_list(self):
        return self.call("door/guests")

    def check_in(self, guest_id):
        self.call("door/check_in", guest_id=guest_id)

    def give_table(self, guest_id, number):
        self.call("own_tables/change", guest_id=guest_id, typed={"was": None, "now": number})

    def overview(self):
        return self.call("rounds/overview")

    def move_on(self, export):
        """Returns how many seconds the server took."""
        seen = self.overview()["progress"]
        started = time.monotonic()
        self.host.call(export, seen=seen)
        return time.monotonic() - started

    def next_round(self):
        """Starts a round. Returns its seating, and how many seconds it took to start."""
        seconds = self.move_on("rounds/start")
        return self.overview()["rounds"][-1], seconds


def all_at_once(work, people):
    with concurrent.futures.ThreadPoolExecutor(4) as pool:
        return list(pool.map(work, people))


def joined(names):
    people = [Person(name) for name in names]
    all_at_once(Person.start_joining, people)
    all_at_once(Person.finish_joining, people)
    return people


def wait_for_log(pattern):
    for _ in range(1200):
        with open("server.log") as log:
            if found := re.search(pattern, log.read(), re.DOTALL):
                return found
        time.sleep(0.05)
    raise TimeoutError(f"the server never logged {pattern}")


@contextlib.contextmanager
def serving():
    """Runs the server, and gives its admin, who is signed in."""
    admin = Person("admin")
    settings = {"ADMIN_EMAIL": admin.login["email"], "ADMIN_PASSWORD": admin.login["password"]}
    environment = os.environ | settings | {"SMTP": "log"}
    with open("server.log", "w") as output:
        server = subprocess.Popen(
            [os.environ["PROGRAM"]], env=environment, stdout=output, stderr=output
        )
    try:
        wait_for_log(r"ready \d+")
        admin.call("account/sign_in", **admin.login)
        yield admin
    finally:
        server.terminate()
        server.wait()


@contextlib.contextmanager
def saved_evening(zip_name):
    """Runs the server on what an earlier build saved in test/data, and gives its one evening."""
    with zipfile.ZipFile(pathlib.Path(__file__).parent / "data" / zip_name) as saved:
        saved.extractall("data")

    with serving() as admin:
        [listing] = admin.call("evenings/list")
        yield Evening(admin, listing["id"])
