"""Starts the built server with a small league in it, for the scripts in this folder."""
import contextlib, http.client, json, os, re, subprocess, time, types, uuid

PORT = int(os.environ["PORT"])
PASSWORD = "a-long-password"


class Client:
    cookie = ""

    def ask(self, route, /, **arguments):
        """Returns the reply's status and body."""
        headers = {
            "content-type": "application/json",
            "idempotency-key": uuid.uuid4().hex,
            "cookie": self.cookie,
        }
        body = json.dumps(arguments, ensure_ascii=False, separators=(",", ":")).encode()
        with contextlib.closing(http.client.HTTPConnection("127.0.0.1", PORT, timeout=120)) as link:
            link.request("POST", f"/_calls/{route}", body, headers)
            reply = link.getresponse()
            self.cookie = reply.getheader("set-cookie", self.cookie).split(";")[0]
            return reply.status, reply.read()

    def call(self, route, /, **arguments):
        status, body = self.ask(route, **arguments)
        assert status < 300, f"{route} got {status}: {body[:200]}"
        return json.loads(body or "null")


def eventually(attempt):
    for _ in range(600):
        with contextlib.suppress(ConnectionError):
            if found := attempt():
                return found
        time.sleep(0.05)
    raise TimeoutError("the server didn't start, or sent no mail")


def signed_in(name):
    client = Client()
    client.call("account/sign_in", email=f"{name}@example.com", password=PASSWORD)
    return client


def accepted(registrar, name, **details):
    """Invites someone, who accepts, and returns their id."""
    logged = os.path.getsize("server.log")
    details |= {"name": name, "household_id": registrar.call("households/add", name=name)}
    person_id = registrar.call("people/invite", email=f"{name}@example.com", details=details)

    def mailed_link():
        with open("server.log", "rb") as log:
            return re.search(rb"/reset#([\w.~%-]+)[^\w.~%-]", log.read()[logged:])

    Client().call("reset/set_password", code=eventually(mailed_link)[1].decode(), password=PASSWORD)
    return person_id


def enroll(registrar, name, **details):
    person_id = accepted(registrar, name, **details)
    client = signed_in(name)
    client.id = person_id
    return client


class Team:
    """A new team, which Cal coaches."""

    def __init__(self, cast, name, player_ids):
        self.cast = cast
        self.lineup = {"name": name, "coach_ids": [cast.cal.id], "player_ids": player_ids}
        self.id = cast.registrar.call("teams/add", lineup=self.lineup)

    def start(self, *other_ids):
        adult_ids = [self.cast.dana.id, *other_ids]
        plan = {"subject": "x" * 120, "player_ids": [], "adult_ids": adult_ids, "team_id": self.id}
        return self.cast.cal.call("starting/start", plan=plan)

    def would_take_out(self, player_ids):
        lineup = {"coach_ids": self.lineup["coach_ids"], "player_ids": player_ids}
        return self.cast.registrar.call("teams/would_take_out", id=self.id, **lineup)

    def save(self, player_ids):
        change = {"was": self.lineup, "now": self.lineup | {"player_ids": player_ids}}
        self.lineup = self.cast.registrar.call("teams/update", id=self.id, change=change)


@contextlib.contextmanager
def league():
    """Coach Cal has a conversation with Maya. Dana is its second adult, and Ben her guardian."""
    settings = {
        "ADMIN_EMAIL": "registrar@example.com",
        "ADMIN_PASSWORD": PASSWORD,
        "SMTP": "log",
        "STET_BEHIND_PROXY": "none",
    }
    server = None

    def stop():
        if server:
            server.terminate()
            server.wait()

    def start(**changes):
        nonlocal server
        stop()
        with open("server.log", "w") as log:
            program, env = [os.environ["PROGRAM"]], os.environ | settings | changes
            server = subprocess.Popen(program, env=env, stdout=log, stderr=log)
        return eventually(lambda: signed_in("registrar"))

    try:
        registrar = start()
        cal = enroll(registrar, "cal", kind="coach")
        next_year = f"{time.gmtime().tm_year + 1}-12-31"
        dana = enroll(registrar, "dana", kind="adult", check_expires=next_year)
        ben = enroll(registrar, "ben", kind="adult")
        maya = enroll(registrar, "maya", kind="player", guardian_ids=[ben.id])
        plan = {"subject": "Practice", "player_ids": [maya.id], "adult_ids": [dana.id]}
        talk = cal.call("starting/start", plan=plan)
        yield types.SimpleNamespace(
            registrar=registrar, cal=cal, dana=dana, ben=ben, maya=maya, talk=talk, restart=start
        )
    finally:
        stop()
