"""Starts the built program and calls it, for the scripts in this folder."""
import contextlib, json, os, secrets, subprocess, sys, time, urllib.error, urllib.request


def call(token, path, body=None, *statuses):
    """Returns the reply's JSON. Its status has to be one of these, or else 200."""
    data = None if body is None else json.dumps(body, ensure_ascii=False).encode()
    headers = {"Authorization": f"Bearer {token}", "Content-Type": "application/json"}
    started = time.monotonic()
    try:
        reply = urllib.request.urlopen(urllib.request.Request(os.environ["URL"] + path, data, headers))
    except urllib.error.HTTPError as refusal:
        reply = refusal
    text = reply.read()
    if time.monotonic() - started > 0.5:
        print(f"{path}: {time.monotonic() - started:.1f} s", flush=True)
    assert reply.status in (statuses or [200]), (path, reply.status, text[:300])
    return json.loads(text) if text else None


class Team:
    """The tokens of the admin, of Ann, who is an author, and of Rex, who is a reviewer."""

    def __init__(self, admin):
        self.admin = admin
        self.ann, self.rex = self.add_account("author"), self.add_account("reviewer")

    def add_account(self, role):
        account = call(self.admin, "/accounts", {"name": role, "role": role}, 201)
        return call(self.admin, f"/accounts/{account['id']}/token", {}, 201)["token"]

    def add_questions(self, questions):
        for name, categories in questions.items():
            call(self.ann, "/questions", {"name": name, "wording": "?", "categories": categories}, 201)

    def propose(self, path, status=201, **fields):
        return call(self.ann, path, {"reason": "Size", **fields}, status).get("id")

    def publish(self, change, status=200, revision=1):
        return call(self.rex, f"/changes/{change}/publish", {"revision": revision}, status)

    def add_table(self, table, content):
        self.publish(self.propose(f"/tables/{table}/edit", content=content))

    def edit(self, table, content):
        self.publish(self.propose(f"/tables/{table}/edit", based_on=self.table(table)["version"], content=content))

    def follow(self, change, table, category, revision=1):
        body = {"revision": revision, "table_name": table, "follow": category}
        return call(self.ann, f"/changes/{change}/decisions", body)["revision"]

    def refresh(self, change, revision=1, status=201):
        return call(self.ann, f"/changes/{change}/refresh", {"revision": revision}, status).get("id")

    def restore(self, table, version, status=201):
        return self.propose(f"/tables/{table}/restore", status, version=version, based_on=self.table(table)["version"])

    def table(self, table):
        return call(self.rex, f"/tables/{table}")

    def review(self, change, table, query=""):
        assert not call(self.rex, f"/changes/{change}")["is_stale"]
        return call(self.rex, f"/changes/{change}/tables/{table}{query}")

    def totals(self, change):
        return call(self.rex, f"/changes/{change}")["tables"][0]["totals"]

    def lost_cases(self, change):
        return call(self.rex, f"/changes/{change}")["tables"][0]["lost_cases"]


def wait_until_up():
    for _ in range(300):
        try:
            return urllib.request.urlopen(os.environ["URL"] + "/healthz")
        except OSError:
            time.sleep(0.1)
    sys.exit("the server didn't start")


@contextlib.contextmanager
def running():
    """Gives a Team, for as long as the program runs."""
    admin = secrets.token_hex(16)
    server = subprocess.Popen([os.environ["PROGRAM"]], env=os.environ | {"ADMIN_TOKEN": admin})
    try:
        wait_until_up()
        yield Team(admin)
    finally:
        server.terminate()
        server.wait()
