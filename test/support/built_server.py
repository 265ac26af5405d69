"""Starts the built server for a script, and calls its exports."""
import decimal, json, os, re, subprocess, time, urllib.request, uuid


class User:
    def __init__(self, name, has_joined=False):
        self.cookie, earlier = "", len(mailed_codes())
        account = {"email": f"{name}@example.com", "password": "a-password"}
        if has_joined:
            self.call("account/sign_in", **account)
            return
        self.call("account/join", name=name, **account)
        self.call("account/join", name=name, **account, code=wait_for(lambda: mailed_codes()[earlier:])[0])

    def call(self, export, has_key=True, **arguments):
        url = f"{os.environ['URL']}/_calls/{export}"
        headers = {"content-type": "application/json", "cookie": self.cookie}
        if has_key:
            headers["idempotency-key"] = str(uuid.uuid4())
        request = urllib.request.Request(url, json.dumps(arguments, default=str).encode(), headers)
        with urllib.request.urlopen(request, timeout=60) as reply:
            self.cookie = reply.headers.get("set-cookie", self.cookie).split(";")[0]
            return json.load(reply, parse_float=decimal.Decimal)

    def decide(self, export, estate, **arguments):
        """Makes a call at the estate's current revision. The history gives that without sending the whole tree."""
        self.call(export, id=estate, seen=self.call("history/list", id=estate)["events"][0]["revision"], **arguments)


def mailed_codes():
    return re.findall(r"\b\w{4}-\w{4}-\w{4}\b", open("log").read())


def wait_for(attempt):
    for _ in range(600):
        try:
            if result := attempt():
                return result
        except OSError:
            pass
        time.sleep(0.1)
    raise TimeoutError(open("log").read())


def with_server(work, **more_settings):
    settings, log = {**os.environ, "SMTP": "log", **more_settings}, open("log", "a")
    server = subprocess.Popen([os.environ["PROGRAM"]], env=settings, stdout=log, stderr=log)
    try:
        wait_for(lambda: urllib.request.urlopen(f"{os.environ['URL']}/healthz"))
        return work()
    finally:
        server.kill()
        server.wait()
