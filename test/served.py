"""What the scripts share: the built server, which is given little memory, and people who call it."""
import contextlib, fcntl, http.cookiejar, json, os, re, subprocess, tempfile, time, urllib.error, urllib.request, uuid

PASSWORD = "a long test password"


class Person:
    def __init__(self):
        self.cookies = http.cookiejar.CookieJar()
        cookies = urllib.request.HTTPCookieProcessor(self.cookies)
        self.opener = urllib.request.build_opener(urllib.request.ProxyHandler({}), cookies)

    def call(self, export, **arguments):
        url = os.environ["URL"]
        headers = {"Content-Type": "application/json", "Idempotency-Key": str(uuid.uuid4()), "Origin": url}
        request = urllib.request.Request(f"{url}/_calls/{export}", json.dumps(arguments).encode(), headers)
        with self.opener.open(request, timeout=30) as reply:
            return json.loads(reply.read() or "null")


def wait_for(attempt):
    for _ in range(300):
        try:
            return attempt()
        except (urllib.error.URLError, IndexError):
            time.sleep(0.1)
    return attempt()


def sign_in(log_path):
    asker, adviser = Person(), Person()
    wait_for(lambda: adviser.call("account/sign_in", email="admin@example.com", password=PASSWORD))

    # An invitation works whether or not joining is open.
    adviser.call("people/invite", name="Priya", email="priya@example.com", role="employee")
    code = wait_for(lambda: re.findall(r"/reset#(\w+)", open(log_path).read())[0])
    asker.call("reset/set_password", code=code, password=PASSWORD)
    asker.call("account/sign_in", email="priya@example.com", password=PASSWORD)
    return asker, adviser


@contextlib.contextmanager
def own_turn():
    """The scripts run side by side, and responding.py would otherwise time the load that largest.py makes."""
    with open(__file__) as shared:
        fcntl.flock(shared, fcntl.LOCK_EX)
        yield


def play(scene):
    with own_turn(), tempfile.TemporaryDirectory() as folder, open(f"{folder}/log", "w") as log:
        admin = {"ADMIN_EMAIL": "admin@example.com", "ADMIN_PASSWORD": PASSWORD}
        settings = admin | {"DATA": f"{folder}/data", "SMTP": "log", "STET_MEMORY": "256M"}
        server = subprocess.Popen([os.environ["PROGRAM"]], env=os.environ | settings, stdout=log, stderr=log)
        try:
            scene(*sign_in(log.name))
        except Exception:
            print(open(log.name).read()[-3000:])
            raise
        finally:
            server.terminate()
            server.wait()
