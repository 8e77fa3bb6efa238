"""Drives a headless Chromium, and times how long its page goes without responding."""
import contextlib, json, os, select, shutil, signal, subprocess, tempfile, time

PATH = os.environ.get("CHROME_PATH") or shutil.which("chromium") or shutil.which("google-chrome")

# A timer can't run while the page is busy.
HEARTBEAT = """
  let last = performance.now(), longest = 0;
  window.longestPause = () => {
    longest = Math.max(longest, performance.now() - last);
    last = performance.now();
    return longest / 1000;
  };
  setInterval(longestPause, 20);
"""


class Tab:
    def __init__(self, commands, replies):
        self.commands, self.replies, self.unread, self.count, self.session = commands, replies, b"", 0, {}
        target = self.send("Target.createTarget", url="about:blank")
        self.session = self.send("Target.attachToTarget", flatten=True, **target)
        self.send("Page.enable")
        self.send("Page.addScriptToEvaluateOnNewDocument", source=HEARTBEAT)

    def send(self, method, **params):
        self.count += 1
        os.write(self.commands, json.dumps({"id": self.count, "method": method, "params": params, **self.session}).encode() + b"\0")
        deadline = time.monotonic() + 30
        while True:
            while b"\0" not in self.unread:
                if not select.select([self.replies], [], [], max(0, deadline - time.monotonic()))[0]:
                    raise TimeoutError("the page hasn't responded for 30 s")
                self.unread += os.read(self.replies, 1 << 20) or exit("Chromium has stopped")
            message, self.unread = self.unread.split(b"\0", 1)
            reply = json.loads(message)
            if reply.get("id") == self.count:
                assert "error" not in reply, reply
                return reply["result"]

    def run(self, script):
        reply = self.send("Runtime.evaluate", expression=script, returnByValue=True, awaitPromise=True)
        assert "exceptionDetails" not in reply, reply
        return reply["result"].get("value")

    def wait_until(self, condition):
        deadline = time.monotonic() + 30
        while not self.run(f"!!({condition})"):
            assert time.monotonic() < deadline, f"never true: {condition}\n{self.run('document.body.innerText')[-2000:]}"
            time.sleep(0.05)

    def load(self, person, path):
        # An open page would notice a change of account, and reload itself over the new one.
        self.send("Page.navigate", url="about:blank")
        self.wait_until("location.href == 'about:blank'")
        for cookie in person.cookies:
            self.send("Network.setCookie", name=cookie.name, value=cookie.value, url=os.environ["URL"], secure=cookie.secure)
        self.send("Page.navigate", url=os.environ["URL"] + path)
        self.wait_until(f"location.pathname == {json.dumps(path)} && document.readyState == 'complete'")

    def click(self, label):
        """Presses the visible control whose text begins with `label`, and waits for the next frame."""
        control = f"""[...document.querySelectorAll('a, button, summary')]
          .find(it => it.checkVisibility() && it.textContent.trim().startsWith({json.dumps(label)}))"""
        self.wait_until(control)
        self.run(f"{control}.click(); new Promise(done => requestAnimationFrame(() => setTimeout(done)))")

    def texts(self, selector):
        return self.run(f"[...document.querySelectorAll({json.dumps(selector)})].map(it => it.textContent)")

    def longest_pause(self):
        """In seconds, since the page was loaded."""
        return self.run("longestPause()")


@contextlib.contextmanager
def open_tab():
    (theirs_in, commands), (replies, theirs_out) = os.pipe(), os.pipe()
    with tempfile.TemporaryDirectory(ignore_cleanup_errors=True) as profile:
        flags = ["--headless", "--remote-debugging-pipe", "--no-proxy-server", "--disable-background-networking", f"--user-data-dir={profile}"]
        if os.environ.get("STET_NO_BROWSER_SANDBOX"):
            flags.append("--no-sandbox")
        pipes = f'exec "$@" 3</dev/fd/{theirs_in} 4>/dev/fd/{theirs_out}'  # Chromium expects these two numbers.
        browser = subprocess.Popen(["sh", "-c", pipes, "sh", PATH, *flags], pass_fds=[theirs_in, theirs_out],
                                   stderr=subprocess.DEVNULL, start_new_session=True)
        os.close(theirs_in), os.close(theirs_out)
        try:
            yield Tab(commands, replies)
        finally:
            os.killpg(browser.pid, signal.SIGKILL)
            browser.wait()
            os.close(commands), os.close(replies)
