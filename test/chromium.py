"""Serves the built site and drives Chromium, for the scripts beside this file."""
import contextlib, functools, http.server, json, os, shutil, subprocess, tempfile, threading


class Site(http.server.SimpleHTTPRequestHandler):
    def log_message(self, *_):
        pass


class Chromium:
    def __init__(self, profile, address):
        program = os.environ.get("CHROME_PATH") or shutil.which("chromium") or "google-chrome"
        self.process = subprocess.Popen(
            ["sh", "-c", 'exec "$@" 3<&0 4>&1 >/dev/null 2>&1', "sh", program, "--headless",
             "--no-sandbox", "--remote-debugging-pipe", "--user-data-dir=" + profile],
            stdin=subprocess.PIPE, stdout=subprocess.PIPE)
        self.address = address
        self.calls = 0

    def call(self, method, session=None, **params):
        self.calls += 1
        message = {"id": self.calls, "method": method, "params": params}
        if session:
            message["sessionId"] = session
        self.process.stdin.write(json.dumps(message).encode() + b"\0")
        self.process.stdin.flush()
        return self.wait_for(lambda reply: reply.get("id") == self.calls)["result"]

    def wait_for(self, is_wanted):
        while True:
            text = b""
            while (byte := self.process.stdout.read(1)) != b"\0":
                assert byte, "Chromium has gone"
                text += byte
            if is_wanted(reply := json.loads(text)):
                return reply

    def evaluate(self, tab, expression):
        reply = self.call("Runtime.evaluate", tab, expression=expression, awaitPromise=True,
                          returnByValue=True)
        assert "exceptionDetails" not in reply, reply
        return reply["result"].get("value")

    @contextlib.contextmanager
    def open_with(self, save):
        """Opens the game in a new tab, with this save."""
        target = self.call("Target.createTarget", url="about:blank")["targetId"]
        tab = self.call("Target.attachToTarget", targetId=target, flatten=True)["sessionId"]
        self.call("Page.enable", tab)
        self.call("Emulation.setDeviceMetricsOverride", tab, width=1244, height=800,
                  deviceScaleFactor=1, mobile=False)
        self.call("Page.addScriptToEvaluateOnNewDocument", tab,
                  source=f"localStorage.progress = {json.dumps(json.dumps(save))}")
        self.call("Page.navigate", tab, url=self.address)
        self.wait_for(lambda reply: reply.get("method") == "Page.loadEventFired")
        yield tab
        self.call("Target.closeTarget", targetId=target)


@contextlib.contextmanager
def start():
    """The browser is killed after two minutes, so a script that hangs fails."""
    handler = functools.partial(Site, directory=os.environ["SITE"])
    server = http.server.ThreadingHTTPServer(("127.0.0.1", 0), handler)
    threading.Thread(target=server.serve_forever, daemon=True).start()
    with tempfile.TemporaryDirectory(ignore_cleanup_errors=True) as profile:
        browser = Chromium(profile, f"http://127.0.0.1:{server.server_port}/")
        deadline = threading.Timer(120, browser.process.kill)
        deadline.start()
        try:
            yield browser
        finally:
            deadline.cancel()
            browser.process.terminate()
            browser.process.wait()
