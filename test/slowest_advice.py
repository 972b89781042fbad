#!/usr/bin/env python3
"""Times the guide on the built site, with the slowest ice that a search could find.

A page test has a simulated clock and no real worker, so it can't show either of these things.
"""
import functools, http.server, json, os, shutil, subprocess, tempfile, threading


def cut(side, position, slant, opening, fork=None):
    wedge = {"fork": {"spread": fork[0], "opening": fork[1]}} if fork else {}
    return {"side": side, "position": position, "slant": slant, "opening": opening, **wedge}


# Both fit their valleys, and no slider or pair of them lets the hiker through. In the first, a lake
# hides a cut's narrow end, which the sieve is slowest to see. The second has 23 sliders.
SLOWEST = {
    10: [cut("right", 198, 27, 39), cut("right", 222, 90, 9), cut("left", 483, 19, 40),
         cut("left", 580, 4, 38, (17, 40)), cut("left", 633, -29, 2),
         cut("right", 877, -10, 28, (22, 33))],
    9853: [cut("left", 243, 27, 27, (32, 27)), cut("right", 412, -5, 31, (33, 28)),
           cut("left", 551, 42, 1), cut("left", 634, -3, 34, (29, 29)),
           cut("right", 840, 6, 32, (44, 46))],
}

ASK = """(async () => {
  const pause = () => new Promise(resume => setTimeout(resume, 10))
  const button = () => document.querySelector(".guide [aria-pressed]")
  const advice = () => document.querySelector(".advice")?.textContent ?? "Looking"
  while (!button()) await pause()
  let replies = 0
  window.Worker = class extends Worker {
    constructor(...how) { super(...how); this.addEventListener("message", () => replies++) }
  }
  const start = performance.now()
  button().click()
  while (advice().startsWith("Looking")) await pause()
  return [advice(), performance.now() - start, replies]
})()"""


class Site(http.server.SimpleHTTPRequestHandler):
    def log_message(self, *_):
        pass


class Chromium:
    def __init__(self, profile):
        program = os.environ.get("CHROME_PATH") or shutil.which("chromium") or "google-chrome"
        self.process = subprocess.Popen(
            ["sh", "-c", 'exec "$@" 3<&0 4>&1 >/dev/null 2>&1', "sh", program, "--headless",
             "--no-sandbox", "--remote-debugging-pipe", "--user-data-dir=" + profile],
            stdin=subprocess.PIPE, stdout=subprocess.PIPE)
        self.calls = 0

    def call(self, method, session=None, **params):
        self.calls += 1
        message = {"id": self.calls, "method": method, "params": params}
        if session:
            message["sessionId"] = session
        self.process.stdin.write(json.dumps(message).encode() + b"\0")
        self.process.stdin.flush()
        return self.wait_for(lambda reply: reply.get("id") == self.calls)["result"]

    def wait_for(self, is_wanted):
        while True:
            text = b""
            while (byte := self.process.stdout.read(1)) != b"\0":
                assert byte, "Chromium has gone"
                text += byte
            if is_wanted(reply := json.loads(text)):
                return reply

    def ask(self, address, save):
        target = self.call("Target.createTarget", url="about:blank")["targetId"]
        tab = self.call("Target.attachToTarget", targetId=target, flatten=True)["sessionId"]
        self.call("Page.enable", tab)
        self.call("Page.addScriptToEvaluateOnNewDocument", tab,
                  source=f"localStorage.progress = {json.dumps(json.dumps(save))}")
        self.call("Page.navigate", tab, url=address)
        self.wait_for(lambda reply: reply.get("method") == "Page.loadEventFired")
        reply = self.call("Runtime.evaluate", tab, expression=ASK, awaitPromise=True,
                          returnByValue=True)
        self.call("Target.closeTarget", targetId=target)
        return reply["result"]["value"]


def main():
    handler = functools.partial(Site, directory=os.environ["SITE"])
    server = http.server.ThreadingHTTPServer(("127.0.0.1", 0), handler)
    threading.Thread(target=server.serve_forever, daemon=True).start()
    with tempfile.TemporaryDirectory(ignore_cleanup_errors=True) as profile:
        browser = Chromium(profile)
        deadline = threading.Timer(120, browser.process.kill)
        deadline.start()
        try:
            for number, cuts in SLOWEST.items():
                save = {"current": number, "attempts": [[number, {"cuts": cuts}]]}
                advice, ms, replies = browser.ask(f"http://127.0.0.1:{server.server_port}/", save)
                print(f"Valley {number}, in {ms:.0f} ms: {advice}")
                assert advice.startswith("Set cut 1 "), "the whole search should have run"
                assert replies > 0, "a worker should have done it, so that play could go on"
                assert ms < 5000
        finally:
            deadline.cancel()
            browser.process.terminate()
            browser.process.wait()


if __name__ == "__main__":
    main()
