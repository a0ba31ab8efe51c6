#!/usr/bin/env python3
"""A browser that loses its graphics process wipes each canvas, and then fires `contextrestored`.
A page test can't wipe one, so this does the same to the built site, in Chromium."""
import functools, http.server, json, os, shutil, signal, subprocess, sys, tempfile, threading, time

FINISHED = {"setup": {"opponent": "friend"}, "moves": list(range(30))}

# Each screen's words, how many pictures the page then has, and the button that leads to the next.
SCREENS = [
    ("The ball is finished", 2, "Rules"),
    ("How to play", 6, "Close"),
    ("The ball is finished", 2, "See how to fold it"),
    ("Fold this ball", 7, "New game"),
    ("Play against", 1, "Back to your game"),
]

# Wipes the pictures, and gives how many there are and the labels of those that don't come back.
WIPE = """(async () => {
  const frames = async () => { for (let i = 0; i < 5; i++) await new Promise(requestAnimationFrame) }
  const ink = it => it.getContext("2d").getImageData(0, 0, it.width, it.height).data
    .reduce((sum, byte) => sum + byte, 0)
  await frames()
  const pictures = [...document.querySelectorAll("canvas")], before = pictures.map(ink)
  for (const it of pictures) {
    it.getContext("2d").reset()
    it.dispatchEvent(new Event("contextrestored"))
  }
  await frames()
  // A canvas that has been read may be drawn by the CPU, which smooths edges a little differently.
  const lost = pictures.filter((it, i) => !(Math.abs(ink(it) / before[i] - 1) < 0.01))
  return [pictures.length, lost.map(it => it.ariaLabel)]
})()"""


class Files(http.server.SimpleHTTPRequestHandler):
    def log_message(self, *_):
        pass


class Tab:
    """Talks to Chromium over the pipe that it opens on descriptors 3 and 4."""

    def __init__(self, browser):
        self.browser, self.session, self.sent, self.unread = browser, {}, 0, b""
        target = self.call("Target.createTarget", url="about:blank")
        self.session = self.call("Target.attachToTarget", flatten=True, **target)

    def call(self, method, **params):
        self.sent += 1
        request = {"id": self.sent, "method": method, "params": params, **self.session}
        self.browser.stdin.write(json.dumps(request).encode() + b"\0")
        while True:
            while b"\0" not in self.unread:
                self.unread += self.browser.stdout.read(65536) or sys.exit("Chromium has stopped")
            message, self.unread = self.unread.split(b"\0", 1)
            reply = json.loads(message)
            if reply.get("id") == self.sent:
                return reply.get("result") or {}

    def run(self, code):
        reply = self.call("Runtime.evaluate", expression=code, awaitPromise=True, returnByValue=True)
        return reply.get("result", {}).get("value")

    def wait_for(self, text):
        while not self.run(f"document.body?.innerText.includes({json.dumps(text)})"):
            time.sleep(0.1)


def check(tab, address):
    tab.call("Page.enable")
    save = f"localStorage.game = {json.dumps(json.dumps(FINISHED))}"
    tab.call("Page.addScriptToEvaluateOnNewDocument", source=save)
    # Otherwise the welcome screen's ball spins, and is painted again at each frame anyway.
    stillness = {"name": "prefers-reduced-motion", "value": "reduce"}
    tab.call("Emulation.setEmulatedMedia", features=[stillness])
    tab.call("Page.navigate", url=address)
    for text, pictures, way_on in SCREENS:
        tab.wait_for(text)
        found = tab.run(WIPE)
        assert found == [pictures, []], (text, found)
        tab.run(f"[...document.querySelectorAll('button')].find(it => it.innerText == '{way_on}').click()")


def main():
    chromium = os.environ.get("CHROME_PATH") or shutil.which("chromium") or shutil.which("google-chrome")
    if not chromium:
        with open(os.environ["SKIP_FILE"], "w") as reason:
            return reason.write("Chromium wasn't found")

    signal.signal(signal.SIGALRM, lambda *_: sys.exit("the page didn't answer in time"))
    signal.alarm(180)
    files = functools.partial(Files, directory=os.environ["SITE"])
    server = http.server.ThreadingHTTPServer(("127.0.0.1", 0), files)
    threading.Thread(target=server.serve_forever, daemon=True).start()
    with tempfile.TemporaryDirectory(ignore_cleanup_errors=True) as profile:
        flags = ["--headless", "--no-sandbox", "--remote-debugging-pipe", f"--user-data-dir={profile}"]
        command = ["sh", "-c", 'exec "$@" 3<&0 4>&1 </dev/null >/dev/null 2>&1', "sh", chromium, *flags]
        with subprocess.Popen(command, stdin=subprocess.PIPE, stdout=subprocess.PIPE, bufsize=0) as browser:
            try:
                check(Tab(browser), f"http://127.0.0.1:{server.server_port}/")
            finally:
                browser.terminate()


main()
