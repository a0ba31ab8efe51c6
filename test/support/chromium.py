"""Serves the built site, and drives it in Chromium."""
import functools, http.server, json, os, shutil, signal, subprocess, sys, tempfile, threading, time


class Files(http.server.SimpleHTTPRequestHandler):
    def log_message(self, *_):
        pass

    def translate_path(self, path):
        return super().translate_path(path.removeprefix("/games/ball"))


class Tab:
    """Talks to Chromium over the pipe that it opens on descriptors 3 and 4."""

    def __init__(self, browser):
        self.browser, self.session, self.sent, self.unread = browser, {}, 0, b""
        target = self.call("Target.createTarget", url="about:blank")
        self.session = self.call("Target.attachToTarget", flatten=True, **target)

    def call(self, method, **params):
        self.sent += 1
        request = {"id": self.sent, "method": method, "params": params, **self.session}
        self.browser.stdin.write(json.dumps(request).encode() + b"\0")
        while True:
            while b"\0" not in self.unread:
                self.unread += self.browser.stdout.read(65536) or sys.exit("Chromium has stopped")
            message, self.unread = self.unread.split(b"\0", 1)
            reply = json.loads(message)
            if reply.get("id") == self.sent:
                return reply.get("result") or {}

    def run(self, code):
        reply = self.call("Runtime.evaluate", expression=code, awaitPromise=True, returnByValue=True)
        return reply.get("result", {}).get("value")

    def wait_for(self, text):
        while not self.run(f"document.body?.innerText.includes({json.dumps(text)})"):
            time.sleep(0.1)

    def click(self, label):
        button = f"[...document.querySelectorAll('button')].find(it => it.innerText.includes({json.dumps(label)}))"
        assert self.run(f"{button}.click() ?? true"), f"there's no button for {label}"


def run(check):
    """Calls `check` with a new tab and the site's address, which is in a folder of its host."""
    chromium = os.environ.get("CHROME_PATH") or shutil.which("chromium") or shutil.which("google-chrome")
    if not chromium:
        with open(os.environ["SKIP_FILE"], "w") as reason:
            return reason.write("Chromium wasn't found")

    signal.signal(signal.SIGALRM, lambda *_: sys.exit("the page didn't answer in time"))
    signal.alarm(180)
    files = functools.partial(Files, directory=os.environ["SITE"])
    server = http.server.ThreadingHTTPServer(("127.0.0.1", 0), files)
    threading.Thread(target=server.serve_forever, daemon=True).start()
    with tempfile.TemporaryDirectory(ignore_cleanup_errors=True) as profile:
        flags = ["--headless", "--no-sandbox", "--remote-debugging-pipe", f"--user-data-dir={profile}"]
        command = ["sh", "-c", 'exec "$@" 3<&0 4>&1 </dev/null >/dev/null 2>&1', "sh", chromium, *flags]
        with subprocess.Popen(command, stdin=subprocess.PIPE, stdout=subprocess.PIPE, bufsize=0) as browser:
            try:
                check(Tab(browser), f"http://127.0.0.1:{server.server_port}/games/ball/")
            finally:
                browser.terminate()
