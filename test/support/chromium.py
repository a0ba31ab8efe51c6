"""Serves the built site, and drives it in Chromium."""
import functools, http.server, json, os, shutil, signal, subprocess, sys, tempfile, threading, time


class Files(http.server.SimpleHTTPRequestHandler):
    def log_message(self, *_):
        pass

    def translate_path(self, path):
        return super().translate_path(path.removeprefix("/games/ball"))


class Browser:
    """Talks to Chromium over the pipe that it opens on descriptors 3 and 4."""

    def __init__(self, program, profile):
        flags = ["--headless", "--no-sandbox", "--remote-debugging-pipe", f"--user-data-dir={profile}"]
        self.command = ["sh", "-c", 'exec "$@" 3<&0 4>&1 </dev/null >/dev/null 2>&1', "sh", program, *flags]
        self.start()

    def start(self):
        pipe = subprocess.PIPE
        self.process = subprocess.Popen(self.command, stdin=pipe, stdout=pipe, bufsize=0, start_new_session=True)
        self.sent, self.unread = 0, b""

    def kill(self):
        """Ends all of its processes at once, as a crash would."""
        with self.process:
            os.killpg(self.process.pid, signal.SIGKILL)

    def call(self, method, session={}, **params):
        self.sent += 1
        request = {"id": self.sent, "method": method, "params": params, **session}
        self.process.stdin.write(json.dumps(request).encode() + b"\0")
        while True:
            while b"\0" not in self.unread:
                self.unread += self.process.stdout.read(65536) or sys.exit("Chromium has stopped")
            message, self.unread = self.unread.split(b"\0", 1)
            reply = json.loads(message)
            if reply.get("id") == self.sent:
                return reply.get("result") or {}


class Tab:
    """A tab in a window of its own."""

    def __init__(self, browser):
        self.browser = browser
        self.target = browser.call("Target.createTarget", url="about:blank", newWindow=True)
        self.session = browser.call("Target.attachToTarget", flatten=True, **self.target)

    def call(self, method, **params):
        return self.browser.call(method, self.session, **params)

    def run(self, code):
        reply = self.call("Runtime.evaluate", expression=code, awaitPromise=True, returnByValue=True)
        return reply.get("result", {}).get("value")

    def wait_for(self, text):
        while not self.run(f"document.body?.innerText.includes({json.dumps(text)})"):
            time.sleep(0.1)

    def visit(self, address, text):
        self.call("Page.navigate", url=address)
        self.wait_for(text)

    def resize(self, width, height, font):
        """`font` is the size in pixels that's chosen in the browser's settings."""
        self.call("Page.enable")
        self.call("Page.setFontSizes", fontSizes={"standard": font})
        self.call("Emulation.setDeviceMetricsOverride", width=width, height=height, deviceScaleFactor=1, mobile=False)

    def refuse_clipboard(self):
        self.run("navigator.clipboard.writeText = () => Promise.reject(); document.execCommand = () => false")

    def texts(self, selector):
        return self.run(f"[...document.querySelectorAll({json.dumps(selector)})].map(it => it.textContent.trim())")

    def click(self, label):
        label = json.dumps(label)
        button = f"[...document.querySelectorAll('button')].find(it => it.innerText.includes({label}) || it.ariaLabel == {label})"
        assert self.run(f"{button}.click() ?? true"), f"there's no button for {label}"


def run(check):
    """Calls `check` with a new tab and the site's address, which is in a folder of its host."""
    chromium = os.environ.get("CHROME_PATH") or shutil.which("chromium") or shutil.which("google-chrome")
    if not chromium:
        with open(os.environ["SKIP_FILE"], "w") as reason:
            return reason.write("Chromium wasn't found")

    signal.signal(signal.SIGALRM, lambda *_: sys.exit("the page didn't answer in time"))
    signal.alarm(180)
    files = functools.partial(Files, directory=os.environ["SITE"])
    server = http.server.ThreadingHTTPServer(("127.0.0.1", 0), files)
    threading.Thread(target=server.serve_forever, daemon=True).start()
    with tempfile.TemporaryDirectory(ignore_cleanup_errors=True) as profile:
        browser = Browser(chromium, profile)
        try:
            check(Tab(browser), f"http://127.0.0.1:{server.server_port}/games/ball/")
        finally:
            browser.kill()
