"""Opens the built site in Chromium, for the scripts in test/."""
import contextlib
import fcntl
import functools
import http.server
import itertools
import json
import os
import pathlib
import shutil
import signal
import subprocess
import sys
import tempfile
import threading
import time

HERE = pathlib.Path(__file__).resolve().parent
LIMIT_SECONDS = 480


class QuietHandler(http.server.SimpleHTTPRequestHandler):
    def do_GET(self):
        if self.path == "/":
            time.sleep(0.15)  # A double-click's second press comes before the page does.
        super().do_GET()

    def log_message(self, *_):
        pass


def serve(folder):
    handler = functools.partial(QuietHandler, directory=folder)
    server = http.server.ThreadingHTTPServer(("127.0.0.1", 0), handler)
    threading.Thread(target=server.serve_forever, daemon=True).start()
    return f"http://127.0.0.1:{server.server_port}/"


class Chromium:
    """Speaks the DevTools protocol, which Chromium reads on descriptor 3 and writes on 4."""

    def __init__(self, profile):
        names = [os.getenv("CHROME"), os.getenv("CHROME_PATH"), "chromium", "google-chrome"]
        program = next((name for name in names if name and shutil.which(name)), None)
        if program is None:
            sys.exit("This needs Chromium on the PATH.")

        flags = [
            "--headless",
            "--remote-debugging-pipe",
            f"--user-data-dir={profile}",
            "--window-size=640,480",
            "--disable-background-networking",
            "--disable-dev-shm-usage",
            "--mute-audio",
            "--enable-unsafe-webgpu",
            "--enable-features=Vulkan",
            "--use-vulkan=swiftshader",
            "--use-angle=swiftshader",
            "--use-webgpu-adapter=swiftshader",
        ]
        if os.geteuid() == 0:
            flags.append("--no-sandbox")  # Chromium has no sandbox for root.

        their_input, our_output = os.pipe()
        our_input, their_output = os.pipe()

        def connect_pipes():
            ends = [fcntl.fcntl(end, fcntl.F_DUPFD, 5) for end in (their_input, their_output)]
            os.dup2(ends[0], 3)
            os.dup2(ends[1], 4)

        self.process = subprocess.Popen(
            [program, *flags], preexec_fn=connect_pipes, close_fds=False, stderr=subprocess.DEVNULL
        )
        os.close(their_input)
        os.close(their_output)
        self.input, self.output = open(our_input, "rb"), open(our_output, "wb")
        self.ids = itertools.count(1)
        self.session = {}
        target = self.call("Target.createTarget", url="about:blank")
        self.session = self.call("Target.attachToTarget", flatten=True, **target)

    def call(self, method, **params):
        request = {"id": next(self.ids), "method": method, "params": params, **self.session}
        self.output.write(json.dumps(request).encode() + b"\0")
        self.output.flush()
        reply = self.wait_for("id", request["id"])
        if "error" in reply:
            sys.exit(f"{method}: {reply['error']}")
        return reply["result"]

    def wait_for(self, field, value):
        text = bytearray()
        while byte := self.input.read(1):
            if byte != b"\0":
                text += byte
            elif (message := json.loads(text)).get(field) == value:
                return message
            else:
                text.clear()
        sys.exit("Chromium has gone.")

    def close(self):
        self.output.close()
        try:
            self.process.wait(20)
        except subprocess.TimeoutExpired:
            self.process.kill()


def run(browser, steps, **options):
    outcome = browser.call("Runtime.evaluate", expression=steps, awaitPromise=True, returnByValue=True, **options)
    if "exceptionDetails" in outcome:
        sys.exit(f"{steps}: {outcome['exceptionDetails']['exception']['description']}")
    return outcome["result"].get("value")


@contextlib.contextmanager
def open_browser():
    """Each page that it opens has the steps in steps.js."""
    signal.signal(signal.SIGALRM, lambda *_: sys.exit("Chromium took too long."))
    signal.alarm(LIMIT_SECONDS)
    with tempfile.TemporaryDirectory(ignore_cleanup_errors=True) as profile:
        browser = Chromium(profile)
        try:
            browser.call("Page.enable")
            browser.call("Page.addScriptToEvaluateOnNewDocument", source=(HERE / "steps.js").read_text())
            yield browser
        finally:
            browser.close()
