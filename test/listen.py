#!/usr/bin/env python3
"""Listens to the built site in Chromium.

A page test can't hear the browser's audio thread, so speaker.tests stops at the Loudspeaker port.
This covers the rest of the way, with the steps in listen/steps.js.
"""
import fcntl
import functools
import http.server
import itertools
import json
import os
import pathlib
import shutil
import signal
import subprocess
import sys
import tempfile
import threading
import time

HERE = pathlib.Path(__file__).resolve().parent
LIMIT_SECONDS = 480
SKY = {"x": 600, "y": 60}


class QuietHandler(http.server.SimpleHTTPRequestHandler):
    def do_GET(self):
        if self.path == "/":
            time.sleep(0.15)  # A double-click's second press comes before the page does.
        super().do_GET()

    def log_message(self, *_):
        pass


def serve(folder):
    handler = functools.partial(QuietHandler, directory=folder)
    server = http.server.ThreadingHTTPServer(("127.0.0.1", 0), handler)
    threading.Thread(target=server.serve_forever, daemon=True).start()
    return f"http://127.0.0.1:{server.server_port}/"


class Chromium:
    """Speaks the DevTools protocol, which Chromium reads on descriptor 3 and writes on 4."""

    def __init__(self, profile):
        names = [os.getenv("CHROME"), os.getenv("CHROME_PATH"), "chromium", "google-chrome"]
        program = next((name for name in names if name and shutil.which(name)), None)
        if program is None:
            sys.exit("This needs Chromium on the PATH.")

        flags = [
            "--headless",
            "--remote-debugging-pipe",
            f"--user-data-dir={profile}",
            "--window-size=640,480",
            "--disable-background-networking",
            "--disable-dev-shm-usage",
            "--mute-audio",
            "--enable-unsafe-webgpu",
            "--enable-features=Vulkan",
            "--use-vulkan=swiftshader",
            "--use-angle=swiftshader",
            "--use-webgpu-adapter=swiftshader",
        ]
        if os.geteuid() == 0:
            flags.append("--no-sandbox")  # Chromium has no sandbox for root.

        their_input, our_output = os.pipe()
        our_input, their_output = os.pipe()

        def connect_pipes():
            ends = [fcntl.fcntl(end, fcntl.F_DUPFD, 5) for end in (their_input, their_output)]
            os.dup2(ends[0], 3)
            os.dup2(ends[1], 4)

        self.process = subprocess.Popen(
            [program, *flags], preexec_fn=connect_pipes, close_fds=False, stderr=subprocess.DEVNULL
        )
        os.close(their_input)
        os.close(their_output)
        self.input, self.output = open(our_input, "rb"), open(our_output, "wb")
        self.ids = itertools.count(1)
        self.session = {}
        target = self.call("Target.createTarget", url="about:blank")
        self.session = self.call("Target.attachToTarget", flatten=True, **target)

    def call(self, method, **params):
        request = {"id": next(self.ids), "method": method, "params": params, **self.session}
        self.output.write(json.dumps(request).encode() + b"\0")
        self.output.flush()
        reply = self.wait_for("id", request["id"])
        if "error" in reply:
            sys.exit(f"{method}: {reply['error']}")
        return reply["result"]

    def wait_for(self, field, value):
        text = bytearray()
        while byte := self.input.read(1):
            if byte != b"\0":
                text += byte
            elif (message := json.loads(text)).get(field) == value:
                return message
            else:
                text.clear()
        sys.exit("Chromium has gone.")

    def close(self):
        self.output.close()
        try:
            self.process.wait(20)
        except subprocess.TimeoutExpired:
            self.process.kill()


def listen(browser):
    browser.call("Page.navigate", url=serve(os.environ["SITE"]))
    run_once_loaded(browser, "listen()")
    browser.call("Page.reload")
    run_once_loaded(browser, "listenAfterReload()")


def listen_when_held_back(browser):
    """Only the mouse and the keys count as a person's input here, as they do in a real visit."""
    other_site = serve(HERE / "listen").replace("127.0.0.1", "localhost")
    browser.call("Page.navigate", url=other_site)
    browser.wait_for("method", "Page.loadEventFired")
    run(browser, f"showLink('{serve(os.environ['SITE'])}')")
    click(browser, SKY)
    mouse(browser, "mousePressed", SKY)
    browser.wait_for("method", "Page.loadEventFired")
    run(browser, "openFirstCave()")
    mouse(browser, "mouseReleased", SKY)
    run(browser, "expectHeldBack()")

    # The browser refuses a click that no person made.
    run(browser, "click('Listen'), expectHeldBack()")
    click(browser, SKY)
    run(browser, "expectHeard()")

    button = run(browser, "middleOf('.sound')")
    for bring_back in [lambda: click(browser, button), lambda: press_m(browser), lambda: click(browser, SKY)]:
        run(browser, "ear.context.suspend().then(expectHeldBack)")
        bring_back()
        run(browser, "expectHeard()")

    click(browser, button)
    click(browser, SKY)
    run(browser, "expectMuted()")
    run(browser, "ear.context.suspend().then(expectHeldBack)")
    click(browser, button)
    run(browser, "expectHeard()")


def mouse(browser, kind, place):
    browser.call("Input.dispatchMouseEvent", type=kind, button="left", clickCount=1, **place)


def click(browser, place):
    mouse(browser, "mousePressed", place)
    mouse(browser, "mouseReleased", place)


def press_m(browser):
    for kind in ["keyDown", "keyUp"]:
        browser.call("Input.dispatchKeyEvent", type=kind, key="m", code="KeyM", windowsVirtualKeyCode=77)


def run_once_loaded(browser, steps):
    browser.wait_for("method", "Page.loadEventFired")
    run(browser, steps, userGesture=True)


def run(browser, steps, **options):
    outcome = browser.call("Runtime.evaluate", expression=steps, awaitPromise=True, returnByValue=True, **options)
    if "exceptionDetails" in outcome:
        sys.exit(f"{steps}: {outcome['exceptionDetails']['exception']['description']}")
    return outcome["result"].get("value")


signal.signal(signal.SIGALRM, lambda *_: sys.exit("Chromium took too long."))
signal.alarm(LIMIT_SECONDS)
with tempfile.TemporaryDirectory(ignore_cleanup_errors=True) as profile:
    browser = Chromium(profile)
    try:
        browser.call("Page.enable")
        browser.call("Page.addScriptToEvaluateOnNewDocument", source=(HERE / "listen/steps.js").read_text())
        listen_when_held_back(browser)
        listen(browser)
    finally:
        browser.close()
