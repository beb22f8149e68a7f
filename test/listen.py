#!/usr/bin/env python3
"""Listens to the built site in Chromium.

A page test can't hear the browser's audio thread, so speaker.tests stops at the Loudspeaker port.
This covers the rest of the way, with the steps in common/steps.js.
"""
import os

from common.chromium import HERE, open_browser, run, serve

SKY = {"x": 600, "y": 60}


def listen(browser):
    browser.call("Page.navigate", url=serve(os.environ["SITE"]))
    run_once_loaded(browser, "listen()")
    browser.call("Page.reload")
    run_once_loaded(browser, "listenAfterReload()")


def listen_when_held_back(browser):
    """Only the mouse and the keys count as a person's input here, as they do in a real visit."""
    other_site = serve(HERE).replace("127.0.0.1", "localhost")
    browser.call("Page.navigate", url=other_site)
    browser.wait_for("method", "Page.loadEventFired")
    run(browser, f"showLink('{serve(os.environ['SITE'])}')")
    click(browser, SKY)
    mouse(browser, "mousePressed", SKY)
    browser.wait_for("method", "Page.loadEventFired")
    run(browser, "openFirstCave()")
    mouse(browser, "mouseReleased", SKY)
    run(browser, "expectHeldBack()")

    # The browser refuses a click that no person made.
    run(browser, "click('Listen'), expectHeldBack()")
    click(browser, SKY)
    run(browser, "expectHeard()")

    button = run(browser, "middleOf('.sound')")
    for bring_back in [lambda: click(browser, button), lambda: press_m(browser), lambda: click(browser, SKY)]:
        run(browser, "ear.context.suspend().then(expectHeldBack)")
        bring_back()
        run(browser, "expectHeard()")

    click(browser, button)
    click(browser, SKY)
    run(browser, "expectMuted()")
    run(browser, "ear.context.suspend().then(expectHeldBack)")
    click(browser, button)
    run(browser, "expectHeard()")


def mouse(browser, kind, place):
    browser.call("Input.dispatchMouseEvent", type=kind, button="left", clickCount=1, **place)


def click(browser, place):
    mouse(browser, "mousePressed", place)
    mouse(browser, "mouseReleased", place)


def press_m(browser):
    for kind in ["keyDown", "keyUp"]:
        browser.call("Input.dispatchKeyEvent", type=kind, key="m", code="KeyM", windowsVirtualKeyCode=77)


def run_once_loaded(browser, steps):
    browser.wait_for("method", "Page.loadEventFired")
    run(browser, steps, userGesture=True)


with open_browser() as browser:
    listen_when_held_back(browser)
    listen(browser)
