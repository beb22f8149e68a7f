#!/usr/bin/env python3
"""Looks at the names with each font size in Chromium's settings, which a page test can't change."""
import os

from common.chromium import open_browser, run, serve

with open_browser() as browser:
    browser.call("Emulation.setDeviceMetricsOverride", width=1200, height=750, deviceScaleFactor=1, mobile=False)
    browser.call("Page.navigate", url=serve(os.environ["SITE"]))
    browser.wait_for("method", "Page.loadEventFired")
    run(browser, "aimEveryCave()")
    for size in range(16, 25):
        browser.call("Page.setFontSizes", fontSizes={"standard": size})
        run(browser, f"expectNamesApart({size})")
