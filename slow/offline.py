#!/usr/bin/env python3
"""Checks that the page goes on working once its server has gone. Run it from the project's top.

A page test's workers always load, so this drives a real Chromium, by its DevTools pipe.
"""
import json
import os
import re
import signal
import subprocess
import tempfile
import time


class Tab:
    def __init__(self, profile):
        self.browser = subprocess.Popen(
            ["sh", "-c", 'exec "$@" 3<&0 4>&1 >&2', "sh", os.environ.get("CHROME_PATH", "chromium"),
             "--headless", "--no-sandbox", "--remote-debugging-pipe", f"--user-data-dir={profile}"],
            stdin=subprocess.PIPE, stdout=subprocess.PIPE, stderr=subprocess.DEVNULL, bufsize=0)
        self.session = {}

    def call(self, method, **params):
        request = {"id": 1, "method": method, "params": params, **self.session}
        self.browser.stdin.write(json.dumps(request).encode() + b"\0")
        while True:
            message = b""
            while (byte := self.browser.stdout.read(1)) not in (b"\0", b""):
                message += byte
            if "id" in (reply := json.loads(message)):
                return reply["result"]

    def visit(self, address):
        target = self.call("Target.createTarget", url=address)
        self.session = self.call("Target.attachToTarget", flatten=True, **target)

    def run(self, script):
        return self.call("Runtime.evaluate", expression=script)["result"].get("value")

    def click(self, selector):
        self.run(f"document.querySelector({selector!r}).click()")

    def press(self, *keys):
        self.run("document.querySelector('canvas').focus()")
        for key in keys:
            self.call("Input.dispatchKeyEvent", type="keyDown", key=key)

    def wait_for(self, selector):
        deadline = time.monotonic() + 60
        while not self.run(f"!!document.querySelector({selector!r})"):
            assert time.monotonic() < deadline, f"{selector} never appeared"
            time.sleep(0.1)

    def wait_for_new_advice(self):
        self.wait_for(".bands:not(:has(.best))")
        self.wait_for(".gap.best")


def use(tab):
    """Asks for each kind of answer that a worker gives."""
    for control in [".gap.best", ".ready-made button:last-child"]:
        tab.click(control)
        tab.wait_for_new_advice()

    tab.run("""const slider = document.querySelector('.step-off input');
               slider.value = 60;
               slider.dispatchEvent(new Event('input', { bubbles: true }))""")
    tab.wait_for_new_advice()

    tab.press("Enter", "ArrowUp", "ArrowUp", "Enter")
    tab.wait_for_new_advice()
    tab.press(" ")
    tab.wait_for(".story")

    # A plan that's left as soon as it's pinned has to be worked out by itself.
    tab.run("""for (const control of ['.ready-made button', '.pinning button', '.own button'])
                 document.querySelector(control).click()""")
    tab.wait_for("#most-helped:enabled")


def stop(server):
    if server.poll() is None:
        os.killpg(server.pid, signal.SIGTERM)
        server.wait()


with tempfile.TemporaryDirectory(ignore_cleanup_errors=True) as profile:
    tab = Tab(profile)
    server = subprocess.Popen(["stet", "run"], stdout=subprocess.PIPE, stderr=subprocess.STDOUT,
                              text=True, start_new_session=True)
    try:
        tab.visit(next(found[0] for line in server.stdout if (found := re.search(r"http\S+", line))))
        tab.wait_for(".gap.best")
        stop(server)
        use(tab)
        print("ok")
    finally:
        stop(server)
        tab.browser.terminate()
        tab.browser.wait()
