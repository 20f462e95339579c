#!/usr/bin/env python3
"""Visits the built site once, stops its host, and uses it in a restarted Chromium.

A page test has no real service worker, so only this shows that the page's copy is whole.
"""
import fcntl
import http.server
import json
import os
import pathlib
import select
import shutil
import subprocess
import tempfile
import threading
import time


class Host(http.server.SimpleHTTPRequestHandler):
    def __init__(self, *args):
        super().__init__(*args, directory=os.environ["SITE"])

    # The browser's own cache mustn't be what opens the page.
    def end_headers(self):
        self.send_header("Cache-Control", "no-store")
        super().end_headers()

    def log_message(self, *args):
        pass


def wait_until(what, condition):
    deadline = time.monotonic() + 60
    while not condition():
        assert time.monotonic() < deadline, f"gave up waiting for {what}"
        time.sleep(0.1)


class Browser:
    """One tab, driven by the DevTools protocol, which Chromium speaks on descriptors 3 and 4."""

    def __init__(self, profile, origin):
        self.origin = origin
        (its_input, self.requests), (replies, its_output) = os.pipe(), os.pipe()

        def connect():
            ends = [fcntl.fcntl(end, fcntl.F_DUPFD, 10) for end in (its_input, its_output)]
            os.dup2(ends[0], 3)
            os.dup2(ends[1], 4)

        program = os.environ.get("CHROME_PATH") or shutil.which("chromium")
        assert program, "Put chromium on PATH, or set CHROME_PATH."
        self.process = subprocess.Popen(
            [program, "--headless", "--no-sandbox", "--disable-background-networking",
             "--remote-debugging-pipe", "--window-size=1280,1000", f"--user-data-dir={profile}"],
            preexec_fn=connect, close_fds=False, stderr=subprocess.DEVNULL)
        os.close(its_input)
        os.close(its_output)
        self.replies, self.unread, self.count, self.session = replies, b"", 0, {}

    def __enter__(self):
        tab = self.call("Target.createTarget", url="about:blank")
        self.session = self.call("Target.attachToTarget", flatten=True, **tab)
        return self

    def __exit__(self, *failure):
        self.session = {}
        try:
            self.call("Browser.close")
            self.process.wait(60)
        finally:
            self.process.kill()

    def call(self, method, **params):
        self.count += 1
        request = {"id": self.count, "method": method, "params": params, **self.session}
        os.write(self.requests, json.dumps(request).encode() + b"\0")
        while True:
            while b"\0" not in self.unread:
                assert select.select([self.replies], [], [], 60)[0], f"no answer to {method}"
                more = os.read(self.replies, 65536)
                assert more, "Chromium has gone"
                self.unread += more
            text, self.unread = self.unread.split(b"\0", 1)
            reply = json.loads(text)
            if reply.get("id") == self.count:
                assert "error" not in reply, reply
                return reply["result"]

    def run(self, script):
        return self.call("Runtime.evaluate", expression=script, returnByValue=True)["result"].get("value")

    def expect(self, words):
        wait_until(words, lambda: words in (self.run("document.body?.innerText") or ""))

    def visit(self, path):
        failure = self.call("Page.navigate", url=self.origin + path).get("errorText")
        assert not failure, f"{path} gave the browser's error page: {failure}"
        self.expect("Needs attention")

    def click(self, label):
        find = f"""[...document.querySelectorAll("button, [role=tab], [role=menuitem]")].find(
            control => control.checkVisibility() && control.innerText.trim() == {json.dumps(label)}
        )?.getBoundingClientRect().toJSON()"""
        wait_until(label, lambda: self.run(find))
        box = self.run(find)
        for step in ["mousePressed", "mouseReleased"]:
            self.call("Input.dispatchMouseEvent", type=step, button="left", clickCount=1,
                      x=box["x"] + box["width"] / 2, y=box["y"] + box["height"] / 2)

    def enter(self, label, text):
        self.run(f"""document.querySelector('[aria-label="{label}"]').select()""")
        self.call("Input.insertText", text=text)
        self.run("document.activeElement.blur()")


def visit_once(profile):
    """Returns the address of the host, which has stopped by then."""
    host = http.server.ThreadingHTTPServer(("127.0.0.1", 0), Host)
    origin = f"http://127.0.0.1:{host.server_port}"
    with Browser(profile, origin) as tab:
        threading.Thread(target=host.serve_forever, daemon=True).start()
        tab.visit("/")
        wait_until("the page to keep a copy", lambda: tab.run("!!navigator.serviceWorker.controller"))
    host.shutdown()
    host.server_close()
    return origin


def work_without_a_signal(profile, origin, downloads):
    with Browser(profile, origin) as tab:
        tab.visit("/")
        tab.enter("Maize in the warehouse", "7")
        for path in ["/index.html", "/#attention", "/?from=a-message"]:
            tab.visit(path)
            tab.expect("7 sacks to send")

        for screen, words in [
            ("Pack by pack", "Play"),
            ("Loading lists", "Loading list: Esperança"),
            ("Shortfalls", "Before the boat comes"),
        ]:
            tab.click(screen)
            tab.expect(words)

        tab.call("Browser.setDownloadBehavior", behavior="allow", downloadPath=str(downloads))
        tab.click("Download")
        tab.click("The allocations, for a spreadsheet")
        wait_until("the CSV", lambda: list(downloads.glob("rations-*.csv")))

        for button in ["Ration sheet", "New", "Empty sheet", "Replace"]:
            tab.click(button)
        tab.expect("Add a shelter, and then type along its row.")


if __name__ == "__main__":
    with tempfile.TemporaryDirectory(ignore_cleanup_errors=True) as folder:
        origin = visit_once(f"{folder}/profile")
        work_without_a_signal(f"{folder}/profile", origin, pathlib.Path(folder))
