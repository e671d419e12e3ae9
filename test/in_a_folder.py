#!/usr/bin/env python3
"""Serves the built site from a folder, and uses it in Chromium.

A page test can't do this, since it always serves the site from the top.
"""
import functools, http.server, json, os, shutil, signal, subprocess, tempfile, threading, time


class QuietFiles(http.server.SimpleHTTPRequestHandler):
    def log_message(self, *_):
        pass


class Tab:
    """A tab in a new Chromium, which reads commands from descriptor 3 and answers on 4."""

    def __init__(self, profile):
        chromium = os.environ.get("CHROME_PATH") or os.environ.get("CHROME") or "chromium"
        flags = ["--headless", "--remote-debugging-pipe", f"--user-data-dir={profile}"]
        if os.geteuid() == 0:
            flags.append("--no-sandbox")  # Chromium has none for root.
        self.process = subprocess.Popen(
            ["sh", "-c", 'exec "$@" 3<&0 4>&1 >/dev/null 2>&1', "sh", chromium, *flags],
            stdin=subprocess.PIPE, stdout=subprocess.PIPE,
        )
        self.count, self.session = 0, {}
        target = self.call("Target.createTarget", url="about:blank")["result"]
        self.session = self.call("Target.attachToTarget", flatten=True, **target)["result"]

    def call(self, method, **params):
        self.count += 1
        command = {"id": self.count, "method": method, "params": params, **self.session}
        self.process.stdin.write(json.dumps(command).encode() + b"\0")
        self.process.stdin.flush()
        while True:
            message = bytearray()
            while (byte := self.process.stdout.read(1)) != b"\0":
                assert byte, "Chromium has stopped"
                message += byte
            if (reply := json.loads(message)).get("id") == self.count:
                return reply

    def run(self, script):
        reply = self.call("Runtime.evaluate", expression=script, returnByValue=True)
        return reply.get("result", {}).get("result", {}).get("value")

    def expect(self, script, wanted):
        deadline = time.monotonic() + 20
        while (found := self.run(script)) != wanted:
            assert time.monotonic() < deadline, (
                f"{script} is {found!r}, not {wanted!r}. The page says: "
                + repr(self.run("document.body.innerText.slice(0, 200)"))
            )
            time.sleep(0.05)

    def click(self, selector):
        self.run(f"document.querySelector('{selector}').click()")

    def reload(self):
        self.run("window.isStale = true; location.reload()")
        self.expect("'isStale' in window", False)

    def shows(self, address, selector, count):
        self.expect(f"document.querySelectorAll('{selector}').length", count)
        self.expect("location.pathname + location.search", address)
        paths = self.run("[...new Set([...document.links].map(link => link.pathname))]")
        assert paths == [address.split("?")[0]], f"{address} has links to {paths}"

    def close(self):
        self.process.stdin.close()  # Chromium quits when its pipe closes.
        self.process.wait()


def walk_through(tab, origin, page):
    tab.call("Storage.clearDataForOrigin", origin=origin, storageTypes="local_storage")
    tab.call("Page.navigate", url=origin + page)
    tab.shows(page, ".reports li", 15)
    tab.click(".action-bar .primary")
    tab.shows(page + "?report=4", ".reports li", 12)
    tab.click("nav a:nth-child(2)")
    tab.shows(page + "?screen=stores", ".door", 6)
    tab.reload()
    tab.shows(page + "?screen=stores", ".door", 6)
    tab.click('[aria-label="Edit Northgate"]')
    tab.shows(page + "?screen=stores&store=Northgate", ".door", 1)
    tab.run("history.back()")
    tab.shows(page + "?screen=stores", ".door", 6)
    tab.click("nav a:nth-child(3)")
    tab.shows(page + "?screen=sales", ".drop-zone", 1)
    tab.click("nav a:nth-child(1)")
    tab.shows(page, ".reports li", 12)


signal.signal(signal.SIGALRM, signal.default_int_handler)
signal.alarm(180)
with tempfile.TemporaryDirectory(ignore_cleanup_errors=True) as scratch:
    for folder in ["hours", "our shop/hours"]:
        shutil.copytree(os.environ["SITE"], f"{scratch}/www/{folder}")
    files = functools.partial(QuietFiles, directory=f"{scratch}/www")
    server = http.server.ThreadingHTTPServer(("127.0.0.1", 0), files)
    threading.Thread(target=server.serve_forever, daemon=True).start()
    tab = Tab(f"{scratch}/profile")
    try:
        for page in ["/hours/", "/our%20shop/hours/index.html"]:
            walk_through(tab, f"http://127.0.0.1:{server.server_port}", page)
    finally:
        tab.close()
