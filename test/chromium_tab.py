"""What the scripts here share: a tab in Chromium, and a server for the built site."""
import contextlib, functools, http.server, json, os, shutil, signal, subprocess, tempfile, threading, time


class QuietFiles(http.server.SimpleHTTPRequestHandler):
    def log_message(self, *_):
        pass


class Tab:
    """A tab in a new Chromium, which reads commands from descriptor 3 and answers on 4."""

    def __init__(self, profile):
        chromium = os.environ.get("CHROME_PATH") or os.environ.get("CHROME") or "chromium"
        flags = ["--headless", "--remote-debugging-pipe", f"--user-data-dir={profile}"]
        if os.geteuid() == 0:
            flags.append("--no-sandbox")  # Chromium has none for root.
        self.process = subprocess.Popen(
            ["sh", "-c", 'exec "$@" 3<&0 4>&1 >/dev/null 2>&1', "sh", chromium, *flags],
            stdin=subprocess.PIPE, stdout=subprocess.PIPE,
        )
        self.count, self.session = 0, {}
        target = self.call("Target.createTarget", url="about:blank")["result"]
        self.session = self.call("Target.attachToTarget", flatten=True, **target)["result"]

    def call(self, method, **params):
        self.count += 1
        command = {"id": self.count, "method": method, "params": params, **self.session}
        self.process.stdin.write(json.dumps(command).encode() + b"\0")
        self.process.stdin.flush()
        while True:
            message = bytearray()
            while (byte := self.process.stdout.read(1)) != b"\0":
                assert byte, "Chromium has stopped"
                message += byte
            if (reply := json.loads(message)).get("id") == self.count:
                return reply

    def run(self, script):
        reply = self.call("Runtime.evaluate", expression=script, returnByValue=True)
        return reply.get("result", {}).get("result", {}).get("value")

    def expect(self, script, wanted):
        deadline = time.monotonic() + 20
        while (found := self.run(script)) != wanted:
            assert time.monotonic() < deadline, (
                f"{script} is {found!r}, not {wanted!r}. The page says: "
                + repr(self.run("document.body.innerText.slice(0, 200)"))
            )
            time.sleep(0.05)

    def click(self, selector):
        self.run(f"document.querySelector('{selector}').click()")

    def reload(self):
        self.run("window.isStale = true; location.reload()")
        self.expect("'isStale' in window", False)

    def shows(self, address, selector, count):
        self.expect(f"document.querySelectorAll('{selector}').length", count)
        self.expect("location.pathname + location.search", address)
        paths = self.run("[...new Set([...document.links].map(link => link.pathname))]")
        assert paths == [address.split("?")[0]], f"{address} has links to {paths}"

    def close(self):
        self.process.stdin.close()  # Chromium quits when its pipe closes.
        self.process.wait()


@contextlib.contextmanager
def serving(folders):
    """Serves the built site from each folder, and gives a tab and the server's origin."""
    signal.signal(signal.SIGALRM, signal.default_int_handler)
    signal.alarm(180)
    with tempfile.TemporaryDirectory(ignore_cleanup_errors=True) as scratch:
        for folder in folders:
            shutil.copytree(os.environ["SITE"], f"{scratch}/www/{folder}")
        files = functools.partial(QuietFiles, directory=f"{scratch}/www")
        server = http.server.ThreadingHTTPServer(("127.0.0.1", 0), files)
        threading.Thread(target=server.serve_forever, daemon=True).start()
        tab = Tab(f"{scratch}/profile")
        try:
            yield tab, f"http://127.0.0.1:{server.server_port}"
        finally:
            tab.close()
