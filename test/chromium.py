# Drives the built site in Chromium, for what a page test can't do: slow the processor, press
# without waiting for the page, and crash the graphics.
import contextlib, functools, http.server, json, os, shutil, subprocess, tempfile, threading, time

# A control is named by its label, by its text, or in the book by its title.
FIND = """(name => [...document.querySelectorAll("button")].find(button =>
  [button.ariaLabel, button.textContent, button.querySelector("strong")?.textContent]
    .includes(name)))"""


class QuietFiles(http.server.SimpleHTTPRequestHandler):
    def log_message(self, *_):
        pass


class Tab:
    def __init__(self, process, address):
        self.process, self.address = process, address
        self.calls, self.unread, self.session = 0, b"", None
        target = self.call("Target.createTarget", url="about:blank")
        self.session = self.call("Target.attachToTarget", flatten=True, **target)["sessionId"]

    def send(self, method, **params):
        """Starts a DevTools command, and doesn't wait for it."""
        self.calls += 1
        message = {"id": self.calls, "method": method, "params": params}
        if self.session and not method.startswith("Browser."):
            message["sessionId"] = self.session
        self.process.stdin.write(json.dumps(message).encode() + b"\0")
        self.process.stdin.flush()

    def call(self, method, **params):
        self.send(method, **params)
        while True:
            while b"\0" not in self.unread:
                more = self.process.stdout.read1()
                assert more, "Chromium has stopped"
                self.unread += more
            text, self.unread = self.unread.split(b"\0", 1)
            reply = json.loads(text)
            assert "error" not in reply, reply
            if reply.get("id") == self.calls:
                return reply["result"]

    def value(self, script):
        reply = self.call(
            "Runtime.evaluate", expression=script, awaitPromise=True, returnByValue=True
        )
        assert "exceptionDetails" not in reply, (script, reply)
        return reply["result"].get("value")

    def wait_until(self, script):
        deadline = time.monotonic() + 60
        while not self.value(f"Boolean({script})"):
            assert time.monotonic() < deadline, f"This never came true: {script}"
            time.sleep(0.05)

    def settle(self):
        self.value("new Promise(done => requestAnimationFrame(() => requestAnimationFrame(done)))")

    def resize(self, width, height, is_phone=False):
        self.call(
            "Emulation.setDeviceMetricsOverride",
            width=width, height=height, deviceScaleFactor=1, mobile=is_phone,
        )
        self.call("Emulation.setTouchEmulationEnabled", enabled=is_phone)

    def reduce_motion(self):
        feature = {"name": "prefers-reduced-motion", "value": "reduce"}
        self.call("Emulation.setEmulatedMedia", features=[feature])

    def visit(self):
        self.call("Page.navigate", url=self.address)
        self.wait_until('document.querySelector("#in-hand")')

    def play(self, *names):
        """Presses each control as a key would, once it's there."""
        for name in names:
            self.wait_until(f"{FIND}({json.dumps(name)})")
            self.value(f"{FIND}({json.dumps(name)}).click()")
            self.settle()

    def middle(self, name):
        """Scrolls a control into view, and says where it is."""
        return self.value(f"""{{
          const control = {FIND}({json.dumps(name)});
          control.scrollIntoView({{ block: "nearest" }});
          const box = control.getBoundingClientRect();
          [box.x + box.width / 2, box.y + box.height / 2]
        }}""")

    def work(self):
        """The flower's name, the count, and the rod in hand."""
        return self.value("""[
          document.querySelector("h2").textContent,
          document.querySelector(".counts dd")?.textContent,
          document.querySelector("#in-hand")?.ariaLabel,
        ]""")


@contextlib.contextmanager
def open_tab(*flags):
    files = functools.partial(QuietFiles, directory=os.environ["SITE"])
    server = http.server.ThreadingHTTPServer(("127.0.0.1", 0), files)
    threading.Thread(target=server.serve_forever, daemon=True).start()
    program = os.environ.get("CHROME_PATH") or os.environ.get("CHROME") or shutil.which("chromium")
    with tempfile.TemporaryDirectory(ignore_cleanup_errors=True) as profile:
        # Chromium takes its commands from descriptor 3, and answers on 4.
        process = subprocess.Popen(
            ["sh", "-c", 'exec "$@" 3<&0 4>&1 >/dev/null', "sh", program, "--headless",
             "--no-sandbox", "--remote-debugging-pipe", f"--user-data-dir={profile}", *flags],
            stdin=subprocess.PIPE, stdout=subprocess.PIPE, stderr=subprocess.DEVNULL,
        )
        try:
            yield Tab(process, f"http://127.0.0.1:{server.server_port}/")
        finally:
            process.terminate()
            process.wait()


def expect(found, wanted):
    assert found == wanted, f"Expected {wanted}, but found {found}"
