"""Serves the built site on the loopback address, and drives Chromium through its debugging pipe."""
import contextlib
import functools
import http.server
import json
import os
import shutil
import subprocess
import tempfile
import threading

# The page's tasks may run as late as the next frame.
SETTLE = "new Promise(done => requestAnimationFrame(() => setTimeout(done)))"


class QuietHandler(http.server.SimpleHTTPRequestHandler):
    def log_message(self, *_):
        pass


@contextlib.contextmanager
def serve(folder):
    handler = functools.partial(QuietHandler, directory=folder)
    with http.server.ThreadingHTTPServer(("127.0.0.1", 0), handler) as server:
        threading.Thread(target=server.serve_forever, daemon=True).start()
        yield f"http://127.0.0.1:{server.server_port}/"
        server.shutdown()


def find_program():
    names = [os.environ.get("CHROME_PATH"), "chromium", "chromium-browser", "google-chrome"]
    for name in filter(None, names):
        if program := shutil.which(name):
            return program
    raise SystemExit("Chromium wasn't found on PATH, or by CHROME_PATH.")


@contextlib.contextmanager
def launch():
    with tempfile.TemporaryDirectory(ignore_cleanup_errors=True) as profile:
        flags = ["--headless", "--remote-debugging-pipe", f"--user-data-dir={profile}"]
        flags.append("--autoplay-policy=document-user-activation-required")
        if os.geteuid() == 0:
            flags.append("--no-sandbox")  # Chromium can't have its sandbox as root.
        # Chromium reads commands from descriptor 3, and answers on 4.
        command = ["sh", "-c", 'exec "$@" 3<&0 4>&1 >/dev/null 2>&1', "sh", find_program(), *flags]
        with subprocess.Popen(command, stdin=subprocess.PIPE, stdout=subprocess.PIPE) as process:
            try:
                yield Browser(process)
            finally:
                process.terminate()


class Browser:
    def __init__(self, process):
        self.process = process
        self.unread = b""
        self.events = []
        self.last_id = 0

    def receive(self):
        while b"\0" not in self.unread:
            more = self.process.stdout.read1()
            if not more:
                raise SystemExit("Chromium stopped.")
            self.unread += more
        message, self.unread = self.unread.split(b"\0", 1)
        return json.loads(message)

    def call(self, method, session=None, **params):
        self.last_id += 1
        message = {"id": self.last_id, "method": method, "params": params}
        if session:
            message["sessionId"] = session
        self.process.stdin.write(json.dumps(message).encode() + b"\0")
        self.process.stdin.flush()
        while (reply := self.receive()).get("id") != self.last_id:
            self.events.append(reply)
        assert "error" not in reply, f"{method}: {reply}"
        return reply["result"]


class Tab:
    def __init__(self, browser, address, first_script):
        self.browser = browser
        self.target = browser.call("Target.createTarget", url="about:blank")["targetId"]
        attached = browser.call("Target.attachToTarget", targetId=self.target, flatten=True)
        self.session = attached["sessionId"]
        self.call("Page.enable")
        self.call("Page.addScriptToEvaluateOnNewDocument", source=first_script)
        self.call("Page.setLifecycleEventsEnabled", enabled=True)
        loader = self.call("Page.navigate", url=address)["loaderId"]
        is_load = lambda params: params.get("loaderId") == loader and params.get("name") == "load"
        while not any(is_load(event.get("params", {})) for event in browser.events):
            browser.events.append(browser.receive())

    def call(self, method, **params):
        return self.browser.call(method, self.session, **params)

    def run(self, script):
        reply = self.call(
            "Runtime.evaluate", expression=script, awaitPromise=True, returnByValue=True
        )
        assert "exceptionDetails" not in reply, reply["exceptionDetails"]["text"]
        return reply["result"].get("value")

    def read(self, expression):
        """Lets the page catch up first."""
        return self.run(f"{SETTLE}.then(() => {expression})")

    def texts(self, selector):
        return self.read(f"[...document.querySelectorAll('{selector}')].map(it => it.textContent)")

    def wait_for(self, selector):
        while not self.texts(selector):
            pass

    def close(self):
        self.browser.call("Target.closeTarget", targetId=self.target)
