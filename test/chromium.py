"""Serves the built site, and drives it in a Chromium that draws its canvases on a GPU."""

import functools
import http.server
import json
import os
import select
import shutil
import subprocess
import tempfile
import threading
import time

PROGRAM = os.environ.get("CHROME") or os.environ.get("CHROME_PATH") or shutil.which("chromium")

# The GPU is a software one, and Chromium goes on using it however often it's crashed.
FLAGS = """--headless --no-sandbox --no-first-run --remote-debugging-pipe --window-size=1280,900
    --use-gl=angle --use-angle=swiftshader --enable-unsafe-swiftshader --ignore-gpu-blocklist
    --enable-gpu-rasterization --disable-gpu-process-crash-limit""".split()


class QuietHandler(http.server.SimpleHTTPRequestHandler):
    def log_message(self, *_):
        pass


class Browser:
    def __enter__(self):
        handler = functools.partial(QuietHandler, directory=os.environ["SITE"])
        self.server = http.server.ThreadingHTTPServer(("127.0.0.1", 0), handler)
        threading.Thread(target=self.server.serve_forever, daemon=True).start()
        self.address = f"http://127.0.0.1:{self.server.server_port}"
        self.folder = tempfile.mkdtemp()
        self.last_id, self.unread = 0, b""

        # Chromium reads its orders from descriptor 3, and answers on 4.
        command = ["sh", "-c", 'exec "$@" 3<&0 4>&1 </dev/null >/dev/null 2>&1', "sh", PROGRAM]
        self.process = subprocess.Popen(
            [*command, *FLAGS, f"--user-data-dir={self.folder}"],
            stdin=subprocess.PIPE, stdout=subprocess.PIPE, bufsize=0)
        return self

    def __exit__(self, *_):
        self.process.terminate()
        self.process.wait()
        self.server.shutdown()
        shutil.rmtree(self.folder, ignore_errors=True)

    def call(self, method, session=None, **params):
        self.last_id += 1
        order = {"id": self.last_id, "method": method, "params": params}
        if session:
            order["sessionId"] = session
        self.process.stdin.write(json.dumps(order).encode() + b"\0")
        while True:
            while b"\0" not in self.unread:
                assert select.select([self.process.stdout], [], [], 120)[0], f"no answer to {method}"
                more = self.process.stdout.read(1 << 20)
                assert more, "Chromium has gone"
                self.unread += more
            text, self.unread = self.unread.split(b"\0", 1)
            answer = json.loads(text)
            if answer.get("id") == self.last_id:
                assert "error" not in answer, answer
                return answer["result"]

    def open_tab(self):
        target = self.call("Target.createTarget", url="about:blank")["targetId"]
        session = self.call("Target.attachToTarget", targetId=target, flatten=True)["sessionId"]
        return Tab(self, session)


class Tab:
    def __init__(self, browser, session):
        self.browser, self.session = browser, session

    def call(self, method, **params):
        return self.browser.call(method, self.session, **params)

    def run(self, script):
        answer = self.call("Runtime.evaluate", expression=script, returnByValue=True, awaitPromise=True)
        assert "exceptionDetails" not in answer, answer
        return answer["result"].get("value")

    def visit(self, path):
        self.call("Page.navigate", url=self.browser.address + path)
        address = json.dumps(self.browser.address + path)
        wait_for(f"{path} to load",
                 lambda: self.run(f"location.href == {address} && document.readyState == 'complete'"))

    def click(self, label):
        button = f"""[...document.querySelectorAll("button:enabled")]
            .findLast(it => (it.ariaLabel ?? it.textContent) == {json.dumps(label)})"""
        wait_for(f"the button {label}", lambda: self.run(f"!!{button}"))
        self.run(f"{button}.click()")

    def shows(self, text):
        return self.run(f"document.body.innerText.includes({json.dumps(text)})")


def wait_for(what, condition, seconds=60):
    """Gives the condition's value as soon as that's true."""
    deadline = time.monotonic() + seconds
    while not (value := condition()):
        assert time.monotonic() < deadline, f"waited {seconds} s for {what}"
        time.sleep(0.1)
    return value
