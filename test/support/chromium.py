"""Drives a headless Chromium through its debugging pipe."""
import base64
import contextlib
import json
import os
import shutil
import subprocess
import tempfile
import time

PROGRAM = next(filter(None, map(shutil.which, ["chromium", "chromium-browser", "google-chrome"])), None)


class Tab:
    def __init__(self, commands, replies):
        self.commands, self.replies, self.unread, self.last_id = commands, replies, b"", 0
        self.session = {}
        target = self.send("Target.createTarget", url="about:blank")
        self.session = self.send("Target.attachToTarget", **target, flatten=True)

    def send(self, method, **params):
        self.last_id += 1
        command = {"id": self.last_id, "method": method, "params": params, **self.session}
        self.commands.write(json.dumps(command).encode() + b"\0")
        self.commands.flush()
        while True:
            while b"\0" not in self.unread:
                more = self.replies.read1()
                assert more, "Chromium has stopped"
                self.unread += more
            message, self.unread = self.unread.split(b"\0", 1)
            reply = json.loads(message)
            if reply.get("id") == self.last_id:
                assert "error" not in reply, reply
                return reply["result"]

    def run(self, script):
        reply = self.send("Runtime.evaluate", expression=script, returnByValue=True, awaitPromise=True)
        assert "exceptionDetails" not in reply, reply
        return reply["result"].get("value")

    def visit(self, url, until):
        """Waits for an element that matches `until`."""
        self.send("Page.navigate", url=url)
        for _ in range(600):
            if self.run(f"document.querySelector({json.dumps(until)}) != null"):
                return
            time.sleep(0.05)
        raise AssertionError(f"{url} has no {until}")

    def resize(self, width, height, media="screen"):
        self.send("Emulation.setEmulatedMedia", media=media)
        size = {"width": width, "height": height, "deviceScaleFactor": 1, "mobile": False}
        self.send("Emulation.setDeviceMetricsOverride", **size)
        self.run("new Promise(done => requestAnimationFrame(() => requestAnimationFrame(done)))")

    def pdf(self, width, height):
        """The paper's size is in inches, and it has the default margins."""
        self.send("Emulation.setEmulatedMedia", media="")
        reply = self.send("Page.printToPDF", paperWidth=width, paperHeight=height, generateTaggedPDF=True)
        return base64.b64decode(reply["data"])


@contextlib.contextmanager
def open_tab():
    (its_input, commands), (replies, its_output) = os.pipe(), os.pipe()
    with tempfile.TemporaryDirectory(ignore_cleanup_errors=True) as profile:
        # It only opens the app's own pages, and its sandbox won't start for root.
        flags = ["--headless", "--no-sandbox", "--remote-debugging-pipe", f"--user-data-dir={profile}"]
        # Chromium wants the pipes as descriptors 3 and 4.
        shell = 'exec "$@" 3<&0 4>&1 </dev/null >/dev/null'
        browser = subprocess.Popen(
            ["sh", "-c", shell, "sh", PROGRAM, *flags],
            stdin=its_input, stdout=its_output, stderr=subprocess.DEVNULL,
        )
        os.close(its_input)
        os.close(its_output)
        try:
            yield Tab(open(commands, "wb"), open(replies, "rb"))
        finally:
            browser.terminate()
            browser.wait()
