"""Plays the built site in a real Chromium, which a script can crash as a page test can't."""
import base64
import contextlib
import functools
import http.server
import json
import os
import select
import shutil
import signal
import subprocess
import tempfile
import threading
import time

# How many seconds anything may take before it counts as never happening.
PATIENCE = 60

# A canvas is lost in a restart only if it's on the GPU, so these give one that's made in software.
GPU_FLAGS = [
    "--enable-gpu",
    "--use-gl=angle",
    "--use-angle=swiftshader",
    "--enable-unsafe-swiftshader",
    "--ignore-gpu-blocklist",
    "--disable-gpu-process-crash-limit",
]


def wait_until(what, condition):
    deadline = time.monotonic() + PATIENCE
    while not condition():
        assert time.monotonic() < deadline, f"gave up waiting until {what}"
        time.sleep(0.05)


class QuietHandler(http.server.SimpleHTTPRequestHandler):
    def log_message(self, *_):
        pass


class Browser:
    """A new profile with nothing saved, and a server for the site. Use it in a `with`."""

    def __init__(self, flags=()):
        self.flags = flags
        self.last_id = 0

    def __enter__(self):
        handler = functools.partial(QuietHandler, directory=os.environ["SITE"])
        self.server = http.server.ThreadingHTTPServer(("127.0.0.1", 0), handler)
        threading.Thread(target=self.server.serve_forever, daemon=True).start()
        self.profile = tempfile.mkdtemp(prefix="honey-")
        self.start()
        return self

    def __exit__(self, *_):
        self.kill()
        self.server.shutdown()
        shutil.rmtree(self.profile, ignore_errors=True)

    def start(self):
        program = os.environ.get("CHROME") or os.environ.get("CHROME_PATH") or "chromium"
        flags = ["--headless", "--remote-debugging-pipe", f"--user-data-dir={self.profile}"]
        flags += ["--no-first-run", "--disable-background-networking", "--mute-audio"]
        flags += ["--hide-scrollbars", *self.flags]
        if os.getuid() == 0:
            flags.append("--no-sandbox")  # Chromium won't start as root without this.

        # Chromium reads commands from descriptor 3 and answers on 4. It quits if they're closed.
        self.process = subprocess.Popen(
            ["sh", "-c", 'exec "$@" 3<&0 4>&1 </dev/null >/dev/null 2>&1', "sh", program, *flags],
            stdin=subprocess.PIPE,
            stdout=subprocess.PIPE,
            bufsize=0,
            start_new_session=True,
            env={**os.environ, "TMPDIR": self.profile},
        )
        self.unread = b""

    def kill(self):
        os.killpg(self.process.pid, signal.SIGKILL)
        self.process.wait()

    def send(self, method, session=None, **params):
        self.last_id += 1
        command = {"id": self.last_id, "method": method, "params": params}
        if session:
            command["sessionId"] = session
        self.process.stdin.write(json.dumps(command).encode() + b"\0")
        while (reply := self.receive()).get("id") != self.last_id:
            pass
        assert "error" not in reply, f"{method}: {reply['error']}"
        return reply["result"]

    def receive(self):
        while b"\0" not in self.unread:
            assert select.select([self.process.stdout], [], [], PATIENCE)[0], "Chromium has hung"
            more = self.process.stdout.read(1 << 20)
            assert more, "Chromium has quit, or wasn't found"
            self.unread += more
        message, self.unread = self.unread.split(b"\0", 1)
        return json.loads(message)

    def open(self, query="", size=(1280, 800)):
        tab = Tab(self)
        tab.resize(*size)
        tab.send("Page.navigate", url=f"http://127.0.0.1:{self.server.server_port}/{query}")
        tab.wait_for(" honey")
        return tab

    def restart_graphics(self):
        crashed = self.gpu_processes()
        self.send("Browser.crashGpuProcess")
        wait_until("the graphics restart", lambda: self.gpu_processes() - crashed)

    def gpu_processes(self):
        processes = self.send("SystemInfo.getProcessInfo")["processInfo"]
        return {process["id"] for process in processes if process["type"] == "GPU"}


class Tab:
    """Each has its own window, so that none hides another."""

    def __init__(self, browser):
        target = browser.send("Target.createTarget", url="about:blank", newWindow=True)["targetId"]
        session = browser.send("Target.attachToTarget", targetId=target, flatten=True)["sessionId"]
        self.send = functools.partial(browser.send, session=session)
        self.close = functools.partial(browser.send, "Target.closeTarget", targetId=target)

    def resize(self, width, height, pixel_ratio=1):
        size = {"width": width, "height": height, "deviceScaleFactor": pixel_ratio}
        self.send("Emulation.setDeviceMetricsOverride", mobile=False, **size)

    def set_hidden(self, is_hidden):
        window = self.send("Browser.getWindowForTarget")["windowId"]
        state = "minimized" if is_hidden else "normal"
        self.send("Browser.setWindowBounds", windowId=window, bounds={"windowState": state})
        wait_until(f"the window is {state}", lambda: self.run("document.hidden") == is_hidden)

    def run(self, script):
        reply = self.send("Runtime.evaluate", expression=script, returnByValue=True, awaitPromise=True)
        assert "exceptionDetails" not in reply, f"{script}: {reply['result'].get('description')}"
        return reply["result"].get("value")

    def shows(self, text):
        return text in (self.run("document.body?.innerText") or "")

    def wait_for(self, text):
        wait_until(f"'{text}' shows", lambda: self.shows(text))

    def press(self, keys):
        for key in keys:
            for kind in ["keyDown", "keyUp"]:
                self.send("Input.dispatchKeyEvent", type=kind, key=key, code=f"Key{key.upper()}")

    def click(self, label):
        self.run(f"""[...document.querySelectorAll("button")]
            .find(button => (button.ariaLabel ?? button.innerText).startsWith("{label}")).click()""")

    def rest(self):
        """Waits for any frames to finish gliding, and to be painted."""
        self.run("new Promise(done => setTimeout(done, 800))")
        for _ in range(3):
            self.run("new Promise(requestAnimationFrame)")

    @contextlib.contextmanager
    def losing_canvas(self):
        """Waits for the browser to give back the canvas that the block makes it lose."""
        self.run("""window.isRestored = false
            document.addEventListener("contextrestored", () => isRestored = true, true)""")
        yield
        wait_until("the browser restores the canvas", lambda: self.run("isRestored"))

    def picture(self):
        """The canvas as a PNG. It's taken from the screen, since reading a canvas's own pixels can
        move it off the GPU."""
        box = self.run("document.querySelector('canvas').getBoundingClientRect().toJSON()")
        clip = {side: box[side] for side in ["x", "y", "width", "height"]}
        shot = self.send("Page.captureScreenshot", clip={**clip, "scale": 1}, optimizeForSpeed=True)
        return base64.b64decode(shot["data"])
