"""The built page in plain Chromium, in real time, for what the test tabs can't show."""
import functools, http.server, json, os, shutil, subprocess, tempfile, threading, time

# The GPU is drawn in software, so the drawing is skipped. Frames can be held back, as a slow
# computer's are.
PRELUDE = """
GPURenderPassEncoder.prototype.draw = GPURenderPassEncoder.prototype.drawIndexed = () => {};
const askForFrame = requestAnimationFrame;
window.requestAnimationFrame = then =>
  askForFrame(now => window.holdsFrames ? requestAnimationFrame(then) : then(now));
window.frame = () => new Promise(askForFrame);
window.all = selector => [...document.querySelectorAll(selector)];
window.one = target =>
  all("button, input").find(control => (control.ariaLabel ?? control.textContent) == target)
    ?? document.querySelector(target);
"""


class Site(http.server.SimpleHTTPRequestHandler):
    def log_message(self, *_):
        pass


class Page:
    """The opening planet, paused. A target is a control's label, or else a selector."""

    def __init__(self, width, height, is_phone=False):
        self.size, self.is_phone = (width, height), is_phone
        self.session, self.calls, self.unread = None, 0, b""

    def __enter__(self):
        site = functools.partial(Site, directory=os.environ["SITE"])
        server = http.server.ThreadingHTTPServer(("127.0.0.1", 0), site)
        threading.Thread(target=server.serve_forever, daemon=True).start()

        # It takes commands on descriptor 3, answers on 4, and ends when those are closed.
        self.profile = tempfile.TemporaryDirectory(ignore_cleanup_errors=True)
        self.browser = subprocess.Popen(
            ["sh", "-c", 'exec "$@" 3<&0 4>&1 >/dev/null 2>&1', "sh"]
            + [os.environ.get("CHROME_PATH") or shutil.which("chromium") or "google-chrome"]
            + ["--headless", "--remote-debugging-pipe", f"--user-data-dir={self.profile.name}"]
            + ["--enable-unsafe-webgpu", "--use-webgpu-adapter=swiftshader"]
            + ["--use-angle=swiftshader", "--use-vulkan=swiftshader", "--enable-features=Vulkan"]
            + (["--no-sandbox"] if os.geteuid() == 0 else []),  # Root can't have one.
            stdin=subprocess.PIPE,
            stdout=subprocess.PIPE,
        )
        tab = self.call("Target.createTarget", url="about:blank")["targetId"]
        self.session = self.call("Target.attachToTarget", targetId=tab, flatten=True)["sessionId"]
        self.call("Page.enable")
        self.call("Emulation.setTouchEmulationEnabled", enabled=self.is_phone)
        self.call("Page.addScriptToEvaluateOnNewDocument", source=PRELUDE)
        self.call("Page.navigate", url=f"http://127.0.0.1:{server.server_port}/")
        self.wait_for("document.querySelector('.continents td')")
        self.click("Pause")
        self.click("Start again")
        self.resize(*self.size)
        return self

    def __exit__(self, *_):
        self.browser.stdin.close()
        self.browser.wait()
        self.profile.cleanup()

    def call(self, method, **params):
        self.calls += 1
        command = {"id": self.calls, "method": method, "params": params}
        if self.session:
            command["sessionId"] = self.session
        self.browser.stdin.write(json.dumps(command).encode() + b"\0")
        self.browser.stdin.flush()
        while True:
            while b"\0" not in self.unread:
                more = self.browser.stdout.read1()
                assert more, "Chromium has gone"
                self.unread += more
            line, self.unread = self.unread.split(b"\0", 1)
            reply = json.loads(line)
            if reply.get("id") == self.calls:
                assert "error" not in reply, reply
                return reply["result"]

    def run(self, script):
        reply = self.call(
            "Runtime.evaluate", expression=script, awaitPromise=True, returnByValue=True
        )
        assert "exceptionDetails" not in reply, reply
        return reply["result"].get("value")

    def wait_for(self, condition):
        deadline = time.monotonic() + 180
        while not self.run(f"Boolean({condition})"):
            assert time.monotonic() < deadline, f"never true: {condition}"
            time.sleep(0.05)

    def settle(self):
        """The panels are brought up to date on a frame, five times a second."""
        time.sleep(0.2)
        self.run("frame().then(frame).then(frame)")

    def resize(self, width, height):
        screen = dict(width=width, height=height, deviceScaleFactor=1, mobile=self.is_phone)
        self.call("Emulation.setDeviceMetricsOverride", **screen)
        self.settle()

    def texts(self, selector):
        return self.run(f"all({selector!r}).map(element => element.textContent)")

    def middle_of(self, target):
        box = self.run(f"one({target!r}).getBoundingClientRect().toJSON()")
        return dict(x=box["x"] + box["width"] / 2, y=box["y"] + box["height"] / 2)

    def click(self, target):
        self.run(f"one({target!r}).scrollIntoView({{ block: 'nearest' }})")
        spot = self.middle_of(target)
        for kind in ["mousePressed", "mouseReleased"]:
            self.call("Input.dispatchMouseEvent", type=kind, button="left", clickCount=1, **spot)
        self.settle()

    def slide(self, slider, value):
        self.run(f"one({slider!r}).value = {value}")
        self.run(f"one({slider!r}).dispatchEvent(new Event('input', {{ bubbles: true }}))")
        self.settle()

    def run_to(self, million_years):
        self.click("4×")
        self.wait_for(f"one('.age b').textContent >= {million_years}")
        self.click("Pause")
