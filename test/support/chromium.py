"""Serves the built site, and drives Chromium, for the scripts in test/."""
import contextlib, functools, http.server, json, os, shutil, subprocess, sys, tempfile, threading


class Browser:
    """Speaks Chromium's DevTools protocol, over the pipes that it was started with."""

    def __init__(self, process):
        self.process, self.unread, self.count = process, b"", 0

    def receive(self, is_wanted):
        while True:
            while b"\0" not in self.unread:
                self.unread += self.process.stdout.read1() or sys.exit("Chromium has gone")
            text, self.unread = self.unread.split(b"\0", 1)
            if is_wanted(message := json.loads(text)):
                return message

    def send(self, method, session={}, **params):
        self.count += 1
        message = {"id": self.count, "method": method, "params": params, **session}
        self.process.stdin.write(json.dumps(message).encode() + b"\0")
        self.process.stdin.flush()
        reply = self.receive(lambda it: it.get("id") == self.count)
        return reply["result"] if "result" in reply else sys.exit(f"{method}: {reply}")

    @contextlib.contextmanager
    def new_tabs(self, count):
        """Opens tabs that share a storage of their own, as in a new browser."""
        context = self.send("Target.createBrowserContext")
        yield [Tab(self, newWindow=True, **context) for _ in range(count)]
        self.send("Target.disposeBrowserContext", **context)


class Tab:
    def __init__(self, browser, **options):
        self.browser, self.context = browser, {}
        target = browser.send("Target.createTarget", url="about:blank", **options)
        self.session = browser.send("Target.attachToTarget", flatten=True, **target)
        self.send("Page.enable")

    def send(self, method, **params):
        return self.browser.send(method, self.session, **params)

    def call(self, function, *arguments):
        code = f"({function})(...{json.dumps(arguments)})"
        reply = self.send("Runtime.evaluate", expression=code, awaitPromise=True, returnByValue=True, **self.context)
        return sys.exit(str(reply)) if "exceptionDetails" in reply else reply["result"].get("value")

    def visit(self, address):
        self.context = {}
        self.send("Page.navigate", url=address)
        self.browser.receive(lambda it: it.get("method") == "Page.loadEventFired" and self.session.items() <= it.items())

    def visit_in_frame(self, site, width, height):
        """Opens the site in a frame, where later calls run. Unlike a window, that can be resized
        hundreds of times in a row without Chromium hanging."""
        self.call("""(site, width, height) => new Promise(onload => {
          const frame = Object.assign(document.createElement("iframe"), { src: site, width, height, onload });
          document.body.replaceChildren(frame);
        })""", site, width, height)
        frame = self.send("Page.getFrameTree")["frameTree"]["childFrames"][0]["frame"]
        self.context = {"contextId": self.send("Page.createIsolatedWorld", frameId=frame["id"])["executionContextId"]}

    def wait_until(self, function, argument):
        self.call(f"""async argument => {{
          for (let tries = 0; !({function})(argument); tries++) {{
            if (tries == 600) throw new Error("there's no " + argument);
            await new Promise(done => setTimeout(done, 50));
          }}
        }}""", argument)

    def wait_for(self, selector):
        self.wait_until("selector => document.querySelector(selector)", selector)


@contextlib.contextmanager
def open_browser(*more_flags):
    chromium = os.environ.get("CHROME_PATH") or shutil.which("chromium") or sys.exit("no Chromium")
    # Chromium's own sandbox can't start as root.
    flags = ["--headless", "--remote-debugging-pipe"] + ["--no-sandbox"] * (os.geteuid() == 0)
    with tempfile.TemporaryDirectory(ignore_cleanup_errors=True) as profile, subprocess.Popen(
        ["sh", "-c", 'exec "$@" 3<&0 4>&1 >/dev/null 2>&1', "sh", chromium, *flags, *more_flags, f"--user-data-dir={profile}"],
        stdin=subprocess.PIPE, stdout=subprocess.PIPE,
    ) as process:
        try:
            yield Browser(process)
        finally:
            process.terminate()


@contextlib.contextmanager
def open_tab(*more_flags):
    with open_browser(*more_flags) as browser:
        yield Tab(browser)


class Site(http.server.SimpleHTTPRequestHandler):
    def log_message(self, *_):
        pass


def serve_site():
    """Returns the site's address. It's served until the script ends."""
    handler = functools.partial(Site, directory=os.environ["SITE"])
    server = http.server.ThreadingHTTPServer(("127.0.0.1", 0), handler)
    threading.Thread(target=server.serve_forever, daemon=True).start()
    return f"http://127.0.0.1:{server.server_port}/"
