#!/usr/bin/env python3
"""Tries the built page on what a page test can't reach: Web Audio, Back and a refused clipboard.

This serves the site with each file of steps in turn added to its page, which posts its verdict back.
"""
import functools
import http.server
import os
import pathlib
import queue
import shutil
import signal
import subprocess
import sys
import tempfile
import threading

SECONDS_ALLOWED = 120

# Each file of steps, and the address that it starts at.
STEPS = {"audio.js": "/?storm=spark-1", "back.js": "/?storm=spark-1", "clipboard.js": "/?chase=1"}

site = pathlib.Path(os.environ["SITE"])
verdicts = queue.Queue()


class Handler(http.server.SimpleHTTPRequestHandler):
    def do_GET(self):
        if self.path == "/steps.js":
            self.reply("text/javascript", self.server.steps.read_bytes())
        elif self.path.startswith("/?"):
            page = (site / "index.html").read_bytes()
            self.reply("text/html", page.replace(b"</head>", b'<script src="/steps.js"></script></head>'))
        else:
            super().do_GET()

    def do_POST(self):
        verdicts.put(self.rfile.read(int(self.headers["Content-Length"])).decode())
        self.reply("text/plain", b"")

    def reply(self, kind, body):
        self.send_response(200)
        self.send_header("Content-Type", kind)
        self.send_header("Content-Length", str(len(body)))
        self.end_headers()
        self.wfile.write(body)

    def log_message(self, *_):
        pass


def run(chromium, profile, steps):
    server = http.server.ThreadingHTTPServer(("127.0.0.1", 0), functools.partial(Handler, directory=site))
    server.steps = pathlib.Path(__file__).with_name(steps)
    threading.Thread(target=server.serve_forever, daemon=True).start()

    # The steps' clicks aren't a person's, so sound has to be allowed without one.
    flags = ["--headless", "--mute-audio", "--autoplay-policy=no-user-gesture-required"]
    flags += ["--disable-background-networking", f"--user-data-dir={profile}"]
    if os.environ.get("STET_NO_BROWSER_SANDBOX"):
        flags.append("--no-sandbox")

    address = f"http://127.0.0.1:{server.server_port}{STEPS[steps]}"
    browser = subprocess.Popen(
        [chromium, *flags, address],
        stdout=subprocess.DEVNULL,
        stderr=subprocess.DEVNULL,
        start_new_session=True,
    )
    try:
        return verdicts.get(timeout=SECONDS_ALLOWED)
    except queue.Empty:
        return f"the page gave no verdict in {SECONDS_ALLOWED} s"
    finally:
        os.killpg(browser.pid, signal.SIGKILL)
        browser.wait()


# These are the places where the page tests look too.
names = [os.environ.get("CHROME_PATH", ""), os.environ.get("CHROME", "")]
names += ["chromium", "chromium-browser", "google-chrome", "chrome-headless-shell"]
chromium = next(filter(None, map(shutil.which, names)), None)
if chromium is None:
    pathlib.Path(os.environ["SKIP_FILE"]).write_text("Chromium isn't on the PATH, or named by CHROME_PATH or CHROME")
    sys.exit(0)

for steps in STEPS:
    with tempfile.TemporaryDirectory(ignore_cleanup_errors=True) as profile:
        verdict = run(chromium, profile, steps)

    print(f"{steps}: {verdict}")
    if verdict != "passed":
        sys.exit(1)
