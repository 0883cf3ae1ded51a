#!/usr/bin/env python3
"""Tries what a page test can't: its workers are always quick and never fail, and it drags with one button.

It serves the site with probe.js added, opens it in Chromium, and compares what the probe reports.
"""
import http.server
import json
import os
import pathlib
import queue
import shutil
import signal
import subprocess
import sys
import tempfile
import threading

SITE = pathlib.Path(os.environ["SITE"])
PROBE = pathlib.Path(__file__).parent / "browser" / "probe.js"
CHROMIUM = os.environ.get("CHROME_PATH") or shutil.which("chromium")

if not CHROMIUM:
    pathlib.Path(os.environ["SKIP_FILE"]).write_text("there's no Chromium")
    sys.exit(0)


def run(scene):
    reports = queue.Queue()

    class Handler(http.server.SimpleHTTPRequestHandler):
        def __init__(self, *args):
            super().__init__(*args, directory=SITE)

        def reply(self, kind, text):
            self.send_response(200)
            self.send_header("Content-Type", kind)
            self.end_headers()
            self.wfile.write(text.encode())

        def do_GET(self):
            if self.path == "/":
                page = (SITE / "index.html").read_text()
                self.reply("text/html", page.replace("</title>", '</title><script src="probe.js"></script>', 1))
            elif self.path == "/probe.js":
                self.reply("text/javascript", PROBE.read_text())
            elif scene == "no_worker" and "worker" in self.path:
                self.send_error(404)
            else:
                super().do_GET()

        def do_POST(self):
            reports.put(json.loads(self.rfile.read(int(self.headers["Content-Length"]))))
            self.reply("text/plain", "")

        def log_message(self, *args):
            pass

    server = http.server.ThreadingHTTPServer(("127.0.0.1", 0), Handler)
    threading.Thread(target=server.serve_forever, daemon=True).start()
    with tempfile.TemporaryDirectory(ignore_cleanup_errors=True) as profile:
        browser = subprocess.Popen(
            [CHROMIUM, "--headless", "--no-sandbox", "--remote-debugging-port=0", "--window-size=1440,900",
             f"--user-data-dir={profile}", f"http://127.0.0.1:{server.server_port}/#{scene}"],
            stderr=subprocess.DEVNULL, start_new_session=True)
        try:
            return reports.get(timeout=240)
        finally:
            os.killpg(browser.pid, signal.SIGKILL)
            browser.wait()
            server.shutdown()


FAILED = {
    "progress": "The jobs' figures couldn't be worked out. Reload the page to try again.",
    "news": "The trim couldn't be worked out, so it dropped nothing.",
    "total": "$281,250 for 19 jobs, treating 208.25 ha",
    "minutes": "Not worked out",
}

UNPAINTED = {"total": "$0 for 0 jobs, treating 0.00 ha", "can_undo": False}

EXPECTED = {
    "no_worker": FAILED,
    "broken_worker": FAILED,
    "longest_plan": {
        "before": "$800,000 for 3,200 jobs, treating 800.00 ha",
        "counted_down": True,
        "trimmed": True,
        "same_charts": True,
    },
    "move_during_trim": {
        "news": "Moved job 1 from Year 1 to Year 10. It's now job 2880. "
                "The plan changed during the trim, so it dropped nothing.",
        "total": "$720,000 for 2,880 jobs, treating 720.00 ha",
        "focus": "Open job 2880",
    },
    "other_buttons": {
        "right": UNPAINTED,
        "middle": UNPAINTED,
        "main": {"total": "$14,000 for 1 job, treating 1.75 ha", "can_undo": True},
    },
}

for scene, expected in EXPECTED.items():
    report = run(scene)
    assert report == expected, f"{scene}: {report}"
