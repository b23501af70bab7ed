"""Prints the built page to PDF with Chromium, for the scripts beside this."""
import functools
import http.server
import json
import os
import pathlib
import re
import shutil
import subprocess
import sys
import tempfile
import threading
import zlib


class QuietHandler(http.server.SimpleHTTPRequestHandler):
    def log_message(self, *args):
        pass


def print_to_pdf(**saved):
    """Each argument is a value that the page finds in the browser's storage."""
    chromium = os.environ.get("CHROME_PATH") or shutil.which("chromium")
    if not chromium:
        pathlib.Path(os.environ["SKIP_FILE"]).write_text("Chromium wasn't found.")
        sys.exit()

    with tempfile.TemporaryDirectory(ignore_cleanup_errors=True) as folder:
        return print_in(pathlib.Path(folder), chromium, saved)


def print_in(folder, chromium, saved):
    site = shutil.copytree(os.environ["SITE"], folder / "site")
    lines = (f"localStorage.setItem('{key}', '{json.dumps(saved[key])}')" for key in saved)
    (site / "saved.js").write_text("\n".join(lines))
    page = site / "index.html"
    page.write_text(page.read_text().replace("<title>", '<script src="/saved.js"></script><title>'))

    handler = functools.partial(QuietHandler, directory=site)
    with http.server.ThreadingHTTPServer(("127.0.0.1", 0), handler) as server:
        threading.Thread(target=server.serve_forever, daemon=True).start()
        command = [
            chromium,
            "--headless",
            "--no-sandbox",
            "--force-prefers-reduced-motion",
            "--virtual-time-budget=2000",
            f"--user-data-dir={folder / 'profile'}",
            f"--print-to-pdf={folder / 'strips.pdf'}",
            f"http://127.0.0.1:{server.server_port}/",
        ]
        subprocess.run(command, timeout=120, check=True, capture_output=True)
        server.shutdown()
    return (folder / "strips.pdf").read_bytes()


def streams(pdf):
    packed = re.findall(rb"/FlateDecode\n/Length \d+>> stream\n(.*?)endstream", pdf, re.S)
    return [zlib.decompress(stream) for stream in packed]
