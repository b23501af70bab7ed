#!/usr/bin/env python3
"""Prints the built page to PDF with Chromium, and measures the strips in it.

A page test sees the sheets' layout, but not what the browser then does to a canvas on paper.
"""
import functools
import http.server
import json
import os
import pathlib
import re
import shutil
import subprocess
import sys
import tempfile
import threading
import zlib

# Chromium lays a PDF out at 300 dots to the inch.
DOTS_PER_MM = 300 / 25.4


class QuietHandler(http.server.SimpleHTTPRequestHandler):
    def log_message(self, *args):
        pass


def print_to_pdf(chromium, diameter, folder):
    site = shutil.copytree(os.environ["SITE"], folder / "site")
    plan = json.dumps({"diameter": diameter, "strip_count": 12})
    (site / "plan.js").write_text(f"localStorage.setItem('plan', '{plan}')")
    page = site / "index.html"
    page.write_text(page.read_text().replace("<title>", '<script src="/plan.js"></script><title>'))

    handler = functools.partial(QuietHandler, directory=site)
    with http.server.ThreadingHTTPServer(("127.0.0.1", 0), handler) as server:
        threading.Thread(target=server.serve_forever, daemon=True).start()
        command = [
            chromium,
            "--headless",
            "--no-sandbox",
            "--force-prefers-reduced-motion",
            "--virtual-time-budget=2000",
            f"--user-data-dir={folder / 'profile'}",
            f"--print-to-pdf={folder / 'strips.pdf'}",
            f"http://127.0.0.1:{server.server_port}/",
        ]
        subprocess.run(command, timeout=120, check=True, capture_output=True)
        server.shutdown()
    return (folder / "strips.pdf").read_bytes()


def strip_diameters(pdf):
    """A strip is drawn in radii of the ball, so its transform gives the size that it's printed at."""
    found = []
    for stream in re.findall(rb"/FlateDecode\n/Length \d+>> stream\n(.*?)endstream", pdf, re.S):
        for transform in set(re.findall(rb"^([-.\d ]+) cm$", zlib.decompress(stream), re.M)):
            a, b, c, d, _, _ = (abs(float(part)) * 2 / DOTS_PER_MM for part in transform.split())
            if a + b > 10:
                found.append((a + b, c + d))
    return found


def main():
    chromium = os.environ.get("CHROME_PATH") or shutil.which("chromium")
    if not chromium:
        pathlib.Path(os.environ["SKIP_FILE"]).write_text("Chromium wasn't found.")
        return

    for diameter, sheets in [(80, 1), (100, 2), (150, 3)]:
        with tempfile.TemporaryDirectory(ignore_cleanup_errors=True) as folder:
            pdf = print_to_pdf(chromium, diameter, pathlib.Path(folder))
        pages, strips = pdf.count(b"/MediaBox"), strip_diameters(pdf)
        is_true = all(abs(size / diameter - 1) < 0.001 for strip in strips for size in strip)
        if pages != sheets or len(strips) != 12 or not is_true:
            sys.exit(f"A ball of {diameter} mm took {pages} sheets, with strips for {strips}.")


main()
