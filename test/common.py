# What the Python scripts here share. With no #! line, it isn't run as a test itself.
import http.server
import os
import pathlib
import shutil
import subprocess
import sys
import threading


def assemble(*args, timeout=30):
    return subprocess.run([os.environ["PROGRAM"], *args], capture_output=True, timeout=timeout)


def run_in_shell(commands, shell="sh"):
    subprocess.run([shell], input=commands, capture_output=True, timeout=30)


def skip_without_curl():
    if not shutil.which("curl"):
        pathlib.Path(os.environ["SKIP_FILE"]).write_text("curl isn't installed")
        sys.exit(0)


# Serves on the loopback address until the script ends, and returns the server's URL.
def start_server(handler):
    server = http.server.ThreadingHTTPServer(("127.0.0.1", int(os.environ["PORT"])), handler)
    threading.Thread(target=server.serve_forever, daemon=True).start()
    os.environ["no_proxy"] = "127.0.0.1"
    return f"http://127.0.0.1:{server.server_port}"
