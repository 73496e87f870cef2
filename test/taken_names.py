#!/usr/bin/env python3
# Runs the printed commands in a real shell, after their names have been taken.
import http.server
import os
import pathlib
import random
import shutil
from concurrent.futures import ThreadPoolExecutor

from common import assemble, run_in_shell, skip_without_curl, start_server

skip_without_curl()

DATA = b"abcdefghijklmnopqrstuvwxyz"
fetched = []


def response(first, last):
    head = f'HTTP/1.1 206 OK\r\nETag: "v1"\r\nContent-Range: bytes {first}-{last}/26\r\n\r\n'
    return head.encode() + DATA[first : last + 1]


class Handler(http.server.BaseHTTPRequestHandler):
    def do_GET(self):
        first, last = map(int, self.headers["Range"].removeprefix("bytes=").split("-"))
        fetched.append(first)
        self.wfile.write(response(first, last))


url = start_server(Handler) + "/f"


# Starts a folder that lacks the ranges from 0, 10 and 20, and returns a command for each.
def start(folder):
    fetched.clear()
    os.mkdir(folder)
    for first in (5, 15):
        pathlib.Path(folder, str(first)).write_bytes(response(first, first + 4))
    result = assemble("-o", "file", "--url", url, "--curl", "--max-ranges", "1", "--", folder)
    assert result.returncode == 1, result.stderr
    return result.stdout


# Two loops print the same commands, and the second comes to run them after the first.
commands = start("twice")
run_in_shell(commands)
run_in_shell(commands)
assert fetched == [0, 10, 20], fetched
assert pathlib.Path("twice/follow-up-001.http").read_bytes() == response(0, 4)

# Ways to take a name. An empty file is a download that has only just begun.
takers = [
    lambda path: path.write_bytes(response(0, 25)),
    lambda path: path.write_bytes(b""),
    lambda path: path.symlink_to("5"),
    lambda path: path.symlink_to("nothing"),
    lambda path: path.hardlink_to(path.with_name("15")),
    lambda path: path.mkdir(),
]


def contents(folder):
    return {path.name: path.is_file() and path.read_bytes() for path in pathlib.Path(folder).iterdir()}


# Whatever takes any of the names, and however many loops run at once, all that was there stays as it
# was, and each free name is fetched once and gets its own response.
rng = random.Random(1)
shells = [shell for shell in ("sh", "bash") if shutil.which(shell)]
for number in range(60):
    folder = rng.choice(["", "in ", "-", "~", "&", "it's $(false); *) >"]) + str(number)
    commands = start(folder)
    expected, free = {}, []
    for index, (first, last) in enumerate([(0, 4), (10, 14), (20, 25)]):
        name = f"follow-up-00{index + 1}.http"
        if rng.random() < 0.5:
            rng.choice(takers)(pathlib.Path(folder, name))
        else:
            expected[name] = response(first, last)
            free.append(first)
    expected |= contents(folder)
    loops = rng.choices(shells, k=rng.randint(1, 4))
    with ThreadPoolExecutor(4) as pool:
        list(pool.map(lambda shell: run_in_shell(commands, shell), loops))
    assert contents(folder) == expected, f"{folder} holds {contents(folder)}"
    assert sorted(fetched) == free, f"{folder} fetched {fetched}"
