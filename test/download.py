#!/usr/bin/env python3
# Finishes a download from a server that keeps hanging up, by running the tool's own curl commands.
import http.server
import os
import pathlib
import random
import subprocess

from common import assemble, run_in_shell, skip_without_curl, start_server

skip_without_curl()

SIZE = 300_000
rng = random.Random(1)
# The tags hold a quote, shell syntax and a byte that isn't UTF-8, which all have to come back.
versions = [(f'"\'$(false)\xe9{n}"', rng.randbytes(SIZE)) for n in (1, 2)]
state = {"version": 0, "multiparts": 0}
# So does the cookie. It also has the characters that Stet would escape a line feed and a quote with.
cookie = b"s=it's $(touch ran) `touch ran`; touch ran \\' \xe9" + "\U0010fe0a\U0010fe27".encode()
mine = [b"Cookie: " + cookie, b"host: files.example.com"]
# A browser also sends these, which mustn't change what's asked for.
mine += [b"Range: bytes=0-", b"Accept-Encoding: gzip"]


class Handler(http.server.BaseHTTPRequestHandler):
    protocol_version = "HTTP/1.1"

    def log_message(self, *_):
        pass

    def date_time_string(self, _=None):
        return super().date_time_string(1_000_000 + state["version"])

    def do_GET(self):
        self.close_connection = True
        sent = [self.headers.get_all(name) for name in ("Cookie", "Host")]
        if sent != [[cookie.decode("latin-1")], ["files.example.com"]]:
            return self.reply(200, {}, b"Please sign in", may_cut=False)
        if self.path == "/moved":
            return self.reply(302, {"Location": "/file"}, b"moved", may_cut=False)
        tag, data = versions[state["version"]]
        headers = {"ETag": tag}
        if "Range" not in self.headers or self.headers.get("If-Range", tag) != tag:
            return self.reply(200, headers, data)
        parts = []
        for text in self.headers["Range"].removeprefix("bytes=").split(","):
            first, last = text.split("-")
            first, last = int(first), int(last or SIZE - 1)
            parts.append((f"bytes {first}-{last}/{SIZE}", data[first : last + 1]))
        if len(parts) == 1:
            return self.reply(206, headers | {"Content-Range": parts[0][0]}, parts[0][1])
        state["multiparts"] += 1
        body = b"".join(b"\r\n--SEP\r\nContent-Range: %s\r\n\r\n%s" % (r.encode(), d) for r, d in parts)
        headers["Content-Type"] = "multipart/byteranges; boundary=SEP"
        self.reply(206, headers, body + b"\r\n--SEP--\r\n")

    def reply(self, status, headers, body, may_cut=True):
        self.send_response(status)
        for name, value in headers.items():
            self.send_header(name, value)
        if rng.random() < 0.5:
            self.send_header("Content-Length", len(body))
        else:
            self.send_header("Transfer-Encoding", "chunked")
            chunks = [body[at : at + 4000] for at in range(0, len(body), 4000)] + [b""]
            body = b"".join(b"%x\r\n%s\r\n" % (len(chunk), chunk) for chunk in chunks)
        self.end_headers()
        self.wfile.write(body[: rng.randrange(60_000)] if may_cut else body)


url = start_server(Handler) + "/moved"
os.mkdir("the parts")

for attempt in range(60):
    if attempt == 3:
        # The file changes, and some scattered ranges of the new one are saved by hand.
        state["version"] = 1
        for start in range(70_000, SIZE, 40_000):
            by_hand = ["curl", "-isL", "-r", f"{start}-{start + 999}", "-o", f"the parts/{start}"]
            by_hand += ["-H", mine[0], "-H", mine[1]]
            subprocess.run(by_hand + [url], timeout=30)
    options = [word for header in mine for word in ("--header", header)]
    result = assemble("the parts", "-o", "file", "--url", url, "--curl", *options)
    assert b"touch" not in result.stderr and not os.path.exists("ran")
    if result.returncode != 1:
        break
    assert not os.path.exists("file")
    run_in_shell(result.stdout)

print(result.stderr.decode())
assert result.returncode == 0
assert pathlib.Path("file").read_bytes() == versions[1][1]
assert state["multiparts"] > 0
