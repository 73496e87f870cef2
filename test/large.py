#!/usr/bin/env python3
# Runs a large download, and one in very many pieces, through the built program.
import hashlib
import os
import pathlib
import random
import subprocess

rng = random.Random(1)


def run(folder, expected_code, *options):
    command = [os.environ["PROGRAM"], folder, "-o", "file", *options]
    result = subprocess.run(command, capture_output=True, text=True, timeout=120)
    assert result.returncode == expected_code, result.stderr[-2000:]
    return result


def save(path, header, body):
    os.makedirs(os.path.dirname(path), exist_ok=True)
    pathlib.Path(path).write_bytes(f'HTTP/1.1 206 OK\r\nETag: "a"\r\n{header}\r\n\r\n'.encode() + body)


def range_header(start, end):
    return f"Content-Range: bytes {start}-{end - 1}/{len(data)}"


# Linux counts what a process and its finished children have read. Elsewhere this is always 0.
def bytes_read():
    counts = pathlib.Path("/proc/self/io")
    return int(counts.read_text().split()[1]) if counts.exists() else 0


def expect_repair(folder, faulty):
    os.remove("file")
    before = bytes_read()
    report = run(folder, 0, "--sha256", hashlib.sha256(data).hexdigest()).stderr
    passes = (bytes_read() - before) / len(data)
    assert report.endswith(f"; sha256 matches with {faulty} overruled\n"), report[-2000:]
    assert pathlib.Path("file").read_bytes() == data
    return passes


def flipped(body, at):
    return body[:at] + bytes([body[at] ^ 1]) + body[at + 1 :]


# Two halves of 100 MB that overlap, and then one wrong byte.
data = rng.randbytes(100_000_000)
save("large/1", range_header(0, 60_000_000), data[:60_000_000])
save("large/2", range_header(40_000_000, len(data)), data[40_000_000:])
run("large", 0)
assert pathlib.Path("file").read_bytes() == data
save("large/3", range_header(77_777_777, 77_777_778), bytes([data[77_777_777] ^ 1]))
assert "conflict at offset 77777777:" in run("large", 3).stderr

# The checksum settles which is wrong, and refuses a wrong byte that nothing else holds.
expect_repair("large", "3")
os.remove("large/3")
save("large/1", range_header(0, 60_000_000), flipped(data[:60_000_000], 7))
report = run("large", 5, "--sha256", hashlib.sha256(data).hexdigest()).stderr
assert f"has sha256 {hashlib.sha256(flipped(data, 7)).hexdigest()}, not" in report
assert pathlib.Path("file").read_bytes() == data

# A thousand sound responses beside a faulty one. Both sides of the conflict are tried.
data = data[:20_000_000]
for at in range(0, len(data), 20_000):
    save(f"crowd/{at}", range_header(at, at + 20_000), data[at : at + 20_000])
save("crowd/faulty", range_header(9_990_000, 10_010_000), flipped(data[9_990_000:10_010_000], 7))
passes = expect_repair("crowd", "faulty")
assert passes < 10, f"the file was read {passes:.1f} times"

# A response of 50,000 parts, and then 5,000 responses that fill its gaps.
data = data[:1_000_000]
parts = b"".join(
    f"--B\r\n{range_header(at, at + 10)}\r\n\r\n".encode() + data[at : at + 10] + b"\r\n"
    for at in range(0, len(data), 20)
)
save("many/parts", "Content-Type: multipart/byteranges; boundary=B", parts + b"--B--\r\n")
assert run("many", 1).stdout.count("Range: bytes=") == 1000
mine = [f"X-{n}: {n}" for n in range(100)] + ["Cookie: " + "s" * 20_000]
printed = run("many", 1, *(f"--header={header}" for header in mine)).stdout
assert printed.count("\n".join(["Accept-Encoding: identity", *mine, ""])) == 1000
for at in range(0, len(data), 200):
    save(f"many/{at}", range_header(at, at + 200), data[at : at + 200])
run("many", 0)
assert pathlib.Path("file").read_bytes() == data
save("many/faulty", range_header(0, len(data)), flipped(data, 500_005))
expect_repair("many", "faulty")

# A decoded list of 96 MB, whose first line passes for the last chunk.
rows = b"".join(b"%d\n" % number for number in range(1, 1_000_000)) * 14
os.mkdir("list")
for first, ending in [(b"0\n", b"\n"), (b"0\n", b"\r\n"), (b"0;", b";")]:
    head = b'HTTP/1.1 200 OK\r\nETag: "a"\r\nTransfer-Encoding: chunked\r\n\r\n'
    pathlib.Path("list/a").write_bytes(head + (first + rows).replace(b"\n", ending) + b".\r\n")
    assert "skipped a: its body may or may not still have its chunk sizes" in run("list", 1).stderr

# Offsets past 32 bits, in a file that's far too long to hold.
save("far/1", f"Content-Range: bytes {2**62}-{2**62}/{2**63 - 1}", b"x")
assert f"Range: bytes=0-{2**62 - 1},{2**62 + 1}-{2**63 - 2}\n" in run("far", 1).stdout
