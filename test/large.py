#!/usr/bin/env python3
# Runs a large download, and one in very many pieces, through the built program.
import os
import pathlib
import random
import subprocess

rng = random.Random(1)


def run(folder, expected_code):
    command = [os.environ["PROGRAM"], folder, "-o", "file"]
    result = subprocess.run(command, capture_output=True, text=True, timeout=120)
    assert result.returncode == expected_code, result.stderr[-2000:]
    return result


def save(path, header, body):
    os.makedirs(os.path.dirname(path), exist_ok=True)
    pathlib.Path(path).write_bytes(f'HTTP/1.1 206 OK\r\nETag: "a"\r\n{header}\r\n\r\n'.encode() + body)


def range_header(start, end):
    return f"Content-Range: bytes {start}-{end - 1}/{len(data)}"


# Two halves of 100 MB that overlap, and then one wrong byte.
data = rng.randbytes(100_000_000)
save("large/1", range_header(0, 60_000_000), data[:60_000_000])
save("large/2", range_header(40_000_000, len(data)), data[40_000_000:])
run("large", 0)
assert pathlib.Path("file").read_bytes() == data
save("large/3", range_header(77_777_777, 77_777_778), bytes([data[77_777_777] ^ 1]))
assert "conflict at offset 77777777:" in run("large", 3).stderr

# A response of 50,000 parts, and then 5,000 responses that fill its gaps.
data = data[:1_000_000]
parts = b"".join(
    f"--B\r\n{range_header(at, at + 10)}\r\n\r\n".encode() + data[at : at + 10] + b"\r\n"
    for at in range(0, len(data), 20)
)
save("many/parts", "Content-Type: multipart/byteranges; boundary=B", parts + b"--B--\r\n")
assert run("many", 1).stdout.count("Range: bytes=") == 1000
for at in range(0, len(data), 200):
    save(f"many/{at}", range_header(at, at + 200), data[at : at + 200])
run("many", 0)
assert pathlib.Path("file").read_bytes() == data

# Offsets past 32 bits, in a file that's far too long to hold.
save("far/1", f"Content-Range: bytes {2**62}-{2**62}/{2**63 - 1}", b"x")
assert f"Range: bytes=0-{2**62 - 1},{2**62 + 1}-{2**63 - 2}\n" in run("far", 1).stdout
