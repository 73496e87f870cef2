#!/usr/bin/env python3
# Runs large downloads, and ones in very many pieces, through the built program. Each check makes its
# own file and its own folder.
import hashlib
import os
import pathlib
import random

from common import assemble


def random_file(size):
    return random.Random(1).randbytes(size)


def flipped(file, at):
    return file[:at] + bytes([file[at] ^ 1]) + file[at + 1 :]


def sum_of(file):
    return hashlib.sha256(file).hexdigest()


def save(path, header, body):
    os.makedirs(os.path.dirname(path), exist_ok=True)
    pathlib.Path(path).write_bytes(f'HTTP/1.1 206 OK\r\nETag: "a"\r\n{header}\r\n\r\n'.encode() + body)


def range_header(start, end, length):
    return f"Content-Range: bytes {start}-{end - 1}/{length}"


def save_range(path, file, start, end):
    save(path, range_header(start, end, len(file)), file[start:end])


def output_of(folder):
    return pathlib.Path(f"{folder}.out")


# Returns the requests and the report.
def run(folder, expected_code, *options):
    result = assemble(folder, "-o", output_of(folder), *options, timeout=120)
    assert result.returncode == expected_code, result.stderr[-2000:]
    return result.stdout.decode(), result.stderr.decode()


# Linux counts what a process and its finished children have read. Elsewhere this is always 0.
def bytes_read():
    counts = pathlib.Path("/proc/self/io")
    return int(counts.read_text().split()[1]) if counts.exists() else 0


# Returns how many times over the file was read.
def expect_repair(folder, file, faulty):
    output_of(folder).unlink(missing_ok=True)
    before = bytes_read()
    _, report = run(folder, 0, "--sha256", sum_of(file))
    passes = (bytes_read() - before) / len(file)
    assert report.endswith(f"; sha256 matches with {faulty} overruled\n"), report[-2000:]
    assert output_of(folder).read_bytes() == file
    return passes


# Two halves of 100 MB that overlap, and then a response with one wrong byte.
def check_large_file():
    file = random_file(100_000_000)
    save_range("large/1", file, 0, 60_000_000)
    save_range("large/2", file, 40_000_000, len(file))
    run("large", 0)
    assert output_of("large").read_bytes() == file

    save_range("large/3", flipped(file, 77_777_777), 77_777_777, 77_777_778)
    _, report = run("large", 3)
    assert "conflict at offset 77777777:" in report
    expect_repair("large", file, "3")


# The checksum refuses a wrong byte that nothing else holds.
def check_large_mismatch():
    file = random_file(100_000_000)
    wrong = flipped(file, 7)
    save_range("mismatch/1", wrong, 0, 60_000_000)
    save_range("mismatch/2", file, 40_000_000, len(file))
    output_of("mismatch").write_bytes(b"mine")
    _, report = run("mismatch", 5, "--sha256", sum_of(file))
    assert f"has sha256 {sum_of(wrong)}, not" in report
    assert output_of("mismatch").read_bytes() == b"mine"


# A thousand sound responses beside a faulty one. Both sides of the conflict are tried.
def check_repair_in_a_crowd():
    file = random_file(20_000_000)
    for at in range(0, len(file), 20_000):
        save_range(f"crowd/{at}", file, at, at + 20_000)
    save_range("crowd/faulty", flipped(file, 9_990_007), 9_990_000, 10_010_000)
    passes = expect_repair("crowd", file, "faulty")
    assert passes < 10, f"the file was read {passes:.1f} times"


# A response of 50,000 parts, and then 5,000 responses that fill its gaps.
def check_many_pieces():
    file = random_file(1_000_000)
    parts = b"".join(
        f"--B\r\n{range_header(at, at + 10, len(file))}\r\n\r\n".encode() + file[at : at + 10] + b"\r\n"
        for at in range(0, len(file), 20)
    )
    save("many/parts", "Content-Type: multipart/byteranges; boundary=B", parts + b"--B--\r\n")
    requests, _ = run("many", 1)
    assert requests.count("Range: bytes=") == 1000

    mine = [f"X-{n}: {n}" for n in range(100)] + ["Cookie: " + "s" * 20_000]
    requests, _ = run("many", 1, *(f"--header={header}" for header in mine))
    assert requests.count("\n".join(["Accept-Encoding: identity", *mine, ""])) == 1000

    for at in range(0, len(file), 200):
        save_range(f"many/{at}", file, at, at + 200)
    run("many", 0)
    assert output_of("many").read_bytes() == file

    save_range("many/faulty", flipped(file, 500_005), 0, len(file))
    expect_repair("many", file, "faulty")


# A decoded list of 96 MB, whose first line passes for the last chunk.
def check_long_list():
    head = b'HTTP/1.1 200 OK\r\nETag: "a"\r\nTransfer-Encoding: chunked\r\n\r\n'
    rows = b"".join(b"%d\n" % number for number in range(1, 1_000_000)) * 14
    os.mkdir("list")
    for first, ending in [(b"0\n", b"\n"), (b"0\n", b"\r\n"), (b"0;", b";")]:
        pathlib.Path("list/a").write_bytes(head + (first + rows).replace(b"\n", ending) + b".\r\n")
        _, report = run("list", 1)
        assert "skipped a: its body may or may not still have its chunk sizes" in report


# Offsets past 32 bits, in a file that's far too long to hold.
def check_far_offsets():
    save("far/1", range_header(2**62, 2**62 + 1, 2**63 - 1), b"x")
    requests, _ = run("far", 1)
    assert f"Range: bytes=0-{2**62 - 1},{2**62 + 1}-{2**63 - 2}\n" in requests


check_large_file()
check_large_mismatch()
check_repair_in_a_crowd()
check_many_pieces()
check_long_list()
check_far_offsets()
