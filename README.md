# assemble

Rebuilds a file from a folder of saved HTTP responses. It groups them by their `ETag`, salvages
cut-off bodies and compares overlaps. Then it writes the finished file, or prints requests for what's
missing. It reads a block at a time, so the file needn't fit in memory, and it never uses the network.

Build it with `stet release -o out/assemble`, and put `out` on your PATH.

## Using it

    $ mkdir parts
    $ printf 'HTTP/1.1 200 OK\r\nETag: "v1"\r\nContent-Length: 11\r\n\r\nhello' > parts/a
    $ assemble parts -o greeting
    version "v1": 5 of 11 bytes
      a: 0-4 (cut off)
      missing: 5-10
    Range: bytes=5-10
    If-Range: "v1"
    Accept-Encoding: identity
    incomplete: version "v1"; 1 request for the rest
    $ printf 'HTTP/1.1 206 Partial\r\nETag: "v1"\r\nContent-Range: bytes 4-10/11\r\n\r\no world' > parts/b
    $ assemble parts -o greeting
    version "v1": 11 of 11 bytes
      a: 0-4 (cut off)
      b: 4-10
    complete: wrote 11 bytes to greeting, from version "v1"

The requests go to standard output, and the report to standard error. Offsets count from 0, and a
range includes its last byte, as in HTTP. To fetch the rest, repeat this while it says `incomplete`:

    assemble parts -o file --url "$URL" --curl | sh

The folder is for one URL, and each file in it holds one response with its headers, as
`curl -i --raw` saves it. Don't use curl's `--compressed`, which changes the bytes. A response may
be a whole file (200), one range or `multipart/byteranges` (206), and may be cut off anywhere.

| Option | What it does |
|-|-|
| `-o FILE` | Where to write the finished file, outside the folder. It replaces any that's there |
| `--url URL` | Prints whole HTTP/1.1 requests, and not just their headers |
| `--curl` | With `--url`, prints curl commands that save into the folder under new names |
| `--pick NAME` | Uses the version of the response named NAME, and not the newest |
| `--max-ranges N` | The most ranges in a request, 50 by default. Use 1 if the server takes no more |
| `--chunked HOW` | Says that chunked bodies were saved `raw` or `decoded`. By default it tells from each |
| `--all-conflicts` | Lists every run of differing bytes, and not just each overlap's first ten |

| Exit code | Meaning |
|-|-|
| 0 | The file was written |
| 1 | It's incomplete, and requests were printed |
| 2 | A wrong option, or a file that can't be read or written |
| 3 | The version's pieces disagree, about a byte or the length |
| 4 | It's undecided: several versions are complete, or the one to write may be a stray page |

A server may answer with a stray page, such as a sign-in form, in place of the file. So a response
without a strong tag isn't written if any other response states a different length, or holds a byte
at or past its length. The other's tag, date and encoding don't matter, and skipped files don't count.
Nothing is then written or requested, the exit code is 4, and the report's last line names both:

    undecided: b has no strong tag and states a length of 27, but a states 2000000; use --pick or remove the wrong one

`--pick` can choose either. A stray page is still taken for the file if it has a strong tag of its
own, or if nothing contradicts its size.

[NOTES.md](NOTES.md) has the finer rules, such as how a version is chosen.

## What's proved, and what's tested

These are proved of the tags, ranges and lengths that were read from the responses:

- Responses are put in one version only if they have the same strong tag and encoding, and no two
  versions share those.
- A version counts as complete exactly when it has a stated length that nothing contradicts, every
  byte below that length was received, and no conflict was found. The one function that writes a
  file is only called on such a version.
- Unless `--pick` names it, a response without a strong tag is never written while another response
  that was found contradicts its size. A run that ends undecided, incomplete or in a conflict writes
  no file.
- The overlaps that are chosen for comparison are enough to show any disagreement between two
  pieces, and comparing two blocks finds exactly the positions that differ.
- When a version of known length is resumed, the ranges worked out for it are exactly the missing
  bytes. Splitting them among requests loses none, and uses as few as `--max-ranges` allows.

The rest is only tested: finding, parsing and salvaging responses, reading the blocks to compare and
to write, the offsets in the report, the rest of choosing among versions, the requests' text, and
that a crash leaves no half-written file. The tests include a model, damaged input, and real curl
against a server that keeps hanging up. That a response hasn't changed since it was parsed is checked
on every read.

A wrong byte that only one response holds can't be noticed, so check a published checksum if there
is one.
