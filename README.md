# assemble

Rebuilds a file from a folder of saved HTTP responses. It groups them by their `ETag`, salvages
cut-off bodies and compares overlaps. Then it writes the finished file, or prints requests for what's
missing. It reads a block at a time, so the file needn't fit in memory, and it never uses the network.

Memory does grow with the number of chunks in bodies that were saved raw, by about 24 bytes for each.
So 100 MB takes an extra 60 MB in 40-byte chunks, and under 1 MB in chunks of 4 KB. Saving without
`--raw`, and saying `--chunked decoded`, avoids that. A response's headers are held whole, and so are
a part's.

Build it with `stet release -o out/assemble`, and put `out` on your PATH.

## Using it

    $ mkdir parts
    $ printf 'HTTP/1.1 200 OK\r\nETag: "v1"\r\nContent-Length: 11\r\n\r\nhello' > parts/a
    $ assemble parts -o greeting
    version "v1": 5 of 11 bytes
      a: 0-4 (cut off)
      missing: 5-10
    Range: bytes=5-10
    If-Range: "v1"
    Accept-Encoding: identity
    incomplete: version "v1"; 1 request for the rest
    $ printf 'HTTP/1.1 206 Partial\r\nETag: "v1"\r\nContent-Range: bytes 4-10/11\r\n\r\no world' > parts/b
    $ assemble parts -o greeting
    version "v1": 11 of 11 bytes
      a: 0-4 (cut off)
      b: 4-10
    complete: wrote 11 bytes to greeting, from version "v1"

The requests go to standard output, and the report to standard error. Offsets count from 0, and a
range includes its last byte, as in HTTP. To fetch the rest, repeat this while it says `incomplete`:

    assemble parts -o file --url "$URL" --curl | sh

A command fetches and changes nothing if its name is taken by the time it runs, as by a second loop.
One that can't connect leaves an empty file, which is skipped.

The folder is for one URL, and each file in it holds one response with its headers, as
`curl -i --raw` saves it. Don't use curl's `--compressed`, which changes the bytes. A response may
be a whole file (200), one range or `multipart/byteranges` (206), and may be cut off anywhere.
A 416 with a strong tag and `Content-Range: bytes */0` says that its version is empty, whatever its
body holds. Any other 416 is skipped.

| Option | What it does |
|-|-|
| `-o FILE` | Where to write the finished file, outside the folder. It replaces any that's there. A link to a name that doesn't exist is refused |
| `--url URL` | Prints whole HTTP/1.1 requests, and not just their headers |
| `--curl` | With `--url`, prints curl commands that save into the folder under new names |
| `--header 'Name: value'` | Adds [your own header](#with-a-cookie-or-a-token) to each request. It may be given many times |
| `--pick NAME` | Uses the version of the response named NAME, and not the newest |
| `--sha256 HEX` | Writes only a file with this checksum, and uses it to [choose and repair](#with-a-published-checksum) |
| `--max-ranges N` | The most ranges in a request, 50 by default. Use 1 if the server takes no more |
| `--chunked HOW` | Says that chunked bodies were saved `raw` or `decoded`. By default it tells from each |
| `--all-conflicts` | Lists every run of differing bytes, and not just each overlap's first ten |

| Exit code | Meaning |
|-|-|
| 0 | The file was written |
| 1 | It's incomplete, and requests were printed |
| 2 | A wrong option, or a file that can't be read or written |
| 3 | The version's pieces disagree, about a byte or the length |
| 4 | It's undecided: several versions are complete, or the chosen one is in doubt |
| 5 | The file doesn't have the checksum that `--sha256` gives |

A server may answer with a stray page, such as a sign-in form, in place of the file. So a response
without a strong tag isn't written if any other response states a different length, or holds a byte
at or past its length. The other's tag, date and encoding don't matter. Nothing is then written or
requested, the exit code is 4, and the report's last line names both:

    undecided: b has no strong tag and states a length of 27, but a states 2000000; use --pick or remove the wrong one

`--pick` can choose either. A stray page is still taken for the file if it has a strong tag of its
own, or if nothing contradicts its size, as when the real download was cut off in its head.

A run stops in the same way for three more reasons. A conflict, a tie and a stray page come before
them, the first that applies is given, and `--pick` overrides them all.

1. The version would be written, but another has a later `Date`, or has one while it has none. The
   other counts however little it holds, unless both have the identical `ETag`, strong or weak.
2. The version would be written or requested, but it's dated more than 24 hours after the time of
   the run, and the folder holds any other version.
3. The version would be written, but it's empty and has no `ETag`, like a proxy's reply.

A date that's wrong in any other way is believed. A complete version still wins over an incomplete
one that has the same date or none.

A 200 or 206 that's skipped only for its body still counts for a stray page and for the first of
those three reasons, by the length, date and tag in its head. It can't be picked. No other skipped
file counts for anything.

Unless one is picked or matches `--sha256`, the version chosen is the newest by its `Date` that's
complete or has a strong tag, even if an older one is complete. Where dates are missing or equal, a
complete one comes first, and then the one with the most bytes. If no version can be finished, or the
folder is empty, the request is for the whole file. The same tag with another `Content-Encoding` is
another version, and the file is written still encoded.

[NOTES.md](NOTES.md) has the finer rules.

## With a cookie or a token

If the server wants you signed in, give it the headers that your browser sends:

    $ mkdir private
    $ printf 'HTTP/1.1 200 OK\r\nETag: "v1"\r\nContent-Length: 11\r\n\r\nhello' > private/a
    $ assemble private -o greeting --url https://example.com/f --curl --header 'Cookie: s=1; t=2'
    version "v1": 5 of 11 bytes
      a: 0-4 (cut off)
      missing: 5-10
    (set -C; curl -gisSL --raw -H 'Range: bytes=5-10' -H 'If-Range: "v1"' -H 'Accept-Encoding: identity' -H 'Cookie: s=1; t=2' https://example.com/f > private/follow-up-001.http)
    incomplete: version "v1"; 1 request for the rest

**The printed requests then hold your secret,** so don't share them or keep them in a log. The report
and the error messages never show a value. But your shell's history and the list of running processes
may, and curl sends most headers on to any host that it's redirected to.

A name is ASCII letters, digits, hyphens and underscores. The value, without the spaces and tabs
around it, can't be empty or hold a control character. Anything else exits with 2, even if the file
is complete. Headers don't affect which version is chosen or what's written.

Your headers come after the request's own, in order, and replace any of the same name, ignoring case.
So you can set `Host` when you fetch from a mirror by its address. But they can't change which bytes
are asked for, or in which encoding. A `Range`, an `Accept-Encoding`, or in a request for the rest an
`If-Range`, is left out unless its value is the request's own. An `If-None-Match` or an
`If-Modified-Since` is always left out. The report names each one. An `If-Match`, an
`If-Unmodified-Since` and a `TE` are sent as given, and can stall the loop.

## With a published checksum

`--sha256` takes 64 hex digits, in either case: the SHA-256 of the file as it's written, so still
encoded. Every version that has all of an undisputed, stated length is tried, or with `--pick` just
that one. The first in the report that matches is written, whatever dates, ties or doubts there are.
A checksum never stands in for a stated length or a strong tag.

Where such a version's bytes disagree, one response at a time is overruled, and then supplies only
the offsets that no other holds. If the rest agree and the file matches, it's written:

    $ mkdir faulty
    $ printf 'HTTP/1.1 200 OK\r\nETag: "v1"\r\nContent-Length: 11\r\n\r\nhello Xo' > faulty/a
    $ printf 'HTTP/1.1 206 Partial\r\nETag: "v1"\r\nContent-Range: bytes 4-10/11\r\n\r\no world' > faulty/b
    $ assemble faulty -o greeting --sha256 b94d27b9934d3e08a52e52d7da7dabfac484efe37a5380ee9088f7ace2efcde9
    version "v1": 11 of 11 bytes
      a: 0-7 (cut off)
      b: 4-10
      conflict at offset 6: a has 0x58, b has 0x77
    complete: wrote 11 bytes to greeting, from version "v1"; sha256 matches with a overruled

Only one faulty response in a version can be overruled, and only where another holds its bad bytes.
A conflict in length is never repaired. At most two responses are worth trying, so a repair reads
the version a few times, however many responses it has.

A file that holds a recent HTTP head, as a log of traffic may, is taken for a response that had another
appended, and its bytes are dropped. So if no version matches, each is tried once more with all such
responses taken as they stand, and the report lists those bytes for the one that then matches.
**Without its checksum, such a file can't be finished,** even with `--pick`. It's requested again.

If still nothing matches, the run goes on as it would without the option, except in two ways:

1. Where it would write a file or stop at a tie, it writes and requests nothing, and exits with 5.
   The last line is `mismatch: VERSION has sha256 FOUND, not WANTED`, for a tie with the first of the
   tied versions.
2. A conflict in bytes doesn't stop a version that still lacks bytes or a stated length, since it may
   be repaired later. The rest is requested, and disputed bytes count as held.

So a version that has every byte but can't be repaired still exits with 3, and a doubt with 4.

## What's proved, and what's tested

The proofs start from what was parsed from each response: its tag, date and length, its ranges, and
where their bytes lie in the saved file. A skipped file counts in none of them, except as the doubts
below say. The proofs about bytes hold if no response changes during the run. None covers
a run that panics, or what's printed: turning a conflict into a line of the report, or a request's
ranges, tag and encoding into its headers, is only tested.

**Proved**

- *Versions.* Responses are put in one version only if they have the same strong tag and encoding,
  and no two versions share those. A 416 states no encoding, and goes by its tag alone. No response
  that was parsed is left out.
- *The choice.* A run works on the version that `--pick` names, or else, unless one matches
  `--sha256`, on the one that the rule above chooses. By their dates, the rule's choice is never
  older than another version that's complete or has a strong tag. Counting each version's bytes,
  which settles a tie, is only tested.
- *Conflicts.* A conflict in bytes is found exactly when two pieces of a version differ somewhere.
  Each conflict has the first and last offsets at which its two pieces differ, and their bytes at the
  first. It lists only offsets that differ, and without the limit of ten runs, every such offset is
  listed. That `--all-conflicts` lifts the limit, and the count of differing bytes, are only tested.
- *Completeness.* A version is written only if it has a stated length that nothing contradicts, every
  byte below that length was received, and no two of the pieces in use differ. Without `--sha256`,
  such a version, once picked or chosen, is always written, unless one of the doubts below applies,
  an option is refused, or a read or a write fails.
- *Repairs.* A response is overruled only with `--sha256`, and at most one is. It still supplies
  exactly the offsets that no other response of its version holds, with the bytes that it had there.
- *Checksums.* A run finds no match for `--sha256` only after it has hashed each complete version that
  it tries, and found another checksum. Bytes that were dropped as appended are used only after that
  too, and never without `--sha256`. That it tries every version, and tries again with those bytes,
  is only tested.
- *The file.* The bytes that are read for the file are as many as the stated length, and each is the
  one that a piece of that version has for that offset. Passing them on to be saved, and the saving
  itself, are only tested.
- *Doubts.* Without `--sha256`, a version that `--pick` doesn't name is never written
  - if it has no strong tag, and a response contradicts its size,
  - if a response that doesn't share its tag has a later date, or has a date while it has none,
  - if it's dated more than 24 hours ahead and isn't the only version (nor is it then requested), or
  - if it's empty and has no `ETag`.

  The first two count every sound head that was read, whatever its body holds. Reading a length from
  a head is only tested. Which reason is given, and which responses are named, is too.
- *Refusals.* A run that ends undecided, incomplete, in a conflict or in a mismatch, or that refuses
  an option, writes no file. Before a save, the output is checked to be outside the folder, and not to
  be a link to nothing. That those checks keep it out of the folder is only tested, and they don't see
  a link that's changed later in the run.
- *Requests.* For a version with a strong tag, each request has that tag and encoding, and together
  they ask for exactly the missing bytes. If no length is stated, they ask for every offset that
  wasn't received, and for the last one that was. Every request but the last has as many ranges as
  the limit allows. If you pick an incomplete version that has no strong tag, there's one request,
  for the whole file. That `--max-ranges` sets the limit, and what's requested when no version can be
  resumed, are only tested.
- *Your headers.* Nothing is written or requested unless every `--header` was accepted. An accepted
  one has the name and value that you gave, with no line break in either. Your headers can't change
  any request's `Accept-Encoding`, or the `Range` or `If-Range` of one for the rest. They can't add a
  `Range` to one for the whole file, or an `If-None-Match` or `If-Modified-Since` to any. No other
  header of yours is left out. Which headers are refused, their order, what they replace, and quoting
  them are only tested.

**Checked as it runs:** that a response's size, modification time and identity haven't changed since
it was parsed, on every read of its bytes. With `--sha256`, the bytes are also hashed again as they're
saved, and the save is abandoned unless they match. It's proved that no save succeeds without that
check, and that the hash is the SHA-256 of the bytes that were read for the file.

**Only tested**

- Finding, parsing and salvaging responses, and so that a boundary or a chunk size is never taken for
  part of a piece. Eight shapes of response are cut off and damaged at every position, with no other
  copy to compare with, and the requests are then answered. Five are cut off at every position of
  their bodies, and have other responses appended.
- The text of the report and of the requests, and the exit codes. The whole program is compared with
  a model, with and without `--pick`, and run with real curl against a server that keeps hanging up.
- That a header's value is in no message, and that a shell runs none of it. That server wants a cookie
  that's full of shell syntax.
- That a printed command leaves a taken name alone. Several real shells run the same ones at once.
- That a repair is found whenever there is one, that the first match is the one used, and what a run
  does when nothing matches. These are compared with a model that overrules every response in turn.
- That an abandoned save leaves the output as it was.
- That a crash leaves the output as it was, or whole. It may leave a hidden temporary file beside it,
  which the next save removes.

**What can't be noticed.** Some damage leaves just what a server could have sent for another file:
a changed byte of data, a lost one that makes a body look cut off, a lowered start in a range that has
no `Content-Length`, or a chunk size that grew to take in the next chunk. Unless another response
holds those bytes too, the file is then wrong. It can also be wrong in these cases, so give
`--sha256` if a checksum is published:

- Something was appended to a cut-off response. Another response is noticed if both have a `Date`
  and the second's is no earlier, and often by its `ETag`. Other text isn't noticed. Save each
  response in a file of its own.
- A chunked body is taken for the wrong kind: one that was saved without `--raw` happens to read as
  chunks, as a list of numbers may, or a cut-off raw one's first size is garbled. Saying
  `--chunked raw` or `--chunked decoded` rules that out.
