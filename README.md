# assemble

After several interrupted downloads, you may have a folder of saved HTTP responses that each hold some
of a file. `assemble` works out which of them belong together, keeps what it can of those that were cut
off, and compares them where they overlap. Then it writes the finished file, or prints the requests
that would fetch the rest. It never uses the network itself, and the file needn't fit in memory.

## A first run

Build it with `stet release -o out/assemble`, and put `out` on your PATH. Then try this in an empty
folder. The first response promises 11 bytes but has only 5, so the program asks for the other 6:

    $ mkdir parts
    $ printf 'HTTP/1.1 200 OK\r\nETag: "v1"\r\nContent-Length: 11\r\n\r\nhello' > parts/a
    $ assemble parts -o greeting
    version "v1": 5 of 11 bytes
      a: 0-4 (cut off)
      missing: 5-10
    Range: bytes=5-10
    If-Range: "v1"
    Accept-Encoding: identity
    incomplete: version "v1"; 1 request for the rest

Once another response has those bytes, it writes the file:

    $ printf 'HTTP/1.1 206 Partial\r\nETag: "v1"\r\nContent-Range: bytes 4-10/11\r\n\r\no world' > parts/b
    $ assemble parts -o greeting
    version "v1": 11 of 11 bytes
      a: 0-4 (cut off)
      b: 4-10
    complete: wrote 11 bytes to greeting, from version "v1"
    $ cat greeting
    hello world

The requests go to standard output, and the report goes to standard error. Offsets count from 0, and a
range includes its last byte, as in HTTP.

## Finishing a real download

Keep one folder for each URL. Each file in it holds one response with its headers, as `curl -i --raw`
saves it. The folder may also start out empty. Repeat this command while it says `incomplete`:

    assemble parts -o file --url "$URL" --curl | sh

This page calls that *the loop*. Each round prints curl commands that save their responses into the
folder under new names. If a name has been taken by the time its command runs, as by a second loop,
that command fetches and changes nothing. One that can't connect leaves an empty file, which is
skipped.

A response may hold the whole file (status 200), or one range or several in `multipart/byteranges`
(206), and it may be cut off anywhere. A 416 with a strong tag and `Content-Range: bytes */0` says that
the file is empty, whatever its body holds. Any other file is skipped, and the report says why.

| Option | What it does |
|-|-|
| `-o FILE` | Says where to write the finished file, outside the folder. It replaces any that's there. A link to a name that doesn't exist is refused |
| `--url URL` | Prints whole HTTP/1.1 requests, and not just their headers |
| `--curl` | With `--url`, prints curl commands that save into the folder |
| `--header 'Name: value'` | Adds [your own header](#with-a-cookie-or-a-token) to each request. It may be given many times |
| `--pick NAME` | Uses the [version](#which-version-is-used) of the response named NAME, and not the newest |
| `--sha256 HEX` | Writes only a file with this checksum, and uses it to [choose and repair](#with-a-published-checksum) |
| `--max-ranges N` | Sets the most ranges in a request, 50 by default. Use 1 if the server takes no more |
| `--chunked HOW` | Says that chunked bodies were saved `raw` or `decoded`. By default it tells from each |
| `--all-conflicts` | Lists every run of differing bytes, and not just each overlap's first ten |

| Exit code | Meaning |
|-|-|
| 0 | The file was written |
| 1 | The file is incomplete, and requests were printed |
| 2 | An option is wrong, or a file can't be read or written |
| 3 | There's a *conflict*: the version's responses disagree about a byte or about the length |
| 4 | It's undecided: several versions are complete, or the chosen one is [in doubt](#when-a-version-is-in-doubt) |
| 5 | The file doesn't have the checksum that `--sha256` gives |

## Which version is used

The file on the server may change between your attempts. The server labels each state of it with a
*tag*, in the `ETag` header. A *strong* tag, such as `"v1"`, promises the same bytes every time, and a
weak one, such as `W/"v1"`, doesn't. Responses with the same strong tag and the same `Content-Encoding`
make up one *version*, and only they are combined. Any other response is a version by itself, which is
written only if it has the whole file. The file is written as it was sent, so a compressed one stays so.

The program chooses the newest version, by its `Date`, that's complete or has a strong tag, even if an
older one is complete. Where dates are missing or equal, a complete version comes first, and then the
one with the most bytes. If several complete ones come first, that's a *tie*, which you settle with
`--pick`. If no version can be finished, or the folder is empty, the request is for the whole file.

## When a version is in doubt

The chosen version may not be what you want. If one of these four doubts applies, nothing is written
or requested, and the exit code is 4:

1. **It may be a stray page,** such as a sign-in form. It has no strong tag, and another response
   states a different length, or holds a byte at or past its length. The other's tag, date and encoding
   don't matter.
2. **It may have been replaced.** It's complete, but another version has a later `Date`, or has one
   while it has none. The other counts however little it holds, unless both have the identical `ETag`,
   strong or weak.
3. **Its server's clock may be wrong.** It's dated more than 24 hours after the time of the run, and
   the folder holds another version.
4. **It may be a proxy's reply.** It's empty, and has no `ETag`.

A conflict or a tie comes before any doubt. Otherwise the report ends with the first that applies:

    undecided: b has no strong tag and states a length of 27, but a states 2000000; use --pick or remove the wrong one

`--pick` overrides every doubt. A 200 or 206 that's skipped only for its body can't be picked, but it
still casts the first two doubts, by the length, date and tag in its headers. No other skipped file
counts for anything.

## With a cookie or a token

If the server wants you signed in, give it the headers that your browser sends:

    $ mkdir private
    $ printf 'HTTP/1.1 200 OK\r\nETag: "v1"\r\nContent-Length: 11\r\n\r\nhello' > private/a
    $ assemble private -o greeting --url https://example.com/f --curl --header 'Cookie: s=1; t=2'
    version "v1": 5 of 11 bytes
      a: 0-4 (cut off)
      missing: 5-10
    (set -C; curl -gisSL --raw -H 'Range: bytes=5-10' -H 'If-Range: "v1"' -H 'Accept-Encoding: identity' -H 'Cookie: s=1; t=2' https://example.com/f > private/follow-up-001.http)
    incomplete: version "v1"; 1 request for the rest

**The printed requests then hold your secret,** so don't share them or keep them in a log. The report
and the error messages never show a value. But your shell's history and the list of running processes
may, and curl sends most headers on to any host that it's redirected to.

A name is ASCII letters, digits, hyphens and underscores. The value, without the spaces and tabs
around it, can't be empty or hold a control character. Anything else exits with 2, even if the file
is complete. Headers don't affect which version is chosen or what's written.

Your headers come after the request's own, in order, and replace any of the same name, ignoring case.
So you can set `Host` when you fetch from a mirror by its address. But they can't change which bytes
are asked for, or in which encoding. A `Range`, an `Accept-Encoding`, or in a request for the rest an
`If-Range`, is left out unless its value is the request's own. An `If-None-Match` or an
`If-Modified-Since` is always left out. The report names each header that's left out.

## With a published checksum

`--sha256` takes 64 hex digits, in either case: the SHA-256 of the file as it's written, so still
encoded. Every version that has all of an undisputed, stated length is tried, or with `--pick` just
that one. The first in the report that matches is written, whatever dates, ties or doubts there are.
A checksum never stands in for a stated length or a strong tag.

Where such a version's bytes disagree, the program tries to *repair* it. One response at a time is
*overruled*, which means that it supplies only the offsets that no other holds. If the rest agree and
the file matches, that version counts as a match:

    $ mkdir faulty
    $ printf 'HTTP/1.1 200 OK\r\nETag: "v1"\r\nContent-Length: 11\r\n\r\nhello Xo' > faulty/a
    $ printf 'HTTP/1.1 206 Partial\r\nETag: "v1"\r\nContent-Range: bytes 4-10/11\r\n\r\no world' > faulty/b
    $ assemble faulty -o greeting --sha256 b94d27b9934d3e08a52e52d7da7dabfac484efe37a5380ee9088f7ace2efcde9
    version "v1": 11 of 11 bytes
      a: 0-7 (cut off)
      b: 4-10
      conflict at offset 6: a has 0x58, b has 0x77
    complete: wrote 11 bytes to greeting, from version "v1"; sha256 matches with a overruled

At most two responses are worth overruling, so a repair reads the version only a few times, however
many responses it has.

A response's bytes are dropped if another response seems to have been appended to it, as by
`curl -i URL >> part`. But a log of HTTP traffic can look just the same. So if no version matches, each
gets a second try with all such bytes put back. The report lists them only for the version that then
matches.

If still nothing matches, the run goes on as it would without the option, except in two ways:

1. Where it would write a file or stop at a tie, it writes and requests nothing, and exits with 5.
   The last line is `mismatch: VERSION has sha256 FOUND, not WANTED`, for a tie with the first of the
   tied versions.
2. A conflict in bytes doesn't stop a version that still lacks bytes or a stated length, since it may
   be repaired later. Unless it's in doubt, the rest is requested, and disputed bytes count as held.

So a version that has every byte but can't be repaired still exits with 3, and a doubt with 4.

## Limits

**The file can be wrong, even with exit code 0,** in these cases. So give `--sha256` if a checksum is
published.

- A response was saved by `wget --save-headers -c`, which leaves out some bytes when it resumes, or
  with `2>&1`, which puts curl's error message among them, or with curl's `--compressed`, which changes
  them.
- Something was appended to a cut-off response. Another response is noticed if both have a `Date` and
  the second's is no earlier, and often by its `ETag`. Other text isn't noticed. Save each response in
  a file of its own.
- Damage left just what a server could have sent for another file, and no other response holds those
  bytes. That may be a changed byte of data, a lost one that makes a body look cut off, a lowered start
  in a range that has no `Content-Length`, or a chunk size that grew to take in the next chunk.
- A chunked body is taken for the wrong kind: one that was saved without `--raw` happens to read as
  chunks, as a list of numbers may, or a cut-off raw one's first size is garbled. Saying
  `--chunked raw` or `--chunked decoded` rules that out.
- A stray page is taken for the file if it has a strong tag of its own, or if nothing contradicts its
  size, as when the real download was cut off in its headers.
- An old version can be written if the dates mislead. A wrong `Date` is believed unless it's more than
  24 hours ahead, and one that ends in `UTC`, and not `GMT`, counts as none. A complete version wins
  over an incomplete one that has the same date or none.

**The loop may never end,** and nothing says that it's stuck.

- It never ends if the server states no length and ignores `Range`, or if `--pick` names a version that
  can't be finished, such as one that has a weak tag or that the server has replaced.
- An `If-Match`, an `If-Unmodified-Since` or a `TE` that you give with `--header` is sent as it is, and
  can stall the loop.
- A response is skipped if any header's name has a space in it, as in `X-Powered By: x`.
- A file that holds the headers of a recent HTTP response, as a log of traffic may, is taken for an
  appended response and requested again. Without its checksum it can't be finished, even with `--pick`.

**Some bytes are fetched twice.**

- A 206 that leaves out the download's `Content-Encoding` is another version, so the two aren't joined.
- A cut-off part of a multipart response is fetched again if a line of its data begins with the
  boundary.

**A repair** can overrule only one faulty response in a version, and only where another holds its bad
bytes. A conflict in length is never repaired.

**Memory** grows with the number of chunks in bodies that were saved raw, by about 24 bytes for each.
So 100 MB takes an extra 60 MB in 40-byte chunks, and under 1 MB in chunks of 4 KB. Saving without
`--raw`, and saying `--chunked decoded`, avoids that. A response's headers are held whole, and so are
a part's.

## What's proved, and what's tested

The program is written in Stet, whose compiler can prove that a rule holds for every input. A test
only tries some inputs.

The proofs begin after the saved files have been read. They take as given each response's tag, date
and length, which ranges of the download it holds, and where those bytes lie in its file. They leave
out skipped files, except as the part on doubts says. Those about bytes suppose that no response changes
during the run. None covers a run that crashes, or the text that's printed.

**Proved**

- *Versions.* Responses are put in one version only if they have the same strong tag and encoding,
  and no two versions share those. A 416 states no encoding, and goes by its tag alone. Every response
  that isn't skipped is in a version.
- *The choice.* A run works on the version that `--pick` names, or else, unless one matches
  `--sha256`, on the one that [the rule above](#which-version-is-used) chooses. By their dates, that
  one is never older than another version that's complete or has a strong tag. Counting each version's
  bytes, to see which has the most, is only tested.
- *Conflicts.* A conflict in bytes is found exactly when two ranges of a version differ somewhere.
  Each conflict has the first and last offsets at which its two ranges differ, and their bytes at the
  first. It lists only offsets that differ, and without the limit of ten runs, every such offset is
  listed. That `--all-conflicts` lifts the limit, and the count of differing bytes, are only tested.
- *Completeness.* A version is written only if it has a stated length that none of its responses
  contradicts, every byte below that length was received, and no two of the ranges in use differ.
  Without `--sha256`, such a version, once picked or chosen, is always written, unless it's in doubt,
  an option is refused, or a read or a write fails.
- *Repairs.* A response is overruled only with `--sha256`, and at most one is. It still supplies
  exactly the offsets that no other response of its version holds, with the bytes that it had there.
- *Checksums.* A run finds no match for `--sha256` only after it has hashed each complete version that
  it tries, and found another checksum. Bytes that were dropped as appended are used only after that
  too, and never without `--sha256`. That it tries every version, and gives each its second try, is
  only tested.
- *The file.* The bytes that are read for the file are as many as the stated length, and each is the
  one that a response of that version has for that offset. Passing them on to be saved, and the saving
  itself, are only tested.
- *Doubts.* Without `--sha256`, a version that `--pick` doesn't name is never written while one of
  [the four doubts](#when-a-version-is-in-doubt) applies, and one from a wrong clock isn't requested
  either. The first two count every response whose headers could be used, whatever its body holds.
  Reading a length from the headers, which doubt is given, and which responses are named are only
  tested.
- *Refusals.* A run that ends undecided, incomplete, in a conflict or in a mismatch, or that refuses
  an option, writes no file. Before a save, the output is checked to be outside the folder, and not to
  be a link to nothing. That those checks keep it out of the folder is only tested, and they don't see
  a link that's changed later in the run.
- *Requests.* For a version with a strong tag, each request has that tag and encoding, and together
  they ask for exactly the missing bytes. If no length is stated, they ask for every offset that
  wasn't received, and for the last one that was. Every request but the last has as many ranges as
  the limit allows. If you pick an incomplete version that has no strong tag, there's one request,
  for the whole file. That `--max-ranges` sets the limit, what's requested when no version can be
  finished, and turning a request into its headers are only tested.
- *Your headers.* Nothing is written or requested unless every `--header` was accepted. An accepted
  one has the name and value that you gave, with no line break in either. Your headers can't change
  any request's `Accept-Encoding`, or the `Range` or `If-Range` of one for the rest. They can't add a
  `Range` to one for the whole file, or an `If-None-Match` or `If-Modified-Since` to any. No other
  header of yours is left out. Which headers are refused, their order, what they replace, and quoting
  them are only tested.

**Checked as it runs**

- On every read of a response's bytes, the program checks that it's still the same file, with the same
  size and modification time.
- With `--sha256`, the bytes are hashed again as they're saved, and the save is abandoned unless they
  match. It's proved that no save succeeds without that check, and that the hash is the SHA-256 of the
  bytes that were read for the file.

**Only tested**

- Reading the saved files is only tested, and so is the rule that a boundary or a chunk size is never
  taken for data. Eight shapes of response are cut off and damaged at every position, with no other
  copy to compare with, and the requests are then answered. Five are cut off at every position of
  their bodies, and have other responses appended.
- The text of the report and of the requests, and the exit codes, are compared with those of a slow,
  simple model of the program, with and without `--pick`. The loop is also run with real curl, against
  a server that keeps hanging up.
- That server wants a cookie that's full of shell syntax, which tests that a header's value is in no
  message, and that a shell runs none of it.
- Several real shells run the same printed commands at once, to test that a taken name is left alone.
- A model that overrules every response in turn tests that a repair is found whenever there is one,
  that the first match is the one used, and what a run does when nothing matches.
- Tests show that an abandoned save leaves the output as it was, and that a crash leaves it as it was
  or whole. A crash may leave a hidden temporary file beside it, which the next save removes.

## Changing the program

[NOTES.md](NOTES.md) has the rules that must always hold, and the finer ones that this page leaves out.
Start reading at `src/main.stet`. A module's own tests are beside it, `src/scenes` has whole runs in a
file for each subject, and the scripts in `test` run the built program. A change has to pass
`stet prove --thorough`, and then `stet test --thorough --scripts`.
