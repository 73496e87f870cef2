# Reviews

## 2027-01-07, of 1068d32

I found two bugs, both about responses that are appended to another, or look so.

### Bug 1: a sign-in page replaces my file, if a long retry was appended to the download

A download of 1000 bytes stops at 400. A retry is appended to it, as by `curl -i URL >> in/a`, and
gets to 900. Then the server sends a sign-in page.

    mkdir in; echo mine > out
    h='HTTP/1.1 200 OK\r\nETag: "v1"\r\nContent-Length: 1000\r\nDate: Wed, 06 Jan 2027 10:00:0%d GMT\r\n\r\n'
    printf "$h%0400d" 1 0 > in/a
    printf "$h%0900d" 2 0 >> in/a
    printf 'HTTP/1.1 200 OK\r\nContent-Length: 7\r\nDate: Wed, 06 Jan 2027 10:00:09 GMT\r\n\r\nSign in' > in/b
    assemble in -o out

**Right:** exit 4, with `out` untouched. NOTES.md says that a response that had another appended
"gives no bytes, but its head's tag, date and length count", so `a` contradicts the page (rule 7).
That's just what happens if the retry gets to 300 and not 900. NOTES.md also says that a body that's
longer than stated is skipped, but how far the retry got shouldn't decide whether I lose my file.

**Seen:** exit 0, and `out` holds `Sign in`. The report ends with
`skipped a: its body is longer than its headers say` and `complete: wrote 7 bytes to out`.

### Bug 2: a file that holds a recent HTTP head can't be finished, even with its checksum

The file is a log of HTTP traffic, and the server's clock is two minutes behind its last entry. The
response is whole, and nothing was appended to it.

    mkdir in
    printf 'HTTP/1.1 200 OK\r\nDate: Wed, 06 Jan 2027 10:00:00 GMT\r\n\r\nhi' > log
    printf 'HTTP/1.1 200 OK\r\nETag: "v1"\r\nContent-Length: 58\r\nDate: Wed, 06 Jan 2027 09:58:00 GMT\r\n\r\n' | cat - log > in/a
    assemble in -o out --pick a --sha256 $(sha256sum < log | cut -c-64)

**Right:** exit 0, with the log in `out`. One version has every byte of its stated length and has my
checksum (rule 12), and bytes that I have aren't asked for again (rule 5). NOTES.md gives the test
for an appended response, but makes no exception to those rules for it.

**Seen:** exit 1, `a: no bytes (the rest is dropped: another response was appended to it; …)`, and a
request for `bytes=0-57`. It's the same without the options. With real curl, the README's loop
fetched the whole file again in each of six rounds, and would until the server's clock passed the
entry. For a device whose clock is at 1970 that's never, and any old head in the file will do, such
as one from 1994. An entry from the same second as the response is refused too. So is every cut-off
response from a server that sends no `Date`, if the file holds a head with any `ETag`.

### For the owner to decide

README.md or NOTES.md names each of these. I saw each one, and they could hurt.

1. **An expired cookie can replace my file with the sign-in page.** The follow-up is redirected to a
   page that has a strong `ETag`, as static pages often do. With 100 of 5890 bytes held, the loop
   ended with exit 0 and `complete: wrote 27 bytes`. `--header` makes this an everyday case.
2. **An old version is written while a newer one is skipped.** With all of `"v1"`, and a later `"v2"`
   that's cut off in its first raw chunk, `"v1"` is written with exit 0. With `--chunked raw`, the
   rest of `"v2"` is requested. Should a skipped 200 or 206 with a sound head count for rules 7 and 9?
3. **Some appended responses end up in my file, with exit 0.** I saw it with an older, cached version
   that has another tag and an earlier `Date`, which breaks rule 1. I also saw it with a sign-in page
   that has a `Date` but no `ETag`, appended to a response with no `Date`.
4. **A browser's `Accept-Encoding: gzip, deflate, br` changes what my file holds.** It's sent in a
   request for the whole file, so a CSV was written as gzip, with exit 0. The report does end with
   `encoded as gzip`. But the README invites my browser's headers, and warns only of two others.
5. **The loop may never end, and nothing says that it's stuck.** I saw that with a server that states
   no length and ignores `Range`, where each round saves another whole copy, even with a matching
   `--sha256`. So too with `If-None-Match` (a 304 each round), and with `--chunked decoded` when the
   server sends a trailer, which curl saves after the body (a 416 each round).
6. **A decoded body that reads as chunks is decoded again, even if it's whole.** The file
   `1\r\n5\r\n0\r\n\r\n`, saved without `--raw`, was written as `5`, with exit 0.

### What else I tried, and found sound

- 12,000 random folders of whole, ranged, multipart and chunked responses, some cut off, with data
  that resembles boundaries, chunk sizes and status lines. Half were also damaged. None panicked, and
  no wrong file came from an undamaged folder or with `--sha256`.
- Real curl and sh, with interim responses, chunked redirects, raw trailers and an awkward folder name.
- About 25 wrongly quoted or misplaced `--header`s. A word of one was shown only when it was
  unquoted and FOLDER was left out too, so that it was taken for the folder.
- Outputs and responses reached through hard and symbolic links, pipes, devices, and names that
  aren't UTF-8. Dates from the year 0 to 9999, and offsets up to 2^63 - 1.
- A 600 MB response, with two runs at once, cut short or replaced during a run, and a run killed
  while it saved.
- 30,000 responses, 200,000 parts, a repair with 100,000 conflicts, and 50 MB in 64-byte chunks. Each
  took at most 3 s, except 30,000 versions with `--sha256` (6 s). 50 MB in one-byte chunks took 13 s.

## 2027-01-07, of a99041d (a second review)

The code is the same as in the review above, so its two bugs and six gaps stand. I looked elsewhere,
and found three more bugs. Run each example in an empty folder.

### Bug 3: two loops on one folder put zeros in my file, with exit 0

The README's loop runs twice at once, as from a second terminal or an overlapping cron job. The
server sends only right bytes, but it's slow to answer, and it cuts off the second download.

    cat > server.py <<'END'
    import socket, time
    s = socket.create_server(('127.0.0.1', 8765)); s.settimeout(10)
    a, b = s.accept()[0], s.accept()[0]; a.recv(9999); b.recv(9999)
    h = b'HTTP/1.1 206 Partial\r\nETag: "v1"\r\nContent-Range: bytes 1-200000/200001\r\n\r\n'
    a.sendall(h + b'x' * 100000); time.sleep(1)
    b.sendall(h + b'x' * 5000); b.close(); time.sleep(1)
    a.sendall(b'x' * 100000); a.close()
    END
    python3 server.py & sleep 1
    mkdir in; printf 'HTTP/1.1 200 OK\r\nETag: "v1"\r\nContent-Length: 200001\r\n\r\nx' > in/a
    for i in 1 2; do assemble in -o out --url http://127.0.0.1:8765/f --curl | sh & done; wait
    assemble in -o out; tr -d x < out | wc -c

**Right:** `out` is all `x`, or else the run is incomplete. Every byte is one that the server sent,
"never … filler" (rule 4), and saved responses are never changed (rule 6). The README says that the
commands save "under new names", and doesn't warn against a second loop.

**Seen:** both runs print `-o in/follow-up-001.http`, and the second curl overwrites the first one's
response. The last run exits with 0 and `complete: wrote 200001 bytes`, with no warning, and about
93,000 of those bytes are zeros.

### Bug 4: a chunked download can need more memory than its own size, and a minute to be skipped

An export whose first line is `0`, or begins with `0;`, is saved with its chunk sizes removed, as by
`curl -i` without `--raw`.

    mkdir in
    (printf 'HTTP/1.1 200 OK\r\nETag: "v1"\r\nTransfer-Encoding: chunked\r\n\r\n'; seq 0 60000000) > in/a
    assemble in -o out

**Right:** it's skipped at once, in little memory. The README says that the program "reads a block at a
time, so the file needn't fit in memory". With `seq 1 60000000`, it takes under 0.1 s and 13 MB.

**Seen:** 62 s and 2.3 GB for this 529 MB file, only to say `skipped a: its body may or may not still
have its chunk sizes`. Each round of the loop reads that file again. A 54 MB CSV whose rows begin
`0;`, `1;` and so on took 5 s and 156 MB.

A sound raw body breaks that promise too, if its chunks are small, as when a server sends a row at a
time. A 400 MB file in 40-byte chunks was written, but took 18 s and 459 MB.

### Bug 5: a cut-off part isn't salvaged if a line of its data begins like the boundary

    mkdir in
    printf 'HTTP/1.1 206 Partial\r\nETag: "v1"\r\nContent-Type: multipart/byteranges; boundary=B\r\n\r\n' > in/a
    printf -- '--B\r\nContent-Range: bytes 0-19/20\r\n\r\nhello\r\n--Bye now' >> in/a
    assemble in -o out

**Right:** `a: 0-15 (cut off)`, and a request for `bytes=16-19`, as with `--Aye` in place of `--Bye`.
NOTES.md says that "a part's data may contain the boundary, unless a `Content-Range` line follows",
and none does. Bytes that I have aren't asked for again (rule 5).

**Seen:** `a: no bytes (the rest is dropped: a part isn't the size of its Content-Range)`, and a
request for `bytes=0-19`. The same part is accepted when it's whole. This only costs a download.

### More for the owner to decide

I saw each of these. README.md or NOTES.md names or implies all but the last two.

7. **Three everyday commands lead to a wrong file, with exit 0.** Each leaves what looks like a
   cut-off response, and the follow-up doesn't overlap it, so nothing is compared. Should a follow-up
   repeat a few bytes that are held, as an exception to rule 5?
   - `wget --save-headers`, resumed with `-c`, which counts the head as data and so leaves out that
     many bytes. 27,284 of 34,572 bytes were wrong. The README doesn't mention wget.
   - `curl -isS --raw URL > in/a 2>&1`, where curl's error message ends up in the file.
   - `curl -i --compressed`, which the README warns of. The file was part plain text and part gzip.
8. **A sign-in page with no tag replaces my file, if the download stated no length and stopped early.**
   With 2000 bytes of `"v1"` held, a later page of 5000 bytes was written, with exit 0.
9. **With `--pick`, the loop may fetch the whole file forever.** If the picked response is cut off and
   has a weak tag, no answer to the request can ever finish it. Each round saved another whole copy,
   and ended with `incomplete`. So too when the picked strong tag has been replaced on the server.
10. **A 206 that leaves out `Content-Encoding` is taken for another version.** RFC 9110 (15.3.7) tells
    a server to leave such headers out when it answers `If-Range`. The rest of a gzip download wasn't
    joined to its start, though the tag was the same. The start was requested again, and the gzip
    file's last line of the report no longer said `encoded as gzip`.
11. **A `Date` that ends in `UTC` counts as none, without a word.** A complete `"v1"` was written with
    exit 0, though a cut-off `"v2"` was dated two days later.
12. **One misspelled header that doesn't matter makes every response unusable.** With `X-Powered By: x`,
    which curl accepts, each whole response was skipped, and the loop fetched it again in every
    round. NOTES.md's list of what's skipped doesn't have this.

### What else I tried, and found sound

- The loop with real curl over HTTP/2 and TLS, against Go's `ServeContent` cut off at random, with
  multipart answers, redirects and 103s. Also wget's own retries, `curl -C -` and `curl --retry`.
- 50 MB files of access logs, requests, archived responses and `HTTP/` on every line: 0.4 s at most.
- A tag and a header that hold the code points with which bytes that aren't UTF-8 are escaped. Headers
  named like options, and 12 more ways to misspell or misplace `--header`. None showed a value.
- URLs with IPv6, a user, an empty port, brackets or a line break. One with `é` or a space is refused.
- An output's mode and owner, a name of 255 bytes, paths through `..` and links, a write that fails
  midway, full or closed standard streams, and saved files whose times are at the clock's limits.
