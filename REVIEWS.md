# Reviews

## 2027-01-07, of 1068d32

I found two bugs, both about responses that are appended to another, or look so.

### Bug 1: a sign-in page replaces my file, if a long retry was appended to the download

A download of 1000 bytes stops at 400. A retry is appended to it, as by `curl -i URL >> in/a`, and
gets to 900. Then the server sends a sign-in page.

    mkdir in; echo mine > out
    h='HTTP/1.1 200 OK\r\nETag: "v1"\r\nContent-Length: 1000\r\nDate: Wed, 06 Jan 2027 10:00:0%d GMT\r\n\r\n'
    printf "$h%0400d" 1 0 > in/a
    printf "$h%0900d" 2 0 >> in/a
    printf 'HTTP/1.1 200 OK\r\nContent-Length: 7\r\nDate: Wed, 06 Jan 2027 10:00:09 GMT\r\n\r\nSign in' > in/b
    assemble in -o out

**Right:** exit 4, with `out` untouched. NOTES.md says that a response that had another appended
"gives no bytes, but its head's tag, date and length count", so `a` contradicts the page (rule 7).
That's just what happens if the retry gets to 300 and not 900. NOTES.md also says that a body that's
longer than stated is skipped, but how far the retry got shouldn't decide whether I lose my file.

**Seen:** exit 0, and `out` holds `Sign in`. The report ends with
`skipped a: its body is longer than its headers say` and `complete: wrote 7 bytes to out`.

### Bug 2: a file that holds a recent HTTP head can't be finished, even with its checksum

The file is a log of HTTP traffic, and the server's clock is two minutes behind its last entry. The
response is whole, and nothing was appended to it.

    mkdir in
    printf 'HTTP/1.1 200 OK\r\nDate: Wed, 06 Jan 2027 10:00:00 GMT\r\n\r\nhi' > log
    printf 'HTTP/1.1 200 OK\r\nETag: "v1"\r\nContent-Length: 58\r\nDate: Wed, 06 Jan 2027 09:58:00 GMT\r\n\r\n' | cat - log > in/a
    assemble in -o out --pick a --sha256 $(sha256sum < log | cut -c-64)

**Right:** exit 0, with the log in `out`. One version has every byte of its stated length and has my
checksum (rule 12), and bytes that I have aren't asked for again (rule 5). NOTES.md gives the test
for an appended response, but makes no exception to those rules for it.

**Seen:** exit 1, `a: no bytes (the rest is dropped: another response was appended to it; …)`, and a
request for `bytes=0-57`. It's the same without the options. With real curl, the README's loop
fetched the whole file again in each of six rounds, and would until the server's clock passed the
entry. For a device whose clock is at 1970 that's never, and any old head in the file will do, such
as one from 1994. An entry from the same second as the response is refused too. So is every cut-off
response from a server that sends no `Date`, if the file holds a head with any `ETag`.

### For the owner to decide

README.md or NOTES.md names each of these. I saw each one, and they could hurt.

1. **An expired cookie can replace my file with the sign-in page.** The follow-up is redirected to a
   page that has a strong `ETag`, as static pages often do. With 100 of 5890 bytes held, the loop
   ended with exit 0 and `complete: wrote 27 bytes`. `--header` makes this an everyday case.
2. **An old version is written while a newer one is skipped.** With all of `"v1"`, and a later `"v2"`
   that's cut off in its first raw chunk, `"v1"` is written with exit 0. With `--chunked raw`, the
   rest of `"v2"` is requested. Should a skipped 200 or 206 with a sound head count for rules 7 and 9?
3. **Some appended responses end up in my file, with exit 0.** I saw it with an older, cached version
   that has another tag and an earlier `Date`, which breaks rule 1. I also saw it with a sign-in page
   that has a `Date` but no `ETag`, appended to a response with no `Date`.
4. **A browser's `Accept-Encoding: gzip, deflate, br` changes what my file holds.** It's sent in a
   request for the whole file, so a CSV was written as gzip, with exit 0. The report does end with
   `encoded as gzip`. But the README invites my browser's headers, and warns only of two others.
5. **The loop may never end, and nothing says that it's stuck.** I saw that with a server that states
   no length and ignores `Range`, where each round saves another whole copy, even with a matching
   `--sha256`. So too with `If-None-Match` (a 304 each round), and with `--chunked decoded` when the
   server sends a trailer, which curl saves after the body (a 416 each round).
6. **A decoded body that reads as chunks is decoded again, even if it's whole.** The file
   `1\r\n5\r\n0\r\n\r\n`, saved without `--raw`, was written as `5`, with exit 0.

### What else I tried, and found sound

- 12,000 random folders of whole, ranged, multipart and chunked responses, some cut off, with data
  that resembles boundaries, chunk sizes and status lines. Half were also damaged. None panicked, and
  no wrong file came from an undamaged folder or with `--sha256`.
- Real curl and sh, with interim responses, chunked redirects, raw trailers and an awkward folder name.
- About 25 wrongly quoted or misplaced `--header`s. A word of one was shown only when it was
  unquoted and FOLDER was left out too, so that it was taken for the folder.
- Outputs and responses reached through hard and symbolic links, pipes, devices, and names that
  aren't UTF-8. Dates from the year 0 to 9999, and offsets up to 2^63 - 1.
- A 600 MB response, with two runs at once, cut short or replaced during a run, and a run killed
  while it saved.
- 30,000 responses, 200,000 parts, a repair with 100,000 conflicts, and 50 MB in 64-byte chunks. Each
  took at most 3 s, except 30,000 versions with `--sha256` (6 s). 50 MB in one-byte chunks took 13 s.
