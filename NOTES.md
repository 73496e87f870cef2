# Notes

## Rules that must always hold
The [limits in README.md](README.md#limits) give the cases that the program gets wrong.

1. My file is never a mix of versions: responses are only combined if they carry the same strong tag.
2. I'm told that the file is complete only when every byte of its stated length is there.
3. If two pieces disagree, I'm told the exact offset. A disputed byte reaches my file only if the
   whole file matches my checksum, and I'm still told the offset then.
4. Every byte of my file is a byte that the server sent for that offset, never a boundary, a chunk
   size or filler.
5. The follow-up requests ask for every byte that is missing, and not for what I already have. No
   header of mine changes which bytes they ask for, or in which encoding.
6. Nothing of mine is spoiled. The program never changes my folder of responses, and a printed command
   only adds to it. My file is replaced whole or not at all: never by a run that refuses, and never,
   even briefly, by one that lacks the checksum that I gave.
7. Unless I pick it or it matches my checksum, a version never becomes my file while a response that
   doesn't share its tag has a later date, or while it has no strong tag and a response contradicts
   its size. A response with a bad body still counts, by its head.
8. If one version has the file with my checksum, with at most one response overruled, I get it,
   unless I pick another or its length is unstated or disputed.
9. A header of mine never becomes more than one line of a request, and never makes my shell run
   anything. Its value is never shown in the report or in an error message, even when it's refused.

## Other rules

### Reading a saved file
- Subfolders aren't read. A file that can't be read, a link that leaves the folder, or a response
  that changes while its bytes are needed stops the run with 2.
- Heads of interim responses, redirects, sign-in challenges and proxy tunnels are passed over. A 200
  that's followed by `HTTP/` is a tunnel's if it says "Connection established", or if it has no tag,
  type, range, `Last-Modified` or length above 0. That wording with nothing after it is skipped.
- A 200 or 206 is skipped if its head is cut off or contradicts itself, its body is longer than stated,
  or its chunks are malformed. A 200 contradicts itself if it says that it has only part of the file,
  by a `Content-Range` or by the type `multipart/byteranges`. So does any head that has both of those.
- A 416's range has to be spelled exactly `bytes */0`. The headers that describe its body are ignored,
  `Content-Encoding` included, so it joins the first version that has its tag.
- By default, a chunked body is taken as already decoded if it doesn't begin with a chunk size, and
  as raw if it's valid chunks to its end, with at least one whole. Any other, such as one that's cut
  off in its first chunk, or whose first size ends in a bare line feed, is skipped until `--chunked`
  says which.
- A multipart body is used up to its first damaged part. A part that's followed by its own boundary
  may contain the boundary too, unless a `Content-Range` line follows that inside the part.
- A response that had another appended gives no bytes, but its head's tag, date and length count.
  That's noticed by a head in its body whose `Date` is no earlier than its own, and at most a day
  after both that and the saved file's time. Unless the body looks intact, it's also noticed by a
  head with its own strong `ETag`, or with any `ETag` if it has no `Date` itself.

### Versions, lengths and conflicts
- A missing or malformed (such as unquoted) `ETag` counts as weak, and `Last-Modified` is never used
  in its place. The parts of one multipart response are used together whatever its tag is.
- A length is stated by a `Content-Range`, or for a 200 by its `Content-Length` or its last chunk.
  If none is, the last range requested is open-ended, and repeats the last byte that's held.
- Two lengths in one version, or a byte past the stated length, are a conflict.
- Conflicts are reported in every version, but only those in the chosen one stop the run. A piece
  is compared with one earlier piece, so each disputed offset is reported, but not for every pair.
- All the parts of a multipart response are overruled together. Where they disagree with each other,
  they're only repaired if another response holds those offsets.

### Doubts
- If the chosen version is left undecided, no other is tried in its place. Of several responses or
  versions that cast the doubt, the first in the report is named. Where the doubt is about dates, a
  version is named by its latest response.
- Two responses share a tag if their `ETag`s are spelled the same, even if that's malformed or their
  encodings differ. `"a"` and `W/"a"` don't, and nor do two responses with no `ETag`.
- For a response that's skipped for its body, a length that only its parts or its chunks state casts
  no doubt.

### My headers
- In a `--header`, the control characters are U+0000 to U+001F and U+007F to U+009F, so a tab inside
  the value is one. Bytes that aren't UTF-8 are sent as they are. A name may begin with a hyphen.
- A refused `--header` is named by its position, since even its name may be part of a secret. So is
  an unknown option that comes after a `--header`, or is one that was run together with its header.
- To decide whether a header is left out, values are compared exactly, and names in any case. The
  report names the headers that were left out just before its last line.
