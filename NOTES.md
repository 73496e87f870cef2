# Notes

## Open questions
- Should any other `--header` be left out? An `If-Match` or an `If-Unmodified-Since` may get a 412 in
  every round, and a `TE` a transfer coding that's skipped. That stalls the loop but can't spoil the
  file, and a browser doesn't ask for those in a download, so they're sent as given.

## Rules that must always hold
1. My file is never a mix of versions: responses are only combined if they carry the same strong tag.
2. I'm told that the file is complete only when every byte of its stated length is there.
3. If two pieces disagree, I'm told the exact offset. A disputed byte reaches my file only if the
   whole file matches my checksum, and I'm still told the offset then.
4. Every byte of my file is a byte that the server sent for that offset, never a boundary, a chunk
   size or filler.
5. The follow-up requests ask for every byte that is missing, and not for what I already have.
6. My saved responses are never changed, and I never find a half-written file.
7. Unless I pick it or it matches my checksum, a response without a strong tag never becomes my file
   while another response contradicts its size.
8. A refusal leaves my existing file untouched.
9. Unless I pick it or it matches my checksum, a version never becomes my file while a response that
   doesn't share its tag has a later date.
10. The program never creates a file in my folder of responses.
11. When I give a checksum, nothing with another checksum ever becomes my file, even briefly, and a
    mismatch leaves my existing file untouched.
12. If one version has the file with my checksum, with at most one response overruled, I get it,
    unless I pick another or its length is unstated or disputed.
13. A header of mine never becomes more than one line of a request, and never makes my shell run
    anything.
14. A header's value is never shown in the report or in an error message, even when the header is
    refused.
15. A bad body never lets a version be written that its head puts in doubt, unless I pick that
    version or it matches my checksum.
16. A printed command never changes a response that's already saved.
17. A header of mine never changes which bytes are asked for, or in which encoding.

## Other rules
- A missing or malformed (such as unquoted) `ETag` counts as weak, and `Last-Modified` is never used
  in its place. Such a response is written only if it has the whole file by itself.
- The parts of one multipart response are used together whatever its tag is.
- The same tag with another `Content-Encoding` is another version. The file is written still encoded.
- Unless one matches `--sha256`, the version chosen is the newest by its `Date` that's complete or
  has a strong tag, even if an older one is complete. Where dates are missing or equal, a complete
  one comes first, and then the one with the most bytes.
- Of several versions that match `--sha256`, the first in the report is written, even if it needs a
  repair and a later one doesn't. But one that needs bytes that seemed appended comes after all
  that don't. The report gives every other version without such bytes.
- All the parts of a multipart response are overruled together. Where they disagree with each other,
  they're only repaired if another response holds those offsets.
- With `--sha256`, a conflict in bytes doesn't stop a version that lacks bytes or a stated length.
  Its disputed bytes aren't requested again, and a date that's too far ahead leaves it undecided.
- If the chosen version is left undecided, no other is tried in its place. Of several responses or
  versions that cast the doubt, the first in the report is named. Where the doubt is about dates, a
  version is named by its latest response.
- Two responses share a tag if their `ETag`s are spelled the same, even if that's malformed or their
  encodings differ. `"a"` and `W/"a"` don't, and nor do two responses with no `ETag`.
- If no version can be finished, or the folder is empty, the request is for the whole file.
- Conflicts are reported in every version, but only those in the chosen one stop the run. A piece
  is compared with one earlier piece, so each disputed offset is reported, but not for every pair.
- Two lengths under one tag, or a byte past the stated length, are a conflict.
- A length is stated by a `Content-Range`, or for a 200 by its `Content-Length` or its last chunk.
  If none is, the last range requested is open-ended, and repeats the last byte that's held.
- A 416 counts only if its range is spelled exactly `bytes */0`. The headers that describe its body
  are ignored, `Content-Encoding` included, so it joins the first version that has its tag.
- A file is skipped, with its reason, if it isn't a 200, a 206 or such a 416, its head is cut off or
  contradicts itself, its body is longer than stated, or its chunks are malformed. Skips don't
  change the exit code, except that the head of one that's skipped for its body counts for rules 7
  and 9. A length that only its parts or its chunks state doesn't count then.
- A 200 that says it has only part of the file, by a `Content-Range` or by the type
  `multipart/byteranges`, contradicts itself. So does a head that has both of those.
- A response that had another appended gives no bytes, unless `--sha256` matches with them, but its
  head's tag, date and length count. That's noticed by a head in its body whose `Date` is no earlier
  than its own, and at most a day after both that and the saved file's time. Unless the body looks
  intact, it's also noticed by a head with its own strong `ETag`, or with any `ETag` if it has no
  `Date` itself.
- A multipart body is used up to its first damaged part. A part's data may contain the boundary,
  unless a `Content-Range` line follows that inside the part.
- By default, a chunked body is taken as already decoded if it doesn't begin with a chunk size, and
  as raw if it's valid chunks to its end, with at least one whole. Any other, such as one that's cut
  off in its first chunk, or whose first size ends in a bare line feed, is skipped until `--chunked`
  says which.
- Heads of interim responses, redirects, sign-in challenges and proxy tunnels are passed over. A 200
  that's followed by `HTTP/` is a tunnel's if it says "Connection established", or if it has no tag,
  type, range, `Last-Modified` or length above 0. That wording with nothing after it is skipped.
- Subfolders aren't read. A file that can't be read, a link that leaves the folder, or a response
  that changes while its bytes are needed stops the run with 2.
- In a `--header`, the control characters are U+0000 to U+001F and U+007F to U+009F, so a tab inside
  the value is one. Bytes that aren't UTF-8 are sent as they are. A name may begin with a hyphen.
- A refused `--header` is named by its position, since even its name may be part of a secret. So is
  an unknown option that comes after a `--header`, or is one that was run together with its header.
- A `--header` is left out of a request for the rest if it's an `If-Range` with another value, but a
  request for the whole file carries it. Values are compared exactly, and names in any case. The
  report names each header that's left out, just before its last line.
