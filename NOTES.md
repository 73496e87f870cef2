# Notes

## Open questions
- **Are the parts of one multipart response "combined"?** The spec says that pieces with only weak
  tags never are. The parts of one response come from one version whatever its tag is, so they are
  used together here. They are never joined to another response's.
- **Which version is wanted, if the folder holds several?** The spec doesn't say. The newest by its
  `Date` is taken, even if an older one is complete, so that a stale file isn't passed off as the
  finished download. `--pick` overrides that.

## Rules that must always hold
1. My file is never a mix of versions: responses are only combined if they carry the same strong tag.
2. I'm told that the file is complete only when every byte of its stated length is there.
3. If two pieces disagree, I'm told the exact offset, and no file is made from them.
4. Every byte of my file is a byte that the server sent for that offset, never a boundary, a chunk
   size or filler.
5. The follow-up requests ask for every byte that is missing, and not for what I already have.
6. My saved responses are never changed, and I never find a half-written file.
