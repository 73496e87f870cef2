import io
import system { FakeDisk }

with Fs, Disk, FileInfo, FileControl = FakeDisk.new()

fn with_body(contents: [u8], layout: Layout, check: fn(Body) fails io.Error) {
  Fs.files["saved"] = contents
  file = io.open("saved")
  check(Body { file, layout })
}

test "any read of a scattered body leaves out what lies between its extents" {
  var layout = Layout.between(2, 5)
  layout.add(7, 8)
  layout.add(9, 9)
  layout.add(10, 13)
  with_body("..abc..d..efg.", layout, body => {
    for start in 0..=7 {
      for end in start..=7 {
        expect body.read(start, end - start) == "abcdefg".bytes[start..end]
      }
    }
  })
}

test "a pattern is found even where it straddles two reads" {
  before = each(120..135)
  contents = "x".repeat(before) + "--end--"
  with_body(contents, Layout.between(0, contents.size), body => {
    expect body.find("--end", 0) == before
    expect body.find("--end", before + 1) is none
    expect body.find("--end", 0, before: before) is none
  })
}

test "a stretch that straddles two blocks is whole in one of them" {
  before = each(block_size - 6..block_size + 2)
  contents = "x".repeat(before) + "--end--"
  with_body(contents, Layout.between(0, contents.size), body => {
    expect body.any_block(0, before + 5, 5, block => block.contains("--end"))
    expect not body.any_block(0, before + 4, 5, block => block.contains("--end"))
    expect not body.any_block(before + 1, body.size(), 5, block => block.contains("--end"))
  })
}

test "a line ends in LF or CR LF" {
  with_body("a\r\nb\nc\r", Layout.between(0, 7), body => {
    expect body.line(0) == Line { end: 1, ends_in_crlf: true, next: 3 }
    expect body.line(3) == Line { end: 4, ends_in_crlf: false, next: 5 }
    expect body.line(2) == Line { end: 2, ends_in_crlf: false, next: 3 }
    expect body.line(5) is none
  })
}

test "a file that has shrunk isn't read" {
  with_body("abc", Layout.between(0, 4), body => {
    expect body.read(0, 4) fails io.Error { reason: :changed, .. }
  })
}
