// Compares the doubts about one whole response with a model of its rivals.
import server/scenarios { read_file, run_command, write_file }
import ../samples { alphabet, chunked, dated, in_chunks, partial, whole }
import ./downloads { Tagging }
import ./helpers { name_at, with_saved }

type SmallSize = Int where 0 <= it <= 4

// A response that holds `held` bytes. With `start`, they're a range. `lacking` is how many more
// the file is stated to have after them, or none if no length is stated.
data Rival {
  tagging: Tagging,
  is_encoded: Bool,
  date: SmallSize?,
  start: SmallSize?,
  held: SmallSize,
  lacking: SmallSize?,
}

type Rivals = List<Rival> where it.size <= 3

fn Rival.end(self) -> Int { (@start else 0) + @held }
fn Rival.length(self) -> Int? { @lacking.map(count => @end() + count) }

fn Rival.contradicts(self, size: Int) -> Bool {
  (@length() is some(length) and length != size) or (@held > 0 and @end() > size)
}

// One that could be finished is dated before the second 2, so that it isn't chosen itself.
fn Rival.second(self) -> SmallSize? {
  could_be_finished = @tagging is :strong or (@lacking == 0 and @held == @end())
  if could_be_finished { 1 } else { @date }
}

fn Rival.saved(self) -> Text {
  date = @second().map(second => dated(second)) else ""
  encoding = if @is_encoded { "Content-Encoding: gzip\r\n" } else { "" }
  headers = "{@tagging.header}{date}{encoding}"
  body = alphabet[(@start else 0)..@end()]
  if @start is some(start) and @held > 0 {
    return partial(headers, start, body, @length().map(length => "{length}") else "*")
  }

  stated = @length().map(length => "Content-Length: {length}\r\n") else ""
  "HTTP/1.1 200 OK\r\n{headers}{stated}\r\n{body}"
}

test "a whole response is refused just if a doubt applies, and the first that does is given" (
  tagging: Tagging,
  size: SmallSize,
  is_chunked: Bool,
  rivals: Rivals,
  is_listed_first: Bool,
) with scenarios {
  contents = "PAGE"[..size]
  headers = tagging.header.replace("v1", "page") + dated(2)
  page = if is_chunked {
    "HTTP/1.1 200 OK\r\n{headers}{chunked}\r\n{in_chunks(contents, 3)}"
  } else {
    whole(headers, contents)
  }

  name = if is_listed_first { "0-page" } else { "z-page" }
  skipped = "HTTP/1.1 503 Busy\r\nContent-Length: 9\r\n\r\ntry later"
  with_saved(rivals.map(rival => rival.saved()) + [skipped], () => {
    write_file("in/{name}", page)
    write_file("out", "old")
    result = run_command("in -o out")
    expect result.stdout == ""
    may_be_stray = tagging != :strong and rivals.any(rival => rival.contradicts(size))
    later = rivals.find_where(rival => rival.second() is some(second) and second > 2)
    if not may_be_stray and later is none and (size > 0 or tagging != :absent) {
      expect result.exit_code == 0 and read_file("out") == contents
      return
    }

    expect result.exit_code == 4 and read_file("out") == "old"
    last_line = result.stderr.lines().last() else ""
    expect last_line.starts_with("undecided: {name} ")
    if may_be_stray {
      expect any index in 0..rivals.size {
        rivals[index].contradicts(size) and last_line.contains(", but {name_at(index)} ")
      }
    } else if later is some(index) {
      expect last_line.contains(" is dated earlier than {name_at(index)}, ")
    } else {
      expect last_line.contains(" is empty and has no ETag")
    }

    expect run_command("in -o out --pick {name}").exit_code == 0 and read_file("out") == contents
  })
}
