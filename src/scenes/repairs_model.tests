// Compares runs that have a checksum with a model that overrules every response in turn.
import server/scenarios { read_file, run_command, write_file }
import ../samples { multipart_head, part_of }
import ./downloads { Day, Label }
import ./helpers { name_at, sum_of, with_saved }

type Spot = Int where 0 <= it <= 3

// The bytes of "abcd" from `start` on, less the last `lost`. The one at `flaw` is in upper case.
data Stretch { start: Spot, lost: Spot, flaw: Spot? }

fn Stretch.body(self, is_mended: Bool) -> Text {
  var file = copy "abcd".bytes
  if @flaw is some(at) and not is_mended { file[at] = "ABCD"[at] }
  file[@start..max(4 - @lost, @start + 1)].utf8_lossy()
}

// The cases that are drawn most often are the sound ones.
table Stating | length: Str {
  truly       | "4"
  also_truly  | "4"
  not_at_all  | "*"
  falsely     | "5"
}

data Reply { label: Label, parts: Parts, stating: Stating, day: Day? }
type Parts = List<Stretch> where 1 <= it.size <= 2
type Replies = List<Reply> where 1 <= it.size <= 5

fn Reply.saved(self, is_mended: Bool = false) -> Text {
  parts = @parts.map(stretch => part_of(stretch.start, stretch.body(is_mended), @stating.length))
  multipart_head(@label.header() + (@day?.header else "")) + parts.join("") + "--B--\r\n"
}

fn Reply.bytes_at(self, at: Int) -> List<u8> {
  @parts.filter_map(stretch => stretch.body(false).get(at - stretch.start))
}

// The indexes of the replies that make up one version with the one at `index`.
fn members_with(replies: [Reply], index: Int) -> List<Int> {
  label = replies[index].label
  List
    .filled_by(replies.size, i => i)
    .filter(i => i == index or (label != :weak and replies[i].label == label))
}

fn is_full(members: [Reply]) -> Bool {
  members.any(member => member.stating.length == "4")
    and members.all(member => member.stating.length != "5")
    and [0, 1, 2, 3].all(at => members.any(member => not member.bytes_at(at).is_empty()))
}

// The file that a full version makes, if the bytes in use agree everywhere.
fn file_of(members: [Reply], overruled: Int?) -> Text? {
  var file = List<u8>()
  for at in 0..4 {
    var in_use = List<u8>()
    for index, member in members {
      if index != overruled { in_use.append(member.bytes_at(at)) }
    }

    if in_use.is_empty() and overruled is some(index) { in_use = members[index].bytes_at(at) }
    if in_use.any(byte => byte != in_use[0]) { return none }
    file.push(in_use[0])
  }

  file.utf8_lossy()
}

fn version_name(replies: [Reply], index: Int) -> Text {
  match replies[index].label {
    :first => `version "v1"`
    :second => `version "v2"`
    :weak => "{name_at(index)} alone (weak tag W/\"v1\")"
  }
}

// Overrules every response of every version in turn. Returns how a match's last line ends.
fn slow_match(replies: [Reply], tried: [Int], wanted: Str) -> Text? {
  for index in tried {
    indexes = members_with(replies, index)
    members = indexes.map(i => replies[i])
    if not is_full(members) { continue }
    ending = "{version_name(replies, index)}; sha256 matches"
    if file_of(members, none) == wanted { return ending }
    for overruled, i in indexes {
      if file_of(members, overruled) == wanted { return "{ending} with {name_at(i)} overruled" }
    }
  }

  none
}

// With no match, the model is a run with no checksum, on a folder in which the versions that
// aren't full have had their flaws mended.
test "a run with a checksum ends as a model that tries every overruling has it" (
  replies: Replies,
  pick: Spot?,
  wanted_flaw: Spot?,
) with scenarios {
  wanted = Stretch { start: 0, lost: 0, flaw: wanted_flaw }.body(false)
  picked = pick.map(index => index % replies.size)
  option = picked.map(index => "--pick {name_at(index)}") else ""
  tried = List.filled_by(replies.size, i => i).filter(i => picked is none or picked == i)
  with_saved(replies.map(each => each.saved()), () => {
    write_file("out", "mine")
    result = run_command("in -o out --sha256 {sum_of(wanted)} {option}")
    lines = result.stderr.lines()
    last_line = lines[lines.size - 1]
    expect run_command("in -o plain {option}").stderr
      .starts_with(lines[..lines.size - 1].join("\n"))
    if slow_match(replies, tried, wanted) is some(ending) {
      expect result.exit_code == 0 and result.stdout == "" and read_file("out") == wanted
      expect last_line == "complete: wrote 4 bytes to out, from {ending}"
      return
    }

    expect read_file("out") == "mine"
    for index, saved in replies {
      is_mended = not is_full(members_with(replies, index).map(i => replies[i]))
      write_file("mended/{name_at(index)}", saved.saved(is_mended))
    }

    plain = run_command("mended -o plain {option}")
    plain_line = plain.stderr.lines().last() else ""
    expect result.stdout == plain.stdout
    if plain.exit_code == 0 {
      name = plain_line.trim_prefix("complete: wrote 4 bytes to plain, from ")
      found = sum_of(read_file("plain") else "")
      expect result.exit_code == 5
      expect last_line == "mismatch: {name} has sha256 {found}, not {sum_of(wanted)}"
    } else if plain_line.contains("several versions are complete") {
      expect result.exit_code == 5 and last_line.starts_with("mismatch: ")
    } else {
      expect result.exit_code == plain.exit_code and last_line == plain_line
    }
  })
}
