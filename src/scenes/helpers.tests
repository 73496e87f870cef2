// Sets up a scene's folder, runs the program in it, and answers its requests.
import codec
import sha256
import server/scenarios { read_file, run_command, write_file }
import ../fake_server
import ../main
import ../samples { alphabet, v1 }

// Runs the scene with these responses in the folder "in", named a, b, c and so on.
pub fn with_saved(saved: [Text], scene: fn()) {
  var names = List<Text>()
  for index in 0..saved.size { names.push("in/{name_at(index)}") }
  var files = List<(Str, [u8])>()
  for index, text in saved { files.push((names[index], text.bytes)) }
  scenarios.run(main.main, autostart: false, files: files, scene)
}

// The name that `with_saved` gives the response at this index.
pub fn name_at(index: Int) -> Text { alphabet[index..index + 1] }

// Saves what a server would reply to the printed requests, if it had `file` under the header
// `etag`.
pub fn serve(printed: Str, file: Str, etag: Str = v1) {
  for answer in fake_server.answers_to(printed, file, etag) {
    write_file("in/{answer.name}", answer.saved)
  }
}

// How a run ended. `file` is what the output then held, which was "mine" before the run.
pub data Ending { exit_code: Int, requests: Text = "", last_line: Text, file: Text = "mine" }

pub fn ending_of(options: Str = "") -> Ending {
  write_file("out", "mine")
  result = run_command("in -o out {options}")
  Ending {
    exit_code: result.exit_code,
    requests: result.stdout,
    last_line: result.stderr.lines().last() else "",
    file: read_file("out") else "",
  }
}

// Checks that a run stops as undecided, and returns the report's last line.
pub fn undecided_line() -> Text {
  ending = ending_of()
  expect ending.exit_code == 4 and ending.requests == "" and ending.file == "mine"
  ending.last_line
}

pub fn sum_of(contents: Str) -> Text { codec.hex(sha256.sha256(contents)) }
