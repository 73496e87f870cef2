// The options, whose comments are also the text of --help.
import cli
import io
import ./checksums { Checksum }
import ./chunks
import ./requests { RangeLimit }

// Rebuilds a file from a folder of saved HTTP responses, or prints requests for what's missing.
pub data Options {
  folder: cli.File,
  out: cli.File,  // where to write the finished file
  url: Text?,  // the file's URL, to print whole requests and not just their headers
  curl: Bool,  // print the requests as curl commands that save into FOLDER
  header: List<cli.AnyText>,  // add a header, given as 'Name: value', to each request
  pick: Text?,  // use the version of the response with this name in FOLDER
  sha256: Checksum?,  // write only a file with this SHA-256
  max_ranges: RangeLimit = 50,  // the most ranges to ask for in one request
  chunked: chunks.Saving = :auto,  // whether chunked bodies were saved raw or decoded
  all_conflicts: Bool,  // list every run of differing bytes, not just the first ten
}

pub Options is cli.Cli {
  folder as "FOLDER",
  out as "-o --out FILE",
  url as "--url URL",
  header as "--header HEADER",
  pick as "--pick NAME",
  sha256 as "--sha256 HEX",
  max_ranges as "--max-ranges N",
  chunked as "--chunked HOW"
}

pub fn Options.is_checksum_given(self) -> Bool { @sha256 is not none }

// How many runs of differing bytes to list for each conflict, or none for all.
pub fn Options.max_runs(self) -> Int? {
  if @all_conflicts { none } else { 10 }
}

// The command line can't be carried out.
pub data Refusal { message: Text }

// Fails with a Refusal if the file might be written among the responses.
pub fn Options.check_output(self) {
  if io.is_within(@out.path(), @folder.path()) {
    fail Refusal { message: "--out can't be inside the folder of responses" }
  }

  if is_dangling_link(@out.path()) {
    fail Refusal { message: "--out is a link to a name that doesn't exist" }
  }
}

// `exists` looks at a link itself, and `stat` at what it leads to.
fn is_dangling_link(path: Path) -> Bool { io.exists(path) and io.stat(path) is none }
