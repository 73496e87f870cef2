// assemble FOLDER -o FILE
import cli
import io
import system
import ./chunks
import ./conflicts { Checked }
import ./output
import ./requests { RangeLimit, Request }
import ./survey

// The only file that's ever written is a version with no conflict and every byte of its length.
claim never uses files except [files.read, output.save]

// Rebuilds a file from a folder of saved HTTP responses, or prints requests for what's missing.
data Options {
  folder: cli.File,
  out: cli.File,                   // where to write the finished file
  max_ranges: RangeLimit = 50,     // the most ranges to ask for in one request
  chunked: chunks.Saving = :auto,  // whether chunked bodies were saved raw or decoded
}

Options is cli.Cli {
  folder as "FOLDER", out as "-o --out FILE", max_ranges as "--max-ranges N", chunked as "--chunked"
}

table Outcome | exit_code: u8 {
  written     | 0
  incomplete  | 1
  failed      | 2
  conflict    | 3
  tie         | 4
}

// The command line can't be carried out.
data Refusal { message: Text }

fn run(options: Options) -> Outcome {
  folder = options.folder.path()
  if io.is_within(options.out.path(), folder) {
    fail Refusal { message: "--out can't be inside the folder of responses" }
  }

  found = survey.read(folder, options.chunked, none, Clock.now())
  match found.choose() {
    :version(index) => finish(options, found.versions[index])
    :start_over => ask([:whole])
    :tie => :tie
  }
}

fn finish(options: Options, checked: Checked) -> Outcome {
  if checked.has_conflict() { return :conflict }
  if not checked.is_complete() {
    return ask(requests.for_plan(checked.plan, options.max_ranges))
  }

  output.save(options.folder.path(), checked, options.out.path())
  :written
}

fn ask(follow_ups: [Request]) -> Outcome {
  text = follow_ups.map(request => request.headers().join("\n") + "\n").join("\n")
  io.with_stdout(add => add(system.raw_name_bytes(text)))
  :incomplete
}

fn main() -> u8 {
  options = cli.read<Options>("assemble") catch e { return cli.report(e) }
  outcome = run(options) catch e {
    message = match e {
      Refusal(refusal) => refusal.message
      io.Error(error) => "{error}"
    }

    return io.report(Outcome.failed.exit_code, "assemble: {system.unquoted_line(message)}")
  }

  outcome.exit_code
}
