// Prints follow-up requests in the form that the options ask for, with the user's headers.
import io
import system
import ./command_line { Options, Refusal }
import ./request_headers { Header }
import ./request_text { Address, Destination }
import ./requests { Request }

// `extra` holds the user's headers.
pub data Printer { form: Form, extra: List<Header> }
pub type Form = headers | http(Address) | curl(Address)

// Fails with a Refusal if a header or the URL is wrong.
pub fn Printer.new(options: Options) -> Printer {
  claim if succeeds {
    result.extra.size == options.header.size
      and every index, header in result.extra { header.is_read_from(options.header[index].text()) }
  }

  var extra = List<Header>()
  for index, given in options.header {
    header = request_headers.parse(given.text()) catch problem {
      fail Refusal { message: "--header number {index + 1} {problem.message}" }
    }

    extra.push(header)
  }

  Printer { form: form_of(options), extra }
}

fn form_of(options: Options) -> Form {
  if options.url is some(url) {
    address = Address.parse(url) else fail Refusal { message: "--url isn't an http or https URL" }
    return if options.curl { :curl(address) } else { :http(address) }
  }

  if options.curl { fail Refusal { message: "--curl needs --url" } }
  :headers
}

pub fn Printer.print(self, options: Options, follow_ups: [Request]) {
  text = match @form {
    :headers => request_text.blocks(follow_ups, @extra)
    :http(address) => request_text.http(follow_ups, @extra, address)
    :curl(address) => request_text.curl(follow_ups, @extra, address, Destination {
      folder: options.folder.text(),
      taken_names: Set.of(io.list_names(options.folder.path())),
      keeps_chunks: options.chunked != :decoded,
    })
  }

  io.with_stdout(add => add(system.raw_name_bytes(text)))
}

// The names of the user's headers that any of these requests leaves out.
pub fn Printer.left_out(self, follow_ups: [Request]) -> List<Text> {
  @extra
    .filter(header => follow_ups.any(request => not request_headers.can_carry(request, header)))
    .map(header => header.name)
}
