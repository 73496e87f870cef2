// Responses in which a byte is changed, added or lost.
import server/scenarios { read_file, run_command, write_file }
import ../damage { Damage, Shape }
import ../samples { alphabet, chunked, in_chunks, multipart_head, part_of, v1, whole }
import ./helpers { serve, with_saved }

// The sound response shares its tag with the damaged one, so damage to the data has to be noticed.
test "one damaged byte never panics, and never makes a wrong file" (
  is_chunked: Bool,
  position: u8,
  new_byte: u8?,
) with scenarios {
  parts = part_of(4, "efghij") + part_of(20, "uvwxyz") + "--B--\r\n"
  text = if is_chunked {
    multipart_head(v1 + chunked) + in_chunks(parts, 40)
  } else {
    multipart_head(v1) + parts
  }

  var damaged = copy text.bytes
  index = Int(position) % damaged.size
  if new_byte is some(byte) { damaged[index] = byte } else { damaged.truncate(index) }
  with_saved([whole(v1, alphabet)], () => {
    write_file("in/damaged", damaged)
    result = run_command("in -o out")
    if result.stderr.contains("conflict") and result.exit_code == 3 {
      expect read_file("out") is none
    } else {
      expect result.exit_code == 0 and read_file("out") == alphabet
    }
  })
}

test "damage to bytes that only one response holds makes a wrong file only if it can't be seen" (
  shape: Shape,
  damage: Damage,
  position: u8,
) with scenarios {
  sound = shape.saved(alphabet)

  // Drawn numbers lean small, so this counts from the end, where the body is.
  damaged = damage.apply(sound, sound.size - 1 - Int(position) % sound.size)
  with_saved([copy damaged], () => {
    var result = run_command("in -o out")
    if result.exit_code == 1 {
      serve(result.stdout, alphabet)
      result = run_command("in -o out")
    }

    if read_file("out") is some(file) {
      expect result.exit_code == 0 and (file == alphabet or shape.could_send(file, damaged))
    } else {
      // The damage altered the length or the bytes, so that the server's replies don't fit.
      expect damage is not :cut and result.exit_code is 1 | 3
    }
  })
}
