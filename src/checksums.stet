// The SHA-256 of a file, as a download page gives it.
import codec

pub data Checksum { bytes: List<u8> } where bytes.size == 32

pub Checksum is Shown {
  fn text(self) -> Text { codec.hex(@bytes) }
}

pub Checksum is FromText {
  misfit = "must be 64 hex digits"

  fn read(text: Str) -> Checksum? {
    bytes = try codec.from_hex(text)
    if bytes.size == 32 { Checksum { bytes } } else { none }
  }
}
