// The SHA-256 of a file, as a download page gives it.
import codec
import sha256

pub data Checksum { bytes: List<u8> } where bytes.size == 32

// std's proofs of SHA-256 stop at 2^60 bytes.
pub spec fn Checksum.is_of(self, file: [u8]) -> Bool {
  if file.size < 1 << 60 { @bytes == sha256.sha256_of(file) }
}

pub Checksum is Shown {
  fn text(self) -> Text { codec.hex(@bytes) }
}

pub Checksum is FromText {
  misfit = "must be 64 hex digits"

  fn read(text: Str) -> Checksum? {
    bytes = try codec.from_hex(text)
    if bytes.size == 32 { Checksum { bytes } } else { none }
  }
}
