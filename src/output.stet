// Writes the finished file.
import io
import sha256 { Sha256 }
import ./bodies { block_size }
import ./checksums { Checksum }
import ./conflicts { Checked }
import ./plans { Plan }
import ./spans { Offset }
import ./versions { Version }

// The bytes are hashed as they're saved, so that only a file with the `wanted` checksum can replace
// `out`, even if a response has changed unnoticed since it was tried.
pub fn save(folder: Path, checked: Checked, out: Path, wanted: Checksum?) {
  proved require checked.can_be_saved()

  // One file is written, all at once or not at all, and by one call of `pour`.
  claim never uses files except [files.read, io.save_with]
  claim before io.save_with(path, _, _) { path == out }
  claim before pour(from, plan, _, _) { from == folder and identical(plan, checked.plan) }
  claim io.save_with.calls.size <= 1 and pour.calls.size <= 1
  claim if succeeds { io.save_with returned _ and pour returned _ }
  claim if succeeds and wanted is some(checksum) {
    any pour(_, _, _, _) returned poured { checksum.is_of(poured.bytes) }
  }

  io.save_with(out, add => {
    poured = pour(folder, checked.plan, wanted is not none, add)
    if poured.checksum != wanted { fail io.error(folder, :changed) }
  })
}

// The checksum of the file that `save` would write.
pub fn checksum_of(folder: Path, plan: Plan) -> Checksum {
  claim if succeeds {
    any pour(_, poured_plan, _, _) returned poured {
      identical(poured_plan, plan) and result.is_of(poured.bytes)
    }
  }

  pour(folder, plan, true, _ => {}).checksum else panic("the bytes were hashed")
}

// Each of the bytes is one that a saved response of this version has for that very offset.
spec fn is_faithful(bytes: [u8], version: Version, folder: Path) -> Bool {
  every saved: List<List<u8>> {
    if version.is_saved_as(folder, saved) {
      every at, byte in bytes { version.offers(saved, at, byte) }
    }
  }
}

// `bytes`, which only the claims see, is all that was passed on.
data Poured { bytes: ProofOnly<List<u8>>, checksum: Checksum? }

// Passes the file's bytes to `add`.
fn pour(folder: Path, plan: Plan, is_hashed: Bool, add: fn([u8]) fails io.Error) -> Poured {
  spec is_full = any length: Offset { plan.is_full(length) }
  claim if succeeds and is_full {
    plan.version.has_length(result.bytes.size) and is_faithful(result.bytes, plan.version, folder)
  }

  claim if succeeds and is_hashed {
    result.checksum is some(checksum) and checksum.is_of(result.bytes)
  }

  proof if is_full { plans.leaves_no_gap(plan) }
  var written: ProofOnly<List<u8>> = proof_only([]), hash = Sha256.new()
  for i, segment in plan.segments {
    invariant if is_full {
      written.size == if i == 0 { 0 } else { plan.segments[i - 1].span.end }
    }

    // Each segment is written from where it starts, so its bytes land at their own offsets.
    invariant if is_full { is_faithful(written, plan.version, folder) }
    invariant if is_hashed and written.size < 1 << 60 { hash.has_input(written) }

    blocks = segment.span.blocks(block_size)
    for j, block in blocks {
      invariant if is_full {
        written.size == if j == 0 { segment.span.start } else { blocks[j - 1].end }
      }

      invariant if is_full { is_faithful(written, plan.version, folder) }
      invariant if is_hashed and written.size < 1 << 60 { hash.has_input(written) }

      bytes = plan.read(folder, segment.piece, block)
      add(bytes)
      if is_hashed { hash.add(bytes) }

      written = proof_only(written + bytes)
    }
  }

  checksum: Checksum? = if is_hashed { Checksum { bytes: copy hash.digest()[..] } } else { none }
  Poured { bytes: written, checksum }
}
