// Writes the finished file.
import io
import ./bodies { block_size }
import ./conflicts { Checked }

pub fn save(folder: Path, checked: Checked, out: Path) {
  proved require checked.is_complete()

  plan = checked.plan
  io.save_with(out, add => {
    for segment in plan.segments {
      segment.span.each_block(block_size, block => add(plan.read(folder, segment.piece, block)))
    }
  })
}
