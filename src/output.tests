import system { FakeDisk }
import ./samples { plan_of, v1, whole }

with Fs, Disk, FileInfo, FileControl = FakeDisk.new()

test "bytes that no longer have the checksum leave the old file alone" {
  checked = conflicts.check("in", plan_of([whole(v1, "changed")]), none)
  wanted = Checksum { bytes: copy sha256.sha256("as tried")[..] }
  io.save("out", "mine")
  if not checked.is_complete() { panic("one whole response is complete") }
  expect save("in", checked, "out", wanted) fails io.Error { reason: :changed, .. }
  expect io.read_text("out") == "mine" and io.list_names(".") == ["in", "out"]
}
