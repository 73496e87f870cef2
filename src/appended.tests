import io
import system { FakeDisk }
import ./bodies { Layout, block_size }
import ./heads
import ./samples { v1, v2, whole }

with Fs, Disk, FileInfo, FileControl = FakeDisk.new()

fn dated(day: Int) -> Text { "Date: {time.format_http(Moment.epoch() + 24h * day)}\r\n" }

// The response is dated on day 1.
fn is_noticed(body: Str, saved_on_day: Int) -> Bool {
  text = whole(v1 + dated(1), body)
  Fs.files["saved"] = text.bytes
  file = io.open("saved")
  layout = Layout.between(0, text.size)
  saved = Body { file, layout }
  is_in_body(saved, heads.read(saved, Moment.epoch()), Moment.epoch() + 24h * saved_on_day, true)
}

test "a head is an appended one if it's dated between the response and the day after the save" {
  day = each(0..10)
  expect is_noticed(whole(v2 + dated(day), ""), saved_on_day: 7) == (1 <= day <= 8)
  expect is_noticed(whole(v2 + dated(day), ""), saved_on_day: 0) == (1 <= day <= 2)
}

test "an appended head is noticed where it straddles two blocks" {
  expect is_noticed("x".repeat(block_size - each(0, 1, 4, 20, 50)) + whole(dated(1), ""), 1)
}
