import io
import system { FakeDisk }
import ./bodies { Layout, block_size }
import ./heads
import ./samples { date_header, v1, v2, whole }

with Fs, Disk, FileInfo, FileControl = FakeDisk.new()

fn day(number: Int) -> Moment { Moment.epoch() + 24h * number }

// The response is dated on day 1.
fn is_noticed(body: Str, saved_on_day: Int) -> Bool {
  text = whole(v1 + date_header(day(1)), body)
  Fs.files["saved"] = text.bytes
  file = io.open("saved")
  layout = Layout.between(0, text.size)
  saved = Body { file, layout }
  is_in_body(saved, heads.read(saved, Moment.epoch()), day(saved_on_day), true)
}

test "a head is an appended one if it's dated between the response and the day after the save" {
  number = each(0..10)
  head = whole(v2 + date_header(day(number)), "")
  expect is_noticed(head, saved_on_day: 7) == (1 <= number <= 8)
  expect is_noticed(head, saved_on_day: 0) == (1 <= number <= 2)
}

test "an appended head is noticed where it straddles two blocks" {
  before = "x".repeat(block_size - each(0, 1, 4, 20, 50))
  expect is_noticed(before + whole(date_header(day(1)), ""), saved_on_day: 1)
}
