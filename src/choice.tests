fn date_of(seconds: Int?) -> Moment? { seconds.map(count => Moment.from_seconds(count)) }

fn complete(seconds: Int? = none) -> Standing {
  Standing { is_complete: true, is_resumable: false, date: date_of(seconds), held_size: 5 }
}

fn partial(held_size: Int, seconds: Int? = none) -> Standing {
  Standing { is_complete: false, is_resumable: true, date: date_of(seconds), held_size }
}

fn weak_partial(seconds: Int? = none) -> Standing {
  Standing { ..partial(99, seconds), is_resumable: false }
}

test "the newest version wins, even over one that's complete" {
  expect choose([complete(1), partial(1, 2)]) == :version(1)
  expect choose([complete(2), complete(1), partial(9, 1)]) == :version(0)
}

test "where dates don't settle it, a complete version wins, and then the fullest" {
  expect choose([partial(9, each(none, 1)), complete(each(none, 1))]) == :version(1)
  expect choose([partial(2), partial(3), partial(3), partial(1)]) == :version(1)
}

test "two complete versions that no date tells apart are a tie" {
  expect choose([complete(each(none, 1)), complete(each(none, 1))]) == :tie(0)
  expect choose([complete(1), partial(9, 2), complete(2), complete()]) == :tie(2)
}

test "a version that can't be finished is never chosen, and makes no other stale" {
  expect choose([]) == :start_over
  expect choose([weak_partial()]) == :start_over
  expect choose([weak_partial(2), complete(1)]) == :version(1)
}
