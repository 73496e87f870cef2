// Decides which responses hold the same version of the file.
import io
import ./responses { Response }
import ./spans { Offset, Span }

// Responses whose pieces may be combined.
pub type Version { pub readonly responses: List<Response>, stated_encoding: Text? }
  claim @responses.size > 0

  // Responses with different tags, or with weak ones or none, are never combined.
  claim every i in 1..@responses.size {
    @responses[i].tag is :strong(_) and @responses[i].tag == @responses[0].tag
  }

  // Nor are those that state different encodings.
  claim every response in @responses {
    response.encoding is none or response.encoding == @stated_encoding
  }
  claim any response in @responses { response.encoding == @stated_encoding }

pub fn Version.alone(take response: Response) -> Version {
  stated_encoding = copy response.encoding
  Version { responses: [response], stated_encoding }
}

// All of a version's responses have this one's tag.
pub fn Version.first(self) -> read Response { @responses[0] }

// A version that's known only from a 416 is a plain, empty file.
pub fn Version.encoding(self) -> Text {
  claim every response in @responses { response.encoding is none or response.encoding == result }

  @stated_encoding else "identity"
}

// Without a strong tag, no later response can ever be added to this version.
pub fn Version.is_resumable(self) -> Bool { @first().tag is :strong(_) }

// Some servers give a file and its compressed form the same tag, so the encoding counts too.
// A 416 states none, and so goes with either.
fn Version.accepts(self, response: Response) -> Bool {
  @is_resumable()
    and @first().tag == response.tag
    and (@stated_encoding is none
      or response.encoding is none
      or @stated_encoding == response.encoding)
}

fn Version.add(edit self, response: Response) {
  proved require @accepts(response)

  @stated_encoding = @stated_encoding else response.encoding
  @responses.push(response)
}

pub spec fn Version.includes(self, response: Response) -> Bool {
  any member in @responses { identical(member, response) }
}

// Keeps the order in which the versions first appear.
pub fn group(responses: [Response]) -> List<Version> {
  claim result.sum(version => version.responses.size) == responses.size

  claim every response in responses {
    any version in result { version.includes(response) }
  }

  // Responses that could be combined are never kept apart.
  claim every j in 0..result.size {
    every i in 0..j {
      result[i].first().tag is not :strong(_)
        or result[i].first().tag != result[j].first().tag
        or (result[i].stated_encoding is some(one)
          and result[j].stated_encoding is some(other)
          and one != other)
    }
  }

  var versions = List<Version>()
  for response in responses {
    if versions.find_where(version => version.accepts(response)) is some(index) {
      versions[index].add(response)
    } else {
      versions.push(Version.alone(response))
    }
  }

  versions
}

// It's `original`, except that the response at `index` may have lost some of its bytes.
spec fn Version.is_limited_from(self, original: Version, index: Int) -> Bool {
  @responses.size == original.responses.size
    and 0 <= index < @responses.size
    and every i, response in @responses {
      was = original.responses[i]
      identical(response, Response { ..was, contents: response.contents })
        and if i == index {
          response.contents.is_part_of(was.contents)
        } else {
          identical(response.contents, was.contents)
        }
    }
}

// It's `original`, except that the response at `index` has just the offsets that no other holds.
pub spec fn Version.overrules(self, original: Version, index: Int) -> Bool {
  @is_limited_from(original, index) and every at: Int {
    @responses[index].contents.has(at)
      == (original.responses[index].contents.has(at) and not original.has_besides(index, at))
  }
}

pub spec fn Version.has_besides(self, index: Int, at: Int) -> Bool {
  any i, response in @responses { i != index and response.contents.has(at) }
}

// Overruling never makes up a byte, or moves one to another offset.
pub proof fn overruling_adds_nothing(version: Version, original: Version, index: Int) {
  require version.overrules(original, index)
  claim every saved: List<List<u8>> {
    every at: Int {
      every byte: u8 {
        if version.offers(saved, at, byte) { original.offers(saved, at, byte) }
      }
    }
  }
}

// Leaves the response at `index` with only its bytes that are in `kept`.
pub fn Version.limit(edit self, index: Size, kept: [Span]) {
  proved require spans.are_apart(kept)
  claim @is_limited_from(old self, index)
  claim every at: Int {
    @responses[index].contents.has(at)
      == ((old self).responses[index].contents.has(at) and spans.holds(kept, at))
  }

  @responses[index].contents = @responses[index].contents.limited_to(kept)
}

pub fn Version.has_dropped_bytes(self) -> Bool {
  @responses.any(response => response.contents.condition is :appended(_))
}

// It's `original`, except that each response has whatever was dropped from it as appended.
pub spec fn Version.restores(self, original: Version) -> Bool {
  @responses.size == original.responses.size and every i, response in @responses {
    was = original.responses[i]
    match was.contents.condition {
      :appended(as_saved) => identical(response, Response { ..was, contents: as_saved })
      else => identical(response, was)
    }
  }
}

// Takes each response that seems to have had another appended as it stands.
pub fn Version.restored(self) -> Version {
  claim result.restores(self)

  responses = @responses.map(was => {
    :appended(as_saved) = was.contents.condition else return was
    Response { ..was, contents: as_saved }
  })

  Version { responses, stated_encoding: @stated_encoding }
}

// The latest time at which the server is known to have had this version.
pub fn Version.date(self) -> Moment? {
  claim if result is some(latest) {
    any response in @responses { response.date == latest }
  }

  claim every response in @responses {
    if response.date is some(date) { result is some(latest) and date <= latest }
  }

  @responses.filter_map(response => response.date).max()
}

// The response that gives this version its date, or the first if it has none.
pub fn Version.latest(self) -> read Response {
  date = @date()
  @responses.first_where(response => response.date == date)
    else panic("a version's date is that of one of its responses")
}

// This version has a date, and the server had the other one after every date that it has.
pub spec fn Version.is_older_than(self, other: Version) -> Bool {
  (any response in @responses { response.date is not none }) and any newer in other.responses {
    newer.date is some(later) and every response in @responses {
      if response.date is some(date) { date < later }
    }
  }
}

// `saved` is what each response's file held whenever it was read.
pub spec fn Version.is_saved_as(self, folder: Path, saved: [List<u8>]) -> Bool {
  saved.size == @responses.size
    and every i, response in @responses { io.holds(response.path(folder).display(), saved[i]) }
}

// A piece of one of its responses has this byte for the download's offset `at`.
pub spec fn Version.offers(self, saved: [List<u8>], at: Int, byte: u8) -> Bool {
  any i, response in @responses {
    i < saved.size and any piece in response.contents.pieces {
      piece.span.has(at) and response.byte_at(saved[i], piece, at) == byte
    }
  }
}

// Two of its pieces have different bytes for this offset.
pub spec fn Version.disagrees_at(self, saved: [List<u8>], at: Int) -> Bool {
  any one: u8 {
    any other: u8 {
      one != other and @offers(saved, at, one) and @offers(saved, at, other)
    }
  }
}

// `stating` and `contradicting` are indexes of responses, and may be the same one.
pub type Length = unknown | stated(Offset) | disputed(stating: Size, contradicting: Size)

pub spec fn fits(response: Response, length: Int) -> Bool {
  (response.contents.length is none or response.contents.length == length)
    and every piece in response.contents.pieces { piece.span.end <= length }
}

// Some response states this length, none states another, and none has bytes beyond it.
pub spec fn Version.has_length(self, length: Int) -> Bool {
  (any response in @responses { response.contents.length == length })
    and every response in @responses { fits(response, length) }
}

pub spec fn Version.states_no_length(self) -> Bool {
  every response in @responses { response.contents.length is none }
}

pub fn Version.length(self) -> Length {
  claim (result is :unknown) == @states_no_length()
  claim every length: Offset { (result == :stated(length)) == @has_length(length) }

  for stating, response in @responses {
    length = response.contents.length else continue
    contradicting = @find_contradicting(length) else return :stated(length)
    return :disputed(stating, contradicting)
  }

  :unknown
}

// Returns the index of the first response that states another length, or has a byte beyond it.
pub fn Version.find_contradicting(self, length: Offset) -> Size? {
  @responses.find_where(response => contradicts(response, length))
}

fn contradicts(response: Response, length: Offset) -> Bool {
  (response.contents.length is some(other) and other != length)
    or response.contents.pieces.any(piece => piece.span.end > length)
}
