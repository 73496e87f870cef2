// The reasons that a saved response, or the rest of one, can't be used.

pub table Flaw          | message: Str {
  not_http              | "it doesn't begin with an HTTP status line"
  cut_in_head           | "it's cut off before the end of its headers"
  only_tunnel           | "it has a proxy's reply, but no response from the server"
  bad_header            | "a header line is malformed"
  contradictory_headers | "a header appears twice, with different values"
  bad_length            | "its Content-Length is invalid"
  bad_range             | "a Content-Range is missing or invalid"
  range_in_whole        | "it has status 200, but a Content-Range for only part of the file"
  parts_in_whole        | "it has status 200, but a multipart/byteranges body"
  parts_in_range        | "it has a Content-Range of its own, but a multipart/byteranges body"
  length_mismatch       | "its Content-Length isn't the size of its Content-Range"
  bad_encoding          | "its Content-Encoding is invalid"
  unknown_transfer      | "it has a Transfer-Encoding other than chunked"
  no_boundary           | "it's multipart, but names no boundary"
  too_long              | "its body is longer than its headers say"
  bad_boundary          | "a boundary is missing or malformed"
  wrong_part_size       | "a part isn't the size of its Content-Range"
  contradictory_parts   | "its parts state different lengths for the file"
  bad_chunk             | "its chunks are malformed"
  too_short             | "its chunks end before its Content-Range does"
  unsure_chunks         | "its body may or may not still have its chunk sizes; say which with --chunked"
}

// The response is sound, but is an error or a redirect, whose body isn't the file.
pub data WrongStatus { status: Int }
