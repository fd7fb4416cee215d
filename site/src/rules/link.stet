// A course, written as the part of a link that follows the #.
import bytes { Bytes }
import codec
import crc
import ./course { Course, Name }
import ./piece { Piece }
import ./plan { Plan }

const prefix = "course="

// Links that people have been sent have this form, so it has to go on being read.
data Shared { title: Text, pieces: List<Piece> }
Shared is Bytes

pub fn link_to(course: Course) -> Text {
  written(Shared { title: course.name, pieces: course.plan.pieces })
}

// A checksum comes first, so that a slip in copying doesn't open as some other course.
fn written(shared: Shared) -> Text {
  payload = bytes.encode(shared)
  var sealed = List<u8>()
  sealed.put_be32(crc.crc32(0, payload))
  sealed.extend(payload)
  prefix + codec.base64_url(sealed)
}

// Whether this was meant for a course, however little of it is left.
pub fn is_course_link(link: Str) -> Bool {
  link.starts_with(prefix) or (not link.is_empty() and prefix.starts_with(link))
}

pub fn course_in(link: Str) -> Course? {
  sealed = try codec.from_base64_exact(try link.strip_prefix(prefix), codec.base64_url_safe)
  if try sealed.be32(0) != crc.crc32(0, sealed[4..]) { return none }
  shared = try bytes.try_decode<Shared>(sealed[4..])
  Course { name: try Name.of(shared.title), plan: Plan.of(shared.pieces) catch _ { return none } }
}

pub proof fn link_opens_as_shared(course: Course) { claim course_in(link_to(course)) == course }
