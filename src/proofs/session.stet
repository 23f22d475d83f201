// How burns keep an image a history, and the lemmas that the searches need.
part of session

pub proof fn blank_is_history(bytes: [u8]) { claim is_history([blank], bytes, 1) }

// Whether each sector in `from..to` is torn, or is in the body of an attempt at the next session.
spec fn is_attempt(sessions: [Session], bytes: [u8], from: Int, to: Int) -> Bool {
  every address in from..to {
    if image.tag_at(bytes, address) is some(tag) {
      tag.kind is :body
        and tag.session == sessions.size
        and sessions.last()?.closing == tag.previous
    }
  }
}

// Whether a later image has the same sectors below `used`. One that was cut short is still torn.
spec fn keeps(bytes: [u8], later: [u8], used: Int) -> Bool {
  bytes.is_prefix_of(later)
    and every address in bytes.size / 4096..used { image.tag_at(later, address) is none }
}

proof fn keeps_sectors(bytes: [u8], later: [u8], used: Int) {
  require keeps(bytes, later, used)
  claim every address in 0..used {
    image.tag_at(later, address) == image.tag_at(bytes, address)
      and (image.tag_at(bytes, address) is none
        or image.sectors_at(later, address, 1) == image.sectors_at(bytes, address, 1))
  }
}

// A burn that stops anywhere before its closing sector leaves the same complete sessions.
pub proof fn unfinished_is_ignored(
  sessions: [Session],
  bytes: [u8],
  used: Int,
  later: [u8],
  end: Int,
) {
  require is_history(sessions, bytes, used) and keeps(bytes, later, used)
  require 1 <= used <= end and is_attempt(sessions, later, used, end)
  claim is_history(sessions, later, end)

  keeps_sectors(bytes, later, used)
}

// A closing sector adds its session, and leaves each earlier one as it was.
pub proof fn closed_is_added(sessions: [Session], bytes: [u8], closed: Session) {
  require is_history(sessions, bytes, closed.closing) and closed.closes_in(bytes)
  require closed.number == sessions.size and sessions.last()?.closing == closed.previous
  claim is_history(sessions + [closed], bytes, closed.closing + 1)
}

// One that's withdrawn adds none, whether or not it reached the disc.
pub proof fn withdrawn_is_ignored(sessions: [Session], bytes: [u8], closing: Address) {
  require 1 <= closing and is_history(sessions, bytes, closing)
  require image.tag_at(bytes, closing + 1) is some(body)
    and is_attempt(sessions, bytes, closing + 1, closing + 2)
    and (image.tag_at(bytes, closing) is none
      or image.tag_at(bytes, closing) == Tag { ..body, kind: :closing })
  claim is_history(sessions, bytes, closing + 2)
}

// Any sectors of a history may be damaged, and each session whose closing sector isn't survives.
pub proof fn outlives_damage(sessions: [Session], bytes: [u8], used: Int, worn: [u8], number: Int) {
  require is_history(sessions, bytes, used) and 1 <= number < sessions.size
  require every address in 1..used {
    image.tag_at(worn, address) is none
      or image.sectors_at(worn, address, 1) == image.sectors_at(bytes, address, 1)
  }

  require image.tag_at(worn, sessions[number].closing) is not none
  claim sessions[number].survives_in(worn, used)
}

// The last intact sector closes the newest complete session, or belongs to an attempt at the next.
proof fn last_tag_tells(sessions: [Session], bytes: [u8], used: Int) {
  require is_history(sessions, bytes, used)

  about is_history(sessions, bytes, used)
  spec last = image.last_intact(bytes, 1, used)
  claim last >= sessions[sessions.size - 1].closing
  claim if last >= 1 and image.tag_at(bytes, last) is some(tag) {
    tag.session == if tag.kind is :closing { sessions.size - 1 } else { sessions.size }
  }
}

proof fn halvings_rise(smaller: Int, larger: Int) {
  require smaller <= larger
  decreases max(larger, 0)
  claim halvings(smaller) <= halvings(larger)

  if smaller > 0 { halvings_rise(smaller / 2, larger / 2) }
}
