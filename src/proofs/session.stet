// How burns keep an image a history, and the lemmas that the searches need.
part of session

pub proof fn blank_is_history(bytes: [u8]) { claim is_history([blank], bytes, 1) }

// Whether each sector in `from..to` is torn, or is in the body of an attempt at the next session.
spec fn is_attempt(sessions: [Session], bytes: [u8], from: Int, to: Int) -> Bool {
  every address in from..to {
    if image.tag_at(bytes, address) is some(tag) {
      tag.kind is :body
        and tag.session == sessions.size
        and sessions.last()?.closing == tag.previous
        and tag.previous < address
    }
  }
}

// Whether a later image has the same sectors below `used`. One that was cut short is still torn.
spec fn keeps(bytes: [u8], later: [u8], used: Int) -> Bool {
  bytes.is_prefix_of(later)
    and every address in bytes.size / 4096..used { image.tag_at(later, address) is none }
}

proof fn keeps_sectors(bytes: [u8], later: [u8], used: Int) {
  require keeps(bytes, later, used)
  claim every address in 0..used {
    image.tag_at(later, address) == image.tag_at(bytes, address)
      and (image.tag_at(bytes, address) is none
        or image.sectors_at(later, address, 1) == image.sectors_at(bytes, address, 1))
  }
}

// A burn that stops anywhere before its spare leaves the same complete sessions.
pub proof fn unfinished_is_ignored(
  sessions: [Session],
  bytes: [u8],
  used: Int,
  later: [u8],
  end: Int,
) {
  require is_history(sessions, bytes, used) and keeps(bytes, later, used)
  require 1 <= used <= end and is_attempt(sessions, later, used, end)
  claim is_history(sessions, later, end)

  keeps_sectors(bytes, later, used)
}

// A spare adds its session, and leaves each earlier one as it was. So did a closing sector that the
// first release burned.
pub proof fn closed_is_added(sessions: [Session], bytes: [u8], used: Int, closed: Session) {
  require is_history(sessions, bytes, used) and closed.has_ending_at(bytes, used)
  require closed.number == sessions.size and sessions.last()?.closing == closed.previous
  require closed.previous < used
  require image.tag_at(bytes, used)?.kind == :closing or closed.closing == used + 1
  claim is_history(sessions + [closed], bytes, used + 1)

  prove every number in 1..sessions.size { sessions[number].survives_in(bytes, used + 1) } by {
    outlives_next(sessions, bytes, used, used + 1, number)
  }
}

// The closing sector that follows a spare adds none, and nor does a spare that's repeated.
pub proof fn second_ending_is_ignored(sessions: [Session], bytes: [u8], used: Int) {
  require is_history(sessions, bytes, used) and ends_in_spare(bytes, used)
  require sessions[sessions.size - 1].has_ending_at(bytes, used)
  claim is_history(sessions, bytes, used + 1)

  spec closed = sessions[sessions.size - 1]
  prove closed.survives_to(bytes, used + 1, used)
  prove every number in 1..sessions.size - 1 { sessions[number].survives_in(bytes, used + 1) } by {
    // The new sector belongs to a later session than each of these.
    outlives_next(sessions, bytes, used, used + 1, number)
  }
}

// A session that's withdrawn adds none, however much of its end reached the disc.
pub proof fn withdrawn_is_ignored(sessions: [Session], bytes: [u8], used: Int, withdrawal: Int) {
  require is_history(sessions, bytes, used)
    and sessions[sessions.size - 1].closing < used <= withdrawal
  require image.tag_at(bytes, withdrawal) is some(body)
    and is_attempt(sessions, bytes, withdrawal, withdrawal + 1)
    and every address in used..withdrawal {
      if image.tag_at(bytes, address) is some(tag) { tag == Tag { ..body, kind: tag.kind } }
    }

  claim is_history(sessions, bytes, withdrawal + 1)

  prove every number in 1..sessions.size {
    sessions[number].survives_in(bytes, withdrawal + 1)
  } by {
    outlives_next(sessions, bytes, used, withdrawal + 1, number)
  }
}

// A session still survives once sectors of later ones have been added in their places.
proof fn outlives_next(sessions: [Session], bytes: [u8], used: Int, end: Int, number: Int) {
  require is_history(sessions, bytes, used) and 1 <= number < sessions.size and used <= end
  require every address in used..end {
    if image.tag_at(bytes, address) is some(tag) {
      tag.session > number and has_place(sessions, address, tag)
    }
  }

  claim sessions[number].survives_in(bytes, end)
}

// Any sectors of a history may be damaged, and a session survives if it keeps one of its endings.
pub proof fn outlives_damage(closed: Session, bytes: [u8], used: Int, worn: [u8], kept: Int) {
  require closed.survives_in(bytes, used) and is_worn(bytes, worn, used)
  require 1 <= kept < used
    and closed.has_ending_at(bytes, kept)
    and image.tag_at(worn, kept) is not none
  claim closed.survives_in(worn, used)

  prove every address in 1..used {
    image.tag_at(worn, address) is none
      or (image.tag_at(worn, address) == image.tag_at(bytes, address)
        and closed.has_ending_at(worn, address) == closed.has_ending_at(bytes, address))
  }

  prove every last in 1..used {
    if closed.survives_to(bytes, used, last) {
      end = image.last_intact(worn, 1, last + 1)
      kept <= end and closed.survives_to(worn, used, end)
    }
  }
}

// Whether each sector of an image is as it was, or else is no longer intact.
spec fn is_worn(bytes: [u8], worn: [u8], used: Int) -> Bool {
  every address in 1..used {
    image.tag_at(worn, address) is none
      or image.sectors_at(worn, address, 1) == image.sectors_at(bytes, address, 1)
  }
}

// If a session has its spare and its closing sector, a disc that loses either has the same
// sessions.
pub proof fn either_is_enough(
  sessions: [Session],
  bytes: [u8],
  used: Int,
  worn: [u8],
  number: Int,
  lost: Int,
) {
  require is_history(sessions, bytes, used) and 1 <= number < sessions.size
  require sessions[number].closing - 1 <= lost <= sessions[number].closing
  require every address in sessions[number].closing - 1..=sessions[number].closing {
    1 <= address < used and sessions[number].has_ending_at(bytes, address)
  }

  require is_worn(bytes, worn, used) and every address in 1..used {
    address == lost or image.tag_at(worn, address) == image.tag_at(bytes, address)
  }

  claim is_history(sessions, worn, used)

  spec kept = if lost == sessions[number].closing { lost - 1 } else { lost + 1 }
  prove sessions[number].has_ending_at(bytes, kept) and sessions[number].has_ending_at(bytes, lost)
  outlives_damage(sessions[number], bytes, used, worn, kept)
  prove every other in 1..sessions.size {
    every last in 1..used {
      if other != number and sessions[other].survives_to(bytes, used, last) {
        sessions[other].survives_in(worn, used)
      }
    }
  } by {
    // Every other session keeps its last sector.
    outlives_damage(sessions[other], bytes, used, worn, last)
  }
}

// The last intact sector ends the newest complete session, or belongs to an attempt at the next.
proof fn last_tag_tells(sessions: [Session], bytes: [u8], used: Int) {
  require is_history(sessions, bytes, used)

  about is_history(sessions, bytes, used)
  spec last = image.last_intact(bytes, 1, used)
  claim last >= 1 or sessions.size == 1
  claim if last >= 1 and image.tag_at(bytes, last) is some(tag) {
    if tag.kind is :spare | :closing {
      tag.session == sessions.size - 1 and sessions[sessions.size - 1].has_ending_at(bytes, last)
    } else {
      tag.session == sessions.size
    }
  }

  prove sessions.size == 1 or sessions[sessions.size - 1].survives_in(bytes, used)
}

proof fn halvings_rise(smaller: Int, larger: Int) {
  require smaller <= larger
  decreases max(larger, 0)
  claim halvings(smaller) <= halvings(larger)

  if smaller > 0 { halvings_rise(smaller / 2, larger / 2) }
}
