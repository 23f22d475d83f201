// Burns a planned session.
import ./drive { Drive }
import ./failures { Interrupted, Refusal }
import ./redirections
import ./sector { Tag }
import ./session { Session, Summary, Usage }
import ./source { Source }

const batch_size = 256 * sector.size

// All that a session will hold. Its spans are right only if it's burned from `first_sector`.
pub data Plan {
  follows: Session,
  first_sector: sector.Address,
  files: List<Source>,  // Each starts in a sector of its own.
  directories: List<u8>,
  pages: List<u8>,
  table: redirections.Table,
}

pub fn Plan.usage(self) -> Usage {
  Usage {
    data: @files.sum(file => sector.count_for(file.size())),
    directories: sector.count_for(@directories.size),
    table: sector.count_for(@pages.size + session.summary_size),
  }
}

pub fn check_room(disc: Drive, plan: Plan) {
  needed = plan.usage().total()
  if needed > disc.free() { fail Refusal.no_room(needed, disc.free()) }
}

// Sealed sectors that are waiting to be burned together.
type Batch { raw: List<u8> = [] }

// Adds as many sectors as the bytes fill, and pads the last with zeros.
fn Batch.add(edit self, edit disc: Drive, tag: Tag, bytes: [u8]) {
  for payload in bytes.chunks(sector.payload_size) {
    if @raw.size >= batch_size { @flush(edit disc) }
    at = @raw.size
    @raw.extend(payload)
    @raw.grow_to(at + sector.size, 0)
    sector.seal(edit @raw[at..], disc.used + at / sector.size, tag)
  }
}

fn Batch.flush(edit self, edit disc: Drive) {
  if not @raw.is_empty() { disc.burn(@raw) }
  @raw.clear()
}

// Returns the pages, then zeros, and then the summary, which ends where a sector's payload does.
fn closing_table(plan: Plan, now: Moment) -> List<u8> {
  usage = plan.usage()
  var bytes = copy plan.pages
  bytes.grow_to(usage.table * sector.payload_size - session.summary_size, 0)
  bytes + Summary { burned_at: now, usage, table: plan.table }.encode()
}

// The session is durable when this returns.
pub fn burn(edit disc: Drive, plan: Plan, now: Moment) {
  require plan.first_sector == disc.used

  check_room(disc, plan)
  body = Tag { kind: :body, session: plan.follows.number + 1, previous: plan.follows.closing }
  ending = closing_table(plan, now)
  last_at = ending.size - sector.payload_size
  burn_body(edit disc, body, plan, ending[..last_at]) catch cause {
    fail Interrupted { cause, may_be_complete: false }
  }

  burn_sector(edit disc, Tag { ..body, kind: :closing }, ending[last_at..]) catch cause {
    fail Interrupted { cause, may_be_complete: not withdraw(edit disc, body) }
  }
}

// This ends with a sync, so that no power cut can keep the closing sector and lose one of these.
fn burn_body(edit disc: Drive, tag: Tag, plan: Plan, pages: [u8]) {
  var batch = Batch {}
  for file in plan.files { file.each_chunk(chunk => batch.add(edit disc, tag, chunk)) }
  batch.add(edit disc, tag, plan.directories)
  batch.add(edit disc, tag, pages)
  batch.flush(edit disc)
  disc.sync()
}

fn burn_sector(edit disc: Drive, tag: Tag, payload: [u8]) {
  require payload.size <= sector.payload_size

  var raw = copy payload
  raw.grow_to(sector.size, 0)
  sector.seal(edit raw, disc.used, tag)
  disc.burn(raw)
  disc.sync()
}

// A closing sector whose sync has failed still reads back, until the host loses it. No session may
// build on that one, so it's followed by a sector which says that the session is still unfinished.
fn withdraw(edit disc: Drive, body: Tag) -> Bool {
  if disc.free() == 0 { return false }
  {
    disc.reopen()
    burn_sector(edit disc, body, [])
  } catch _ {
    return false
  }

  true
}
