// Burns a planned session.
import ./drive { Drive }
import ./failures { Refusal }
import ./redirections
import ./sector { Tag }
import ./session { Session, Summary, Usage }
import ./source { Source }

const batch_size = 256 * sector.size

// All that a session will hold. Its spans are right only if it's burned from `first_sector`.
pub data Plan {
  follows: Session,
  first_sector: sector.Address,
  files: List<Source>,  // Each starts in a sector of its own.
  directories: List<u8>,
  pages: List<u8>,
  table: redirections.Table,
}

pub fn Plan.usage(self) -> Usage {
  Usage {
    data: @files.sum(file => sector.count_for(file.size())),
    directories: sector.count_for(@directories.size),
    table: sector.count_for(@pages.size + session.summary_size),
  }
}

pub fn check_room(disc: Drive, plan: Plan) {
  needed = plan.usage().total()
  if needed > disc.free() { fail Refusal.no_room(needed, disc.free()) }
}

// Sealed sectors that are waiting to be burned together.
type Batch { raw: List<u8> = [] }

// Adds as many sectors as the bytes fill, and pads the last with zeros.
fn Batch.add(edit self, edit disc: Drive, tag: Tag, bytes: [u8]) {
  for payload in bytes.chunks(sector.payload_size) {
    if @raw.size >= batch_size { @flush(edit disc) }
    at = @raw.size
    @raw.extend(payload)
    @raw.grow_to(at + sector.size, 0)
    sector.seal(edit @raw[at..], disc.used + at / sector.size, tag)
  }
}

fn Batch.flush(edit self, edit disc: Drive) {
  if not @raw.is_empty() { disc.burn(@raw) }
  @raw.clear()
}

// Returns the pages, then zeros, and then the summary, which ends where a sector's payload does.
fn closing_table(plan: Plan, now: Moment) -> List<u8> {
  usage = plan.usage()
  var bytes = copy plan.pages
  bytes.grow_to(usage.table * sector.payload_size - session.summary_size, 0)
  bytes + Summary { burned_at: now, usage, table: plan.table }.encode()
}

// The session is durable when this returns.
pub fn burn(edit disc: Drive, plan: Plan, now: Moment) {
  require plan.first_sector == disc.used

  check_room(disc, plan)
  body = Tag { kind: :body, session: plan.follows.number + 1, previous: plan.follows.closing }
  ending = closing_table(plan, now)
  last_payload_at = ending.size - sector.payload_size

  var batch = Batch {}
  for file in plan.files { file.each_chunk(chunk => batch.add(edit disc, body, chunk)) }
  batch.add(edit disc, body, plan.directories)
  batch.add(edit disc, body, ending[..last_payload_at])
  batch.flush(edit disc)

  // A power cut must never keep the closing sector and lose one that it refers to.
  disc.sync()
  batch.add(edit disc, Tag { ..body, kind: :closing }, ending[last_payload_at..])
  batch.flush(edit disc)
  disc.sync()
}
