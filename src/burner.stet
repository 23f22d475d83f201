// Burns a planned session.
import io
import ./drive
import ./drive { Drive }
import ./failures { Interrupted, Refusal }
import ./image
import ./redirections
import ./sector { Tag }
import ./session { Session, Summary, Usage }
import ./source { Source }

const batch_size = 256 * sector.size

// All that a session will hold. Its spans are right only if it's burned from `first_sector`.
pub data Plan {
  follows: Session,
  repeats_spare: Bool = false,  // Another spare for `follows` goes just before `first_sector`.
  first_sector: sector.Address,
  files: List<Source>,  // Each starts in a sector of its own.
  directories: List<u8>,
  pages: List<u8>,
  table: redirections.Table,
}

pub spec fn sectors_holding(bytes: Int) -> Int { (bytes + 4079) / 4080 }

pub spec fn data_sectors(files: [Source]) -> Int { files.sum(file => sectors_holding(file.size)) }

spec fn Plan.sectors_needed(self) -> Int {
  data_sectors(@files)
    + sectors_holding(@directories.size)
    + sectors_holding(@pages.size)
    + if @repeats_spare { 3 } else { 2 }
}

// Returns where a file will start among the payloads. The directories come after the last file.
pub spec fn Plan.file_at(self, index: Int) -> Int {
  require 0 <= index <= @files.size

  (@first_sector + data_sectors(@files[..index])) * 4080
}

pub spec fn Plan.directories_at(self) -> Int { (@first_sector + data_sectors(@files)) * 4080 }

pub spec fn Plan.pages_at(self) -> Int {
  @directories_at() + sectors_holding(@directories.size) * 4080
}

// Whether an image has the first `count` files in their places, as they were read from the host.
pub spec fn Plan.has_files_in(self, stored: [u8], count: Int) -> Bool {
  every index in 0..min(count, @files.size) {
    every contents: List<u8> {
      if @files[index].holds(contents) { image.has_at(stored, @file_at(index), contents) }
    }
  }
}

pub spec fn Plan.has_records_in(self, stored: [u8]) -> Bool {
  image.has_at(stored, @directories_at(), @directories)
    and image.has_at(stored, @pages_at(), @pages)
}

fn Plan.repeated(self) -> Size {
  if @repeats_spare { 1 } else { 0 }
}

pub fn Plan.usage(self) -> Usage {
  claim result.total() == @sectors_needed()

  Usage {
    data: @files.sum(file => sector.count_for(file.size)),
    directories: sector.count_for(@directories.size),
    table: sector.count_for(@pages.size) + session.ending_sectors + @repeated(),
  }
}

pub fn check_room(disc: Drive, plan: Plan) {
  require disc.has_label()
  claim fails == not disc.has_room_for(plan.sectors_needed())

  needed = plan.usage().total()
  if needed > disc.free() { fail Refusal.no_room(needed, disc.free()) }
}

// Sealed sectors that are waiting to be burned together.
type Batch { raw: List<u8> = [] }
  claim @raw.size % sector.size == 0

// Returns the address that the next sector will have.
spec fn Batch.end(self, disc: Drive) -> Int { disc.used + @raw.size / sector.size }

// Whether an image has the sectors that are waiting, just after those that have been burned.
spec fn Batch.is_in(self, disc: Drive, stored: [u8]) -> Bool {
  @raw.is_empty() or appears_at(stored, @raw, disc.used * 4096)
}

// Adds as many sectors as the bytes fill, and pads the last with zeros.
fn Batch.add(edit self, edit disc: Drive, tag: Tag, bytes: [u8]) {
  claim if succeeds {
    @end(disc) == (old self).end(old disc) + sectors_holding(bytes.size)
  }

  claim every stored: List<u8> {
    if succeeds and drive.has_writes(stored) and @is_in(disc, stored) {
      first = (old self).end(old disc)
      (old self).is_in(old disc, stored)
        and image.has_at(stored, first * 4080, bytes)
        and image.has_tags(stored, first, @end(disc), tag)
    }
  }

  for index in 0..sector.count_for(bytes.size) {
    // A flush moves sectors from the batch to the disc, and leaves the next address as it was.
    invariant @raw.size % sector.size == 0 and @end(disc) == (old self).end(old disc) + index

    // The bytes so far are in place once the batch is, whether or not it's been flushed since.
    invariant every stored: List<u8> {
      if drive.has_writes(stored) and @is_in(disc, stored) {
        first = (old self).end(old disc)
        (old self).is_in(old disc, stored)
          and image.has_at(stored, first * 4080, bytes[..min(index * 4080, bytes.size)])
          and image.has_tags(stored, first, first + index, tag)
      }
    }

    if @raw.size >= batch_size { @flush(edit disc) }
    @add_sector(disc, tag, bytes[index * sector.payload_size..].first_items(sector.payload_size))
  }
}

fn Batch.add_sector(edit self, disc: Drive, tag: Tag, payload: [u8]) {
  proved require payload.size <= 4080
  claim @raw.size == old @raw.size + 4096
  claim every stored: List<u8> {
    if @is_in(disc, stored) {
      address = (old self).end(disc)
      (old self).is_in(disc, stored)
        and image.has_at(stored, address * 4080, payload)
        and image.tag_at(stored, address) == tag
    }
  }

  at = @raw.size
  @raw.extend(payload)
  @raw.grow_to(at + sector.size, 0)
  address = disc.used + at / sector.size
  sector.seal(edit @raw[at..], address, tag)
}

fn Batch.add_file(edit self, edit disc: Drive, tag: Tag, file: Source) {
  claim if succeeds {
    @end(disc) == (old self).end(old disc) + sectors_holding(file.size)
  }

  claim every stored: List<u8> {
    if succeeds and drive.has_writes(stored) and @is_in(disc, stored) {
      first = (old self).end(old disc)
      (old self).is_in(old disc, stored)
        and image.has_tags(stored, first, @end(disc), tag)
        and every contents: List<u8> {
          if file.holds(contents) { image.has_at(stored, first * 4080, contents) }
        }
    }
  }

  var reader = file.open()
  while reader.remaining > 0 {
    invariant @end(disc) + sectors_holding(reader.remaining)
      == (old self).end(old disc) + sectors_holding(file.size)
    invariant reader.is_of(file)
      and (reader.remaining == 0 or (file.size - reader.remaining) % 4080 == 0)
    invariant every stored: List<u8> {
      if drive.has_writes(stored) and @is_in(disc, stored) {
        first = (old self).end(old disc)
        (old self).is_in(old disc, stored)
          and image.has_tags(stored, first, @end(disc), tag)
          and every contents: List<u8> {
            if file.holds(contents) {
              image.has_at(stored, first * 4080, contents[..file.size - reader.remaining])
            }
          }
      }
    }

    reader.advance()
    @add(edit disc, tag, reader.chunk)
  }
}

fn Batch.flush(edit self, edit disc: Drive) {
  claim if succeeds { @raw.is_empty() and disc.used == (old self).end(old disc) }
  claim every stored: List<u8> {
    if succeeds and drive.has_writes(stored) { (old self).is_in(old disc, stored) }
  }

  if not @raw.is_empty() { disc.burn(@raw) }
  @raw.clear()
}

fn Plan.session(self, now: Moment) -> Session {
  usage = @usage()
  Session {
    number: @follows.number + 1,
    closing: @first_sector - @repeated() + usage.total() - 1,
    previous: @follows.closing,
    summary: Summary { burned_at: now, usage, table: @table },
  }
}

// The session is durable when this returns.
pub fn burn(edit disc: Drive, plan: Plan, now: Moment) {
  require disc.has_label() and plan.first_sector == disc.used + plan.repeated()

  // A session is refused just when it doesn't fit, and then nothing is written.
  claim (fails Refusal) == not (old disc).has_room_for(plan.sectors_needed())
  claim if not (old disc).has_room_for(plan.sectors_needed()) { io.File.write_at never called }

  // It takes exactly the sectors that the preview names.
  claim if succeeds { disc.used == old disc.used + plan.sectors_needed() }

  // Every byte goes where the plan says, in a sector that names this session and the one before.
  claim every stored: List<u8> {
    if succeeds and drive.has_writes(stored) {
      body = Tag { kind: :body, session: plan.follows.number + 1, previous: plan.follows.closing }
      plan.has_files_in(stored, plan.files.size)
        and plan.has_records_in(stored)
        and image.has_tags(stored, plan.first_sector, disc.used - 2, body)
        and image.tag_at(stored, disc.used - 2) == Tag { ..body, kind: :spare }
        and image.tag_at(stored, disc.used - 1) == Tag { ..body, kind: :closing }
    }
  }

  // The last two sectors each name the plan's table, and hold none of its pages.
  claim if succeeds { plan.pages_at() + plan.pages.size <= (disc.used - 2) * 4080 }
  claim every stored: List<u8> {
    if succeeds and drive.has_writes(stored) {
      every address in disc.used - 2..disc.used {
        raw = image.sectors_at(stored, address, 1)
        session.is_ending(raw, disc.used - 1, plan.table, plan.sectors_needed())
      }
    }
  }

  // A spare that's repeated comes first, and is durable before anything is built on it.
  claim every stored: List<u8> {
    if succeeds and drive.has_writes(stored) and plan.repeats_spare {
      has_ending(stored, old disc.used, plan.follows, :spare)
    }
  }

  claim before burn_body(_, tag, _) {
    tag.kind is :body and (not plan.repeats_spare or burn_ending returned _)
  }

  // Its spare is burned only once all the rest is durable, and its closing sector once that is too.
  claim before burn_sector(_, tag, _) { tag.session == plan.follows.number or burn_body returned _ }
  claim before burn_ending(_, ended, kind) {
    kind is :spare or burn_ending(_, ended, sector.Kind.spare) returned _
  }

  claim if succeeds { last burn_ending(_, _, kind) returned _ and kind is :closing }

  check_room(disc, plan)
  closed = plan.session(now)
  body = closed.tag(:body)
  {
    // No sector may point to a session that the host could still drop.
    if plan.repeats_spare { burn_ending(edit disc, plan.follows, :spare) }
    burn_body(edit disc, body, plan)
  } catch cause {
    fail Interrupted { cause, may_be_complete: false }
  }

  {
    burn_ending(edit disc, closed, :spare)
    burn_ending(edit disc, closed, :closing)
  } catch cause {
    fail Interrupted { cause, may_be_complete: not withdraw(edit disc, body) }
  }
}

// This ends with a sync, so that no power cut can keep the session's end and lose one of these.
fn burn_body(edit disc: Drive, tag: Tag, plan: Plan) {
  claim if succeeds {
    disc.used
      == old disc.used
        + data_sectors(plan.files)
        + sectors_holding(plan.directories.size)
        + sectors_holding(plan.pages.size)
  }

  claim if succeeds {
    after io.File.write_at(_, _, _) returned _ { io.File.sync returned _ }
  }

  claim every stored: List<u8> {
    if succeeds and drive.has_writes(stored) and plan.first_sector == old disc.used {
      plan.has_files_in(stored, plan.files.size)
        and image.has_at(stored, plan.directories_at(), plan.directories)
        and image.has_at(stored, plan.pages_at(), plan.pages)
        and image.has_tags(stored, old disc.used, disc.used, tag)
    }
  }

  var batch = Batch {}
  for index, file in plan.files {
    // Each file starts where the planner put it, just after the sectors of those before it.
    invariant batch.end(disc) == old disc.used + data_sectors(plan.files[..index])
    invariant every stored: List<u8> {
      if drive.has_writes(stored)
          and batch.is_in(disc, stored)
          and plan.first_sector == old disc.used {
        plan.has_files_in(stored, index)
          and image.has_tags(stored, old disc.used, batch.end(disc), tag)
      }
    }

    batch.add_file(edit disc, tag, file)

    prove every stored: List<u8> {
      if drive.has_writes(stored)
          and batch.is_in(disc, stored)
          and plan.first_sector == old disc.used {
        plan.has_files_in(stored, index)
      }
    }
  }

  batch.add(edit disc, tag, plan.directories)
  batch.add(edit disc, tag, plan.pages)
  batch.flush(edit disc)
  disc.sync()
}

spec fn has_ending(stored: [u8], address: Int, closed: Session, kind: sector.Kind) -> Bool {
  raw = image.sectors_at(stored, address, 1)
  image.tag_at(stored, address) == Tag { kind, session: closed.number, previous: closed.previous }
    and session.is_ending(raw, closed.closing, closed.summary.table, closed.summary.usage.total())
}

// Each ending has its own sync, which `session.is_saved` relies on.
fn burn_ending(edit disc: Drive, closed: Session, kind: sector.Kind) {
  claim if succeeds {
    after io.File.write_at(_, _, _) returned _ { io.File.sync returned _ }
  }

  claim if succeeds { disc.used == old disc.used + 1 }
  claim every stored: List<u8> {
    if succeeds and drive.has_writes(stored) { has_ending(stored, old disc.used, closed, kind) }
  }

  burn_sector(edit disc, closed.tag(kind), closed.encode())
}

fn burn_sector(edit disc: Drive, tag: Tag, payload: [u8]) {
  require payload.size <= sector.payload_size
  claim if succeeds {
    after io.File.write_at(_, _, _) returned _ { io.File.sync returned _ }
  }

  claim if succeeds { disc.used == old disc.used + 1 }
  claim every stored: List<u8> {
    if succeeds and drive.has_writes(stored) {
      image.has_at(stored, old disc.used * 4080, payload)
        and image.tag_at(stored, old disc.used) == tag
    }
  }

  var batch = Batch {}
  batch.add_sector(disc, tag, payload)
  batch.flush(edit disc)
  disc.sync()
}

// Follows an ending that the host failed to save with sectors which say that its session is still
// unfinished. Returns false if it couldn't.
fn withdraw(edit disc: Drive, body: Tag) -> Bool {
  drive.burn_after_failure(edit disc, (edit reopened) => {
    for _ in 0..min(reopened.free(), session.withdrawal_sectors) {
      burn_sector(edit reopened, body, [])
    }
  })
}
