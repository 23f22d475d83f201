// The ways that a command can fail, apart from the host's own errors.
import io

// What was asked for can't be done. Nothing has been burned.
pub type Refusal =
  | bad_path(Text)
  | ends_in_slash(Text)
  | missing(Text)
  | exists(Text)
  | not_file(Text)
  | not_directory(Text)
  | root_is_fixed
  | into_itself(Text)
  | special_file(Text)
  | own_image(Text)
  | no_session(wanted: Int, complete: Int)
  | too_large
  | no_room(needed: Int, free: Int)
  | same_disc
  | temporary_name
  | other_capacity(disc: Int, backup: Int)
  | not_a_copy(address: Int)
  | damaged_on_disc(address: Int)
  | damaged_on_backup(address: Int)
  | withdrawn(session: Int)

pub Refusal is Shown {
  fn text(self) -> Text {
    match self {
      :bad_path(path) => "{path}: a path on the disc can't have . or .. in it"
      :ends_in_slash(path) => "{path}: a file's path can't end in a slash"
      :missing(path) => "{path} isn't on the disc"
      :exists(path) => "{path} is already on the disc"
      :not_file(path) => "{path} is a directory, not a file"
      :not_directory(path) => "{path} is a file, not a directory"
      :root_is_fixed => "the root directory can't be moved or removed"
      :into_itself(path) => "{path} can't be moved into itself"
      :special_file(path) => "{path} is a link or a special file, which a disc can't hold"
      :own_image(path) => "{path} is the disc itself"
      :no_session(wanted, complete) =>
        "there's no session {wanted}, as the disc has {complete.with_noun("complete session")}"
      :too_large => "the session needs more sectors than the largest disc has"
      :no_room(needed, free) =>
        "the session needs {needed.with_noun("sector")}, and the disc has {free.with_commas()} free"
      :same_disc => "the disc and its backup are the same file"
      :temporary_name =>
        "the disc is named like a temporary file, so making a backup could remove it. "
          + "Rename it first"
      :other_capacity(disc, backup) =>
        "their capacities differ: the disc's capacity is {disc.with_noun("sector")}, "
          + "and the backup's is {backup.with_commas()}"
      :not_a_copy(address) =>
        "the backup isn't an earlier copy of the disc: its sector {address} isn't on the disc"
      :damaged_on_disc(address) =>
        "sector {address} is damaged on the disc, and intact on the backup. "
          + "Keep that backup, and copy to a new one"
      :damaged_on_backup(address) =>
        "sector {address} is damaged on the backup, and can't be burned again. Copy to a new one"
      :withdrawn(number) =>
        "session {number} is complete on the backup, and withdrawn on the disc. Copy to a new one"
    }
  }
}

// The disc isn't as this program left it.
pub type Damage =
  | not_a_disc
  | overfull
  | bad_sector(Int)
  | bad_table
  | bad_directory
  | bad_session(Int)

pub Damage is Shown {
  fn text(self) -> Text {
    match self {
      :not_a_disc => "this isn't a disc image, or its label is damaged"
      :overfull => "the image is longer than the disc that its label describes"
      :bad_sector(address) => "sector {address} is damaged"
      :bad_table => "the table of redirections is damaged"
      :bad_directory => "a directory is damaged"
      :bad_session(number) => "the closing sector of session {number} is damaged"
    }
  }
}

// A command that takes two discs says which one it couldn't open.
pub data BadDisc { name: Text, damage: Damage }

pub BadDisc is Shown {
  fn text(self) -> Text { "{@name}: {@damage.text()}" }
}

// A burn was stopped by one of the host's errors.
pub data Interrupted { cause: io.Error, may_be_complete: Bool }

pub Interrupted is Shown {
  fn text(self) -> Text {
    outcome = if @may_be_complete {
      "The session may seem complete, but the host may lose it until another is burned"
    } else {
      "The session is unfinished, and will be ignored"
    }

    "{@cause.unquoted()}. {outcome}"
  }
}

// The host failed to save sectors that a copy had written.
pub data UnsavedCopy { cause: io.Error, is_marked: Bool }

pub UnsavedCopy is Shown {
  fn text(self) -> Text {
    warning = if @is_marked { "" } else { ", even if a later copy to it succeeds" }
    "{@cause.unquoted()}. The host may lose part of this backup{warning}. Copy to a new one"
  }
}

// A command went on past what it couldn't read or copy.
pub data Incomplete { files: Int = 0, directories: Int = 0, sessions: Int = 0 }

pub Incomplete is Shown {
  fn text(self) -> Text {
    var parts = List<Text>()
    if @files > 0 { parts.push(@files.with_noun("file")) }
    if @directories > 0 {
      parts.push(@directories.with_noun("directory", "directories"))
    }

    if @sessions > 0 { parts.push(@sessions.with_noun("damaged session")) }
    "left out {parts.join(" and ")}"
  }
}
