// Decides which of a session's files have to be burned, and whose bytes each of the others shares.
import ./origin { Origin }
import ./source { Source }
import ./span { Span }

// A file's bytes are on the disc already, or are those of one of the session's fresh files.
pub type Home = burned(Span) | fresh(index: Size)

// `homes` has one for each file, in order, and `fresh` has the files that are to be burned.
pub type Sharing { pub readonly homes: List<Home> = [], pub readonly fresh: List<Source> = [] }

pub fn share(files: [Origin]) -> Sharing {
  var sharing = Sharing {}
  for file in files {
    match file {
      :disc(place) => sharing.homes.push(:burned(place))
      :host(hosted) => {
        sharing.homes.push(:fresh(sharing.fresh.size))
        sharing.fresh.push(hosted)
      }
    }
  }

  sharing
}
