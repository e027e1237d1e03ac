// What a chain has to do on one wire. The search is held to these definitions.
import ./converter { Converter }
import ./format { Format, Pattern }
import ./meaning { carried, fits, spoilage }
import ./spoiling { Ends }

// `needs_transparency` is true if the socket's stage is a blend or an output with alpha, or leads
// to one. `clean_between` has the wire's ends if only a clean chain will do.
pub data Job {
  start: Format,
  socket: Pattern,
  needs_transparency: Bool,
  clean_between: Ends? = none,
}

pub fn Job.must_keep_transparency(self) -> Bool {
  @needs_transparency and @start.has_transparency()
}

// Every converter is given a format that it takes, none loses transparency that's needed, and none
// spoils a chain that has to be clean.
pub spec fn Job.allows(self, chain: [Converter]) -> Bool {
  every i in 0..chain.size {
    fits(carried(@start, chain[..i]), chain[i].takes)
      and if @needs_transparency and @start.alpha != :opaque {
        carried(@start, chain[..i + 1]).alpha != :opaque
      }
      and if @clean_between is some(ends) {
        spoilage(carried(@start, chain[..i + 1]), ends) is none
      }
  }
}

pub spec fn Job.is_done_by(self, chain: [Converter]) -> Bool {
  @allows(chain) and fits(carried(@start, chain), @socket)
}
