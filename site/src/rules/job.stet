// What a chain has to do on one wire. The search is held to these definitions.
import ./converter { Converter }
import ./format { Format, Pattern }
import ./meaning { carried, fits }

// `needs_transparency` is true if the socket's stage is a blend or an output with alpha, or leads
// to one.
pub data Job { start: Format, socket: Pattern, needs_transparency: Bool }

pub fn Job.must_keep_transparency(self) -> Bool {
  @needs_transparency and @start.has_transparency()
}

// Every converter is given a format that it takes, and none loses transparency that's needed.
pub spec fn Job.allows(self, chain: [Converter]) -> Bool {
  every i in 0..chain.size {
    fits(carried(@start, chain[..i]), chain[i].takes)
      and if @needs_transparency and @start.alpha != :opaque {
        carried(@start, chain[..i + 1]).alpha != :opaque
      }
  }
}

pub spec fn Job.is_done_by(self, chain: [Converter]) -> Bool {
  @allows(chain) and fits(carried(@start, chain), @socket)
}
