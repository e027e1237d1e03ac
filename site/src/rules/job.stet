// What a chain has to do on one wire. The search is held to these definitions.
import ./converter { Converter }
import ./format { Format, Pattern }
import ./meaning { carried, fits }

// `feeds_blend` is true if the socket is a blend's, or if its stage leads to a blend.
pub data Job { start: Format, socket: Pattern, feeds_blend: Bool }

pub fn Job.must_keep_transparency(self) -> Bool { @feeds_blend and @start.has_transparency() }

// Every converter is given a format that it takes, and none loses transparency that's needed.
pub spec fn Job.allows(self, chain: [Converter]) -> Bool {
  every i in 0..chain.size {
    fits(carried(@start, chain[..i]), chain[i].takes)
      and if @feeds_blend and @start.alpha != :opaque {
        carried(@start, chain[..i + 1]).alpha != :opaque
      }
  }
}

pub spec fn Job.is_done_by(self, chain: [Converter]) -> Bool {
  @allows(chain) and fits(carried(@start, chain), @socket)
}
