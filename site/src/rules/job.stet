// What a chain has to do on one wire. The search is held to these definitions.
import ./converter { Converter, format_after }
import ./format { Format, Pattern }

// `feeds_blend` is true if the socket is a blend's, or if its stage leads to a blend.
pub data Job { start: Format, socket: Pattern, feeds_blend: Bool }

pub fn Job.must_keep_transparency(self) -> Bool { @feeds_blend and @start.has_transparency() }

// Every converter is given a format that it takes, and none loses transparency that's needed.
pub spec fn Job.allows(self, chain: [Converter]) -> Bool {
  every i in 0..chain.size {
    chain[i].takes.accepts(format_after(@start, chain[..i]))
      and if @must_keep_transparency() { format_after(@start, chain[..i + 1]).has_transparency() }
  }
}

pub spec fn Job.is_done_by(self, chain: [Converter]) -> Bool {
  @allows(chain) and @socket.accepts(format_after(@start, chain))
}
