// Converters, and what a chain of them does to a format.
import json { Json }
import ./format { Format, Pattern }
import ./meaning { carried, converted }

// A cost is in whatever unit the maintainer likes, such as microseconds or shader instructions.
pub type Cost = Int where 0 <= it <= 1_000_000, "Give a whole number from 0 to 1,000,000."

// It takes what `takes` accepts, changes the parts that `gives` names, and keeps the others.
pub data Converter is Json { name: Text, cost: Cost, takes: Pattern, gives: Pattern }

pub fn Converter.new(name: Str, cost: Cost, takes: Pattern, gives: Pattern) -> Converter {
  Converter { name, cost, takes, gives }
}

// Every listed converter has to be, whether it comes from the form or from a file.
pub fn Converter.is_complete(self) -> Bool {
  not @name.is_blank() and @name.trim() == @name and @gives != Pattern {}
}

// The page can't tell whether such a one undoes the multiplying before it changes the curve. The
// form refuses it, but a file or a save may still hold one.
pub fn Converter.changes_curve_of_any_alpha(self) -> Bool {
  @gives.curve is not none and @gives.curve != @takes.curve and @takes.alpha is none
}

// The form and the caution both say this of such a converter.
pub const curve_advice = "A plain curve needs straight pixels, and choosing premultiplied says that your converter undoes the multiplying itself."

pub spec fn is_proper_list(converters: [Converter]) -> Bool {
  every i, converter in converters {
    converter.is_complete() and every earlier in 0..i { converters[earlier].name != converter.name }
  }
}

pub fn can_be_listed(converters: [Converter]) -> Bool {
  claim result == is_proper_list(converters)

  for i, converter in converters {
    if not converter.is_complete() { return false }
    if converters[..i].any(it => it.name == converter.name) { return false }
  }

  true
}

// A converter that's fed the wrong format can't tell, and carries on as if it were the right one.
pub fn Converter.output(self, input: Format) -> Format {
  claim result == converted(input, self)
  claim if @takes.accepts(input) {
    result.curve == (@gives.curve else input.curve)
      and result.depth == (@gives.depth else input.depth)
      and result.alpha == (@gives.alpha else input.alpha)
  }

  @gives.laid_over(@takes.reading_of(input))
}

pub spec fn cost_of(chain: [Converter]) -> Int { chain.sum(converter => Int(converter.cost)) }

pub fn total_cost(chain: [Converter]) -> Int {
  claim result == cost_of(chain)

  chain.sum(converter => Int(converter.cost))
}

// Returns the format that comes out of the end of a chain.
pub fn format_after(start: Format, chain: [Converter]) -> Format {
  claim result == carried(start, chain)

  last = chain.last() else return start
  last.output(format_after(start, chain[..chain.size - 1]))
}
