// Finds the cheapest chain of converters that does a job.
import ./converter { Converter, cost_of, total_cost }
import ./format { Alpha, Curve, Depth, Format }
import ./job { Job }
import ./meaning { carried }
import ./spoiling { Ends }

// Between chains of equal cost, the one that spends fewer steps at a low depth wins. So a chain
// widens before it decodes, and packs last. No route meets a format twice, so one step at any depth
// outweighs a whole chain at greater ones.
table coarseness(depth: Depth) -> Int {
  :half  => 1
  :ten   => format_count
  :eight => format_count * format_count
  :six   => format_count * format_count * format_count
}

// The best way to one format that has been found so far.
data Route { chain: List<Converter> = [], cost: Int = 0, coarseness: Int = 0 }

fn Route.then(self, converter: Converter, depth: Depth) -> Route {
  Route {
    chain: @chain + [converter],
    cost: @cost + converter.cost,
    coarseness: @coarseness + coarseness(depth),
  }
}

fn Route.beats(self, other: Route) -> Bool {
  @cost < other.cost or (@cost == other.cost and @coarseness < other.coarseness)
}

fn may_use(job: Job, converter: Converter, input: Format) -> Bool {
  if not converter.takes.accepts(input) { return false }
  output = converter.output(input)
  (output.has_transparency() or not job.must_keep_transparency())
    and job.clean_between?.reason_against(output) is none
}

pub spec fn is_made_from(chain: [Converter], converters: [Converter]) -> Bool {
  every converter in chain { converters.has(converter) }
}

pub fn cheapest_chain(job: Job, converters: [Converter]) -> List<Converter>? {
  claim if result is some(chain) { is_made_from(chain, converters) and job.is_done_by(chain) }

  // Whenever some chain would do, one is proposed, and it costs no more.
  claim every other: List<Converter> {
    if is_made_from(other, converters) and job.is_done_by(other) {
      result is some(chain) and cost_of(chain) <= cost_of(other)
    }
  }

  // The harm: a see-through window never meets a converter that makes it solid too soon.
  claim if result is some(chain) and job.needs_transparency and job.start.alpha != :opaque {
    every converter in chain { converter.gives.alpha != :opaque }
  }

  claim terminates

  routes = best_routes(job, converters)
  prove every other: List<Converter> {
    if is_made_from(other, converters) and job.allows(other) {
      reaches_within(routes, carried(job.start, other), cost_of(other))
    }
  } by {
    no_chain_is_cheaper(job, converters, routes, other)
  }

  var best: Route? = none
  for format, route in routes {
    invariant if best is some(known) {
      is_made_from(known.chain, converters)
        and job.is_done_by(known.chain)
        and known.cost == cost_of(known.chain)
    }

    invariant every seen, other in routes {
      if job.socket.accepts(seen) and not _rest.has(seen) {
        best is some(known) and known.cost <= other.cost
      }
    }

    if not job.socket.accepts(format) { continue }
    if best is some(known) and not route.beats(known) { continue }
    best = copy route
  }

  best?.chain
}

// The two prices of a job. They're the same chain if the cheapest one is clean.
pub data Choice { cheapest: List<Converter>, clean: List<Converter>? }

// Returns none if no chain does the job.
pub fn choose_chains(job: Job, ends: Ends, converters: [Converter]) -> Choice? {
  proved require job.clean_between is none and job.start == ends.source
  claim if result?.cheapest is some(chain) {
    is_made_from(chain, converters) and job.is_done_by(chain)
  }

  claim if result?.clean is some(chain) {
    is_made_from(chain, converters) and job.is_done_by(chain) and ends.are_unspoiled_by(chain)
  }

  claim every other: List<Converter> {
    if is_made_from(other, converters) and job.is_done_by(other) {
      result is some(choice)
        and cost_of(choice.cheapest) <= cost_of(other)
        and if ends.are_unspoiled_by(other) {
          choice.clean is some(chain) and cost_of(chain) <= cost_of(other)
        }
    }
  }

  // Among equally cheap chains a clean one wins.
  claim if result is some(choice) {
    if ends.are_unspoiled_by(choice.cheapest) {
      choice.clean == choice.cheapest
    } else if choice.clean is some(chain) {
      cost_of(choice.cheapest) < cost_of(chain)
    }
  }

  cheapest = try cheapest_chain(job, converters)
  if ends.first_spoiler(cheapest) is none { return Choice { cheapest, clean: cheapest } }
  clean = cheapest_chain(Job { ..job, clean_between: ends }, converters)
  if clean is some(chain) and total_cost(chain) == total_cost(cheapest) {
    return Choice { cheapest: chain, clean }
  }

  Choice { cheapest, clean }
}

// Returns the best route to every format that can be reached. There are only 48 formats, so it
// simply tries every converter on every route until nothing improves.
fn best_routes(job: Job, converters: [Converter]) -> Map<Format, Route> {
  claim are_sound(job, converters, result) and are_settled(job, converters, result)

  var routes = Map<Format, Route>()
  routes[job.start] = Route {}
  loop {
    // Every route is a real chain from the start, even while it may not be the cheapest.
    invariant are_sound(job, converters, routes)
    invariant routes.size <= format_count
    invariant routes.values().sum(it => it.cost) >= 0
    invariant routes.values().sum(it => it.coarseness) >= 0

    // Each turn reaches a new format, or else a known one for less, or else one more precisely.
    decreases (
      format_count - routes.size,
      routes.values().sum(it => it.cost),
      routes.values().sum(it => it.coarseness),
    )

    (format, route) = find_improvement(job, converters, routes) else return routes
    spec before = routes
    spec better = route
    routes[format] = route
    prove routes.values().sum(it => it.cost) >= 0
    prove routes.values().sum(it => it.coarseness) >= 0
    prove if before.get(format) is some(known) {
      routes.values().sum(it => it.cost)
        == before.values().sum(it => it.cost) - known.cost + better.cost
    }

    prove if before.get(format) is some(known) {
      routes.values().sum(it => it.coarseness)
        == before.values().sum(it => it.coarseness) - known.coarseness + better.coarseness
    }

    proof pigeonhole_in_range(routes.keys(), format_number, 0, format_count)
  }
}

fn find_improvement(
  job: Job,
  converters: [Converter],
  routes: Map<Format, Route>,
) -> (Format, Route)? {
  proved require are_sound(job, converters, routes)
  claim if result is some((format, route)) { leads_to(job, converters, route, format) }
  claim if result is some((format, route)) and routes.get(format) is some(known) {
    route.beats(known)
  }

  claim if result is none { are_settled(job, converters, routes) }

  for input, route in routes {
    for converter in converters {
      if not may_use(job, converter, input) { continue }
      output = converter.output(input)
      longer = route.then(converter, output.depth)
      if routes.get(output) is some(known) and not longer.beats(known) { continue }
      return (output, longer)
    }
  }

  none
}

spec fn leads_to(job: Job, converters: [Converter], route: Route, format: Format) -> Bool {
  is_made_from(route.chain, converters)
    and job.allows(route.chain)
    and carried(job.start, route.chain) == format
    and route.cost == cost_of(route.chain)
    and route.coarseness >= 0
}

const format_count = Curve.all.size * Depth.all.size * Alpha.all.size

spec fn format_number(format: Format) -> Int {
  (Int(format.curve) * Depth.all.size + Int(format.depth)) * Alpha.all.size + Int(format.alpha)
}

spec fn reaches_within(routes: Map<Format, Route>, format: Format, cost: Int) -> Bool {
  routes.get(format) is some(route) and route.cost <= cost
}

spec fn are_sound(job: Job, converters: [Converter], routes: Map<Format, Route>) -> Bool {
  reaches_within(routes, job.start, 0)
    and every format, route in routes { leads_to(job, converters, route, format) }
}

// No converter leads to a new format, or to a known one for less.
spec fn are_settled(job: Job, converters: [Converter], routes: Map<Format, Route>) -> Bool {
  every input, route in routes {
    every converter in converters {
      if may_use(job, converter, input) {
        reaches_within(routes, converter.output(input), route.cost + converter.cost)
      }
    }
  }
}

proof fn no_chain_is_cheaper(
  job: Job,
  converters: [Converter],
  routes: Map<Format, Route>,
  chain: [Converter],
) {
  require reaches_within(routes, job.start, 0) and are_settled(job, converters, routes)
  claim if is_made_from(chain, converters) and job.allows(chain) {
    reaches_within(routes, carried(job.start, chain), cost_of(chain))
  }

  if chain.size > 0 {
    no_chain_is_cheaper(job, converters, routes, chain[..chain.size - 1])
  }
}
