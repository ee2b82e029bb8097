// Where the water goes in one combination. Each tap's flow is rounded once, to whole hundredths of
// a L/min, and the pipes' flows are sums of those. So the figures that are shown add up exactly.
import ./house { Pipe }

pub type Flow = Decimal(2)

// `drawn` is what the taps at the end of each pipe let out. Returns what each pipe carries.
pub fn carried_by(pipes: [Pipe], drawn: [Flow]) -> List<Flow> {
  require drawn.size == pipes.size
  require every at, pipe in pipes { pipe.feed is not some(feed) or feed < at }

  // The water that enters a junction equals the water that leaves it.
  claim result.size == pipes.size
  claim every junction in 0..pipes.size {
    result[junction].units == drawn[junction].units + passed_on(pipes, result, junction, 0)
  }

  var carried = copy drawn
  for at, pipe in reverse pipes {
    // A pipe's flow is complete before it's added to its feed, since its branches come after it.
    if pipe.feed is some(feed) { carried[feed] += carried[at] }
  }

  carried
}

// The total flow in the pipes that a junction feeds, counting those from position `from` on.
spec fn passed_on(pipes: [Pipe], carried: [Flow], junction: Int, from: Int) -> Int {
  decreases pipes.size - from

  if from < 0 or from >= pipes.size or from >= carried.size { return 0 }
  own = if pipes[from].feed is some(feed) and feed == junction { carried[from].units } else { 0 }
  own + passed_on(pipes, carried, junction, from + 1)
}

// `by_tap` is in the network's order of taps, and `by_pipe` in the house's order of pipes.
pub data Flows { by_tap: List<Flow>, by_pipe: List<Flow> }

// Each tap is given as its pipe and its flow.
pub fn Flows.new(pipes: [Pipe], taps: [(Size, F64)]) -> Flows {
  var drawn = List.filled(pipes.size, Flow.units(0)), by_tap = List<Flow>()
  for (pipe, exact) in taps {
    flow = Flow.from_float(exact, :half_even) else panic("a settled flow is finite")
    drawn[pipe] += flow
    by_tap.push(flow)
  }

  Flows { by_tap, by_pipe: carried_by(pipes, drawn) }
}
