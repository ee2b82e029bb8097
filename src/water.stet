// Where the water goes in one combination. Each tap's flow is rounded once, to whole hundredths of
// a L/min, and the pipes' flows are sums of those. So the figures that are shown add up exactly.
import ./house { Pipe }

pub type Flow = Decimal(2)

// `drawn` is what the taps at the end of each pipe let out. Returns what each pipe carries.
pub fn carried_by(pipes: [Pipe], drawn: [Flow]) -> List<Flow> {
  require drawn.size == pipes.size
  require every at, pipe in pipes { pipe.feed is not some(feed) or feed < at }

  var carried = copy drawn
  for at, pipe in reverse pipes {
    if pipe.feed is some(feed) { carried[feed] += carried[at] }
  }

  carried
}

// `by_tap` is in the network's order of taps, and `by_pipe` in the house's order of pipes.
pub data Flows { by_tap: List<Flow>, by_pipe: List<Flow> }

// Each tap is given as its pipe and its flow.
pub fn Flows.new(pipes: [Pipe], taps: [(Size, F64)]) -> Flows {
  var drawn = List.filled(pipes.size, Flow.units(0)), by_tap = List<Flow>()
  for (pipe, exact) in taps {
    flow = Flow.from_float(exact, :half_even) else panic("a settled flow is finite")
    drawn[pipe] += flow
    by_tap.push(flow)
  }

  Flows { by_tap, by_pipe: carried_by(pipes, drawn) }
}
