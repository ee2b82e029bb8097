// Gives each of the quick solver's lanes the house with a different set of parts replaced. The
// layout never changes, so this only has to add up losses that were worked out once.
import ./friction { Loss }
import ./gauge { Gauge }
import ./house { House }
import ./mixer { Approaches, Mixer }
import ./network { Network, drag_of, shares_of, shower_bit, shower_cold, shower_hot }
import ./quick_solver { Drags, QuickSolver, Thermostats, lane_count }
import ./spray { Comfort }

// Which of the shower's water a pipe carries.
type Carries = neither | cold | hot | both

// A quoted pipe that leads to some tap. `link` is the one of the network's drags that it's part
// of, counting the taps' and then the junctions'.
data Choice { link: Size, carries: Carries, kept: Loss, renewed: Loss }

// `network` and `comfort` are the house's as it is today. `links` and `approaches` have just the
// losses that are the same for every set.
pub type Refitter {
  home: read House,
  pub readonly network: Network,
  pub readonly comfort: Comfort,
  links: List<Loss>,
  approaches: Approaches,
  choices: List<Choice>,
  choice_of_pipe: List<Size?>,
}
  claim @network.is_well_formed()

pub fn Refitter.new(home: House) -> Refitter {
  from home

  setting = mixer.adjust(home) else panic("today's shower has water")
  (network, comfort) = (Network.new(home, setting), Comfort.new(home, setting))
  var links = network.taps.map(tap => {
    if tap.bit == shower_bit { Loss {} } else { home.fixtures[tap.bit.trailing_zeros()].tap_loss() }
  })

  links.grow_by(network.junctions.size, Loss {})
  var approaches = Approaches { common: Loss {}, cold: Loss {}, hot: Loss {} }
  var choices = List<Choice>(), choice_of_pipe = List<Size?>.filled(home.pipes.size, none)
  (cold, hot) = (Set.of(home.route_to(home.shower.cold)), Set.of(home.route_to(home.shower.hot)))
  for position, used in links_of_pipes(home, network) {
    (pipe, link) = (home.pipes[position], used else continue)
    carries = what_it_carries(cold.has(position), hot.has(position))
    if pipe.quote is none {
      links[link] = links[link].plus(pipe.loss())
      add_loss(edit approaches, carries, pipe.loss())
    } else {
      choice_of_pipe[position] = choices.size
      choices.push(Choice { link, carries, kept: pipe.loss(), renewed: pipe.renewed().loss() })
    }
  }

  Refitter { home, network, comfort, links, approaches, choices, choice_of_pipe }
}

pub fn Refitter.gauge(self) -> Gauge { Gauge.new(@network, @comfort) }

// A pipe that doesn't end in a junction is part of the one link that it feeds, if there is one.
fn links_of_pipes(home: House, network: Network) -> List<Size?> {
  var links = List<Size?>.filled(home.pipes.size, none)
  for index, tap in network.taps { links[tap.pipe] = index }
  for index, junction in network.junctions {
    if junction.pipe is some(pipe) { links[pipe] = network.taps.size + index }
  }

  for position, pipe in reverse home.pipes {
    if pipe.feed is some(feed) and links[feed] is none { links[feed] = links[position] }
  }

  links
}

table what_it_carries(has_cold: Bool, has_hot: Bool) -> Carries {
  true  | true  => :both
  true  | false => :cold
  false | true  => :hot
  false | false => :neither
}

inline fn add_loss(edit approaches: Approaches, carries: Carries, loss: Loss) {
  match carries {
    :both => approaches.common = approaches.common.plus(loss)
    :cold => approaches.cold = approaches.cold.plus(loss)
    :hot => approaches.hot = approaches.hot.plus(loss)
    :neither => {}
  }
}

// Fits one set in each lane, and sets the shower's valves afresh. Returns each set's flow by
// itself, or none if it's dry. That lane then keeps today's valves wide open, as a spare one does.
pub simd fn Refitter.fit(self, edit quick: QuickSolver, sets: [[Size]]) -> List<F64?> {
  require sets.size <= lane_count

  var lanes_renewing = List.filled(@choices.size, u32(0))
  var showers = [@home.shower; lane_count]
  for lane, set in sets {
    for part in set {
      if part == @home.mixer_part() {
        showers[lane] = @home.shower.renewed()
      } else if @choice_of_pipe[part] is some(choice) {
        lanes_renewing[choice] |= u32(1) << lane
      }
    }
  }

  var drags = @links.map(loss => Drags.all(drag_of(loss)))
  var approaches = [@approaches; lane_count]
  for at, choice in @choices {
    (kept, renewed, lanes) = (drag_of(choice.kept), drag_of(choice.renewed), lanes_renewing[at])
    edit link = drags[choice.link]
    for k in 0..lane_count {
      is_new = (lanes & (u32(1) << k)) != 0
      link.linear[k] += if is_new { renewed.linear } else { kept.linear }
      link.square[k] += if is_new { renewed.square } else { kept.square }
    }

    if choice.carries is :neither { continue }
    for lane in 0..sets.size {
      loss = if ((lanes >> lane) & 1) == 1 { choice.renewed } else { choice.kept }
      add_loss(edit approaches[lane], choice.carries, loss)
    }
  }

  settings =
    List.filled_by(sets.size, lane => mixer.adjust_for(@home, showers[lane], approaches[lane]))
  wide_open = friction.opening(@home.shower.valve_flow)
  for lane in 0..lane_count {
    setting = if lane < sets.size { settings[lane] } else { none }
    add_drag(edit drags[shower_cold], lane, setting?.cold_valve else wide_open)
    add_drag(edit drags[shower_hot], lane, setting?.hot_valve else wide_open)
  }

  quick.thermostats = thermostats_in(settings)
  tap_count = @network.taps.size
  for index, each in drags[..tap_count] { quick.set_tap_drags(index, each) }
  for index, each in drags[tap_count..] { quick.set_junction_drags(index, each) }
  settings.map(setting => setting?.flow)
}

// Every thermostat keeps to the same shares, since no part changes a temperature.
fn thermostats_in(settings: [Mixer?]) -> Thermostats? {
  var found: Thermostats? = none
  for lane, setting in settings {
    shares = shares_of(setting else continue) else continue
    found = Thermostats { lanes: (found?.lanes else 0) | (u32(1) << lane), shares }
  }

  found
}

inline fn add_drag(edit drags: Drags, lane: Size, loss: Loss) {
  drags.linear[lane] += F32(loss.linear)
  drags.square[lane] += F32(loss.square)
}
