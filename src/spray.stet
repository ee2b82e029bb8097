// What comes out of the shower, and how far that is from what was set.
import ./house { House, MixerKind }
import ./mixer { Mixer, trickle }

pub type Tenths = Decimal(1)

// Losing all of the flow is as bad as a change of this many degrees.
pub const degrees_for_all_flow = 10.0

// The flow and the temperature are rounded as the report shows them, so that the solver's last
// digits don't choose between two combinations. The swing isn't rounded.
pub data Spray { flow: Tenths, temperature: Tenths?, scalds: Bool, swing: F64 }

// What a spray is judged against.
pub data Comfort {
  cold: F64,
  hot: F64,
  set: F64,
  scald: F64,
  full_flow: F64,
  mixer: MixerKind = :ordinary,
}

pub fn Comfort.new(home: House, setting: Mixer) -> Comfort {
  Comfort {
    cold: home.supply.temperature,
    hot: home.hot_temperature,
    set: home.shower.temperature,
    scald: home.shower.scald_temperature,
    full_flow: setting.flow,
    mixer: home.shower.mixer,
  }
}

// This is worse than any spray, or starving the shower could pass for steadying it.
pub inline fn Comfort.dry_swing(self) -> F64 {
  max(@hot - @set, @set - @cold) + degrees_for_all_flow
}

pub inline fn Comfort.judge(self, cold_flow: F64, hot_flow: F64) -> Spray {
  claim @is_held(result)

  flow = cold_flow + hot_flow
  if flow < trickle {
    return Spray { flow: to_tenths(flow), temperature: none, scalds: false, swing: @dry_swing() }
  }

  // A thermostat's flows are in proportion, but their last bits could tip 38.05 °C either way.
  temperature = match @mixer {
    :ordinary => @cold + (@hot - @cold) * hot_flow / flow
    :thermostatic => @set
  }

  shown = to_tenths(temperature)
  Spray {
    flow: to_tenths(flow),
    temperature: shown,
    scalds: is_scalding(shown, @scald),
    swing: (temperature - @set).abs() + degrees_for_all_flow * (1.0 - flow / @full_flow).abs(),
  }
}

// Scalding is judged on the temperature as it's shown.
pub inline fn is_scalding(shown: Tenths, limit: F64) -> Bool { F64(shown.units) >= 10.0 * limit }

// Whether this spray is dry or at the set temperature, if the mixer is thermostatic.
pub spec fn Comfort.is_held(self, spray: Spray) -> Bool {
  if @mixer is :thermostatic and spray.temperature is some(shown) {
    @set >= 0.0 and (10.0 * @set + 0.5).to_int() == shown.units
  }
}

// The change in flow that the report shows, as a whole percentage.
pub fn Comfort.flow_change(self, spray: Spray) -> Int {
  // A loss of 9.5% is shown as -10%.
  claim (result >= -9) == (1000 * spray.flow.units > 905 * to_tenths(@full_flow).units)

  full = to_tenths(@full_flow).units
  (spray.flow.units - full).mul_div(100, full, :half_up) else panic("flows are small")
}

// The change in temperature that the report shows. Returns none if the spray is dry.
pub fn Comfort.warming(self, spray: Spray) -> Tenths? {
  spray.temperature.map(temperature => temperature - to_tenths(@set))
}

pub inline fn to_tenths(amount: F64) -> Tenths {
  require amount >= 0.0

  Tenths.units((10.0 * amount + 0.5).to_int() else panic("flows and temperatures are finite"))
}
