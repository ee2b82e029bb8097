// Why the lanes of all the batches have each combination exactly once.
part of quick_survey

// The batch that has this combination.
spec fn batch_of(running: Combination, own_bits: Size) -> Int {
  opaque

  claim result >= 0

  gray.position_of(running >> min(own_bits, lane_bits))
}

// Which of its set's lanes has it.
spec fn own_of(running: Combination, own_bits: Size) -> Int {
  opaque

  claim 0 <= result < 1 << min(own_bits, lane_bits)

  running & ((u32(1) << min(own_bits, lane_bits)) - 1)
}

// Whether each lane has counted just its own combinations of these batches, once each.
spec fn Part.has_batches(self, own_bits: Size, start: Int, end: Int) -> Bool {
  every lane in 0..lane_count {
    every running: Combination {
      @counted(lane).count_of(running) == Int(
        start <= batch_of(running, own_bits) < end
          and own_of(running, own_bits) == own_of(u32(lane), own_bits)
      )
    }
  }
}

proof fn batch_is_in_range(running: Combination, own_bits: Size, shared_bits: Size) {
  require own_bits <= lane_bits, own_bits + shared_bits <= max_fixtures
  claim (batch_of(running, own_bits) < 1 << shared_bits)
    == (running < 1 << (own_bits + shared_bits)) by bits
}

// What `Layout.solve` runs in a batch, and what it shuts off from a lane.
spec fn run_in(batch: u32, own_bits: Size) -> Combination {
  ((batch ^ (batch >> 1)) <<% min(own_bits, lane_bits)) | ((u32(1) << min(own_bits, lane_bits)) - 1)
}

spec fn idle_in(lane: u32, own_bits: Size) -> Combination {
  ((u32(1) << min(own_bits, lane_bits)) - 1) & ~lane
}

proof fn lane_runs(batch: u32, lane: u32, own_bits: Size, running: Combination) {
  require own_bits <= lane_bits, batch < u32(1) << (max_fixtures - own_bits)
  claim (running == run_in(batch, own_bits) & ~idle_in(lane, own_bits))
    == (batch_of(running, own_bits) == batch
      and own_of(running, own_bits) == own_of(lane, own_bits)) by bits
}

proof fn batches_grow(before: Part, after: Part, own_bits: Size, first: Int, batch: u32) {
  require own_bits <= lane_bits, first <= batch < u32(1) << (max_fixtures - own_bits)
  require before.has_batches(own_bits, first, batch)
  require after.idle == before.idle, after.runs == before.runs + [run_in(batch, own_bits)]
  require every lane in 0..lane_count { before.idle[lane] == idle_in(u32(lane), own_bits) }
  claim after.has_batches(own_bits, first, batch + 1)

  prove every lane in 0..lane_count {
    after.counted(lane)
      == before.counted(lane) + [run_in(batch, own_bits) & ~idle_in(u32(lane), own_bits)]
  }

  prove every lane in 0..lane_count {
    every running: Combination {
      (running == run_in(batch, own_bits) & ~idle_in(u32(lane), own_bits))
        == (batch_of(running, own_bits) == batch
          and own_of(running, own_bits) == own_of(u32(lane), own_bits))
    }
  } by {
    lane_runs(batch, u32(lane), own_bits, running)
  }
}
