// Sharing a run changes nothing. A wind's slot matches a run of that wind alone when they begin,
// and after every step and every new round, so they end with the same results. None of this is
// built into the library.

part of run

// `alone` is this run, without any wind but the one in `slot`.
spec fn Run.matches(self, slot: Size, alone: Run) -> Bool {
  slot < @scales.size
    and alone.scales.size == 1
    and identical(@scales[slot], alone.scales[0])
    and identical(
      (@schedule, @rounds, @from_degrees, @sector, @lattice_speed),
      (alone.schedule, alone.rounds, alone.from_degrees, alone.sector, alone.lattice_speed),
    )
    and (@round, @steps, @unstable) == (alone.round, alone.steps, alone.unstable)
    and @existing.matches(slot, alone.existing)
    and @proposed.matches(slot, alone.proposed)
}

spec fn Trial.matches(self, slot: Size, alone: Trial) -> Bool {
  identical(@air, alone.air)
    and identical(@flow, alone.flow)
    and slot < @meters.size
    and alone.meters.size == 1
    and @meters[slot] == alone.meters[0]
}

pub fn match_at_first(setup: Setup, winds: [Wind], slot: Size) -> ProofOnly<Bool> {
  proved require slot < winds.size and identical(bearing(winds[slot]), bearing(winds[0]))
  claim result

  (shared, alone) = (Run.new(setup, winds), Run.new(setup, [winds[slot]]))
  proof_only(shared.matches(slot, alone))
}

pub fn match_after_a_step(edit shared: Run, slot: Size, edit alone: Run) {
  proved require shared.matches(slot, alone)
  claim shared.matches(slot, alone)

  shared.step()
  alone.step()
}

pub fn match_in_the_next_round(edit shared: Run, slot: Size, edit alone: Run) {
  proved require shared.matches(slot, alone)
  claim shared.matches(slot, alone)

  shared.start_next_round()
  alone.start_next_round()
}

pub proof fn results_match(shared: Run, slot: Size, alone: Run) {
  require shared.matches(slot, alone)
  require shared.unstable is none, shared.steps == shared.schedule.total_steps()
  claim shared.outcome(slot) == alone.outcome(0)
  claim if shared.round + 1 == shared.rounds
      and shared.fields(slot) returns together
      and alone.fields(0) returns own {
    identical(together, own)
  }
}
