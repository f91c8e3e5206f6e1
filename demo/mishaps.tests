// A clock that drifts is only trimmed once its answers are a turn off.
expect Mishap.fast_clock.rehearse() == Outcome { concealed: 0, lowest: 1, highest: 2 }
expect Mishap.slow_clock.rehearse() == Outcome { concealed: 0, lowest: 2, highest: 3 }

// The first packet after a gap waits out the cushion, but may carry the turn before it.
expect Mishap.power_cut.rehearse() == Outcome { concealed: 2, lowest: 2, highest: 2 }
expect Mishap.missed_turns.rehearse() == Outcome { concealed: 1, lowest: 2, highest: 2 }
expect Mishap.held_up_start.rehearse() == Outcome { concealed: 1500, lowest: 2, highest: 2 }
expect Mishap.damaged_arrival.rehearse() == Outcome { concealed: 0, lowest: 2, highest: 2 }
