// The sound cards' rate, which the hosts count their seconds by.
import earpiece

pub const sample_rate = 48_000
pub const turns_per_second = sample_rate / earpiece.block_size
