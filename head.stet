// The detector head, as the driver sees it. Provide this port to run the driver on a device.
//
// A belt carries packs through a gate, and then one at a time through the aperture, which the coils
// surround. The head samples the coils' signal all the time, with or without a pack, and queues the
// samples. It loses those that don't fit in the queue, but never loses count of samples or packs.
// It has to drop a stale sample rather than repeat it, since the driver may not see a freeze.

pub module

// The most samples that one read returns.
pub const max_burst = 256

// After a trim is written, this many samples still show some of its old value.
pub const settling_samples = 8

pub const trim_bits = 12

// A component that's beyond the converter's range reads as one of these.
pub const low_rail: i16 = -32_768
pub const high_rail: i16 = 32_767

pub type Trim = Int where 0 <= it < 1 << trim_bits
pub type BurstSize = Int where 1 <= it <= max_burst

// The signal's two components. Each has a trim register.
pub type Component = in_phase | quadrature

// What the photo eyes see. Packs are numbered from 1, so a pack inside is number `packs_out + 1`.
pub data Aperture { packs_out: Size, is_occupied: Bool }

// `clock` counts the samples taken since power-on, and `aperture` is as the latest of them saw it.
pub data Status { clock: Size, aperture: Aperture, is_gate_closed: Bool }

// A run of consecutive samples that agree on `aperture` and `is_overloaded`.
pub data Burst {
  start: Size,  // How many samples were taken before these, including any that were lost.
  size: BurstSize,
  aperture: Aperture,
  is_overloaded: Bool,  // The amplifier saturated, which it can do with no sample at a rail.
}

pub data Buffer {
  in_phase: [i16; max_burst] = [0; max_burst],
  quadrature: [i16; max_burst] = [0; max_burst],
}

pub port Head {
  // Each sample that the status counts is already in the queue, unless it was read or lost.
  status() -> Status

  // Moves the oldest queued samples to the start of the buffer, or returns none if there are none.
  read_burst(edit buffer: Buffer) -> Burst?

  // Discards the queued samples, and returns the status at that instant.
  clear_queue() -> Status

  // A higher trim raises its own component, and may move the other one by up to half as much. A
  // balance may never succeed with more than that, or if one step is over 128 counts.
  write_trim(component: Component, trim: Trim)

  // The gate may take time to close. From when the status says that it has, no pack enters the
  // aperture until `open_gate`. A pack that's already inside carries on.
  close_gate()
  open_gate()
}
