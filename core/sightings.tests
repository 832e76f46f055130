test "neither eyes that flicker nor a long run make the sightings pile up" {
  var status = Status {
    clock: 0,
    aperture: Aperture { packs_out: 0, is_occupied: false },
    is_gate_closed: false,
  }

  var sightings = Sightings.new(status)
  for clock in 0..1000 {
    status.clock = clock
    status.aperture = Aperture { packs_out: clock / 100, is_occupied: clock % 2 == 1 }
    sightings.record(status, packs_judged: status.aperture.packs_out)
    expect sightings.all.size <= 2
  }
}
