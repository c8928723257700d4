// When each row of the pane is aired. The glass changes too slowly to need that at every tick, so
// its rows take turns.
pub const ticks_per_turn = 16

// It takes this many turns for a unit of mist to come back, and for a unit of oil to fade.
pub const turns_to_mist = 5
pub const turns_to_fade = 12

// Returns how many turns a row has had before a tick.
pub fn turns_before(tick: Int, row: u16) -> Int {
  (tick - row % ticks_per_turn).ceil_div(ticks_per_turn)
}

// Returns how many of those have faded its oil.
pub fn fading_before(tick: Int, row: u16) -> Size {
  turns_before(tick, row).ceil_div(turns_to_fade)
}
