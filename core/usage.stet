// Decides when a Reader should free the room that its lists have grown to.
//
// They grow in proportion to a call's load, which is the bytes in its chunk and the buffer. Growing
// them again takes time, so the room is kept for as long as loads that need it keep coming.

import ./table { Table }

// NOTES.md allows 100 MB.
const max_quiet_size = 99_000_000

// The room for such a load costs next to nothing to grow again after each `max_quiet_size`.
const light_load = 1 << 20

// A load doesn't need room that's this many times its size. A large message's load climbs from
// nothing as it arrives, so the start of each counts as quiet. With 8, that's at most 13 MB, which
// is far too little to free the room while such messages keep coming.
const max_spare_factor = 8

// NOTES.md allows 4 MB after `finish`. A list may have twice the room that it has filled, and the
// scanner's window may take 1.3 MB.
const max_kept_size = 1_200_000

// It covers the calls since room was last freed. `quiet_size` is how much has been fed since one of
// them needed much of the room.
internal type Usage { peak_load: Int, quiet_size: Size }

internal fn Usage.new() -> Usage { Usage { peak_load: 0, quiet_size: 0 } }

internal fn Usage.add_call(edit self, buffer_size: Size, chunk_size: Size) {
  load = buffer_size + chunk_size
  @peak_load = max(@peak_load, load)
  needs_the_room = load > light_load and load > @peak_load / max_spare_factor
  @quiet_size = if needs_the_room { 0 } else { min(@quiet_size + chunk_size, max_quiet_size) }
}

internal fn Usage.has_been_quiet(self) -> Bool { @quiet_size >= max_quiet_size }

// Says whether the next stream may have the room of the buffer and this table.
internal fn Usage.may_keep(self, table: Table) -> Bool {
  @peak_load <= max_kept_size - table.peak_bytes()
}
