// How full the memory may be for work on packets to go on.
import error
import serving

// The store's caches and buffers grow as packets are read and saved, and it doesn't refuse a change
// for that. From about 87% of the memory limit, not even a WITHDRAW can run. So that work stops
// short of it, and a merge stops first, to leave the stations some room.
pub table Growth | max_percent: Int {
  merge          | 78
  playback       | 81
}

pub fn check_room_for(growth: Growth) {
  if serving.lasts_past(growth.max_percent, 0) {
    fail error.unavailable("memory is too full for a {growth}")
  }
}
