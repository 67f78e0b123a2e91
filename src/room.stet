// How many riders and reports the cabinet has room for, which depends on its memory limit.
pub const megabyte = 1 << 20
pub const most_room = 100_000

// A rider and a report take up to about 1 KB together, just after their tables have doubled. So
// they never fill much over half of the limit, and the rest is left for callers.
const room_per_megabyte = 1_000
const reserved_megabytes = 28
pub const least_megabytes = reserved_megabytes + 1

// The cabinet takes this many riders, and keeps this many of the latest reports.
pub type Room = Int where 1_000 <= it <= most_room

// Returns none if a limit of this many bytes is too small to run in.
pub fn room_within(limit: Int) -> Room? {
  claim (result is none) == (limit < 29 * 1_048_576)
  claim if limit >= 128 * 1_048_576 { result == 100_000 }

  Room.of(min((limit / megabyte - reserved_megabytes) * room_per_megabyte, most_room))
}

expect room_within(29 * megabyte - 1) is none
expect room_within(29 * megabyte) == 1_000
expect room_within(32 * megabyte) == 4_000
expect room_within(64 * megabyte) == 36_000
expect room_within(128 * megabyte - 1) == 99_000
expect room_within(Int.max_value()) == 100_000
