// Decides whether there's memory for another phone.
//
// A phone that has a place is never refused for lack of memory. So enough is kept free for each one
// to arrive, and for every neighbor to lead in its reports and to fail to take it.
//
// What a phone has since taken of that is counted twice, as used and as still to be kept, so a cell
// can come to look shorter than it is. That mustn't cost the handover room its memory, so the
// budget remembers that the latest call left enough for it.
import server/config
import ./cell { Cell }
import ./names { Roster }

// These are more than each record takes, not counting the neighbor's name in a lead.
const bytes_per_reservation = 512
const bytes_per_session = 256
const bytes_per_lead = 192
const bytes_per_miss = 16

type Count = Int where it >= 0
type RoomSize = Int where 0 <= it <= 100_000

pub type Budget {
  spare_bytes_per_place: Count,
  kept_places: Int = 0,     // How many places there's known to be memory for.
  moved_before: Count = 0,  // How many phones had moved on when that was found.
}

pub fn Budget.new(roster: Roster) -> Budget {
  var spare_bytes_per_place: Count = bytes_per_session
  for name in roster {
    for_neighbor = bytes_per_lead + Text(name).size + bytes_per_miss
    spare_bytes_per_place = spare_bytes_per_place.checked_add(for_neighbor)
      else panic("no cell has billions of neighbors")
  }

  Budget { spare_bytes_per_place }
}

// A call needs memory for itself and for a full handover room, which is then kept.
pub fn Budget.make_room_for_call(edit self, cell: Cell) -> Bool {
  room = cell.policy.handover_room
  places = cell.sessions.size + cell.reservations.size + 1 + room
  if not @has_memory_for(places, unreserved: room) { return false }

  @kept_places = places
  @moved_before = cell.moved
  true
}

pub fn Budget.has_room_for_offer(self, cell: Cell) -> Bool {
  @places_used(cell) < @kept_places
    or @has_memory_for(cell.sessions.size + cell.reservations.size, unreserved: 0)
}

// How many more offers there's known to be memory for, without looking at what's in use.
pub spec fn Budget.offers_left(self, cell: Cell) -> Int {
  remembered = min(cell.departures.size, cell.moved - @moved_before)
  @kept_places - cell.sessions.size - cell.reservations.size - remembered
}

// What phones have freed may be in pieces too small to use, so only a roomful is taken on trust.
pub fn Budget.trim(edit self, cell: Cell) {
  @kept_places = min(@kept_places, @places_used(cell) + cell.policy.handover_room)
}

// A phone that has moved on since the latest call uses its place's memory while it's remembered.
fn Budget.places_used(self, cell: Cell) -> Int {
  cell.sessions.size
    + cell.reservations.size
    + min(cell.departures.size, cell.moved - @moved_before)
}

// `unreserved` is how many of the places are still to be offered.
fn Budget.has_memory_for(self, places: Int, unreserved: RoomSize) -> Bool {
  bytes =
    places.checked_mul(@spare_bytes_per_place)?.checked_add(unreserved * bytes_per_reservation)
  config.has_memory_for_growth(bytes else panic("no cell has billions of neighbors"))
}
