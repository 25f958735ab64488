// Decides which requests are refused as `out_of_memory`.
//
// A phone that has a place is never refused for lack of memory. So enough is kept free for each one
// to arrive, and for every neighbor to lead in its reports and to fail to take it.
import server/config
import ./cell { Cell }
import ./names { Roster }
import ./protocol { Request }

// These are more than each record takes, not counting the neighbor's name in a lead.
const bytes_per_reservation = 512
const bytes_per_session = 256
const bytes_per_lead = 192
const bytes_per_miss = 16

type Count = Int where it >= 0
type RoomSize = Int where 0 <= it <= 100_000

pub type Budget { spare_bytes_per_place: Count, earmark: Earmark = Earmark {} }

pub fn Budget.new(roster: Roster) -> Budget {
  var spare_bytes_per_place: Count = bytes_per_session
  for name in roster {
    for_neighbor = bytes_per_lead + Text(name).size + bytes_per_miss
    spare_bytes_per_place = spare_bytes_per_place.checked_add(for_neighbor)
      else panic("no cell has billions of neighbors")
  }

  Budget { spare_bytes_per_place }
}

// Only a request for a new place can be refused. A repeated offer already has its place.
pub fn needs_memory(cell: Cell, request: Request) -> Bool {
  request is :call(_) or (request is :offer(id) and not cell.reservations.has(id))
}

// Returns whether the request has the memory that it needs. This has to be asked before every
// request, since it also keeps the earmark up to date.
pub fn Budget.approve(edit self, cell: Cell, request: Request) -> Bool {
  claim result or needs_memory(cell, request)

  @earmark.cap_at_one_roomful(cell)
  if not needs_memory(cell, request) { return true }
  if request is :call(_) { @approve_call(cell) } else { @has_memory_for_offer(cell) }
}

// A call needs memory for itself and for a full handover room, which is then earmarked.
fn Budget.approve_call(edit self, cell: Cell) -> Bool {
  room = cell.policy.handover_room
  places = cell.held_places() + 1 + room
  if not @has_memory_for(places, unreserved: room) { return false }

  @earmark = Earmark { places, moves_when_made: cell.moved }
  true
}

fn Budget.has_memory_for_offer(self, cell: Cell) -> Bool {
  @earmark.places_used(cell) < @earmark.places or @has_memory_for(cell.held_places(), unreserved: 0)
}

// `unreserved` is how many of the places are still to be offered.
fn Budget.has_memory_for(self, places: Int, unreserved: RoomSize) -> Bool {
  bytes =
    places.checked_mul(@spare_bytes_per_place)?.checked_add(unreserved * bytes_per_reservation)
  config.has_memory_for_growth(bytes else panic("no cell has billions of neighbors"))
}

// ## The handover room's memory

// The memory that the latest call found, counted in places. If the cell held 50 and the room is 10,
// that's 61, so the next 10 offers are approved without a look at the memory that's in use.
//
// Such a look could wrongly refuse them. What a phone has since taken of its spare memory is
// counted twice, as used and as still to be kept, so a cell can come to seem shorter than it is.
data Earmark {
  places: Int = 0,
  moves_when_made: Count = 0,  // The cell's count of completed moves at that call.
}

// A phone that has moved on since that call uses its place's memory while it's remembered.
fn Earmark.places_used(self, cell: Cell) -> Int {
  moves_since = cell.moved - @moves_when_made
  cell.held_places() + min(cell.departures.size, moves_since)
}

// Each phone that leaves adds to the unused places. But what it frees may be in pieces too small to
// use, so no more than a roomful is taken on trust.
fn Earmark.cap_at_one_roomful(edit self, cell: Cell) {
  @places = min(@places, @places_used(cell) + cell.policy.handover_room)
}

// How many more offers there's known to be memory for, without looking at what's in use.
pub spec fn Budget.offers_left(self, cell: Cell) -> Int {
  remembered = min(cell.departures.size, cell.moved - @earmark.moves_when_made)
  @earmark.places - cell.sessions.size - cell.reservations.size - remembered
}
