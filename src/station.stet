// The one cell that all connections share. It carries out each request, and words its reply.
//
// The cell is edited in place, where a panic would end the server and lose every session. The next
// line rules that out, here and in the modules that this one imports.
must only panic explicitly

import ./cell { Cell }
import ./protocol { Request }

pub shared port SharedStation = Station { respond }

pub type Station { cell: Cell }

pub fn Station.new(take cell: Cell) -> Station { Station { cell } }

fn Station.respond(edit self, request: Request) -> Text {
  carry_out(edit @cell, request) catch refusal { "refused {refusal.name}" }
}

fn carry_out(edit cell: Cell, request: Request) -> Text {
  match request {
    :call(id) => {
      cell.admit_call(id)
      "serving {id}"
    }
  }
}
