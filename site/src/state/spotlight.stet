// Which request has its plots picked out in the two pictures.
import ../rules/ledger { Request }
import ./ripple

var pointed: Request? = none
var focused: Request? = none

pub live picked: Request? = if @pointed is none { @focused } else { @pointed }

pub fn point_at(request: Request?) { @pointed = request }

// The focus takes over from a mouse that was left lying on another request.
pub fn focus_on(request: Request?) {
  @focused = request
  if request is not none and request != @pointed { @pointed = none }
}

// A request that's taken off the board never hears that the pointer or the focus has left it.
task forget_what_has_gone {
  restart on ripple.requests

  @pointed = still_listed(@pointed)
  @focused = still_listed(@focused)
}

// The board has one list for open requests, and another for the rest.
fn still_listed(request: Request?) -> Request? {
  was = try request
  ripple.requests.first_where(now => now.wish == was.wish and now.is_open() == was.is_open())
}
