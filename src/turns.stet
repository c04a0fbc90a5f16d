// Planning for one request can take many milliseconds, and nothing else runs meanwhile. If a burst
// of them ran back to back, the pacer would miss its second, and others would lose their promises.
// So requests take turns, and leave the core to the transfers in between.
import semaphore { Semaphore }
import shared_state
import tasks
import server/listener
import ./protocol { Request, Route }
import ./relay { Shared }

// Open transfers have a line of their own, since a wait behind new ones would count as a stall.
pub shared port NewTransfers = Semaphore
pub shared port OpenTransfers = Semaphore

// So do requests that change nothing, since a caller can repeat those as often as it likes.
pub shared port Inquiries = Semaphore

// A move can be repeated like that too, and takes planning each time. It has to be made before its
// booking starts, so it can't wait behind any of those.
pub shared port Moves = Semaphore

// Calls `plan` when it's the turn of a request about this route.
pub fn in_turn<R: Any>(route: Route, plan: fn() -> R) -> R {
  if is_open(route) { in_line(OpenTransfers, plan) } else { in_line(NewTransfers, plan) }
}

// A booking's ends need only be there by its start, so they don't wait if there's nothing to plan.
pub fn in_turn_to_join<R: Any>(request: Request, join: fn() -> R) -> R {
  is_planned = shared_state.read(Shared, state => state.takes_up_booking_as_planned(request))
  if is_planned { join() } else { in_turn(request.route, join) }
}

// Booking a transfer that's open changes nothing.
pub fn in_turn_to_book<R: Any>(route: Route, book: fn() -> R) -> R {
  if is_open(route) { in_inquiry_turn(book) } else { in_line(NewTransfers, book) }
}

pub fn in_turn_to_move<R: Any>(move: fn() -> R) -> R { in_line(Moves, move) }

pub fn in_inquiry_turn<R: Any>(answer: fn() -> R) -> R { in_line(Inquiries, answer) }

fn is_open(route: Route) -> Bool { shared_state.read(Shared, state => state.is_open(route)) }

fn in_line<R: Any>(line: port Semaphore, plan: fn() -> R) -> R {
  semaphore.with_permit(line, () => then_rest(plan)) catch _ { fail listener.EndReason.draining }
}

fn then_rest<R: Any>(plan: fn() -> R) -> R {
  began = Clock.monotonic()
  outcome = plan()
  _ = tasks.sleep(Clock.monotonic() - began)
  outcome
}
