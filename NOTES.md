# Notes

## Rules that must always hold
1. Nothing moves to or from my scanner during its sessions.
2. The relay never plans more for a second than the link can carry in it.
3. Once I have a promise, no later request can take away the time that it needs. Moving my booking trades that promise for a new one, and a refused move leaves the booking exactly as it was.
4. If I keep up, from my booking's start if I have one, only a cancel, an outage or a new timetable can cost me my promise. Being on trial can't. Nor can somebody else's stall, even when they wake up, and even across a crash. README.md's [Limits](README.md#limits) give the exception for a crash before a second is saved.
5. I'm refused only if my transfer can't fit, and I'm then told the earliest deadline that would.
6. The link doesn't sit idle for a stalled transfer, or because of a trial, while mine could use it.
7. However often I'm cut, what arrives is exactly what was sent, and it goes only to the party that the sender named.
8. Once a grant's two seconds are over, the relay neither takes in nor sends any more of its bytes.
9. Once I've heard `CANCELED`, no end can start that transfer again while the cancel is remembered, even after a crash.
10. A `DONE` that I've heard is never undone by using its name again with other terms, nor, with a working disk, by a crash.
11. No byte of my booked transfer is asked for or moved before its start. Once a move is promised, that's the new start, even after a crash.
12. I can book, move and list only transfers that I'm a party to.
13. The relay's recovery from one outage doesn't keep causing another.
14. I'm never promised time that had passed when my request was judged.

## Other rules

### Requests
- Unless a transfer is booked, nothing is planned or held until both ends have dialed in with the same size and deadline. An end that disagrees is told the other's terms, and changes nothing, even if it's a receiver that wants an arrival again.
- A second connection for the same end of a transfer replaces the first. It needs one of its party's 500 places to do that.
- The earliest deadline isn't held for the ends that were told it. It's exact for the second in which it's given, so ends that take longer to ask again should add some slack.
- A transfer with nothing to move is done at once, whatever its deadline. But if that's by a `BOOK`, an end that was already waiting hears `DONE` only when an end next dials in on those terms.
- Requests that arrive together are answered in turn, so a large burst can take some seconds. There are four queues, and none waits for another: new transfers, resumptions and cancels of open ones, `MOVE`s, and `LIST`s with repeated `BOOK`s. The ends of a booking need no turn, unless the relay has to plan again for them.
- A `BOOK` is judged in this order: a remembered cancel, a remembered arrival, the open transfer of that name, a waiting end, a size of 0, the limits, and then whether it fits.
- A booking counts against the 50 of whoever first sent its `BOOK`, even once it's lost.
- A `MOVE` is judged in this order: no such booking, a start that has begun, the times that it's already promised, a remembered cancel, a remembered arrival, and then whether its unconfirmed bytes fit. So even a repeat hears `ERR started` once the new start has begun.
- A move takes effect before it's saved, so its ends may hear `ERR mismatch`, or a `GO` for an earlier start, before the mover hears `PROMISED`.
- A `CANCEL` of anything but an open transfer hears `ERR unknown`, and disturbs nobody. That includes a second cancel, and a request that's only waiting for its other end. A `CANCEL` or a `MOVE` between parties that aren't a scanner and an engineer hears that too.
- To change a transfer's terms, or to get a new promise for a lost one, where `MOVE` can't, cancel it and ask again with other terms. The receiver's `has` keeps its progress.

### When time is short or spare
- The timetable is always obeyed. If a new one or an outage leaves too little time, promises are kept in the order in which they were made, and a booking's was made at its `BOOK` or at the last `MOVE` that changed it. But a promise that would be lost to another that's lost at the same moment is kept, if it fits beside all that are left.
- A receiver that stalls, or an end that hangs up or is cut, counts as a stalled sender does. So does the time that ends take to come back after a restart, unless it's before their booked start. If two transfers stall and there's time to save only one, either may be the one that's lost.
- Bytes that a session or an outage takes back after their `GO`, but before their `GOT`, can cost only their own transfer its promise. One that's lost to the bytes that a crash takes back has the cause `outage`, even if it had stalled.
- Time that the plan leaves spare goes first to promised transfers, and then to those that have lost their promises, each by earliest deadline. If transfers on trial can't all do without a second, the one with the latest deadline gives way first.

### Cuts
- A grant that's taken back before its `GO` cuts nobody.
- An end that hangs up with bytes in flight, even by a half close, or that sends a line that's too long, is cut at once. One that goes on sending after an `ERR` is cut within a second.
- Only a `GOT` from a pair that's still connected ends a trial. Resuming with a higher `has` doesn't.

### The disk
- While the disk fails, promised transfers go on, and a new request or a cancel gets `ERR down`, even a request with the name of an earlier one. So does a receiver that resumes with less than it had confirmed, since that's a request for more time. It has still taken effect, but may not survive a restart.
- `DONE` waits for as long as a save takes, even past the deadline, and even for an end that's asking again. A shutdown meanwhile hangs up without it.
