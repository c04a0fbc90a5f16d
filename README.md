# Transfers that arrive in time

A TCP relay for maintenance transfers between scanners and service engineers, who share one thin
link. Both ends dial in and state a size and a deadline. If that fits around the scanner's sessions,
the link's capacity and every earlier promise, the relay promises it and paces the bytes to match.
If not, it answers with the earliest deadline that would fit. A stalled transfer's time is lent to
the others.

## Running it

    stet build
    cat > timetable.txt <<END
    capacity 250000                                            # the usual bytes a second
    capacity 40000 2030-03-04T08:00:00Z 2030-03-04T18:00:00Z   # the rate for a while
    session ct1 2030-03-04T09:00:00Z 2030-03-04T09:45:00Z      # ct1 is scanning
    END
    export SCANNERS=ct1:example-token-for-ct1 ENGINEERS=ann:example-token-for-ann
    tmp/main --listen 127.0.0.1:7000 --timetable timetable.txt --data data

SCANNERS and ENGINEERS are lists of `name:token`, with commas between. Make real tokens from 16
random bytes. Nothing is encrypted, so carry the connections over a VPN or a TLS tunnel.

Where changes of capacity overlap, the lowest holds. Give the rate that's left for payload, after the
network's overhead. To edit the timetable while the relay runs, rename a new file over it. That takes
effect in about a second, or at once on SIGHUP. A file with a mistake is logged and ignored.

Promises are saved in the data folder before they're given, and survive a crash.

## The protocol

Lines end in a newline, and times are RFC 3339 in whole seconds. Here ann sends ct1 five bytes:

    ann's connection                              ct1's connection
    > HELLO example-token-for-ann                 > HELLO example-token-for-ct1
    < OK ann                                      < OK ct1
    > SEND ct1 patch 5 2030-03-04T12:00:00Z
    < WAITING                                     > RECEIVE ann patch 5 2030-03-04T12:00:00Z 0
    < PROMISED 2030-03-04T12:00:00Z               < PROMISED 2030-03-04T12:00:00Z
    < GO 0 5
    > hello  (with no newline)                    < DATA 0 5
                                                  < hello  (with no newline)
                                                  > GOT 5
    < DONE                                        < DONE

| A client sends | |
|-|-|
| `HELLO token` | Signs in. This comes first. |
| `SEND peer name size deadline` | One of the two parties has to be a scanner, and the other an engineer. |
| `RECEIVE peer name size deadline has` | `has` is how many bytes it already holds, which is 0 unless it's resuming. |
| `GOT total` | The receiver sends this after each `DATA`, with how many bytes it now holds. |
| `CANCEL sender receiver name` | Either party may send this, on a connection that isn't in a transfer. The answer is `CANCELED`. |

| The relay sends | |
|-|-|
| `WAITING` | The other end hasn't dialed in yet. |
| `PROMISED deadline` | The receiver will have every byte by then, if both ends keep up. |
| `REFUSED earliest` | It won't fit. Both ends may ask again with `earliest`, which is a time or `never`. |
| `GO offset count` | The sender has to answer with exactly those bytes. Offsets may go back after a cut. |
| `DATA offset count` | That many bytes follow. They always come in order. |
| `LOST cause` | The promise is gone, because of `stalled`, `timetable` or `outage`. The transfer goes on in spare time. |
| `DONE` | The receiver has confirmed every byte. The connection can take another request. |
| `ERR word` | The connection closes. `Problem` in src/protocol.stet lists the words. |

**Keeping up** means staying connected, and getting each second's bytes from `GO` to `GOT` within two
seconds, counted from the start of that second. So the last `GO` comes two seconds before a session
or a deadline. Ends that keep up aren't cut for waiting, however long their turn takes.

If either end drops, the other gets `ERR peer_left`. The promise stands for as long as it still fits,
so both should send the same request again until they hear `DONE`. `End` in test/run.py shows one
connection's part in 30 lines.

### Cuts

If a second's bytes aren't confirmed within their two seconds, the relay **cuts** both ends'
connections, whichever was late. It does the same when a session that's booked for right now, or an
outage, takes back bytes that were asked for and haven't been confirmed.

A cut is a TCP reset, with no last line. A read or a write fails with "connection reset" or "broken
pipe", though through a tunnel it may look like an ordinary close. It can come partway through a line
or through a `DATA`'s bytes. When a connection ends with no `DONE`, `REFUSED` or `ERR`:

1. Forget any `GO` that you haven't answered in full.
2. If you're the receiver, keep every byte that you've read, confirmed or not. Those of an unfinished
   `DATA` are good too.
3. Dial in and send the same request, with `has` set to what the receiver now holds.
4. You'll hear `PROMISED` if the promise still fits and `LOST` if not, and the transfer resumes from
   `has`. If the receiver already holds everything, you'll hear `DONE`.

The two seconds also hold when a connection ends for another reason. An end that's sent `ERR` with
bytes in flight is cut unless it sends or confirms them in time, so a stalled end may never see that
line, even for a cancel. A shutdown or a crash cuts such ends at once.

**The relay can't recall packets that are already on their way, or held in a tunnel.** Those can
still arrive late, even in a session, and an end can send until the reset reaches it. So keep a
tunnel's buffers small, and have it pass resets on. An end can also still read what its own buffer
held. While the relay's process is frozen, its cuts wait too.

### Limits

The limits are 200 open transfers of up to 1 TB, 256 scanners, 10,000 timetable entries and
125 MB a second.

## What's proved

These hold of the schedule, which decides each second's grants (src/schedules.stet):

- No bytes are granted in a scanner's session, or in the second before one.
- One second's grants never add up to more than the timetable's capacity for that second.
- The plan always has time for every byte that a promised transfer still needs, and a transfer that
  still has its promise has been granted all of them two seconds before its deadline.
- Accepting, refusing or canceling a transfer leaves every other promise in place.
- A transfer that's ready for a second's grant keeps its promise through that second, whoever else
  stalls. Giving a stalled transfer more time never takes another's promise.

These hold of the pipe that holds a connected pair's bytes (src/pipes.stet): it asks for, takes in and
hands on bytes only if they were granted, and none at all while it has an unconfirmed grant whose two
seconds are over. Cutting the connections is only tested.

A request or a cancel is parsed only if the party that sent it is one of the transfer's two ends.

The proofs are about calls that return. The planner's search only proposes moves, and each is
checked as it's made, so a bad one would panic and not break a promise.

## What's only tested

- That a request is refused only when it can't fit, that the deadline offered is the earliest, that a
  stall costs a promise only when they can't all be kept, and that the link is never idle while a
  ready transfer could use it. These are compared with a brute-force model.
- Everything around the schedule: reading the timetable, signing in, matching ends, deciding who is
  ready, giving each pair its grant at the right time, and delivering the right bytes.
- Cuts: that a stalled end's bytes stay out of sessions and out of others' time, that ends that keep
  up aren't cut, and that a transfer resumes exactly. test/cuts.py ends a stalled end's connection in
  each way, on real sockets.
- Saving and restarts, under simulated crashes and disk faults, and the limits, on the built program.
