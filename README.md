# Transfers that arrive in time

A TCP relay for maintenance transfers between scanners and service engineers, who share one thin
link. Both ends dial in and state a size and a deadline. If that fits around the scanner's sessions,
the link's capacity and every earlier promise, the relay promises it and paces the bytes to match.
If not, it answers with the earliest deadline that would fit. A stalled transfer's time is lent to
the others.

## Running it

    stet build
    cat > timetable.txt <<END
    capacity 250000                                            # the usual bytes a second
    capacity 40000 2030-03-04T08:00:00Z 2030-03-04T18:00:00Z   # the rate for a while
    session ct1 2030-03-04T09:00:00Z 2030-03-04T09:45:00Z      # ct1 is scanning
    END
    export SCANNERS=ct1:example-token-for-ct1 ENGINEERS=ann:example-token-for-ann
    tmp/main --listen 127.0.0.1:7000 --timetable timetable.txt --data data

SCANNERS and ENGINEERS are lists of `name:token`, with commas between. Make real tokens from 16
random bytes. Nothing is encrypted, so carry the connections over a VPN or a TLS tunnel.

Where changes of capacity overlap, the lowest holds. Give the rate that's left for payload, after the
network's overhead. To edit the timetable while the relay runs, rename a new file over it. That takes
effect in about a second, or at once on SIGHUP. A file with a mistake is logged and ignored.

Promises are saved in the data folder before they're given, and survive a crash.

## The protocol

Lines end in a newline, and times are RFC 3339 in whole seconds. Here ann sends ct1 five bytes:

    ann's connection                              ct1's connection
    > HELLO example-token-for-ann                 > HELLO example-token-for-ct1
    < OK ann                                      < OK ct1
    > SEND ct1 patch 5 2030-03-04T12:00:00Z
    < WAITING                                     > RECEIVE ann patch 5 2030-03-04T12:00:00Z 0
    < PROMISED 2030-03-04T12:00:00Z               < PROMISED 2030-03-04T12:00:00Z
    < GO 0 5
    > hello  (with no newline)                    < DATA 0 5
                                                  < hello  (with no newline)
                                                  > GOT 5
    < DONE                                        < DONE

| A client sends | |
|-|-|
| `HELLO token` | Signs in. This comes first. |
| `SEND peer name size deadline` | One of the two parties has to be a scanner, and the other an engineer. |
| `RECEIVE peer name size deadline has` | `has` is how many bytes it already holds, which is 0 unless it's resuming. |
| `GOT total` | The receiver sends this after each `DATA`, with how many bytes it now holds. |
| `CANCEL sender receiver name` | Either party may send this, on a connection that isn't in a transfer. The answer is `CANCELED`. |

| The relay sends | |
|-|-|
| `WAITING` | The other end hasn't dialed in yet. |
| `PROMISED deadline` | The receiver will have every byte by then, if both ends keep up. |
| `REFUSED earliest` | It won't fit. Both ends may ask again with `earliest`, which is a time or `never`. |
| `GO offset count` | The sender has to answer with exactly those bytes. Offsets go back after a stall. |
| `DATA offset count` | That many bytes follow. They always come in order. |
| `LOST cause` | The promise is gone, because of `stalled`, `timetable` or `outage`. The transfer goes on in spare time. |
| `DONE` | The receiver has confirmed every byte. The connection can take another request. |
| `ERR word` | The connection closes. `Problem` in src/protocol.stet lists the words. |

**Keeping up** means staying connected, and getting each second's bytes from `GO` to `GOT` within two
seconds. Late bytes are thrown away, and asked for again when there's time. So the last `GO` comes
two seconds before a session or a deadline.

If either end drops, the other gets `ERR peer_left`. The promise stands for as long as it still fits,
so both should send the same request again until they hear `DONE`. `End` in test/run.py is a whole
client in 30 lines.

The limits are 200 open transfers of up to 1 TB, 256 scanners, 10,000 timetable entries and
125 MB a second.

## What's proved

These hold of the schedule, which decides each second's grants (src/schedules.stet):

- No bytes are granted in a scanner's session, or in the second before one.
- One second's grants never add up to more than the timetable's capacity for that second.
- The plan always has time for every byte that a promised transfer still needs, and a transfer that
  still has its promise has been granted all of them two seconds before its deadline.
- Accepting, refusing or canceling a transfer leaves every other promise in place.
- A transfer that's ready for a second's grant keeps its promise through that second, whoever else
  stalls. Giving a stalled transfer more time never takes another's promise.

It's also proved that a connected pair's bytes are asked for and handed on only if they were granted,
and only within two seconds of its latest grant. A request or a cancel is parsed only if the party that
sent it is one of the transfer's two ends.

The proofs are about calls that return. The planner's search only proposes moves, and each is
checked as it's made, so a bad one would panic and not break a promise.

## What's only tested

- That a request is refused only when it can't fit, that the deadline offered is the earliest, that a
  stall costs a promise only when they can't all be kept, and that the link is never idle while a
  ready transfer could use it. These are compared with a brute-force model.
- Everything around the schedule: reading the timetable, signing in, matching ends, deciding who is
  ready, giving each pair its grant at the right time, and delivering the right bytes.
- Saving and restarts, under simulated crashes and disk faults, and the limits, on the built program.

The relay can't stop what has already left it. An end that stalls may send or read up to two seconds'
worth of bytes late, even in a session. It doesn't pass such bytes on.
