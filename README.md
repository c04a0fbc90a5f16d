# Transfers that arrive in time

A radiology department's scanners exchange updates and fault logs with service engineers over one thin
link, and only between scanning sessions. This TCP relay stands between them, and promises when each
transfer will finish.

The sender and the receiver both dial in, and state the transfer's size and deadline. If that fits
around the scanner's sessions, the link's capacity and every earlier promise, the relay promises it, and
paces the bytes to match. If not, it answers with the earliest deadline that would fit. When a transfer
stalls, its time is lent to the others. Either party can also book a transfer ahead, and move the
booking or cancel it.

## Sending a file

In this example, the engineer ann sends the scanner ct1 a file of 300,000 bytes, which is due in a
minute. You need Stet, and Python 3.10 or later for the client. Paste it into a shell in this folder.

```sh
stet build
echo "capacity 100000" > tmp/timetable
export SCANNERS=ct1:example-token-for-ct1 ENGINEERS=ann:example-token-for-ann
tmp/main --listen 127.0.0.1:7000 --timetable tmp/timetable --data tmp/data &
relay=$!

head -c 300000 /dev/urandom > tmp/patch
due=$(python3 -c 'import time; print(time.strftime("%FT%TZ", time.gmtime(time.time() + 60)))')
python3 example/client.py 127.0.0.1:7000 example-token-for-ann tmp/patch \
  SEND ct1 patch 300000 "$due" &
python3 example/client.py 127.0.0.1:7000 example-token-for-ct1 tmp/received \
  RECEIVE ann patch 300000 "$due"
wait $!

cmp tmp/patch tmp/received && echo "The patch has arrived."
kill $relay
```

Each end prints `PROMISED` with the deadline, and then `DONE` within about three seconds, since the link
carries 100,000 bytes a second. The first start also warns that the data folder is new and has no
backup. [example/client.py](example/client.py) is short, and is a good start for a client of your own.

## Setting it up

SCANNERS and ENGINEERS say who may sign in. Each is a list of `name:token`, with commas between. Make
real tokens from 16 random bytes. Nothing is encrypted, so carry the connections over a VPN or a TLS
tunnel. The relay saves its promises in the `--data` folder, so that they survive a restart.

The timetable says what the link can carry, and when each scanner is in use:

    capacity 250000                                            # the usual bytes a second
    capacity 40000 2030-03-04T08:00:00Z 2030-03-04T18:00:00Z   # the rate for a while
    session ct1 2030-03-04T09:00:00Z 2030-03-04T09:45:00Z      # ct1 is scanning

Where changes of capacity overlap, the lowest holds. Give the rate that's left for payload, after the
network's overhead. To edit the timetable while the relay runs, rename a new file over it. That takes
effect in about a second, or at once on SIGHUP. A file with a mistake is logged and ignored.

## What you can rely on

These are the main rules that are **proved** of what a running relay decides:

- It gives a transfer no time in its scanner's sessions, or before its booked start.
- It never hands out more of a second than the link can carry.
- Its promises can all be kept together, and accepting a new transfer takes none of them away.
- A transfer whose ends keep up keeps its promise, whoever else stalls. Only a cancel, a new timetable
  or an outage of the relay can take that away, or its own move replace it.
- A receiver is handed exactly the bytes that were taken in from its own sender, in order.

The relay **checks on every call** that it refuses a request for lack of time only if it can't fit.

The sockets, the clock, signing in, saving and restarts are **only tested**. So is the rule that the
deadline that's offered is the earliest, and that the relay itself keeps up.

[What's proved](#whats-proved) has each rule in full, with those on bookings, moves and cancels, and
[Limits](#limits) has the cases that are known to go wrong. To run all of the checks, use
`stet prove --thorough` and `stet test --thorough --scripts`.

The rest of this page is for someone who writes a client, or who runs the relay in earnest.

## The protocol

Lines end in a newline, and times are RFC 3339 in whole seconds. Here ann sends ct1 five bytes:

    ann's connection                              ct1's connection
    > HELLO example-token-for-ann                 > HELLO example-token-for-ct1
    < OK ann                                      < OK ct1
    > SEND ct1 patch 5 2030-03-04T12:00:00Z
    < WAITING                                     > RECEIVE ann patch 5 2030-03-04T12:00:00Z 0
    < PROMISED 2030-03-04T12:00:00Z               < PROMISED 2030-03-04T12:00:00Z
    < GO 0 5
    > hello  (with no newline)                    < DATA 0 5
                                                  < hello  (with no newline)
                                                  > GOT 5
    < DONE                                        < DONE

| A client sends | |
|-|-|
| `HELLO token` | Signs in. This comes first. |
| `SEND peer name size deadline` | One of the two parties has to be a scanner, and the other an engineer. |
| `RECEIVE peer name size deadline has` | `has` is how many bytes it already holds, which is 0 unless it's resuming. |
| `GOT total` | The receiver sends this after each `DATA`, with how many bytes it now holds. |
| `CANCEL sender receiver name` | Either party may send this, on a connection that isn't in a transfer. The answer is `CANCELED`. From then on, a request with that transfer's parties, name, size and deadline hears `ERR canceled` at once. If it was moved, that goes for its ten most recent different deadlines, including its present one. Other terms make a new transfer. |
| `BOOK sender receiver name size start deadline` | Opens a transfer ahead of its ends. Either party may send this, wherever `CANCEL` is allowed. |
| `MOVE sender receiver name start deadline` | Gives a booking new times. Either party may send this, wherever `CANCEL` is allowed. |
| `LIST` | Shows this party's transfers. It's allowed wherever `CANCEL` is. |

| The relay sends | |
|-|-|
| `WAITING` | The other end hasn't dialed in yet. |
| `PROMISED deadline` | The receiver will have every byte by then, if both ends keep up. |
| `REFUSED earliest` | It won't fit. Both ends may ask again with `earliest`, which is a time or `never`. |
| `GO offset count` | The sender has to answer with exactly those bytes. Offsets may go back after a cut. |
| `DATA offset count` | That many bytes follow. They always come in order. |
| `LOST cause` | The promise is gone, because of `stalled`, `timetable` or `outage`. The transfer goes on in spare time. |
| `DONE` | The receiver has confirmed every byte. The connection can take another request. |
| `ERR word` | The connection closes. `Problem` in src/protocol.stet lists the words. |

A *pair* is a transfer's two connected ends, and a *grant* is the bytes that it's given for one second.
A transfer's first grant is in the next whole second at the earliest. An *outage* is when the relay
misses a second, or its clock jumps.

**Keeping up** means staying connected, and getting each second's bytes from `GO` to `GOT` within two
seconds, counted from the start of that second. So the last `GO` comes two seconds before a session
or a deadline. Ends that keep up aren't cut for waiting, however long their turn takes.

If either end drops, the other gets `ERR peer_left`. The promise stands for as long as it still fits,
so both should ask again, with the receiver's `has` up to date, until they hear `DONE` or
`ERR canceled`.

Each of the last 1,000 transfers to arrive is remembered by its parties, name, size and last deadline,
across restarts and however that name is used later. Its `SEND`, its `BOOK`, and its `RECEIVE` with
every byte hear `DONE`, and disturb nobody. A `RECEIVE` with a smaller `has` asks for it afresh.

### Booking ahead

A booked transfer can first move in the second `start`, or in the next second if that's later.
Nothing moves earlier, even on an idle link. `BOOK` hears `PROMISED` once that's saved, `REFUSED`
with the earliest deadline for the same start, or `DONE` for a size of 0. The connection can then
take another request, or close.

The ends take it up with their usual `SEND` and `RECEIVE`, before or after the start, and hear what
resuming ends hear. Being away before the start is no stall, even across a restart. From the start
on, it's a stall like any other, but begins no trial.

Either party may repeat the `BOOK`. That changes nothing, and hears `PROMISED`, `LOST cause` or `DONE`,
as the transfer stands. It hears `ERR mismatch size deadline` if that name's open transfer has another
size, start or deadline or wasn't booked, or if an end is waiting with another size or deadline.
Cancels and arrivals are remembered by size and deadline, whatever the start.

`LIST` gives a line for each of the caller's open transfers, and for each request to or from it that's
only waiting for its other end, and then `END`:

    TRANSFER sender receiver name size start deadline confirmed dialed standing

- `start` is as booked or last moved, or `-`.
- `confirmed` is how many bytes the receiver has confirmed, or 0 if the transfer isn't open.
- `dialed` says which ends are dialed in: `none`, `sender`, `receiver` or `both`.
- `standing` is `promised`, `lost cause`, or `waiting` if it isn't open.

Lines go by deadline, and then by sender, receiver and name, in byte order. `LIST` never waits for the
disk, so it can show a promise that isn't saved yet.

### Moving a booking

`MOVE` gives a booking a new start and deadline, earlier or later, even if it has lost its promise.
It's still the same transfer, with the same size, progress and booker.

| The answer | |
|-|-|
| `PROMISED deadline` | The new times fit, counting its own old time as free, and are saved. Its promise now dates from the `MOVE`, unless it was already promised with those times. Then nothing changes. |
| `REFUSED earliest` | They don't fit, and the booking is as it was. `earliest` is for the start that was asked for. |
| `ERR unknown` | That name has no open transfer that was booked. |
| `ERR started` | The second of the booking's present start has begun. |
| `ERR canceled` | A cancel covers that name, size and deadline. The booking is as it was. |
| `ERR mismatch size deadline` | A transfer with that name, size and deadline has arrived. The booking is as it was, and these are its terms. |
| `ERR down` | It has moved, but that couldn't be saved, so a restart may bring back its old times. Until it's saved, ends that dial in hear `ERR down` too. |

After `PROMISED` or `REFUSED`, the connection can take another request.

If the deadline changes, ends that are dialed in hear `ERR mismatch size deadline`, and should dial in
again with the new one. Otherwise they stay, and hear nothing, except that a pair that had heard `LOST`
hears `PROMISED`.

### Cuts

If a second's bytes aren't confirmed within their two seconds, the relay **cuts** both ends'
connections, whichever was late. It does the same when an outage, or a new session that overlaps the
two seconds of the transfer's latest grant, takes back bytes that were asked for and haven't been
confirmed.

A cut is a TCP reset, with no last line. A read or a write fails with "connection reset" or "broken
pipe", though through a tunnel it may look like an ordinary close. It can come partway through a line
or through a `DATA`'s bytes. When a connection ends with no `DONE`, `REFUSED` or `ERR`:

1. Forget any `GO` that you haven't answered in full.
2. If you're the receiver, keep every byte that you've read, confirmed or not. Those of an unfinished
   `DATA` are good too.
3. Dial in and send the same request, with `has` set to what the receiver now holds.
4. You'll hear `PROMISED` if the promise still fits and `LOST` if not, and the transfer resumes from
   `has`. If the receiver already holds everything, you'll hear `DONE`.

A transfer whose pair has been cut is **on trial**, until its receiver confirms a whole grant in time
or the relay restarts. It still gets whatever its promise can't do without. Beyond that, its usual
turn for spare time brings its grant up to a hundredth of that second's capacity at most, rounded up.
What's left after everybody's turn goes to those on trial, in the usual order.

The two seconds also hold when a connection ends for another reason. An end that's sent `ERR` with
bytes in flight is cut unless it sends or confirms them in time, so a stalled end may never see that
line, even for a cancel. A shutdown or a crash cuts such ends at once.

**The relay can't recall packets that are already on their way, or held in a tunnel.** Those can
still arrive late, even in a session, and an end can send until the reset reaches it. So keep a
tunnel's buffers small, and have it pass resets on. An end can also still read what its own buffer
held. While the relay's process is frozen, its cuts wait too.

## Crashes and restarts

Promises, bookings, moves and cancels are saved in the data folder before they're answered, and survive
a crash. `DONE` waits for its save too. If that fails, it's sent anyway, and the failure is logged.
Progress and `LOST` are saved once a second, so a crash can undo the latest of those.

Bytes that a crash takes back, confirmed or not, can cost only their own transfer its promise. Seconds
that the relay misses are an outage, after which the oldest promises are kept first. It can't tell just
when it crashed, so **it takes the second after its last save to have run as planned, and any later
ones to have been missed.** That second's bytes are taken back from those that they were planned for,
even if another had moved in their place. Each second is saved about a tenth of the way in. If the disk
is failing, or takes most of a second over a save, a crash can count as a longer outage than it was.

## Limits

The limits are 200 open transfers of up to 1 TB, 256 scanners, 10,000 timetable entries and
125 MB a second. The last 1,000 cancels are remembered, however many deadlines each covers.

A party may have 500 signed-in connections at once, and one more hears `ERR busy` in place of `OK`.
A party may have booked 50 of the open transfers, and one more hears `ERR full`. There's no quota on
those that weren't booked.

### One party can get in the way of another

**One pair can take all 200 places,** with a byte each and a deadline decades away, and then hang up.
Everybody else hears `ERR full` until one of those two parties cancels them.

**Any party can make the relay forget another's cancel,** by booking and canceling 1,000 transfers of
its own, which takes a few seconds. The canceled transfer's ends can then start it again.

**One party's moves can make another's too late,** so don't leave a move until the last seconds. All
moves wait in one queue, and `ERR started` goes by when the turn comes. With 10,000 timetable entries,
each takes about 30 ms and as long a rest, and we've measured a wait of 6 s behind 490 of them. With
199 large bookings as well, an earlier build once took 32 s.

**A receiver that takes up a booking with bytes in hand should dial in early.** If its `has` isn't
what it had confirmed, the relay has to plan again, so the pair waits its turn behind others' cancels
and resumptions. With 10,000 timetable entries, a burst of those can take a second or more.

**A crowd of new connections can delay those that come after it.** While the relay is busy planning,
it admits them slowly. With 10,000 timetable entries, 400 that dialed in together, each with a `BOOK`
or a `MOVE`, kept the next caller waiting for about two seconds.

**A long `LIST` takes memory until it's read.** With 14,000 ends waiting for one party, its answer took
about 25 ms to build, and 490 connections that didn't read theirs held 1.3 GB. If memory is short,
`LIST` waits for some, and may hear `ERR busy`.

**Those on trial have no joint limit.** Each has its own hundredth, so a hundred frozen senders with
earlier deadlines can take all of the spare time. A sender that confirms its hundredth and then
freezes again has two whole seconds each time. Neither costs anyone else a promise.

**A sender that wakes inside its two seconds can crowd out others.** Its late bytes share the link with
those of the next second, and the relay can't hold back packets that it has asked for. So on a link
that's shared packet by packet, steady senders can be cut and lose their promises. Headroom, by giving
a capacity below the link's real rate, and slack in the deadlines both make that less likely.

### When the relay is held up

**When many transfers end together, pairs that keep up can be cut and lose their promises,** because
the relay takes too long over their last `GOT`s or their hang-ups. With 10,000 timetable entries and
199 transfers ending in the same second, 6, 70 and 134 of them were lost when each `GOT` came 0.3, 0.2
and 0.1 s inside its limit, and a transfer that's running beside them can be lost too.

**An edit of a large timetable stops the relay** while it plans afresh, and that comes out of the
running transfers' two seconds. With 10,000 entries, it takes about 0.3 s, and we've measured 1.3 s
when 199 bookings took nearly all of their scanners' free time. A stop of over a second can be an
outage for everyone. After an outage, the relay only finds new time for what was missed, so it doesn't
stop that long again.

### Answers that may surprise you

**The deadline that's offered can be one that a cancel covers.** Asking for it then hears
`ERR canceled`, so ask for a later one.

**A cancel doesn't cover a booking's eleventh most recent deadline, or any before that.** An end or a
late `BOOK` that still has one of those opens a new transfer.

**A start in the past can't be taken back.** A `MOVE` with yesterday's date by mistake is promised, so
the booking starts at once, and the correction hears `ERR started`.

**An end can hear `ERR canceled` when nobody canceled.** From a day after its deadline, a transfer is
dropped whenever its ends aren't both connected, and an end that's waiting for its partner is told
that. It isn't remembered as a cancel, so the same request can be made again.

**A receiver that repeats its very first request undoes `DONE`.** Its `has` of 0 asks for the bytes
again, so it hears `WAITING`, and the relay no longer tells either end that they had arrived. Always
set `has` to what the receiver holds now.

**A cut of either end begins a trial,** even if the pair had already broken up. So an end that drops
with bytes in flight also costs its transfer a second at a hundredth.

### The disk and restarts

**A slow disk can harm a new pair.** Its transfer is planned from the next second, but it hears
nothing until its promise is saved, so that wait can come out of its first grant's two seconds. A
save that takes about two seconds can cut even ends that answer at once, or cost them a promise that
has no slack. A save may have to wait for one that's under way, so keep the disk's syncs well under a
second.

**A move on a failing disk spoils a good booking.** It hears `ERR down`, and so does moving it back.
Until the disk works again, its ends hear `ERR down` too, so it can lose a promise that it would have
kept if it had been left alone.

**A crash before a second is saved can cost a transfer with no slack its promise.** A `GO` doesn't wait
for the disk, so that a slow or failing disk holds up no transfer. The price is that a restart takes an
unsaved second to have run as planned. If it didn't, a pair that kept up can lose its promise to
another's bytes, even a stalled sender's. With a quick disk, that takes a crash in about the first
tenth of a second.

**One start with a party left out of SCANNERS or ENGINEERS loses its open transfers for good,**
bookings included. That's logged, and they're still gone once the setting is put right.

**A timetable that's being ignored stops the next start.** The relay runs on when the file has a
mistake, even one as small as a Latin-1 letter in a comment. But after a crash or a shutdown it won't
start, so no booking runs until somebody mends the file.

### The clock

**Setting the clock back by one second can cut a pair that keeps up.** The relay doesn't take so small
a jump for an outage. So a pair that uses over a second for each grant can be cut, and be listed and
logged as `lost stalled`.

**A clock that's wrong for a moment can delete bookings.** If it's two days ahead for just a second,
today's bookings are dropped unless both ends are dialed in, and tomorrow's are `lost outage`. Putting
the clock right brings neither back.

## What's proved

The proofs cover what a running relay decides as requests come, seconds pass and the timetable changes
(src/relay.stet, its parts and all that they use).

These gaps apply to all of the rules.

- **Restarts aren't covered.** A restart plans afresh from what was saved. Which promises it keeps is
  only tested.
- **The relay isn't proved to keep up itself.** If it's slow, the proofs count that as an outage or as
  the pair's stall. [Limits](#when-the-relay-is-held-up) gives a case of that.
- **The sockets, the clock and the disk are left out.** The proofs say what an end is to be told and
  when it's to be cut, and not that this reaches it. They take on trust the time, who has signed in
  and which party is the scanner, and they don't rule out a panic.

**Sessions and capacity**

- Nothing is granted in a scanner's session, or in the second before one. A sender is asked for a
  byte, and that byte is taken in or handed on, only if no session overlaps the time that it has left.
- One second's grants to all the connected pairs never add up to more than the timetable's capacity
  for that second, as it stood when they were granted.
- The link's whole capacity is granted whenever a pair that's keeping up could use more, even one
  that's on trial, unless the relay has just had an outage. A booking can't use any before its start.

**Promises**

- The promises can all be kept together: no group of them needs more than the link can carry in the
  seconds that the group may use.
- A `SEND`, `RECEIVE`, `BOOK` or `MOVE` is judged by a plan that begins with the next whole second by
  the clock, even just after an outage. So a promise never counts on a second that had begun by then,
  unless that second was already granted to it.
- A transfer stands as promised exactly when the plan holds time for all that it has yet to be
  granted. `PROMISED` is only given for such a transfer, and has the deadline that the end asked for.
- A connected pair that still has its promise has been granted every byte two seconds before its
  deadline, and no pair gets another's grant. That its sender is then asked in time is only tested.
- A request, a booking, a move, a cancel, a hang-up or a `GOT` changes no other open transfer's promise,
  progress or bytes.
- A pair that's keeping up isn't cut, and keeps its promise, whoever else stalls and even if it's on
  trial. Only a cancel, an outage or a new timetable can take that away, or its own move replace it.
- A promise that has been lost stays lost, for the same cause, unless its booking is moved.

**Bookings**

- No byte is granted, asked for, taken in or handed on before its transfer's start. Only a move
  changes an open transfer's start, and nothing changes who booked it.
- Until its start, a booking keeps its promise whether its ends are away, dial in or hang up. Only a
  cancel, an outage, a new timetable or a receiver whose `has` isn't what it had confirmed can take it
  away, or its own move replace it. From then on, the rule for a pair that's keeping up applies.
- `BOOK` disturbs no end, and changes nothing if that name's transfer is open. It's answered `PROMISED`
  or `LOST` only if a transfer with that size, start and deadline stands so, and `DONE` only if it has
  arrived or has nothing to move. Which `ERR` it hears, and when, is only tested.

**Moves**

- A move that's refused, or that's answered `ERR unknown`, `started`, `canceled` or `mismatch`, changes
  nothing at all. Nor does a move to the times that are already promised. Each of those `ERR`s is given
  just when it applies.
- After any other move, the transfer stands as promised with the new start and deadline, and has the
  size, the progress and the booker that it had. That this is saved before it's answered is only
  tested.
- A move cuts nobody. Its ends stay dialed in if the deadline is the same, and are taken out of the
  transfer if it isn't. What they hear is only tested.

**Cancels**

- While a cancel is remembered, no transfer with its parties, name, size and deadline is open. A
  request for one gets just `ERR canceled`, and changes no transfer. That goes for each earlier deadline
  that's kept with a booking too. That those are its most recent ones is only tested.
- A cancel is forgotten only when later ones have filled the relay's list of them.

**Arrivals**

- An arrival is forgotten only if it's the oldest of 1,000, or a receiver asks for it with less than
  every byte. That arrivals are aged in the order in which they finished is only tested.
- While it's remembered, no transfer with its parties, name, size and deadline is open. Its `SEND`, its
  `BOOK`, and its `RECEIVE` with every byte are answered `DONE`, unless a cancel covers them, and change
  no transfer and no pair. That they leave a waiting end alone is only tested.

**Parties**

- A party can ask for, book, move or cancel a transfer only if it's the sender or the receiver.
- A party's `LIST` has all of its own open transfers and waiting requests, and nobody else's.
- Two ends are paired only if they asked for the same sender, receiver, name, size and deadline.

**Bytes**

- The receiver is handed exactly the bytes that were taken in from its own sender, once each and in
  order, beginning at its `has`. A `GOT` finishes a transfer only if its last byte was handed on.
  That dialing in finishes one only if `has` is the whole size is only tested.
- `DONE` is only given for a finished transfer, with the size and deadline that the end asked for.
  That it waits for the save is only tested.
- Each byte is asked for, taken in and handed on only within the two seconds of its own grant.

**Cuts**

- A pair with bytes in flight is cut when their two seconds run out, after an outage, or when a new
  session overlaps its latest grant.
- When a pair breaks up, each end still has to send or confirm just the bytes that it had in flight.
  It's cut if their two seconds run out, if a new session overlaps them, or if it leaves first.

## What's checked on every call

The planner's search isn't proved. What it finds is checked by code that is, so a mistake in it would
panic, and not break one of these rules. A panic as a second begins ends the relay's process, which
then has to be started again, as after a crash.

- Each step that the search proposes respects the sessions, the capacity and the deadlines, and gives
  a stalled transfer nothing in the present second.
- A request or a booking is refused only if it can't fit, and a move only if it can't fit even with
  its own old time. A promise is withdrawn for bytes that were taken back only if it doesn't fit
  beside the others at that step, and for a new timetable or an outage only if it doesn't fit beside
  the older ones. Each time, src/bottlenecks.stet finds a group of transfers that needs more than the
  link can carry for it.

## What's only tested

Each of these is tested, and not proved.

- The deadline that's offered is the earliest, and no promise that's lost to a stall, an outage or a
  new timetable would fit beside those that are kept. These are compared with a brute-force model. The
  search is also tried on dozens of transfers at once, and passes its checks.
- The right number of bytes is given back to the schedule before it plans again for a new timetable,
  an outage or a restart, which decides whose promise goes.
- The relay gets going again after an outage or an edit. test/outages.py and test/recoveries.py try
  that on the built program, with the largest timetables.
- A trial begins and ends when it should, and a transfer on trial is planned no more of a second than
  its promise can't do without. Given those, it's proved that spare time takes it past a hundredth only
  after everybody's turn. The order of the turns is only tested.
- A party can book only 50 transfers, a moved promise counts as the newest, and a listing has the right
  order and columns.
- Ends are woken, and hear `LOST`, `DONE` and each `ERR` when they should. What an end sends or confirms
  after its pair has broken up counts against what it owes.
- The relay reads the timetable and a request's sizes and times correctly, signs parties in, counts
  their connections and tells which is the scanner. It starts each second on time, and moves the bytes
  between the sockets and its state.
- A burst of requests, `MOVE`s or `LIST`s doesn't hold up the transfers that are running, or the ends
  that take up a booking.
- A cut resets the connections, and the transfer then resumes exactly. test/cuts.py ends a stalled
  end's connection in each way, on real sockets.
- Saving and restarts work under simulated crashes and disk faults. Each `PROMISED`, `CANCELED` or
  `DONE` that an end has heard is on the disk, and a booking keeps its booker and the start that it was
  last promised. The relay also checks at each save that a snapshot never replaces a later one.
- The built program works at its limits, which test/limits.py tries, and test/readme.py runs the
  example at the top of this page.
