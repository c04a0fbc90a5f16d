import server/scenarios
import ./parties { Roster }
import ./protocol { Offset, Request, Role, Terms }
import ./relay { Relay }
import ./worlds { steady }

with scenarios

const terms = Terms { size: 5, deadline: 9 }

fn restored_relay() -> Relay {
  roster = Roster { scanners: ["ct"], engineers: ["ann"] }
  Relay.restore(last_saved(), roster, steady([]), 0)
}

fn dial_both_ends(route: Route, has: Offset) {
  for role in [Role.sender, :receiver(has)] {
    request = Request { route, terms, role }
    _ = shared_state.change(Shared, (state, tx) => state.join(edit tx, request, 0))
  }
}

// Makes a promise, which its two ends save `gap` apart. Prints how far apart they're done.
fn save_for_both_ends(gap: Duration) -> u8 {
  route = Route { sender: "ct", receiver: "ann", name: "log" }
  {
    with saved_state.Store = database.open_in("data") {
      with Shared = relay.share(restored_relay()) {
        dial_both_ends(route, has: 0)
        done_at = tasks.map([0s, gap], delay => {
          _ = tasks.sleep(delay)
          save_transfer(route)
          expect last_saved().records.has(route)
          Clock.monotonic()
        })

        Console.print("{(done_at[1] - done_at[0]).seconds()} s")
      }
    }
  } catch e {
    panic("{e}")
  }

  0
}

// Otherwise one end could be asked for bytes that the other isn't there for, and both be cut.
test "however slow the disk, a promise is saved for both of its ends at the same moment" {
  gap = each(0s, 10ms, 1s)
  scenarios.run(() => save_for_both_ends(gap), autostart: false, () => {
    scenarios.set_disk_fault(:slow(each(1500ms, 3s)))
    expect scenarios.run_command("").stdout == "0 s\n"
  })
}

// Has transfers finish while earlier ones are being saved. Prints how many snapshots that took.
fn save_arrivals(count: Size) -> u8 {
  {
    with saved_state.Store = database.open_in("data"), ArrivalSaves = Semaphore(1) {
      with Shared = relay.share(restored_relay()) {
        _ = tasks.map_index(count, n => {
          _ = tasks.sleep(1ms * n)
          route = Route { sender: "ct", receiver: "ann", name: "log{n}" }
          dial_both_ends(route, has: 5)
          save_arrival(route, terms)
          expect last_saved().arrivals.has((route, terms))
        })

        Console.print("{last_saved().number}")
      }
    }
  } catch e {
    panic("{e}")
  }

  0
}

test "transfers that finish during a save share the next one" {
  scenarios.run(() => save_arrivals(50), autostart: false, () => {
    scenarios.set_disk_fault(:slow(1s))
    expect scenarios.run_command("").stdout == "2\n"
  })
}
