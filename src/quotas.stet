// Limits each party's signed-in connections, so that no one party can keep the others out.
import ./parties { Name }

const max_connections = 500

pub shared port Places = Quotas { take_place, free_place }

// A connection holds this while it's signed in. However it ends, that runs the cleanup.
pub unique type Place { party: Name } cleanup Places.free_place(party)

pub type Quotas { in_use: Map<Name, Size> = Map() }

pub fn Quotas.new() -> Quotas { Quotas {} }

fn Quotas.count(self, party: Name) -> Size { @in_use.get(party) else 0 }

// Returns none if the party has all of its places.
pub fn Quotas.take_place(edit self, party: Name) -> Place? {
  if @count(party) >= max_connections { return none }
  @in_use[party] = @count(party) + 1
  Place { party }
}

pub fn Quotas.free_place(edit self, party: Name) { @in_use[party] -= 1 }
