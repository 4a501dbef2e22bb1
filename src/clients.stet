// What a show knows of each client that's connected to it.
import ./events { Event, Role }
import ./sheet { Sheet }

pub type ClientId = distinct Int

pub data Client {
  role: Role,
  heartbeat: Heartbeat? = none,

  // How many of the show's endings it's sure to be past. It may not have seen the others yet.
  endings_passed: Int,
}

// Every change to a show copies its crew. The clients are frozen so that they aren't copied too.
pub type Crew = Map<ClientId, Frozen<Client>>

// How many operators each department has.
pub fn headcount(crew: Crew, plan: Sheet) -> Event {
  var operators = Map.of(plan.departments.keys(), department => (department, 0))
  for _, client in crew {
    if client.role is :operator(department) { operators.increment(department) }
  }

  :crew(operators)
}

// ## Heartbeats

// A client's promise to send a line at least every `limit`.
pub data Heartbeat { limit: Duration, last_heard: MonotonicTime }

fn Heartbeat.deadline(self) -> MonotonicTime { @last_heard + @limit }

pub spec fn heartbeat_of(crew: Crew, client: ClientId) -> Heartbeat? { crew.get(client)?.heartbeat }

// The client has sent a heartbeat, and hasn't been heard from for that long.
pub spec fn is_silent(crew: Crew, client: ClientId, now: MonotonicTime) -> Bool {
  heartbeat_of(crew, client) is some(heartbeat) and now >= heartbeat.last_heard + heartbeat.limit
}

pub spec fn has_nobody_silent(crew: Crew, now: MonotonicTime) -> Bool {
  every client: ClientId { not is_silent(crew, client, now) }
}

// Of the clients whose time is up, the one that joined first.
pub fn first_silent(crew: Crew, now: MonotonicTime) -> ClientId? {
  claim match result {
    some(client) => is_silent(crew, client, now)
    none => has_nobody_silent(crew, now)
  }

  var first: ClientId? = none
  for id, client in crew {
    invariant match first {
      some(found) => is_silent(crew, found, now)
      none => every other: ClientId { _rest.has(other) or not is_silent(crew, other, now) }
    }

    if client.heartbeat is some(heartbeat) and heartbeat.deadline() <= now {
      if first is not some(other) or Int(id) < Int(other) { first = id }
    }
  }

  first
}

// When a heartbeat's time is next up.
pub fn next_heartbeat_deadline(crew: Crew) -> MonotonicTime? {
  crew.filter_map((_, client) => client.heartbeat?.deadline()).min()
}
