// The state that all connections share. A change runs on a draft, so a command that's refused
// leaves everything as it was.
import shared_state { SharedState, Table, Visitor }
import ./sheet { Sheet, Word }
import ./show { ClientId, Refusal, Role, Show }

pub shared port Shared = SharedState<Broker>

pub type Broker {
  shows: Table<Text, Show> = Table(),  // by production
  clients_joined: Int = 0,
}

fn Broker.visit_tables(edit self, edit visitor: Visitor) { @shows.visit(edit visitor) }

pub fn new(sheets: Map<Word, Sheet>) -> SharedState<Broker> {
  var broker = Broker {}
  for production, sheet in sheets { broker.shows.put(production, Show(sheet)) }

  shared_state.new(broker, Broker.visit_tables)
}

// Returns an id that no other connection has had.
pub fn Broker.join(edit self, production: Str, role: Role) -> ClientId fails Refusal {
  edit show = @shows.get_to_edit(production) else fail Refusal.no_such_production
  @clients_joined += 1
  client = ClientId(@clients_joined)
  show.join(client, role)
  client
}

pub fn Broker.leave(edit self, production: Str, client: ClientId) {
  @shows.at_to_edit(production).leave(client)
}
