// One production as it runs, and its rules. Nothing here waits or knows about the network.
import ./sheet { Sheet, Word }

pub type ClientId = distinct Int
pub type Role = manager | operator(department: Word)

pub type Refusal = no_such_production | no_such_department

pub type Show {
  pub readonly sheet: Frozen<Sheet>,
  pub readonly crew: Map<ClientId, Role> = Map(),  // Everyone who is connected now.
}

pub fn Show.new(take sheet: Sheet) -> Show { Show { sheet: Frozen.of(sheet) } }

pub fn Show.join(edit self, client: ClientId, role: Role) fails Refusal {
  require not @crew.has(client)

  if role is :operator(department) and not @sheet.departments.has(department) {
    fail Refusal.no_such_department
  }

  @crew[client] = role
}

pub fn Show.leave(edit self, client: ClientId) { @crew.swap_remove(client) }
