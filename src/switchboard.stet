// The state that all connections share: the plugins that are connected.
import shared_state { SharedState, Table, Visitor }
import ./protocol { Name, Profile, Refusal }

pub const max_plugins = 32

pub shared port Board = SharedState<Switchboard>

pub type Switchboard { plugins: Table<Text, Profile> = Table() }

fn Switchboard.visit_tables(edit self, edit visitor: Visitor) { @plugins.visit(edit visitor) }

pub fn new() -> SharedState<Switchboard> {
  shared_state.new(Switchboard {}, Switchboard.visit_tables)
}

pub fn Switchboard.join(edit self, profile: Profile) {
  if @plugins.has(profile.name) { fail Refusal.name_taken }
  if @plugins.size() >= max_plugins { fail Refusal.too_many_plugins }
  @plugins.put(profile.name, profile)
}

pub fn Switchboard.leave(edit self, name: Str) { @plugins.remove(name) }
