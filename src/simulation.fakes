// The ways in which a test can set up a morning that no command line could.

import ./server_change { Action, ServerChange }

// A morning with just these people and changes, and none that are left to chance.
pub fn staged(
  options: Options,
  people: [Person],
  plan: [ServerChange] = [],
  timetable: Timetable = Timetable {},
) -> Simulation {
  Simulation.of(options, people, plan, timetable)
}

// The real nodes never break a rule, so a test that needs one broken sets up its own registrar.
pub fn replace_registrar(edit morning: Simulation, take stand_in: Registrar) {
  morning.registrar = stand_in
}

// Lost messages can make the registrar give up on a server at any time. This has the same effect,
// since the run doesn't know to wait for it as it would for a planned change.
pub fn surprise(edit morning: Simulation, at: Duration, action: Action) {
  morning.agenda.add(at, :server_change(action))
}
