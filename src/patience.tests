// The tests of whole mornings that give up are in src/mornings/giving_up.tests.

import ./offer { Offer }
import ./protocol { Envelope, Report }

// Its only server has been lost so many times, and is back in service.
fn registrar_after(losses: Int) -> Registrar {
  var registrar = Registrar(Map(), [1], interval: 1s, grace: 30s), out = List<Envelope>()
  for round in 1..=losses {
    registrar.watch(round * 3s)
    report = Report { server: 1, round, offer: Offer { applied: 0, ready: [] } }
    registrar.receive(:report(report), round * 3s, edit out)
  }

  registrar
}

test "only the first report after a cut counts as a return, and only for an unsteady server" {
  losses = each(1, 2)
  registrar = registrar_after(losses)
  var patience = Patience.new()
  patience.note_cut(1, ends: 1m)
  for now in [59s, 20m, 30m] { patience.note_report(1, registrar, now) }
  expect patience.deadline(registrar.line) == if losses == 2 { 20m + 31s } else { 11m + 31s }
}
