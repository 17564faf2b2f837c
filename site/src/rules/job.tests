import ./forecasts
import ./households { Need }

test "the preview fills up as squares are chalked, and ends as the thing that's made" {
  need = Need { household: :bekele, kind: :hinges, from: 1994, until: 2003 }
  asking = Visit { need, stage: :asking }
  var ledger = Ledger()
  expect preview(ledger, asking, [64, 72]).map(part => (part.id, part.slot)) == [(72, 0), (64, 1)]
  expect forecasts.for_job(ledger, asking, [64, 72]) is none

  workshop.play(edit ledger, :make(need, [64, 65, 66, 67]))
  workshop.play(edit ledger, :close_shop)
  worn = Visit { need, stage: :worn(0) }
  expect preview(ledger, worn, [0]).map(part => part.id) == [0, 65, 66, 67]

  promised = preview(ledger, worn, [0, 72])
  workshop.play(edit ledger, :patch(0, [0, 72]))
  expect ledger.parts(0) == promised
}
