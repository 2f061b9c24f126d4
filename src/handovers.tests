// Confirming that a car has been handed over, which takes both sides.
import server/scenarios
import ../share/moves { MoveKind }
import ./main { play }
import ./negotiations { anns_prado, bidder }

test "a seller can't make a deal final alone" with scenarios {
  play(() => {
    (ann, car) = anns_prado()
    bo = bidder("bo", car, 92_000, 1)
    bo.seen_by(ann).decide(:accept)
    for kind in MoveKind.all.filter(it => it is not :call_off) {
      _ = ann.post_call(bo.deciding(kind))
    }

    bo.decide(:call_off)
  })
}
