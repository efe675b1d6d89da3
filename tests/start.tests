// Where painting starts, when there's an old line before the place asked for. Distances are in
// feet.
import stripe { feet }
import ./helpers { even_dashes, highway }
import ./runs { Run, whole }

test "an old line gets no paint until half a dash before the place asked for" {
  (asked, wanted) =
    each((500, whole([500, 540, 580])), (503, whole([500, 540, 580])), (510, whole([540, 580])))
  var run = Run(first: :after(feet(asked)), bright: even_dashes(highway, feet(20), 15))
  run.expect_painted(to: 600.0, wanted)
}

test "a line that ends long before that place still gives the rhythm" {
  var run = Run(first: :after(feet(500)), bright: whole([30, 70]))
  run.expect_painted(to: 610.0, whole([510, 550, 590]))
}
