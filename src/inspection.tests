import ./hillside { Hillside }
import ./survey

test "stops are ranked by their loss, and walked by distance" {
  site = Hillside { pipes: [none, none, none, none, none, none, none, none] }
  left = [0, 100, 65, 100, 100, 100, 100, 60]
  known = site.history((net, day) => if day > 100 { left[net] } else { 100 })
  ranked = stops(known, survey.of(known))
  expect ranked.map(stop => stop.suspect) == [:mesh("A"), :mesh("H"), :mesh("C")]
  expect walking_order(known, ranked).map(stop => stop.suspect)
    == [:mesh("A"), :mesh("C"), :mesh("H")]
}
