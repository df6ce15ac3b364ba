import ./sheets

test "neighbors are in order of distance, and split by pipe" {
  var known = history.History()
  known.set_up(sheets.read_nets("""
    net,x,y,tank,pipe
    A,0,0,500,north
    B,0,90,500,North
    C,30,40,500,
    D,-45,0,500,south
    E,5,0,500,
    """))

  expect of(known.nets, 0) == Neighbors { independent: [4, 3, 2], connected: [1] }
  expect of(known.nets, 4) == Neighbors { independent: [0, 2, 3, 1], connected: [] }
}
