test "tipping empties one truck, and leaves the other's load aboard" {
  var ledger = Ledger()
  ledger.lift(:alder, :moat_lane, 700)
  ledger.lift(:birch, :moat_lane, 50)
  ledger.lift(:alder, :weir_lane, 300)
  ledger.tip(:alder, 600)

  expect ledger.totals() == Totals { collected: 1050, aboard: 50, tipped: 1000 }
  expect ledger.tickets == [Ticket { crew: :alder, at: 600, kg: 1000 }]
  expect ledger.collected_from(:moat_lane) == 750
}
