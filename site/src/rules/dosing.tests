import ./fixtures { alone, bold, mild, mixed, pale }

fn grams(parts: [Part]) -> List<Int>? {
  (try matched_bill(pale, parts)).doses.map(dose => Int(dose.grams))
}

test "the kettle follows alpha acid, and the dry hop follows oil" {
  expect grams(alone(Lot { ..bold, alpha: 20, oil: 1 })) == [500, 1000, 8000]
}

test "a dose is rounded up to a whole gram" {
  expect grams(alone(Lot { ..bold, alpha: 30, oil: 3 })) == [334, 667, 2667]
}

test "a blend is dosed by its mixed figures, and split by weight" {
  // The mix has 8% alpha and 1.6 mL of oil, so each addition grows by a quarter.
  expect grams(mixed(bold, mild)) == [250, 1000, 500, 2000, 1000, 4000]
}

test "a missing lab figure leaves only the doses that need it unknown" {
  parts = mixed(bold, Lot { ..mild, oil: none })
  expect match_addition(pale.hop, pale.additions[0], parts) is not none
  expect match_addition(pale.hop, pale.additions[2], parts) is none
  expect matched_bill(pale, parts) is none
}

test "the house hop replaces itself gram for gram" {
  expect matched_bill(pale, alone(pale.hop.lot())) == house_bill(pale)
}

test "a bill adds up each lot's doses" {
  bill = matched_bill(pale, mixed(bold, mild)) else panic("every figure is known")
  expect bill.lots() == [bold, mild]
  expect (bill.grams_of(bold), bill.grams_of(mild)) == (1750, 7000)
}
