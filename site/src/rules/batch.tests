import ./fixtures { alone, bold, mild, pale }

fn weighed(batch: Batch?) -> List<Text> {
  additions = batch?.additions else panic("its doses are known")
  additions.map(hops => hops.doses.map(dose => "{dose.lot.name} {dose.grams}").join(", "))
}

test "with no bittering lot, every addition keeps the same fraction of the old hop" {
  expect weighed(Batch.of(pale, alone(bold), none, 3500))
    == ["Old 500, Bold 250", "Old 1000, Bold 500", "Old 2000, Bold 1000"]
}

test "a bittering lot takes the long boil, and the other additions share the old hop" {
  expect weighed(Batch.of(pale, alone(bold), mild, 3000))
    == ["Mild 2000", "Old 1000, Bold 500", "Old 2000, Bold 1000"]
}

test "only a boil of over 20 minutes is a long one" {
  additions: List<Addition> = [
    Addition { stage: :boil, minutes: 21, grams: 100 },
    Addition { stage: :boil, minutes: 20, grams: 100 },
    Addition { stage: :whirlpool, minutes: 60, grams: 100 },
    Addition { stage: :dry_hop, minutes: 60, grams: 100 },
    Addition { stage: :boil, minutes: 21, grams: 300 },
  ]
  expect weighed(Batch.of(Recipe { ..pale, additions }, alone(bold), mild, 0))
    == ["Mild 200", "Bold 50", "Bold 50", "Bold 50", "Mild 600"]
}

test "a bittering lot needs alpha acid and no oil" {
  expect Batch.of(pale, alone(bold), Lot { ..mild, oil: none }, 0) is not none
  expect Batch.of(pale, alone(bold), Lot { ..mild, alpha: none }, 0) is none
}

test "a replacement needs no alpha acid if the bittering lot has the whole kettle" {
  beer = Recipe { ..pale, additions: pale.additions.filter(it => it.stage != :whirlpool) }
  untested = alone(Lot { ..bold, alpha: none })
  expect weighed(Batch.of(beer, untested, mild, 0)) == ["Mild 2000", "Bold 2000"]
  expect Batch.of(beer, untested, none, 0) is none
}
