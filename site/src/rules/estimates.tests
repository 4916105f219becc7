import ./dosing { house_bill }
import ./fixtures { bill_for, bold, mild, mixed, pale }

test "utilization agrees with Tinseth's table" {
  expect utilization(pale, pale.additions[0]).to_fixed(3) == "0.231"
}

test "a matched blend has the house beer's bitterness and dry-hop oil" {
  // 100 g of alpha acid at 23.07% and 200 g at 4.89%, in 1,000 L.
  for bill in [house_bill(pale), bill_for(mixed(bold, mild))] {
    expect bitterness(pale, bill)?.to_fixed(1) == "32.8"
    expect dry_hop_oil(bill) == 80.0
  }
}
