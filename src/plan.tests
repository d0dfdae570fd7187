import ./percent { Percent }
import ./rates { certain, price }

// Two layers of 1,000 bytes each, which come to `together` if they're combined.
fn plan_for(together: ByteCount, rebuilt: [Percent], installs: Percent = 0) -> (List<Size>, Int) {
  plan = cheapest(price([[1000], [together, 1000]], rebuilt, installs))
  (plan.ends, plan.cost.expected_bytes(certain))
}

test "layers are combined when what's shed outweighs the extra rebuilds" {
  expect plan_for(1000, [50, 50]) == ([2], 750)
  expect plan_for(1400, [50, 50]) == ([1, 2], 1000)
}

test "a stable layer isn't tied to a busy one to shed a little" {
  expect plan_for(1500, [0.25, 100]) == ([1, 2], 1003)
}

test "layers stay apart if combining them gains nothing" {
  expect plan_for(2000, [100, 100]) == ([1, 2], 2000)
  expect plan_for(2000, [0, 0]) == ([1, 2], 0)
}

test "a tie goes to the smaller package" { expect plan_for(1500, [0, 0]) == ([2], 0) }

test "the largest stack that can be read doesn't overflow" {
  most = Int.max_value()
  expect cheapest(price([[most - 1], [most, 1]], [100, 100], 0)).cost.expected_bytes(certain)
    == most
}

test "first installs take every layer, and so can make a combination pay" {
  expect plan_for(1400, [50, 50], installs: 5) == ([1, 2], 1050)
  expect plan_for(1400, [50, 50], installs: 50) == ([2], 1225)
  expect plan_for(2000, [0, 0], installs: 100) == ([1, 2], 2000)
}
