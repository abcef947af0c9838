test "the least loaded candidate is chosen, and never a worker outside them" {
  loads = [4, 0, 9, 5, 4]
  expect least_loaded(Candidates { first: 2, count: 1 }, loads) == 2
  expect least_loaded(Candidates { first: 2, count: 4 }, loads) == 4
  expect least_loaded(Candidates { first: 2, count: 5 }, loads) == 1
}

test "a batch goes by what's waiting as well as what's been sent, and adds to one worker's count" {
  var balancer = Balancer.new(3)
  expect balancer.assign(Candidates { first: 0, count: 1 }, 5, _ => 0) == 0
  expect balancer.assign(Candidates { first: 0, count: 3 }, 2, worker => [0, 9, 4][worker]) == 2
  expect balancer.sent == [5, 0, 2]
}
