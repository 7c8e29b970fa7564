fn every_so_often(service: Int, headway_minutes: Int, onward_minutes: Int) -> Offer {
  Offer {
    service,
    get_off: 0,
    frequency: period / (headway_minutes * 60),
    onward: onward_minutes * 60,
  }
}

fn services(choice: Choice) -> List<Int> { choice.set().map(offer => offer.service) }

test "a slow bus now beats a fast bus later" {
  choice = Choice.among([every_so_often(1, 10, 26), every_so_often(2, 10, 20)])
  expect services(choice) == [2, 1]

  // Five minutes of waiting, and then an even chance of 20 or 26.
  expect choice.expected() == 28 * 60
}

test "the slow bus is dropped once the fast one comes often enough" {
  choice = Choice.among([every_so_often(1, 10, 26), every_so_often(2, 5, 20)])
  expect services(choice) == [2]
  expect choice.expected() == 25 * 60
}

test "a line that only ties with waiting stays out" {
  expect services(Choice.among([every_so_often(1, 10, 20), every_so_often(2, 10, 30)])) == [1]
}

test "lines that are equally quick are taken together" {
  expect services(Choice.among([every_so_often(1, 1, 20), every_so_often(2, 60, 20)])) == [1, 2]
}

test "a stop with no lines has nothing to wait for" { expect Choice.among([]).expected() is none }
