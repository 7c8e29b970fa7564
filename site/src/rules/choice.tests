import ./plan { Color }

fn every_so_often(color: Color, headway_minutes: Int, onward_minutes: Int) -> Offer {
  Offer {
    service: Service { color, is_outbound: true },
    frequency: period / (headway_minutes * 60),
    onward: onward_minutes * 60,
  }
}

fn colors(choice: Choice) -> List<Color> { choice.set().map(offer => offer.service.color) }

test "a slow bus now beats a fast bus later" {
  choice = Choice.among([every_so_often(:red, 10, 26), every_so_often(:blue, 10, 20)])
  expect colors(choice) == [:blue, :red]

  // Five minutes of waiting, and then an even chance of 20 or 26.
  expect choice.expected() == 28 * 60
}

test "the slow bus is dropped once the fast one comes often enough" {
  choice = Choice.among([every_so_often(:red, 10, 26), every_so_often(:blue, 5, 20)])
  expect colors(choice) == [:blue]
  expect choice.expected() == 25 * 60
}

test "a line that only ties with waiting stays out" {
  expect colors(Choice.among([every_so_often(:red, 10, 20), every_so_often(:blue, 10, 30)]))
    == [:red]
}

test "lines that are equally quick are taken together" {
  expect colors(Choice.among([every_so_often(:red, 1, 20), every_so_often(:blue, 60, 20)]))
    == [:red, :blue]
}

test "a stop with no lines has nothing to wait for" { expect Choice.among([]).expected() is none }
