// Clockwise from Acapulco.
fn chances(wake: Wake) -> List<Int> { Port.all.map(port => Int(chance_bound_for(wake, port))) }

test "before a ship does anything, every port is as likely as any other" {
  expect chances(Wake {}) == List.filled(10, 40)
}

test "a pickup is certain, and makes the far side of the chart unlikely" {
  expect chances(Wake { pickups: [:lima] }) == [50, 38, 100, 38, 50, 29, 25, 19, 25, 29]
}

test "a sailing and a pickup show which way around a ship is going" {
  wake = Wake { calls: [:acapulco], pickups: [:lima] }
  expect chances(wake) == [0, 34, 100, 50, 67, 34, 17, 0, 0, 0]
}

test "after three calls, home is one of the next two ports" {
  wake = Wake { calls: [:lima, :panama, :monterey] }
  expect chances(wake) == [0, 0, 0, 0, 0, 0, 0, 50, 50, 0]
  expect possible_routes(wake).size == 2
}

// Lists the routes as README.md describes them, without the chart's numbering.
pub fn plain_routes() -> List<List<Port>> {
  var routes = List<List<Port>>()
  for start in 0..10 {
    for way in [1, -1] {
      for first in [1, 2] {
        for second in [1, 2] {
          for third in [1, 2] {
            distances = [0, first, first + second, first + second + third]
            routes.push(distances.map(distance => Port.all[(start + way * distance).floor_mod(10)]))
          }
        }
      }
    }
  }

  routes
}

// The order of pickups doesn't matter, so these are all the wakes that a ship can leave.
test "every guess is the share of the routes that fit, and 100% means certain" {
  routes = plain_routes()
  real = each(routes)
  for call_count in 0..4 {
    for subset in 0..16 {
      calls = copy real[..call_count]
      pickups = [0, 1, 2, 3].filter(leg => (subset >> leg) % 2 == 1).map(leg => real[leg])
      fitting = routes.filter(route => {
        route[..call_count] == calls and pickups.all(port => route.has(port))
      })

      for port in Port.all {
        ahead = fitting.count(route => route[call_count..].has(port))
        chance = chance_bound_for(Wake { calls, pickups }, port)
        expect chance == (100 * ahead).ceil_div(fitting.size)
        expect (chance == 100) == (ahead == fitting.size)
      }

      home = likeliest_home(Wake { calls, pickups })
      expect home.out_of == fitting.size
      for port in Port.all {
        ending = fitting.count(route => route[3] == port)
        if port == home.port { expect ending == home.routes }
        expect ending < home.routes or (ending == home.routes and home.port.title <= port.title)
      }
    }
  }
}
