fn road(from: Size, to: Size, miles: Miles) -> Road {
  Road { from: CityId(from), to: CityId(to), miles }
}

// The direct road from 0 to 2 is longer than the way through 1.
fn triangle() -> Atlas {
  Atlas.new(3, [road(0, 1, 30), road(2, 1, 100), road(0, 2, 200)])
}

test "a route is the shortest way, in either direction" {
  expect triangle().miles(CityId(0), CityId(2)) == 130
  expect triangle().miles(CityId(2), CityId(0)) == 130
}

test "a truck drives through cities on its way, and stops at its goal" {
  on_the_way = triangle().drive(Place.in_city(CityId(0)), CityId(2), 50)
  expect on_the_way == Place { from: CityId(1), to: CityId(2), miles_left: 80 }
  expect triangle().drive(on_the_way, CityId(2), 500) == Place.in_city(CityId(2))
}

test "a truck finishes its road before it turns back" {
  place = Place { from: CityId(1), to: CityId(2), miles_left: 80 }
  expect triangle().miles_from(place, CityId(1)) == 180
  expect triangle().drive(place, CityId(1), 90)
    == Place { from: CityId(2), to: CityId(1), miles_left: 90 }
}

test "roads that don't join all the cities are refused" {
  expect Atlas.new(3, [road(0, 1, 30)]) fails :no_route(CityId(0), CityId(2))
  expect Atlas.new(3, [road(0, 1, 25_000), road(1, 2, 1)]) fails :no_route(CityId(0), CityId(2))
  expect Atlas.new(2, [road(0, 2, 30)]) fails :unknown_city(CityId(2))
  expect Atlas.new(2, [road(5, 0, 30)]) fails :unknown_city(CityId(5))
}

type OneOfFive = Size where it < 5
type Short = Int where 1 <= it <= 300

test "no road beats a route, and each mile driven is a mile less to go" (
  extra: List<(OneOfFive, OneOfFive, Short)>,
  legs: List<(OneOfFive, Short)>,
) {
  var roads = List.filled_by(4, city => road(city, city + 1, 200))
  roads.append(extra.map(((from, to, miles)) => road(from, to, miles)))
  atlas = Atlas.new(5, roads)

  var place = Place.in_city(CityId(0))
  for (city, miles) in legs {
    goal = CityId(city)
    expect roads.all(r => (atlas.miles(r.from, goal) - atlas.miles(r.to, goal)).abs() <= r.miles)

    before = atlas.miles_from(place, goal)
    place = atlas.drive(place, goal, miles)
    expect atlas.miles_from(place, goal) == max(0, before - miles)
  }
}
