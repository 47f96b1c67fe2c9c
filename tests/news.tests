// Tells the story of a game, for the tests that follow one carrier.

import /truckers { Simulation }

// Runs the game, and returns a line for each event, with the time after its report.
pub fn run_until(edit game: Simulation, hour: Int) -> List<Text> {
  var news = List<Text>()
  while game.now() < hour {
    report = game.advance()
    lines = report.acceptances.map(each => "accepts {Int(each.load)}")
      + report.refusals.map(each => "refuses {Int(each.load)} for {each.reason.name}")
      + report.abandonments.map(each => "abandons {Int(each.load)} for {each.reason.name}")
      + report.pickups.map(each => "loads {Int(each.load)}")
      + report.deliveries.map(each => "delivers {Int(each.load)}, {each.hours_late} late")
      + report.missed.map(load => "misses {Int(load)}")
    news += lines.map(line => "{game.now()}: {line}")
  }

  news
}
