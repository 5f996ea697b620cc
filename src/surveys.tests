import ./plant { chain, dead }
import ./reports { Report }

test "one search doesn't clear other equipment in its zone, unless that has the same isolations" {
  parts = [dead("grid", :source), dead("main", :breaker), dead("feeder", :breaker)]
    + ["fan", "pump"].map(name => dead(name, :equipment))
  line = Plant.of([Report { parts, links: chain(["grid", "main", "fan", "feeder", "pump"]) }])
  main = Set.of([Text("main")])
  feeder = Set.of([Text("feeder")])

  var survey = Survey(line)
  expect survey.open_path(main, "pump") is none
  expect survey.open_path(main, "fan") is none
  expect survey.open_path(feeder, "fan") == ["grid", "main", "fan"]
  expect survey.open_path(feeder, "pump") is none
  expect survey.open_path(main, "grid") == ["grid"]
}
