// The arrival and the hotel's clock, which both commands read in the same way.
import server/scenarios { CommandResult, run_command }
import /src/main { as_modeled, refused, with_tool }
import /src/model
import /src/model_stay
import /src/model_zones
import /src/samples { in_tokyo }

fn not_one_time(arrival: Str) -> CommandResult {
  advice = "give a single time in the hotel's own time, with no offset or zone"
  refused("can't use the arrival \"{arrival}\": {advice}, as in 2027-03-10T15:00")
}

test "a check-in window isn't taken for an offset" with scenarios {
  with_tool(() => {
    expect run_command(
      "explain --arrival '2027-03-10 15:00-18:00' --offset +09:00 --room 3D50P 100+100"
    ) == not_one_time("2027-03-10 15:00-18:00")
    expect run_command(
      "compare 3D1N 7D50P --arrival '2027-03-10 14:00-02:00' --offset +09:00 --prices 90+90"
    ) == not_one_time("2027-03-10 14:00-02:00")
  })
}

test "a zone is given once, in place of an offset, and has to show the arrival" with scenarios {
  command = each("explain --room 3D1N 100", "compare 3D1N 7D1N --prices 100")
  in_november = "{command} --arrival 2027-11-02T15:00"
  with_tool(() => {
    expect run_command("{command} --arrival 2027-03-28T02:30 --zone Europe/Paris")
      == refused(`can't use the arrival "2027-03-28T02:30": the hotel's clocks skip that time`)
    expect run_command("{command} --arrival 2027-11-02T15:00+01:00 --zone Europe/Paris")
      == not_one_time("2027-11-02T15:00+01:00")
    expect run_command("{command} --arrival 2027-07-10T15:00 --zone EST")
      == refused(`can't use the zone "EST": write an IANA name with a slash, as in Europe/Paris`)
    expect run_command("{in_november} --zone Europe/Paris --offset +01:00")
      == refused("give exactly one of --zone and --offset")
    expect run_command(in_november) == refused("give exactly one of --zone and --offset")
    expect run_command("{in_november} --zone Europe/Paris --zone Europe/Paris")
      == refused("--zone was given twice (see --help)")
  })
}

test "a second arrival, offset or list of prices is refused" with scenarios {
  rooms = "explain {in_tokyo} --room 3D1N 90 --room 3D1N 80"
  stay = "compare 3D1N 7D1N {in_tokyo} --prices 90"
  (command, option, value) = each(
    (rooms, "--arrival", "2027-03-12T15:00"),
    (rooms, "--offset", "+01:00"),
    (stay, "--prices", "80"),
  )
  with_tool(() => {
    expect run_command("{command} {option} {value}")
      == refused("{option} was given twice (see --help)")
  })
}

test "explain and compare match the model where the clocks change" (
  timing: model_zones.Timing,
  codes: (model.Code, model.Code),
  prices: model.Prices,
) with scenarios {
  // The daily code has a deadline on the day of the change, whenever the arrival is after it.
  (first, second) = (codes.0.within(6), codes.1.within(6))
  rooms = [(first, prices), (model.daily_code(), model.Prices { cents: [100] })]
  in_rooms =
    rooms.map(((terms, nights)) => "--room {terms.argument()} {nights.argument()}").join(" ")
  compared = "{first.argument()} {second.argument()} --prices {prices.argument()}"
  with_tool(() => {
    for arrival in timing.arrivals() {
      expect run_command("explain {arrival.options()} {in_rooms}")
        == as_modeled(() => model_stay.explanation(arrival, rooms))
      expect run_command("compare {arrival.options()} {compared}")
        == as_modeled(() => model_stay.comparison(arrival, first, second, prices))
    }
  })
}
