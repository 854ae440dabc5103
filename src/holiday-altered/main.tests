// These tests run the real main on a simulated machine.
import holiday_altered { Assessment, Change }
import time
import server/scenarios { CommandResult, run_command }

const example_bytes: [u8] = embed "../../examples/algarve.json"
const example_report: [u8] = embed "../../examples/algarve.txt"
const example_assessment: [u8] = embed "../../examples/algarve.assessment.json"

fn example() -> Text { example_bytes.utf8() else panic("the example is UTF-8") }

fn with_tool(scene: fn()) {
  scenarios.run(main, autostart: false, files: [("trip.json", example())], scene)
}

fn refusal(exit_code: u8, message: Str) -> CommandResult {
  CommandResult { exit_code, stderr: "holiday-altered: {message}\n" }
}

test "the example is assessed from a file or from standard input" with scenarios {
  with_tool(() => {
    printed = run_command(each("--json trip.json", "--json -", "--json"), input: example())
    assessment = json.decode_strict<Assessment>(printed.stdout)
    expect printed.exit_code == 0
    expect assessment.changes.map(ruling => ruling.severity) == [:minor, :minor, :access_lost]
    expect assessment.options.travel?.settlement.cost == 1895
    expect assessment.options.cancel.settlement.refund == 1500
  })
}

test "the example's report" with scenarios {
  with_tool(() => {
    expect run_command("trip.json").stdout.bytes == example_report
  })
}

// Reading the JSON back, as the first test does, wouldn't notice a field or a case being renamed.
test "the example's JSON" with scenarios {
  with_tool(() => {
    expect run_command("--json trip.json").stdout.bytes == example_assessment
  })
}

test "a measurement or an increase is refused if it would have to be rounded" {
  (exact, finer) = each((`mm": 900`, `mm": 849.999`), (`increase": 45`, `increase": 45.004`))
  expect answer(example().replace(exact, finer), as_json: false) fails json.Error { .. }
}

test "a dossier that can't be judged is refused, with the reason" with scenarios {
  with_tool(() => {
    expect run_command("", input: example().replace(`"needs"`, `"neds"`))
      == refusal(1, `"booking.services[1]": line 16: neds isn't allowed here. Did you mean needs?`)
    expect run_command("", input: example().replace(`"price": 600`, `"price": -600`))
      == refusal(1, `"booking.services[0].price": must be at least 0`)
    expect run_command("", input: example().replace(`"id": "boat"`, `"id": "hotel"`))
      == refusal(1, "two services have the id 'hotel'")
    expect run_command("x") == refusal(2, `"x": no such file or folder`)
  })
}

test "a departure that's over a day from the first service is refused" with scenarios {
  departure = each("2027-12-06", "2027-06-10", "2027-06-14")
  mistyped = example().replace(`"departure": "2027-06-12"`, "\"departure\": \"{departure}\"")
  with_tool(() => {
    expect run_command("", input: mistyped) == refusal(
      1,
      "the departure, {departure}, is more than a day from the earliest service's start, 2027-06-12 (UTC)",
    )
  })
}

test "a report says that nothing is deducted, but only after the day of departure" {
  notice = "Assessed after departure: nothing is deducted for services already used."
  (day, expected): (Int, List<Str>) =
    each((18, [notice, "", "Changes"]), (13, [notice, "", "Changes"]), (12, ["", "Changes"]))

  var entered = json.decode_strict<Dossier>(example())
  entered.assessed_on = time.Date.of(2027, 6, day) else panic("not a day in June")
  entered.changes = [Change { service: "hotel", notified: entered.assessed_on, what: :withdrawal }]
  report = describe(entered, assess(entered))
  lines = report.lines()
  expect lines[2..2 + expected.size] == expected
  expect lines.last() == "     Refund: 1,500.00."
}

test "a field that's missing or impossible is refused by name, and never given a default" {
  (right, wrong, field) = each(
    (`, "same_place": true`, "", "same_place"),
    (`"worth": 1100, `, "", "worth"),
    (`["Gatwick", "Faro"]`, `[]`, "places"),
    (`12T11:00`, `12T08:00`, "period"),
    (`"percent": 100`, `"percent": 100.01`, "percent"),
    (`"gap_minutes": 90`, `"gap_minutes": -1`, "gap_minutes"),
    (`"price_increase": 45`, `"price_increase": -45`, "price_increase"),
  )
  printed = answer(example().replace(right, wrong), as_json: false) catch json.Error(e) {
    expect "{e}".contains(field)
    return
  }

  panic("it was answered: {printed}")
}

test "a dependency with no gap needs no time to spare" {
  entered = json.decode_strict<Dossier>(example())
  expect entered.booking.services[3].depends_on[0].gap_minutes == 0
}

test "a wrong option exits with 2, and prints no assessment" with scenarios {
  with_tool(() => {
    printed = run_command("--jsn trip.json")
    expect printed.exit_code == 2 and printed.stdout == ""
  })
}

test "a damaged dossier is answered or refused, and never causes a panic" (
  position: u16,
  new_byte: u8?,
) {
  var input = copy example_bytes
  at = Int(position) % input.size
  if new_byte is some(byte) { input[at] = byte } else { input.truncate(at) }
  _ = answer(input, as_json: false) catch _ { return }
}
