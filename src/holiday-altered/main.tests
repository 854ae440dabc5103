// These tests run the real main on a simulated machine.
import holiday_altered { Assessment, Change }
import time
import server/scenarios { CommandResult, run_command }

const example_bytes: [u8] = embed "../../examples/algarve.json"
const example_report: [u8] = embed "../../examples/algarve.txt"
const example_assessment: [u8] = embed "../../examples/algarve.assessment.json"
const offers_bytes: [u8] = embed "../../examples/offers.json"
const offers_report: [u8] = embed "../../examples/offers.txt"

fn example() -> Text { example_bytes.utf8() else panic("the example is UTF-8") }

fn with_tool(scene: fn()) {
  scenarios.run(main, autostart: false, files: [("trip.json", example())], scene)
}

fn refusal(exit_code: u8, message: Str) -> CommandResult {
  CommandResult { exit_code, stderr: "holiday-altered: {message}\n" }
}

test "the example is assessed from a file or from standard input" with scenarios {
  with_tool(() => {
    printed = run_command(each("--json trip.json", "--json -", "--json"), input: example())
    assessment = json.decode_strict<Assessment>(printed.stdout)
    expect printed.exit_code == 0
    expect assessment.changes.map(ruling => ruling.severity) == [:minor, :minor, :access_lost]
    expect assessment.options.travel?.settlement.cost == 1895
    expect assessment.options.cancel.settlement.refund == 1500
  })
}

test "the example's report is that in examples/algarve.txt" with scenarios {
  with_tool(() => {
    expect run_command("trip.json").stdout.bytes == example_report
  })
}

// Reading the JSON back, as the first test does, wouldn't notice a field or a case being renamed.
test "the example's JSON is that in examples/algarve.assessment.json" with scenarios {
  with_tool(() => {
    expect run_command("--json trip.json").stdout.bytes == example_assessment
  })
}

test "a measurement or an increase is refused if it would have to be rounded" {
  (exact, finer) = each((`mm": 900`, `mm": 849.999`), (`increase": 45`, `increase": 45.004`))
  expect answer(example().replace(exact, finer), as_json: false) fails json.Error { .. }
}

test "a dossier that can't be judged is refused, with the reason" with scenarios {
  with_tool(() => {
    expect run_command("", input: example().replace(`"needs"`, `"neds"`))
      == refusal(1, `"booking.services[1]": line 16: neds isn't allowed here. Did you mean needs?`)
    expect run_command("", input: example().replace(`"price": 600`, `"price": -600`))
      == refusal(1, `"booking.services[0].price": must be at least 0`)
    expect run_command("", input: example().replace(`"id": "boat"`, `"id": "hotel"`))
      == refusal(1, "two services have the id 'hotel'")
    expect run_command("x") == refusal(2, `"x": no such file or folder`)
  })
}

test "one need with both ends of a range is refused" with scenarios {
  range = example().replace(`{"at_least": 850}`, `{"at_least": 450, "at_most": 550}`)
  with_tool(() => {
    printed = run_command("", input: range)
    expect printed.exit_code == 1 and printed.stdout == "" and printed.stderr.contains("must_be")
  })
}

test "a departure that's over a day from the first service is refused" with scenarios {
  departure = each("2027-12-06", "2027-06-10", "2027-06-14")
  mistyped = example().replace(`"departure": "2027-06-12"`, "\"departure\": \"{departure}\"")
  with_tool(() => {
    expect run_command("", input: mistyped) == refusal(
      1,
      "the departure, {departure}, is more than a day from the earliest service's start, 2027-06-12 (UTC)",
    )
  })
}

test "a departure that's a day from the first service is accepted" {
  var entered = Dossier { ..json.decode_strict<Dossier>(example()), changes: [] }
  entered.booking.departure = time.Date.of(2027, 6, each(11, 13)) else panic("not a day in June")
  expect assess(entered).options.cancel.settlement.cost == 1000
}

test "a report says that nothing is deducted, but only after the day of departure" {
  notice = "Assessed after departure: nothing is deducted for services already used."
  (day, expected): (Int, List<Str>) =
    each((18, [notice, "", "Changes"]), (13, [notice, "", "Changes"]), (12, ["", "Changes"]))

  var entered = json.decode_strict<Dossier>(example())
  entered.assessed_on = time.Date.of(2027, 6, day) else panic("not a day in June")
  entered.changes = [Change { service: "hotel", notified: entered.assessed_on, what: :withdrawal }]
  report = describe(entered, assess(entered))
  lines = report.lines()
  expect lines[2..2 + expected.size] == expected
  expect lines.last() == "     Refund: 1,500.00."
}

test "a field that's missing or impossible is refused by name, and never given a default" {
  (right, wrong, field) = each(
    (`, "same_place": true`, "", "same_place"),
    (`"worth": 1100, `, "", "worth"),
    (`["Gatwick", "Faro"]`, `[]`, "places"),
    (`12T11:00`, `12T08:00`, "period"),
    (`"percent": 100`, `"percent": 100.01`, "percent"),
    (`"gap_minutes": 90`, `"gap_minutes": -1`, "gap_minutes"),
    (`"price_increase": 45`, `"price_increase": -45`, "price_increase"),
  )
  printed = answer(example().replace(right, wrong), as_json: false) catch json.Error(e) {
    expect "{e}".contains(field)
    return
  }

  panic("it was answered: {printed}")
}

test "a dependency with no gap needs no time to spare" {
  entered = json.decode_strict<Dossier>(example())
  expect entered.booking.services[3].depends_on[0].gap_minutes == 0
}

test "a wrong option exits with 2, and prints no assessment" with scenarios {
  with_tool(() => {
    printed = run_command("--jsn trip.json")
    expect printed.exit_code == 2 and printed.stdout == ""
  })
}

test "a damaged dossier is answered or refused, and never causes a panic" (
  position: u16,
  new_byte: u8?,
) {
  var input = copy example_bytes
  at = Int(position) % input.size
  if new_byte is some(byte) { input[at] = byte } else { input.truncate(at) }
  _ = answer(input, as_json: false) catch _ { return }
}

// Gives the example these offers, each of which is JSON.
fn example_offering(offers: [Text]) -> Text {
  example().replace(`"changes": [`, "\"offers\": [{offers.join(", ")}], \"changes\": [")
}

fn offer_json(changes: [Str]) -> Text {
  `{"id": "plan-b", "changes": [` + changes.join(", ") + "]}"
}

const offered_room =
  `{"service": "hotel", "what": {"substitution": {"worth": 1150, "places": ["Hotel Mar"]}}}`

const offered_times = `{"service": "hotel", "what": {"new_times": {"starts": "2027-06-12T15:00:00Z", "ends": "2027-06-19T09:00:00Z"}}}`

test "a mistaken offer is refused by its id" with scenarios {
  (offers, message): (List<Text>, Str) = each(
    ([offer_json([offered_room]), offer_json([offered_times])], "two offers have the id 'plan-b'"),
    ([offer_json([])], "offer 'plan-b' has no changes"),
    ([`{"id": "plan-b", "open_until": "2027-01-01"}`], "offer 'plan-b' has no changes"),
    (
      [offer_json([offered_room.replace(`"hotel"`, `"spa"`)])],
      "offer 'plan-b' changes 'spa', which isn't booked",
    ),
    (
      [offer_json([`{"service": "boat", "what": "withdrawal"}`])],
      "offer 'plan-b' can't withdraw 'boat'",
    ),
    (
      [offer_json([`{"service": "boat", "what": {"price_increase": 0}}`])],
      "offer 'plan-b' can't raise the price of 'boat'",
    ),
    (
      [offer_json([offered_room, offered_times, offered_room])],
      "offer 'plan-b' has two substitutions for 'hotel'",
    ),
    (
      [offer_json([offered_times, offered_room, offered_times])],
      "offer 'plan-b' gives 'hotel' new times twice",
    ),
  )
  with_tool(() => {
    expect run_command("", input: example_offering(offers)) == refusal(1, message)
  })
}

test "an offer may give one service both a substitute and new times" with scenarios {
  with_tool(() => {
    both = example_offering([offer_json([offered_room, offered_times])])
    expect run_command("", input: both).exit_code == 0
  })
}

test "the report of the example with offers is that in examples/offers.txt" {
  expect answer(offers_bytes, as_json: false).bytes == offers_report
}

fn names_in(object: json.Node) -> List<Text> { object.entries().map(entry => Text(entry.name)) }

test "an offer's JSON has its fields by these names, and a price only if it's open" {
  printed = json.parse(answer(offers_bytes, as_json: true))
  offers = printed.at("offers")
  fields: List<Text> = ["id", "verdict", "restores", "loses", "need_checks", "services"]
  expect names_in(offers.item(0)) == fields + ["travel"]

  (at, verdict) = each((3, "unsuitable"), (4, "unverified"), (5, "expired"))
  expect names_in(offers.item(at)) == fields and offers.item(at).at("verdict").text() == verdict
}

// Gives the example this time to answer, and no notices but one of a room that's much cheaper.
fn example_answering(days: Str, assessed_on: Str) -> Text {
  example()
      .cut_text(`"changes": [`).0
      .replace("2027-05-01", assessed_on)
      .replace(`"terms": {`, `"terms": {"days_to_answer": ` + days + ",")
    + `"changes": [{"service": "hotel", "notified": "2027-04-10", "what": {"substitution": {`
    + `"worth": 900, "places": ["Hotel Mar"], `
    + `"survey": {"measurements": {"door_width_mm": 900, "shower_step_mm": 10}}}}}]}`
}

test "the cancellation's JSON has the last day, whether or not it has passed" {
  (days, last_day) = each(("1", "2027-04-11"), ("14", "2027-04-24"), ("365", "2028-04-09"))
  printed = json.parse(answer(example_answering(days, "2027-04-24"), as_json: true))
  expect printed.at("options").at("cancel").at("answer_by").text() == last_day
}

test "the report gives the last day, and once it has passed, no reasons to cancel" {
  in_time = answer(example_answering("14", "2027-04-24"), as_json: false)
  expect in_time.lines().last_items(4) == [
    "  Cancel without a fee",
    "     Answer by 2027-04-24.",
    "     Because a main service is downgraded by more than the contract allows: hotel",
    "     Refund: 1,500.00.",
  ]

  late = answer(example_answering("14", "2027-04-25"), as_json: false)
  expect not late.contains("Because")
    and late.lines().last_items(3) == [
      "  Cancel for a fee of 875.00 (50%)",
      "     The time to cancel without a fee ended on 2027-04-24.",
      "     Refund: 625.00.",
    ]
}

test "a time to answer doesn't show in either output when an access need is lost" {
  limited = example().replace(`"terms": {`, `"terms": {"days_to_answer": 1,`)
  expect answer(limited, as_json: false).bytes == example_report
  expect answer(limited, as_json: true).bytes == example_assessment
}

test "a time to answer is refused unless it's a whole number from 1 to 365" with scenarios {
  dossier = example_answering(each("0", "366", "1.5", "-14"), "2027-06-01")
  with_tool(() => {
    printed = run_command("", input: dossier)
    expect printed.exit_code == 1 and printed.stdout == ""
    expect printed.stderr.contains("days_to_answer")
  })
}
