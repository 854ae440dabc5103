// Writes an assessment for a person to read.
import printf
import holiday_altered {
  Amount, Appraisal, Assessment, Cancellation, Change, Dossier, Ground, Increases, Measure, Need,
  NeedCheck, Offer, Outcome, Period, Ruling, Settlement, Severity, Status, Travel,
}

table severity_text(severity: Severity) -> Str {
  :superseded  => "superseded"
  :minor       => "minor"
  :significant => "significant"
  :access_lost => "a confirmed access need is lost"
}

table ground_text(ground: Ground) -> Str {
  :access_need_lost  => "a confirmed access need is lost"
  :main_service_lost => "a main service is lost"
  :moved             => "a main service is in another place"
  :downgraded        => "a main service is downgraded by more than the contract allows"
  :shifted           => "a main service's times move by more than the contract allows"
}

fn money_text(amount: Amount) -> Text { amount.text().with_commas() }

fn measure_text(measure: Measure) -> Text { measure.text().without_trailing_zeros() }

// A time's own offset isn't kept. Its seconds are left out if it has none.
fn moment_text(moment: Moment) -> Text {
  "{moment}".replace("T", " ").trim_suffix("Z").trim_suffix(":00.000") + " UTC"
}

fn period_text(period: Period) -> Text {
  "{moment_text(period.starts)}, until {moment_text(period.ends)}"
}

fn need_text(need: Need) -> Text {
  requirement = match need.must_be {
    :at_least(low) => " of at least {measure_text(low)}"
    :at_most(high) => " of at most {measure_text(high)}"
    :provided => ""
  }

  "{need.traveler} needs {need.feature}{requirement} ({need.confirmed_in})"
}

fn check_text(checked: NeedCheck) -> Text {
  verdict = match checked.fit {
    :met => "met"
    :not_met => "not met"
    :unknown => "unknown, so not suitable"
  }

  measured = checked.measured.map(found => ", at {measure_text(found)}") else ""
  "{need_text(checked.need)}: {verdict}{measured}"
}

fn change_lines(number: Int, change: Change, ruled: Ruling) -> List<Text> {
  what = match change.what {
    :substitution(_) => "substituted"
    :withdrawal => "withdrawn"
    :new_times(_) => "new times"
    :price_increase(amount) => "price up {money_text(amount)}"
  }

  var lines: List<Text> = [
    "  {number}. {change.notified} {change.service}, {what}: {severity_text(ruled.severity)}",
  ]
  for checked in ruled.need_checks { lines.push("     {check_text(checked)}") }
  if not ruled.loses.is_empty() { lines.push("     Loses: {ruled.loses.join(", ")}") }
  lines
}

fn status_text(status: Status) -> Text {
  match status {
    :usable => "usable"
    :withdrawn => "withdrawn"
    :unsuitable => "the substitute isn't known to be suitable"
    :disconnected(other) => "no longer connects with {other}"
    :cut_off(other) => "lost along with {other}"
  }
}

fn service_lines(service: Outcome) -> List<Text> {
  var line = "  {service.service}: {status_text(service.status)}"
  if service.price_reduction > 0 { line += ", {money_text(service.price_reduction)} off" }
  if service.price_increase > 0 { line += ", {money_text(service.price_increase)} more" }
  [line] + service.lost_needs.map(need => "     Lost: {need_text(need)}")
}

fn increases_text(increases: Increases) -> Text {
  side = if increases.is_over_limit { "over" } else { "within" }
  "Price increases total {money_text(increases.total)}, {side} the limit of {money_text(increases.limit)}."
}

fn balance_text(settlement: Settlement) -> Text {
  if settlement.refund > 0 { return "Refund: {money_text(settlement.refund)}." }
  "Still to pay: {money_text(settlement.still_to_pay)}."
}

fn price_lines(travel: Travel) -> List<Text> {
  [
    "     Price reduction: {money_text(travel.price_reduction)}. "
      + "Increases: {money_text(travel.price_increase)}. "
      + "New price: {money_text(travel.settlement.cost)}.",
    "     {balance_text(travel.settlement)}",
  ]
}

fn travel_lines(travel: Travel) -> List<Text> {
  without = if travel.without.is_empty() { "" } else { " without: {travel.without.join(", ")}" }
  ["  Travel{without}"] + price_lines(travel)
}

// Says what the offer changes, with each substitute's notified times and need checks below it.
fn offered_lines(offer: Offer, appraised: Appraisal, entered: Dossier) -> List<Text> {
  var lines = List<Text>(), checks = appraised.need_checks[..]
  for change in offer.changes {
    match change.what {
      :substitution(substitute) => {
        lines.push(
          "     Replaces {change.service} with one worth {money_text(substitute.worth)}, "
            + "at {substitute.places.join(", ")}"
        )
        if offer.inherited_times(change.service, entered.changes) is some(period) {
          lines.push("        Runs from {period_text(period)}")
        }

        booked = entered.booking.services.first_where(service => service.id == change.service)
          else panic("an offer only changes booked services")
        for checked in checks[..booked.needs.size] { lines.push("        {check_text(checked)}") }
        checks = checks[booked.needs.size..]
      }
      :new_times(period) => lines.push("     Moves {change.service} to {period_text(period)}")
      :withdrawal | :price_increase(_) => panic("an offer with one of these is refused")
    }
  }

  lines
}

fn without_lines(lost: Outcome) -> List<Text> {
  ["     Without {lost.service}: {status_text(lost.status)}"]
    + lost.lost_needs.map(need => "        Lost: {need_text(need)}")
}

fn open_offer_lines(
  offer: Offer,
  appraised: Appraisal,
  travel: Travel,
  entered: Dossier,
) -> List<Text> {
  var lines = ["  Take offer {offer.id}"] + offered_lines(offer, appraised, entered)
  if not appraised.restores.is_empty() {
    lines.push("     Restores: {appraised.restores.join(", ")}")
  }

  for service in appraised.services {
    if service.status is not :usable { lines += without_lines(service) }
  }

  if offer.open_until is some(last_day) { lines.push("     Open until {last_day}.") }
  if offer.goodwill > 0 {
    used = travel.price_reduction - appraised.services.sum(service => service.price_reduction)
    part = if used == offer.goodwill { "which" } else { "of which {money_text(used)}" }
    lines.push(
      "     Goodwill: {money_text(offer.goodwill)}, {part} is part of the price reduction."
    )
  }

  lines + price_lines(travel)
}

fn is_changed_by(offer: Offer, service: Outcome) -> Bool {
  offer.changes.any(change => change.service == service.service)
}

// All that an unverified offer's own substitutes lose are the needs that they're unknown for.
fn question_lines(offer: Offer, appraised: Appraisal) -> List<Text> {
  var lines = List<Text>()
  for service in appraised.services {
    if service.status is not :unsuitable or not is_changed_by(offer, service) { continue }
    for feature in Set.of(service.lost_needs.map(need => need.feature)) {
      lines.push("     Ask about {feature} for {service.service}, which is unknown.")
    }
  }

  lines
}

// Names the losses that stop the offer from working, and leaves out any others.
fn obstacle_lines(offer: Offer, appraised: Appraisal) -> List<Text> {
  var lines = List<Text>()
  for service in appraised.services {
    if service.status is :usable { continue }
    takes_a_need = not service.lost_needs.is_empty() and appraised.loses.has(service.service)
    if takes_a_need or is_changed_by(offer, service) { lines += without_lines(service) }
  }

  lines
}

fn closed_offer_lines(offer: Offer, appraised: Appraisal, entered: Dossier) -> List<Text> {
  reasons: List<Text> = match appraised.verdict {
    :expired => ["     It was only open until {offer.open_until else panic("it has expired")}."]
    :unverified => question_lines(offer, appraised)
    :unsuitable => obstacle_lines(offer, appraised)
    :open => panic("an open offer is priced")
  }

  ["  {offer.id}: {appraised.verdict.name}"] + offered_lines(offer, appraised, entered) + reasons
}

fn because_lines(assessed: Assessment) -> List<Text> {
  var lines = List<Text>()
  for service in assessed.services {
    for ground in service.grounds {
      lines.push("     Because {ground_text(ground)}: {service.service}")
    }
  }

  if assessed.increases.is_over_limit {
    lines.push("     Because the increases are over the limit")
  }

  lines
}

fn cancel_lines(cancel: Cancellation, assessed: Assessment) -> List<Text> {
  percent = cancel.fee_percent.text().without_trailing_zeros()
  var lines: List<Text> = [
    if cancel.is_free {
      "  Cancel without a fee"
    } else {
      "  Cancel for a fee of {money_text(cancel.settlement.cost)} ({percent}%)"
    },
  ]

  if cancel.is_free {
    if cancel.answer_by is some(last_day) { lines.push("     Answer by {last_day}.") }
    lines += because_lines(assessed)
  } else if cancel.answer_by is some(last_day) {
    lines.push("     The time to cancel without a fee ended on {last_day}.")
  }

  if assessed.offer_lowering_fee() is some(offer) {
    lines.push("     The fee is lowered to what offer {offer} would cost.")
  }

  lines + ["     {balance_text(cancel.settlement)}"]
}

// `assessed` has to be the assessment of `entered`.
pub fn describe(entered: Dossier, assessed: Assessment) -> Text {
  require assessed.changes.size == entered.changes.size

  booking = entered.booking
  var lines: List<Text> = [
    "Booking {booking.reference}, departing {booking.departure}, assessed on {entered.assessed_on}",
    "Original price: {money_text(assessed.original_price)}. Paid: {money_text(booking.paid)}. "
      + "Amounts are in {booking.currency}.",
  ]
  if entered.assessed_on > booking.departure {
    lines.push("Assessed after departure: nothing is deducted for services already used.")
  }

  lines += ["", if entered.changes.is_empty() { "No changes" } else { "Changes" }]
  for at, change in entered.changes { lines += change_lines(at + 1, change, assessed.changes[at]) }

  lines += ["", "Services"]
  lines += assessed.services.flat_map(service_lines)
  lines += ["", increases_text(assessed.increases), "", "Options"]
  if assessed.options.travel is some(travel) { lines += travel_lines(travel) }

  offers = Map.of(entered.offers, offer => (offer.id, offer))
  var closed = List<Text>()
  for appraised in assessed.offers {
    if appraised.travel is some(travel) {
      lines += open_offer_lines(offers[appraised.id], appraised, travel, entered)
    } else {
      closed += closed_offer_lines(offers[appraised.id], appraised, entered)
    }
  }

  lines += cancel_lines(assessed.options.cancel, assessed)
  if not closed.is_empty() { lines += ["", "Offers that can't be taken"] + closed }

  // A name with a line break in it mustn't be able to pass for a line of the report.
  lines.map(line => printf.replace_control_chars(line) + "\n").join("")
}
