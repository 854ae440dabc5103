// Compares `assess` with a plain model, which calls none of the library's rules. world.tests has
// what's drawn, and dossiers.tests enters that for the library. The model's own rules are in
// losses.tests, answers.tests, rulings.tests and appraisals.tests.
import time
import ../assessment { Assessment, assess }
import ../dossier { Dossier }
import ../offer { Offer, OfferedChange }
import ../terms { Kind }
import ./answers { ModelAnswer, model_answer }
import ./appraisals { ModelAppraisal, model_appraisals }
import ./dossiers { dossier_of, dossier_offering }
import ./rulings { ModelRuling, model_ruling }
import ./world { Cents, Id, Link, Notice, Part, Pitch, Shift, Slack, Step, Swap, Towns, World }

fn expect_answer(world: World) {
  dossier = dossier_of(world)
  assessment = assess(dossier)
  expect model_answer(world) == ModelAnswer {
    lost: assessment.services.map(outcome => outcome.status is not :usable),
    is_free: assessment.options.cancel.is_free,
    days_to_spare: assessment.options.cancel.answer_by.map(
      day => time.days_between(dossier.assessed_on, day)
    ),
    travel_cost: assessment.options.travel.map(travel => travel.settlement.cost.units),
    fee: assessment.options.cancel.settlement.cost.units,
  }
}

fn expect_rulings(world: World) {
  for at, ruling in assess(dossier_of(world)).changes {
    expect model_ruling(world, at) == ModelRuling {
      severity: ruling.severity,
      loses: ruling.loses,
      fits: ruling.need_checks.map(checked => checked.fit),
    }
  }
}

fn expect_appraisals(world: World, pitches: [Pitch]) {
  assessment = assess(dossier_offering(world, pitches))
  appraisals = model_appraisals(world, pitches)
  expect appraisals == assessment.offers.map(each => ModelAppraisal {
    id: each.id,
    verdict: each.verdict,
    restores: each.restores,
    loses: each.loses,
    fits: each.need_checks.map(checked => checked.fit),
    cost: each.travel.map(travel => travel.settlement.cost.units),
  })

  for at, pitch in pitches {
    expect assessment.offers.first_where(each => each.id == "{at}")?.services
      == assess(dossier_of(world.notified(pitch.notices()))).services
  }

  fee = model_answer(world).fee
  lowering = appraisals
    .filter(appraisal => (appraisal.cost else fee) < fee)
    .min_by(appraisal => appraisal.cost else fee)
  expect assessment.options.cancel.settlement.cost.units == (lowering?.cost else fee)
  expect assessment.offer_lowering_fee() == lowering?.id

  // Nothing else differs from the assessment without offers.
  plain = assess(dossier_of(world))
  var rest = Assessment { ..assessment, offers: [] }
  rest.options.cancel.settlement = plain.options.cancel.settlement
  expect rest == plain
}

test "an assessment agrees with the model" (world: World) { expect_answer(world) }

test "every loss and every right to cancel is traced to a change" (world: World) {
  assessment = assess(dossier_of(world))
  rulings = assessment.changes
  expect (assessment.options.cancel.is_free or assessment.options.cancel.answer_by is not none)
    == rulings.any(ruling => ruling.severity is :significant | :access_lost)
  expect assessment.services.any(outcome => not outcome.lost_needs.is_empty())
    == rulings.any(ruling => ruling.severity is :access_lost)
  for outcome in assessment.services {
    expect (outcome.status is not :usable)
      == rulings.any(ruling => ruling.loses.has(outcome.service))
  }
}

test "each change is classed, and blamed for losses, as in the model" (world: World) {
  expect_rulings(world)
}

test "a wait is judged and blamed as in the model" (
  drawn: World,
  shifts: [(Shift, Shift); 4],
  patience: Slack?,
) {
  var world = drawn.retimed(shifts)
  for to in 1..=3 {
    world.links.push(Link { from: 0, to, slack: 3, patience, same_place: false })
  }

  for kind in Kind.all {
    world.parts[0].kind = kind
    expect_answer(world)
    expect_rulings(world)
  }
}

test "a meeting place is judged and blamed as in the model" (drawn: World, towns: [Towns?; 4]) {
  var world = drawn
  for to in 0..=3 {
    swap = Swap { worth: 1000, towns: towns[to], door: 85, step: 85, hoist: true }
    world.notices.push(Notice { to, day: 3, says: :swap(swap) })
    world.links.push(Link { from: 0, to, slack: none, patience: none, same_place: true })
  }

  expect_answer(world)
  expect_rulings(world)
}

// The services are drawn close together, so that both journeys often reach the same one.
test "time away is priced and blamed as in the model" (
  drawn: World,
  shifts: [(Shift, Shift); 4],
  times: [(Slack, Slack); 4],
) {
  var world = drawn.retimed(shifts)
  for id, kind in [Kind.travel, :travel, :stay, each(:excursion, :transfer)] {
    world.parts[id] = Part { ..world.parts[id], kind, start: times[id].0 * 2, extra: times[id].1 }
  }

  // It's tried again with nothing else that could lose the stay, and so hide its price.
  for tried in [world, World { ..world, links: [], notices: world.notices[..4] }] {
    expect_answer(tried)
    expect_rulings(tried)
  }
}

// A stay of four days, which moves, and a journey that's booked at each time near it.
test "a stay that's never reached is lost and blamed as in the model" (
  drawn: World,
  shifts: [(Shift, Shift); 4],
  extra: Slack,
) {
  var world = World { ..drawn, links: [], notices: [], pace: :half_day }.retimed(shifts)
  world.parts[0] = Part { ..world.parts[0], kind: :stay, start: 4, extra: 7 }
  for start in 0..=13 {
    world.parts[1] = Part { ..world.parts[1], kind: :travel, start, extra }
    expect_answer(world)
    expect_rulings(world)
  }
}

test "a holiday that moves as a whole is kept, at its price, as a notice or an offer" (
  drawn: World,
  by: Shift,
) {
  booked = World { ..drawn, notices: [] }
  moved = dossier_of(booked.retimed([(by, by); 4]))
  changes = moved.changes.map(each => OfferedChange { service: each.service, what: each.what })
  offered = assess(Dossier { ..dossier_of(booked), offers: [Offer { id: "move", changes }] })
  expect offered.options.travel?.settlement.cost == offered.original_price
  expect assess(moved).options.travel == offered.options.travel
  expect offered.offers[0].travel == offered.options.travel
}

test "offers are judged, priced and ranked as in the model" (world: World, pitches: [Pitch; 4]) {
  expect_appraisals(world, pitches)

  // After most notices canceling is free, so it's tried again with none, and the highest fee.
  var intact = World { ..world, notices: [] }
  intact.contract.bands.clear()
  intact.contract.fee = 10_000
  expect_appraisals(intact, pitches)
}

// Every service is retimed on day 1, and one is withdrawn at the end of that day. It may then be
// replaced by a notice or an offer.
test "what was said of a service before its withdrawal decides nothing" (
  drawn: World,
  shifts: [(Shift, Shift); 4],
  to: Id,
  worth: Cents,
) {
  world = drawn.retimed(shifts).notified([Notice { to, day: 1, says: :drop }])
  var forgotten = copy world
  forgotten.notices.retain(
    notice => notice.to != to or notice.day > 1 or notice.says is :drop | :rise(_)
  )

  swap = Swap { worth, towns: none, door: 85, step: 85, hoist: true }
  pitch = Pitch { first: Step { to, does: :swap(swap) }, others: [], days_open: none, goodwill: 0 }
  replacements: List<Notice> = each([], pitch.notices())
  with_history = assess(dossier_offering(world.notified(replacements), [pitch]))
  without = assess(dossier_offering(forgotten.notified(replacements), [pitch]))
  expect Assessment { ..with_history, changes: [] } == Assessment { ..without, changes: [] }
}

// Most worlds give a right that lasts, so it's tried again with no needs and no increases, and then
// with nothing that could lose a main service.
test "a right lapses as in the model, and nothing else changes" (
  drawn: World,
  days_to_spare: Shift,
  pitches: [Pitch; 2],
) {
  var lapsing = World { ..drawn, notices: drawn.notices.filter(notice => notice.rise() == 0) }
  for edit part in lapsing.parts { part.needs = Set() }
  lapsing.contract.main = Kind.all

  var intact = World {
    ..lapsing,
    links: [],
    notices: lapsing.notices.filter(each => each.says is not :drop),
  }

  for edit part in intact.parts { part.kind = :stay }

  for tried in [drawn, lapsing, intact] {
    var limited = copy tried, unlimited = copy tried
    limited.contract.days_to_spare = days_to_spare
    unlimited.contract.days_to_spare = none
    expect_answer(limited)
    expect_appraisals(limited, pitches)

    before = assess(dossier_offering(unlimited, pitches))
    var rest = assess(dossier_offering(limited, pitches))
    rest.options.cancel.answer_by = none
    if (model_answer(limited).days_to_spare else 0) < 0 {
      rest.options.cancel = before.options.cancel
    }

    expect rest == before
  }
}
