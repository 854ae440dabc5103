// Decides what travelers are owed when a booked holiday's suppliers change. This is all that other
// projects see of the library.

pub module

import ./src/access
import ./src/appraisal
import ./src/assessment
import ./src/booking
import ./src/changes
import ./src/dossier
import ./src/holiday
import ./src/money
import ./src/offer
import ./src/options
import ./src/outcome
import ./src/ruling
import ./src/terms

// Classifies each change, follows it to the services that depend on it, and prices the traveler's
// options. It reads no files and no clock. What's proved of it is stated in src/assessment.stet.
pub fn assess(entered: Dossier) -> Assessment fails Mistake { assessment.assess(entered) }

// What's entered, and what can be wrong with it.
pub type Dossier = dossier.Dossier
pub type Mistake = dossier.Mistake

pub type Booking = booking.Booking
pub type Services = booking.Services
pub type Service = booking.Service
pub type Places = booking.Places
pub type Period = booking.Period
pub type Dependency = booking.Dependency
pub type Timing = booking.Timing
pub type Need = access.Need
pub type Requirement = access.Requirement

pub type Terms = terms.Terms
pub type Kind = terms.Kind
pub type LateFee = terms.LateFee

pub type Change = changes.Change
pub type Alteration = changes.Alteration
pub type Substitute = changes.Substitute
pub type Survey = access.Survey

pub type Offer = offer.Offer
pub type OfferedChange = offer.OfferedChange

// What comes back.
pub type Assessment = assessment.Assessment
pub type Increases = assessment.Increases

pub type Ruling = ruling.Ruling
pub type Severity = ruling.Severity
pub type NeedCheck = ruling.NeedCheck
pub type Fit = access.Fit

pub type Outcome = outcome.Outcome
pub type Status = holiday.Status
pub type Ground = outcome.Ground

pub type Options = options.Options
pub type Travel = options.Travel
pub type Cancellation = options.Cancellation
pub type Settlement = options.Settlement

pub type Appraisal = appraisal.Appraisal
pub type Verdict = appraisal.Verdict

// Single values.
pub type Name = access.Name
pub type Figure = access.Figure
pub type Measure = access.Measure
pub type Money = money.Money
pub type Amount = money.Amount
pub type Hundredths = money.Hundredths
pub type Percent = money.Percent
pub type Minutes = terms.Minutes
pub type Days = terms.Days
pub type DaysToAnswer = terms.DaysToAnswer
