// Access needs, and whether a substitute meets them.
import json { Json }

pub type Name = Text where not it.is_blank(), "can't be blank"

pub type Figure = Decimal(2)

// A size, a weight or a slope. Its unit is part of its feature's name, as in door_width_mm, so a
// figure in another unit is unknown and can't be mistaken for this one.
pub type Measure = Figure where it >= 0

pub type Requirement = at_least(Measure) | at_most(Measure) | provided

pub data Need {
  traveler: Name,
  feature: Name,
  must_be: Requirement,
  confirmed_in: Name,  // The letter or e-mail that confirmed it.
}

// What's known about a substitute. An entry that's missing or none is unknown.
pub data Survey { measurements: Map<Text, Measure?> = Map(), facilities: Map<Text, Bool?> = Map() }

pub type Fit = met | not_met | unknown

pub Need is Json
pub Survey is Json

internal fn Survey.measurement(self, feature: Str) -> Measure? { try @measurements.get(feature) }

fn Survey.facility(self, feature: Str) -> Bool? { try @facilities.get(feature) }

// The survey has an answer to the question that the need asks.
pub spec fn is_known(need: Need, survey: Survey) -> Bool {
  if need.must_be is :provided {
    survey.facilities.get(need.feature) is some(some(_))
  } else {
    survey.measurements.get(need.feature) is some(some(_))
  }
}

// The survey has an answer, and it's good enough.
pub spec fn is_known_to_meet(need: Need, survey: Survey) -> Bool {
  match need.must_be {
    :at_least(low) => survey.measurements.get(need.feature) is some(some(found)) and found >= low
    :at_most(high) => survey.measurements.get(need.feature) is some(some(found)) and found <= high
    :provided => survey.facilities.get(need.feature) is some(some(true))
  }
}

internal fn Survey.fit(self, need: Need) -> Fit {
  claim (result == :met) == is_known_to_meet(need, self)
  claim (result == :unknown) == not is_known(need, self)

  is_met = match need.must_be {
    :at_least(low) => @measurement(need.feature).map(found => found >= low)
    :at_most(high) => @measurement(need.feature).map(found => found <= high)
    :provided => @facility(need.feature)
  }

  match is_met {
    some(true) => :met
    some(false) => :not_met
    none => :unknown
  }
}

internal fn Survey.suits(self, needs: [Need]) -> Bool {
  claim result == every need in needs { is_known_to_meet(need, self) }

  // Nobody is sent to a substitute on a guess.
  claim if needs.any(need => not is_known(need, self)) { not result }

  needs.all(need => @fit(need) == :met)
}
