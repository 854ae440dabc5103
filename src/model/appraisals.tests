// The model's rules for judging, pricing and ranking offers.
import ../access { Fit, Name }
import ../appraisal { Verdict }
import ./answers { model_answer }
import ./losses { fit_of, losses_in, states_of }
import ./world { Notice, Pitch, Swap, World }

fn World.works(self, notices: [Notice]) -> Bool {
  (before, after) = (losses_in(self), losses_in(@notified(notices)))
  notices.all(notice => not after[notice.to])
    and [0, 1, 2, 3].all(id => before[id] or not after[id] or @parts[id].needs.is_empty())
}

// Fills in each unknown with an answer that meets the need.
fn Notice.verified(self) -> Notice {
  :swap(swap) = @says else return self
  known = Swap {
    ..swap,
    door: swap.door else 85,
    step: swap.step else 85,
    hoist: swap.hoist else true,
  }

  Notice { ..self, says: :swap(known) }
}

fn World.lost_need_count(self) -> Int {
  var count = 0
  lost = losses_in(self)
  for id, state in states_of(self) {
    needs = @parts[id].needs
    failed = if state.swap is some(swap) {
      needs.count(each => fit_of(swap, each) != :met)
    } else {
      0
    }

    if lost[id] {
      count += if failed > 0 { failed } else { needs.size }
    }
  }

  count
}

pub data ModelAppraisal {
  id: Name,
  verdict: Verdict,
  restores: List<Name>,
  loses: List<Name>,
  fits: List<Fit>,
  cost: Int?,
}

fn World.appraisal(self, at: Int, pitch: Pitch) -> ModelAppraisal {
  notices = pitch.notices()
  (before, after) = (losses_in(self), model_answer(@notified(notices)))
  verdict: Verdict = if (pitch.days_open else 0) < 0 {
    :expired
  } else if @works(notices) {
    :open
  } else if @works(notices.map(notice => notice.verified())) {
    :unverified
  } else {
    :unsuitable
  }

  var fits = List<Fit>()
  for notice in notices {
    if notice.says is :swap(swap) {
      fits += @parts[notice.to].needs.keys().map(each => fit_of(swap, each))
    }
  }

  ModelAppraisal {
    id: "{at}",
    verdict,
    restores: [0, 1, 2, 3].filter(id => before[id] and not after.lost[id]).map(id => Name("{id}")),
    loses: [0, 1, 2, 3].filter(id => after.lost[id] and not before[id]).map(id => Name("{id}")),
    fits,
    cost: if verdict is :open {
      after.travel_cost.map(cost => max(cost - pitch.goodwill, 0))
    } else {
      none
    },
  }
}

pub fn model_appraisals(world: World, pitches: [Pitch]) -> List<ModelAppraisal> {
  var open = List<(Int, Int, Int, Int)>(), others = List<ModelAppraisal>()
  for at, pitch in pitches {
    (appraisal, taken) = (world.appraisal(at, pitch), world.notified(pitch.notices()))
    if appraisal.cost is some(cost) {
      open.push((taken.lost_need_count(), losses_in(taken).count(is_lost => is_lost), cost, at))
    } else {
      others.push(appraisal)
    }
  }

  open.sorted().map(key => world.appraisal(key.3, pitches[key.3])) + others
}
