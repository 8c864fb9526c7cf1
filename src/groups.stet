// Decides how many size groups a sample supports.
import ./mesh { Mesh }
import ./mixture { Curve, Fitter, Mixture, Score }
import ./samples { Distance, Sample }
import ./units { Unit }

pub type Penalty = Score where it >= 0

// The Bayesian information criterion's price for a group's three numbers: share, mean and spread.
// It never falls below the price at 20 fish, since a handful of fish would split far too easily.
pub fn default_penalty(fish_count: Int) -> Penalty {
  Score.from_float(3.0 * F64(max(fish_count, 20)).ln(), :half_even) else panic("a log is small")
}

// The best fits with one group, two groups and so on. The last one that was accepted is the answer.
pub type Choice {
  pub readonly penalty: Penalty,
  pub readonly accepted: List<Mixture>,
  pub readonly refused: Mixture,
}
  claim @accepted.size >= 1
  claim every i, fit in @accepted { fit.curves.size == i + 1 }
  // Each extra group improved the fit by more than the penalty, and the next one didn't.
  claim every i in 1..@accepted.size { @accepted[i].score - @accepted[i - 1].score > @penalty }
  claim @refused.curves.size == @accepted.size + 1
  claim @refused.score - @accepted[@accepted.size - 1].score <= @penalty

pub fn choose(fitter: Fitter, penalty: Penalty) -> Choice {
  claim result.penalty == penalty

  var accepted: List<Mixture> = [fitter.one_curve()]
  loop {
    last = accepted.size - 1
    candidate = fitter.one_more_curve(accepted[last])

    // If the last fit stopped short, some of the gain isn't the extra group's. So before that group
    // is accepted, see how well the candidate can do without it.
    if candidate.score - accepted[last].score > penalty {
      rival = fitter.one_fewer_curve(candidate)
      if rival.score > accepted[last].score { accepted[last] = rival }
    }

    if candidate.score - accepted[last].score <= penalty {
      return Choice { penalty, accepted, refused: candidate }
    }

    accepted.push(candidate)
  }
}

pub fn Choice.best(self) -> Mixture {
  claim identical(result, @accepted[@accepted.size - 1])

  @accepted[@accepted.size - 1]
}

// How much the second group improved the fit, then the third, and so on.
pub fn Choice.gains(self) -> List<Score> {
  claim result.size == @accepted.size - 1
  claim every gain in result { gain > @penalty }
  claim every i, gain in result { @accepted[i].score + gain == @accepted[i + 1].score }

  List.filled_by(@accepted.size - 1, i => @accepted[i + 1].score - @accepted[i].score)
}

// How much one more group would have improved it.
pub fn Choice.refused_gain(self) -> Score {
  claim result <= @penalty
  claim @accepted[@accepted.size - 1].score + result == @refused.score

  @refused.score - @best().score
}

// A size group in one sample. `caught` estimates how many of the measured fish belong to it, and
// `escaped` how many more slipped through the mesh. The mean and the spread cover both.
pub data Group { mean: Distance, spread: Distance, caught: F64, escaped: F64 }

// A sample and its groups, shortest first.
pub data Survey { sample: Sample, choice: Choice, groups: List<Group> }

pub fn survey(sample: Sample, net: Mesh, penalty: Penalty?, unit: Unit) -> Survey {
  // Allowing for the mesh leaves the measurements as they were.
  claim result.sample == sample
  claim result.groups.size == result.choice.accepted.size
  claim result.choice.penalty == (penalty else default_penalty(sample.fish_count()))

  fish_count = sample.fish_count()
  choice = choose(Fitter.new(sample, net, unit), penalty else default_penalty(fish_count))
  groups = choice.best().curves.map(curve => group_of(curve, net, fish_count))
  Survey { sample, choice, groups }
}

fn group_of(curve: Curve, net: Mesh, fish_count: Int) -> Group {
  caught = curve.share * F64(fish_count)
  Group {
    mean: distance(curve.mean),
    spread: distance(curve.spread),
    caught,
    escaped: caught / net.holds_of_group(curve.mean, curve.spread) - caught,
  }
}

fn distance(value: F64) -> Distance {
  Distance.from_float(value, :half_even) else panic("a curve lies among the measured lengths")
}
