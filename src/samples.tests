// Made-up predictions for tests.
import random
import ./lineup { Lineup }
import ./pairs { Counts }
import ./ranks { Keys, Risk }
import ./stays { Days, Stay }
import ./uncertainty { Sample }

// What a score said of one subscriber, and what happened.
pub data Prediction { risk: Risk, stay: Stay }

pub fn lineup_of(predictions: [Prediction]) -> Lineup {
  lineup.of(predictions.size, at => predictions[at].stay)
}

pub fn keys_of(predictions: [Prediction]) -> Keys {
  Keys.of(predictions.size, at => ranks.key_of(predictions[at].risk))
}

pub fn sample_of(predictions: [Prediction]) -> Sample { Sample(lineup_of(predictions)) }

pub fn counts_of(predictions: [Prediction]) -> Counts {
  pairs.count(lineup_of(predictions), keys_of(predictions))
}

pub fn left(days: Days, risk: Risk) -> Prediction {
  Prediction { risk, stay: Stay { days, status: :left } }
}

pub fn current(days: Days, risk: Risk) -> Prediction {
  Prediction { risk, stay: Stay { days, status: :current } }
}

// Each has their true risk, and is watched for up to two years. About half leave in that time.
pub fn population(edit rng: random.Rng, size: Size) -> List<Prediction> {
  List.filled_by(size, _ => {
    (risk, watched) = (rng.normal(), rng.below(730))
    lasts = (-400.0 * (1.0 - rng.float()).ln() / risk.exp()).to_int_clamped(0, 730)
    if lasts <= watched { left(lasts, risk) } else { current(watched, risk) }
  })
}

// A score that sees the true risks through some noise.
pub fn blurred(edit rng: random.Rng, truth: [Prediction], noise: F64) -> List<Prediction> {
  truth.map(prediction => Prediction { ..prediction, risk: prediction.risk + noise * rng.normal() })
}
