// Two days of made-up counts, so that there's something to try on a first visit.
import ./rules/paste { read_counts }
import ./rules/survey { Survey }

const counts: Str = embed "sample.csv"

pub fn sample_survey() -> Survey {
  var survey = Survey()
  _ = survey.add_all(read_counts(counts).listings)
  survey.mark_as_sample()
  survey
}

expect read_counts(counts).problems.is_empty() and sample_survey().trips.size == 15
