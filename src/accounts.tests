// A slow model for the tests, which lists everything that could have happened in a small period.
import ./histogram { Bucket, Histogram }
import ./verdict { Evidence }

pub type WholePercent = Int where 1 <= it <= 100

type Time = Int where 0 <= it <= 3
type Spread = Int where 0 <= it <= 2

// One request, which took from `least` to `least + spread`.
pub data Request { least: Time, spread: Spread, is_undated: Bool }

pub type Requests = List<Request> where it.size <= 5

pub fn evidence_of(requests: [Request]) -> Evidence {
  var evidence = Evidence {}
  for request in requests {
    bucket = Bucket { above: request.least - 1, up_to: request.least + request.spread, count: 1 }
    edit side = if request.is_undated { evidence.undated } else { evidence.dated }
    side.add(Histogram { buckets: [bucket] })
  }

  evidence
}

// Returns the percentile's value for each placement that has any requests.
pub fn possible_percentiles(requests: [Request], percent: Int) -> List<Int> {
  var accounts: List<List<Int>> = [[]]
  for request in requests {
    var longer = if request.is_undated { accounts } else { List<List<Int>>() }
    for times in accounts {
      for time in request.least..=request.least + request.spread { longer.push(times + [time]) }
    }

    accounts = longer
  }

  accounts
    .filter(times => times.size > 0)
    .map(times => times.sorted()[(times.size * percent).ceil_div(100) - 1])
}
