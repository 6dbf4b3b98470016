// How long the outages lasted. Lengths that are nearly the same share a bucket, so memory doesn't
// grow with the number of outages.

// Lengths share a bucket if they agree to within about one part in this many.
const precision = 1000

type Bucket { count: Int = 0, longest: Int = 0 }

pub type Lengths { buckets: Map<Int, Bucket> = Map() }

pub fn Lengths.new() -> Lengths { Lengths {} }

// Rounds a length down to its leading bits.
fn bucket_start(length: Int) -> Int {
  var step = 1
  while length / step >= 2 * precision { step *= 2 }
  length - length % step
}

fn Lengths.add_to_bucket(edit self, count: Int, longest: Int) {
  edit bucket = @buckets.get_or_insert(bucket_start(longest), Bucket {})
  bucket.count += count
  bucket.longest = max(bucket.longest, longest)
}

pub fn Lengths.add(edit self, length: Int) { @add_to_bucket(1, length) }

pub fn Lengths.merge(edit self, other: Lengths) {
  for _, bucket in other.buckets { @add_to_bucket(bucket.count, bucket.longest) }
}

// Returns a length that at least this percentage of the outages didn't exceed, or none if there
// were none. It's the length of a real outage, and at most 0.1% above the exact percentile.
pub fn Lengths.percentile(self, percent: Int) -> Int? {
  require 1 <= percent <= 100

  buckets = @buckets.values().sorted_by(bucket => bucket.longest)
  rank = (buckets.sum(bucket => bucket.count) * percent).ceil_div(100)
  var seen = 0
  for bucket in buckets {
    seen += bucket.count
    if seen >= rank { return bucket.longest }
  }

  none
}
