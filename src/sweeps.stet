// Keeps track of which links are in force as time goes forward, without going through them all at
// each step.
import ./chains { Link }

// `coming` has the links that haven't started by `at`, with the soonest last.
pub type Sweep {
  pub readonly all: ProofOnly<List<Link>>,
  pub readonly at: Moment,
  pub readonly current: List<Link>,
  coming: List<Link>,
}
  claim every link: Link {
    if @current.has(link) or @coming.has(link) { @all.has(link) }
  }
  claim every link in @all {
    if link.terms.withdrawn_at is none and @at < link.terms.ends_at {
      @current.has(link) or (@coming.has(link) and @at < link.terms.starts_at)
    }
  }
  claim every j in 0..@coming.size {
    every i in 0..j { @coming[i].terms.starts_at >= @coming[j].terms.starts_at }
  }

pub fn Sweep.new(links: [Link], at: Moment) -> Sweep {
  claim result.all == links and result.at == at

  standing = links.filter(link => link.terms.withdrawn_at is none and at < link.terms.ends_at)
  var coming = standing.filter(link => at < link.terms.starts_at)
  coming.sort_with((a, b) => a.terms.starts_at > b.terms.starts_at)
  current = standing.filter(link => link.terms.starts_at <= at)
  Sweep { all: proof_only(links), at, current, coming }
}

pub fn Sweep.advance(edit self, to: Moment) {
  proved require @at <= to
  claim @all == old @all and @at == to

  while @coming.last() is some(next) and next.terms.starts_at <= to {
    @current.push(@coming.remove(@coming.size - 1))
  }

  @current.retain(link => to < link.terms.ends_at)
  @at = to
}
