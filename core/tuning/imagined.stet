// A small sample often misses the members that few other lists have. The list would then look
// uniform, and the shares would swing further than the evidence warrants. So each list is given
// some imagined members. They steady the shares and the plans, and are never counted in a total.

import ../sample { ListSample }
import ./pool { Part, Pool, PooledDomain }

// A list is given up to this many draws' worth of imagined entries.
const imagined_draws = 1.0

// An imagined member is in this many fewer lists than the average one, as simulated towns suggest.
// Less steadies the shares too little where lists overlap moderately, and more brings back the
// swings where they nearly coincide.
const fewer_lists = 1.6

pub type Outlook =
  // Shares are balanced against the imagined members. If those were too many or too unlike the
  // rest, they'd outweigh all the real variation, and the shares would swing for nothing.
  | plausible
  // A plan allows for whole draws of members that the list has to count alone.
  | at_worst

// One list's imagined entries, and how many of them are eligible. `total` and `squares` sum their
// values and the squares of those, once they're weighted by the list's share.
pub data Imagined { entries: F64 = 0.0, eligible: F64 = 0.0, total: F64 = 0.0, squares: F64 = 0.0 }

// `known[i]` is how many entries list i is taken to have without the imagined ones.
pub fn imagine(
  samples: [ListSample],
  pool: Pool,
  known: [F64],
  outlook: Outlook,
) -> List<Imagined> {
  var listed = List.filled(samples.size, Tally {}), owned = List.filled(samples.size, Tally {})
  for domain in pool.domains {
    missable = domain.parts.map(part => others_per_draw(samples[part.list])).min()
      else panic("a domain has a list")
    for part in domain.parts {
      listed[part.list].add(domain, part, missable, 1.0)
      owned[part.list].add(domain, part, missable, part.share)
    }
  }

  List.filled_by(samples.size, at => {
    if samples[at].is_census() { return Imagined {} }
    missed = outlook.missed(samples[at], known[at], listed[at])
    missed.with_values(known[at], listed[at], owned[at])
  })
}

// How many other entries each of a list's stand-ins speaks for.
fn others_per_draw(sample: ListSample) -> F64 { sample.expansion() - 1.0 }

// How many entries a list's sample is taken to have missed, and the list's share of each.
data Missed { entries: F64, share: F64 }

fn Outlook.missed(self, sample: ListSample, known: F64, listed: Tally) -> Missed {
  most = imagined_draws * others_per_draw(sample)
  if self is :at_worst or listed.entries == 0.0 { return Missed { entries: most, share: 1.0 } }

  // Other lists' draws may account for nearly all of this one. That leaves room for the entries
  // that they don't, or for as many as the best of those samples could miss.
  missable = imagined_draws * listed.missable / listed.entries
  room = max(F64(sample.size) - known, missable)

  // A member is split evenly among its lists.
  lists = max(listed.lists / listed.entries - fewer_lists, 1.0)
  Missed { entries: min(most, room), share: 1.0 / lists }
}

// Their values are like those of the list's other members, each counted by the list's share of it.
// Otherwise huge members that another list has in hand would make them huge too, and the shares
// would swing to balance members that aren't there.
fn Missed.with_values(self, known: F64, listed: Tally, owned: Tally) -> Imagined {
  // A list may have no share of any member that was seen, and may even have no members.
  examples = if owned.entries > 0.0 { owned } else { listed }
  if not (examples.entries > 0.0) { return Imagined { entries: @entries } }

  eligible = @entries * listed.entries / known
  Imagined {
    entries: @entries,
    eligible,
    total: @share * eligible * examples.total / examples.entries,
    squares: @share.powi(2) * eligible * examples.squares / examples.entries,
  }
}

// Sums over some of a list's entries. `lists` adds up how many lists each one's member is in, and
// `missable` how many other entries a draw speaks for in the best sampled of those.
data Tally {
  entries: F64 = 0.0,
  total: F64 = 0.0,
  squares: F64 = 0.0,
  lists: F64 = 0.0,
  missable: F64 = 0.0,
}

fn Tally.add(edit self, domain: PooledDomain, part: Part, missable: F64, weight: F64) {
  @entries += weight * part.entries
  @total += weight * domain.total
  @squares += weight * part.squares
  @lists += weight * part.entries * F64(domain.parts.size)
  @missable += weight * part.entries * missable
}
