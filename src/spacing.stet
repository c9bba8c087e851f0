// Keeps a booster from coming too soon after the dose before it.
//
// The input can't say what's safe, so it aims at half of what the step lasts.
import ./needs { Needs, Task }
import ./network { Limit, Network }

// Narrows a pet's network so that each booster waits until halfway, or else as long as it can.
// Earlier boosters come first. The network must have a schedule, and is left with one.
pub fn spread(needs: Needs, edit network: Network) {
  var waits = List<Limit>()
  for target, task in needs.tasks {
    Task { role: :booster, after: [source], step, .. } = task else continue
    lasts = step.lasts else panic("only a step that lasts has boosters")
    waits.push(Limit { source, target, gap: lasts.ceil_div(2) })
  }

  if waits.is_empty() { return }
  (some(earliest), some(latest)) =
    (network.earliest(), network.latest()) else panic("each preference leaves a schedule")

  // This spares a search for each wait that plainly can't be that long.
  for edit wait in waits {
    wait.gap = min(wait.gap, latest[wait.target] - earliest[wait.source])
  }

  add_longest(edit network, waits.sorted_by(it => earliest[it.target]))
}

// Adds each wait in turn, cut short as far as it has to be. There may be thousands, and most fit,
// so it tries many at once.
fn add_longest(edit network: Network, waits: [Limit]) {
  if network.narrow_if_possible(:limited(waits)) is not none { return }
  if waits is [wait] {
    gap = longest_gap(edit network, wait)
    network.narrow(:limited([Limit { ..wait, gap }]))
  } else {
    add_longest(edit network, waits[..waits.size / 2])
    add_longest(edit network, waits[waits.size / 2..])
  }
}

// Returns the longest gap that fits, given a wait that doesn't. One day always does, so only the
// gaps between the two are tried. It leaves the network as it was.
fn longest_gap(edit network: Network, wait: Limit) -> Int {
  1 + (wait.gap - 2).partition_point(more => {
    network.earliest_with(:limited([Limit { ..wait, gap: 2 + more }])) is not none
  })
}
