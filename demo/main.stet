// Builds a small library, and then looks up a noisy excerpt, an unknown one and a splice.

import landmarks { Index, Landmark, Match, Settings, Verdict }
import random

// Stands in for a peak picker. Times are in frames, and labels are frequency bins.
fn peaks_of(seed: Int, frames: Int) -> List<Landmark> {
  var rng = random.new(seed)
  List.filled_by(frames / 4, _ => Landmark { time: rng.below(frames), label: rng.below(256) })
}

// Stands in for a poor microphone that hears frames from..to, when its own clock says heard_at. It
// loses a third of the peaks, hears the others up to a frame off, and adds as many false ones.
fn overhear(recording: [Landmark], from: Int, to: Int, heard_at: Int) -> List<Landmark> {
  var rng = random.new(from), heard = List<Landmark>()
  for peak in recording.filter(peak => from <= peak.time < to) {
    time = peak.time - from + heard_at + rng.below(3) - 1
    if rng.below(3) > 0 { heard.push(Landmark { time, label: peak.label }) }
    heard.push(Landmark { time: heard_at + rng.below(to - from), label: rng.below(256) })
  }

  heard
}

fn describe_match(found: Match) -> Text {
  "{found.recording} at offset {found.offset}, with {found.support()} landmarks"
}

fn describe(verdict: Verdict) -> Text {
  match verdict {
    :found(winner) => describe_match(winner)
    :ambiguous(best, rival) => "either {describe_match(best)}, or {describe_match(rival)}"
    :not_found => "not found"
  }
}

fn main() {
  harbor = peaks_of(1, 10_000)
  orchard = peaks_of(2, 10_000)

  var index = Index(Settings { tolerance: 1 })
  index.add("harbor", harbor)
  index.add("orchard", orchard)
  index.add("station", peaks_of(3, 10_000))

  Console.print("Excerpt: {describe(index.locate(overhear(orchard, 4200, 4400, 0)))}")
  Console.print("Unknown: {describe(index.locate(peaks_of(4, 200)))}")

  splice = overhear(harbor, 900, 1100, 0) + overhear(orchard, 7000, 7200, 200)
  for segment in index.split(splice) {
    frames = "{splice[segment.first].time} to {splice[segment.last].time}"
    Console.print("Splice, frames {frames}: {describe(segment.verdict)}")
  }
}
