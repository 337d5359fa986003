// Times a large library, and counts how often noisy and unknown excerpts get the right verdict.

import landmarks { Index, Landmark, Rules, Settings }
import random

const recording_count = 1000
const query_count = 200

// A recording lasts three minutes and a query ten seconds, at 40 frames and 20 peaks a second.
const recording_frames = 7200
const query_frames = 400

fn peaks_of(seed: Int, frames: Int) -> List<Landmark> {
  var rng = random.new(seed)
  List.filled_by(frames / 2, _ => Landmark { time: rng.below(frames), label: rng.below(512) })
}

// Loses half of the peaks, moves the rest by up to a frame, and adds as many false ones as are
// left.
fn noisy_excerpt(seed: Int, from: Int, heard_at: Int) -> List<Landmark> {
  var rng = random.new(-1 - seed), heard = List<Landmark>()
  for peak in peaks_of(seed, recording_frames) {
    if not from <= peak.time < from + query_frames or rng.chance(0.5) { continue }
    heard.push(Landmark { ..peak, time: peak.time - from + heard_at + rng.below(3) - 1 })
    heard.push(Landmark { time: heard_at + rng.below(query_frames), label: rng.below(512) })
  }

  heard
}

fn start_in(number: Int) -> Int { number * 31 % (recording_frames - query_frames) }

// Runs the trials, and prints how many passed and how long each took.
fn measure(title: Str, count: Int, trial: fn(Int) -> Bool) {
  started = Clock.monotonic()
  var passed = 0
  for number in 0..count { passed += Int(trial(number)) }
  Console.print("{title}: {passed} of {count}, {(Clock.monotonic() - started) / count} each")
}

fn measure_queries(index: Index, rules: Rules) {
  measure("noisy excerpts located", query_count, number => {
    index.locate(noisy_excerpt(number, start_in(number), 0), rules) is :found(winner)
      and winner.recording == "{number}"
      and winner.offset == start_in(number)
  })

  measure("unknown excerpts refused", query_count, number => {
    index.locate(peaks_of(recording_count + number, query_frames), rules) is :not_found
  })

  measure_splices(index, rules)
}

fn measure_splices(index: Index, rules: Rules) {
  measure("splices of 100 excerpts divided", 1, _ => {
    sources = List.filled_by(100, number => number)
    splice =
      sources.flat_map(number => noisy_excerpt(number, start_in(number), number * query_frames))
    found =
      index.split(splice, rules).map(segment => segment.verdict.winner()?.recording else "nothing")
    found == sources.map(number => "{number}")
  })
}

fn main() {
  started = Clock.monotonic()
  var index = Index(Settings { tolerance: 1 })
  for number in 0..recording_count { index.add("{number}", peaks_of(number, recording_frames)) }
  Console.print("indexed {recording_count} recordings in {Clock.monotonic() - started}")

  measure_queries(index, Rules {})
  Console.print("at 200 percent:")
  measure_queries(index, Rules { percentage: 200 })
  Console.print("with a longest break of 2 s:")
  measure_splices(index, Rules { longest_break: 80 })

  // This is the worst case. The beeps are just too far apart to be one held note, so each one in
  // the query votes for each one in the recording.
  beeps = List.filled_by(7200, step => Landmark { time: 3 * step, label: -1 })
  index.add("beeps", beeps)
  measure("steady beeps called ambiguous", 1, _ => index.locate(beeps[..400]) is :ambiguous(_, _))
  measure("steady beeps refused at 200 percent", 1, _ => {
    index.locate(beeps[..400], Rules { percentage: 200 }) is :not_found
  })
}
