import random
import ./timeline { pairs }

// Each letter is an event that supports that place, and any other character supports none.
fn cut(picture: Str, min_support: Threshold) -> Text {
  var ranks = Map<u8, List<Size>>()
  for rank, letter in picture.bytes {
    if letter.is_letter() { ranks.get_or_insert(letter, []).push(rank) }
  }

  places = ranks.values().map(each => Place { recording: 0, offset: 0, ranks: each })
  divide(places, picture.size, min_support)
    .map(stretch => picture[stretch.start..stretch.end])
    .join("|")
}

test cut {
  "", 3              => ""
  "..aa..", 3        => ""
  "..a.aa..", 3      => "a.aa"
  "aaa..bbb", 3      => "aaa|bbb"
  "aaabbbaaa", 3     => "aaa|bbb|aaa"
  "aaabbaaa", 3      => "aaabbaaa"
  "aaaabbbbab", 3    => "aaaa|bbbbab"
  "aaababababaaa", 3 => "aaababababaaa"
  "aab", 1           => "aa|b"
}

// Each character is an event, one tick after the last, and the winner counts each `a`.
fn runs_in(picture: Str, longest_break: LongestBreak) -> Text {
  events = List.filled_by(picture.size, time => Event { time, label: 0 })
  every_rank: List<Size> = List.filled_by(picture.size, rank => rank)
  runs(every_rank.filter(rank => picture[rank] == 'a'), events, longest_break)
    .map(run => picture[run.start..run.end])
    .join("|")
}

test runs_in {
  "...", 1        => ""
  ".a.", 1        => "a"
  "aaa", 1        => "aaa"
  ".aa..aa.", 3   => "aa..aa"
  ".aa..aa.", 2   => "aa|aa"
  "a..a.a...a", 2 => "a|a.a|a"
}

test "a stretch's reach has both ends of each pair that its events are in" (seed: Int) {
  var rng = random.new(seed)
  times = List.filled_by(1 + rng.below(30), _ => rng.below(15)).sorted()
  events = List.filled_by(times.size, rank => Event { time: times[rank], label: rank })
  (start, fan_out) = (rng.below(events.size), 1 + rng.below(4))
  stretch = Stretch { start, end: start + 1 + rng.below(events.size - start) }
  reach = stretch.reach(events, fan_out)
  for pair in pairs(events, fan_out, 0) {
    if [pair.first, pair.second].any(rank => stretch.start <= rank < stretch.end) {
      expect reach.start <= pair.first and pair.second < reach.end
    }
  }
}

fn score_of(places: [Place], start: Int, end: Int, min_support: Int) -> Int? {
  held = try places.map(place => place.ranks.count(rank => start <= rank < end)).max()
  if held >= min_support { 2 * held - (min_support - 1) } else { none }
}

test "no other division scores more" (seed: Int) {
  var rng = random.new(seed)
  size = rng.below(50)
  min_support = 1 + rng.below(if size < 20 { 4 } else { 14 })
  every_rank: List<Size> = List.filled_by(size, rank => rank)
  places = List.filled_by(rng.below(4), _ => {
    Place { recording: 0, offset: 0, ranks: every_rank.filter(_ => rng.chance(0.4)) }
  })

  // This tries every stretch as the last one.
  var best = List.filled(size + 1, 0)
  for end in 1..=size {
    best[end] = best[end - 1]
    for start in 0..end {
      score = score_of(places, start, end, min_support) else continue
      best[end] = max(best[end], best[start] + score)
    }
  }

  var total = 0, reached = 0
  for stretch in divide(places, size, min_support) {
    expect stretch.start >= reached
    reached = stretch.end
    total += score_of(places, stretch.start, stretch.end, min_support)
      else panic("too little support")
  }

  expect total == best[size]
}
