// What split leaves out has no winner.

import ./model { World, gaps_of, worlds }
import ./signals { index_of }

test "locate names no winner for any gap that split leaves" (seed: Int) {
  for world in worlds(seed) {
    World { recordings, query, settings, rules } = world
    index = index_of(recordings, settings)
    for gap in gaps_of(query, index.split(query, rules)) {
      expect index.locate(gap, rules) is not :found(_)
    }
  }
}
