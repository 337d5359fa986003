// Finds which recording a short, noisy excerpt came from, and where, from the landmarks of both.

pub module

import ./core/timeline

pub type Time = timeline.Time
pub type Landmark = timeline.Landmark
