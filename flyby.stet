// Fits a sweep of a spacecraft's particle counts into one packet.

pub module

import ./coder/scale

pub type Count = scale.Count
