// Fits a sweep of a spacecraft's particle counts into one packet.

pub module

import ./coder/detector
import ./coder/scale

pub type Extent = detector.Extent

pub type Count = scale.Count
pub type Detector = detector.Detector
pub type BadDetector = detector.BadDetector
