// Three generations of driver for one disk format, so that old and new devices can share a card.

pub module

import ./failure
import ./layout/features

pub type Generation = features.Generation
pub type Feature = features.Feature
pub type Access = features.Access
pub type Error = failure.Error
