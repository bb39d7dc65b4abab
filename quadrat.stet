// Chooses ecology survey plots by keyed hash rank within each stratum, so that anyone can audit the
// choice once the key is revealed.

pub module

must be proved
must only panic explicitly

import ./keys

pub type SurveyKey = keys.SurveyKey
pub type Commitment = keys.Commitment
