// Holds unevenly arriving items just long enough for them to play at a steady pace.

pub module

must only panic explicitly

import ./config

pub type Settings = config.Settings
pub type InvalidSettings = config.InvalidSettings
