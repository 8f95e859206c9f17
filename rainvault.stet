// Turns licensed one-minute rain-rate records into fade margins and availabilities for microwave
// links, without giving out the records or their percentiles.

pub module

import ./link

pub type Link = link.Link
pub type Polarization = link.Polarization
pub type Refusal = link.Refusal
