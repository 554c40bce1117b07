// Lets records keep the violations that they're known to have, and refuses new or worsened ones.

pub module

import ./location

pub type Location = location.Location
