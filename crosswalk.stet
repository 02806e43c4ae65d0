// A table that links each thing's identifiers across many systems, with at most one per system.

pub module

import ./links

pub type Identifier = links.Identifier
pub type Link = links.Link
pub type Chain = links.Chain
