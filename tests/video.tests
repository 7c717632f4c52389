// A video app's kinds of resource, and the tables that the tests with known answers use.

import pagefence { Conflicts }

pub const buffer = 0
pub const picture = 1
pub const target = 2
pub const staging = 3

pub const video_pairs = [(buffer, picture), (buffer, target), (picture, target)]

// Buffers and pictures, which conflict.
pub fn two_kinds() -> Conflicts { Conflicts.new(2, [(buffer, picture)]) }

// Buffers, pictures and targets, which all conflict.
pub fn three_kinds() -> Conflicts { Conflicts.new(3, video_pairs) }

// Those three, and staging data, which can sit beside any of them. Unlike the others, this table
// mixes, so it takes other paths through the allocator even in a test that has no staging data.
pub fn with_staging() -> Conflicts { Conflicts.new(4, video_pairs) }
