// A graphics memory allocator that keeps conflicting kinds of resource out of each other's pages.

pub module

import ./conflicts

pub type Kind = conflicts.Kind

pub type Conflicts = conflicts.Conflicts
pub type TableError = conflicts.TableError
