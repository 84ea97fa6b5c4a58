// Sorts the rows and columns of a sparse yes-or-no table into matching blocks.

pub module

import ./tables

pub type Side = tables.Side

pub type Table = tables.Table
pub type Cell = tables.Cell
pub type TableError = tables.TableError
