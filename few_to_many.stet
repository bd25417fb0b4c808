// A request pool that starts every job on one thread, and adds helpers as it proves long.

pub module

import ./helper_table

pub type Table = helper_table.Table
pub type Ages = helper_table.Ages
pub type Load = helper_table.Load
