// Compresses itemized phone bills by leaving out the amounts that follow from others.

pub module

import ./src/bills

pub type Layout = bills.Layout
pub type Section = bills.Section
pub type Bill = bills.Bill
pub type Lines = bills.Lines
