// Builds formulas for the tests in this folder. tests/helpers.tests sees only what a user would.

import ./formulas { Formula }
import ./sums { Source, Sum, Term }

pub fn copy_of(source: Source) -> Formula { :sum(Sum { terms: [Term { source }] }) }
