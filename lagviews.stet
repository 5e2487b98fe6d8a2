// Plans refreshes for layered views, so that each stays within its allowed lag and always combines
// inputs from the same moment.

pub module

import ./catalog

pub type Source = catalog.Source
pub type View = catalog.View
pub type IncrementalCost = catalog.IncrementalCost
pub type DeclarationError = catalog.DeclarationError
pub type UnknownInput = catalog.UnknownInput
