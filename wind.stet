// Wind at Street Level: compares gusty spots before and after a proposed building.

pub module
