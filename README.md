# Wind at Street Level

A library for C programs that compares gusty spots before and after a proposed building, with a
flat lattice Boltzmann model of the air. SPEC.md has the brief, and NOTES.md the rules.
