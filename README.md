# qshot

Counts parities across packed qubit measurements, corrects them for readout errors, and decides
whether an entanglement test has been passed. SPEC.md has the brief, and NOTES.md the rules.
