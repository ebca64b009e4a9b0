# coordinator
A network server for long-range field sensors, as a Stet package. SPEC.md says what it's for, and NOTES.md lists its rules.
