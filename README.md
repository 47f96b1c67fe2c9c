# Truckers Choosing Their Loads
A library for a Rust game that trains freight brokers. SPEC.md says what it's to do.
