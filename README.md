# variants

Turns a record full of flags and optional fields, plus rules about their combinations, into variants
that can express only the legal states.
