# Classroom Broadcast Repairer
A library for C programs that send one lesson file to a whole classroom at once. SPEC.md says what it's for.
