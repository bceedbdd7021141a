# Basketball Play Board

A full-screen terminal program for drawing basketball plays. SPEC.md says what it's for.
