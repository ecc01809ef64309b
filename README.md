# provenance

Follows labels from input bytes through a simulated program, and tells which input bytes fed each
byte of its output.
