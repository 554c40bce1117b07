// A baseline that's saved reads back as it was.

part of proved

// Every baseline that's saved as JSON can be read, and is then as it was.
pub proof fn reads_back(baseline: Baseline) {
  claim json.try_decode<Baseline>(json.encode(baseline)) == baseline
}

// The same goes for `decode`, which says why it fails.
pub proof fn decodes(baseline: Baseline) {
  claim json.decode<Baseline>(json.encode(baseline)) == baseline
}

// And for `decode_strict`, which README.md says to use.
pub proof fn decodes_strictly(baseline: Baseline) {
  claim json.decode_strict<Baseline>(json.encode(baseline)) == baseline
}
