# Watermarked Snapshot Server

A TCP server for timestamped feature writes and as-of reads. SPEC.md describes it.
